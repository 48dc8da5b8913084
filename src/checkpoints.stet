// Whether each checkpoint may go ahead.
import json { Json }
import ./clashes { Instruction, judge }
import ./history { History }
import ./names { Name }
import ./plan { Agreed, ApprovalView }
import ./signers { Roster, SignerView }
import ./terms { show_terms, Terms, terms_by_checkpoint, TermsView }

pub type Readiness = terms_clash | not_agreed | needs_signing | clear

pub data CheckpointView is Json {
  status: Readiness,
  terms: List<TermsView>,
  signers: Map<Name, SignerView>,
}

// `agreed` and `approvals` are the plan's.
pub fn list_checkpoints(
  history: History,
  by_detail: Map<Name, List<Instruction>>,
  agreed: Map<Name, Agreed>,
  approvals: [ApprovalView],
) -> Map<Name, CheckpointView> {
  by_name = terms_by_checkpoint(history)
  roster = Roster.of(history, approvals)
  Map.of(by_name.keys().sorted(), name => {
    (name, show_checkpoint(history, by_detail, agreed, roster, by_name[name]))
  })
}

fn show_checkpoint(
  history: History,
  by_detail: Map<Name, List<Instruction>>,
  agreed: Map<Name, Agreed>,
  roster: Roster,
  instructions: [Instruction<Terms>],
) -> CheckpointView {
  outcome = judge(history, instructions)
  listed = show_terms(history, instructions, outcome)
  terms = outcome.agreed_value()
    else return CheckpointView { status: :terms_clash, terms: listed, signers: Map() }

  details = terms.details.sorted
  signers =
    Map.of(terms.signers.sorted, name => { (name, roster.show(history, by_detail, name, details)) })

  status: Readiness = if not details.all(detail => agreed.has(detail)) {
    :not_agreed
  } else if not signers.all((_, signer) => signer.status is :signed) {
    :needs_signing
  } else {
    :clear
  }

  CheckpointView { status, terms: listed, signers }
}
