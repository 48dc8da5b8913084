// Whether each checkpoint may go ahead.
import json { Json }
import ./clashes { Instruction, judge }
import ./history { History }
import ./names { Name }
import ./plan { Agreed, ApprovalView }
import ./signers { Signer, SignerView, Statuses, statuses_of }
import ./terms { show_terms, Terms, terms_by_checkpoint, TermsView }

pub type Readiness = terms_clash | not_agreed | needs_signing | clear

pub data CheckpointView is Json {
  status: Readiness,
  terms: List<TermsView>,
  signers: Map<Name, SignerView>,
}

// `agreed` and `approvals` are the plan's.
pub fn list_checkpoints(
  history: History,
  by_detail: Map<Name, List<Instruction>>,
  agreed: Map<Name, Agreed>,
  approvals: [ApprovalView],
) -> Map<Name, CheckpointView> {
  by_name = terms_by_checkpoint(history)
  statuses = statuses_of(approvals)
  people = named_signers(history)
  Map.of(by_name.keys().sorted(), name => {
    (name, show_checkpoint(history, by_detail, agreed, statuses, people, by_name[name]))
  })
}

// Everyone whom any checkpoint has named.
fn named_signers(history: History) -> Map<Name, Signer> {
  var people = Map<Name, Signer>()
  for entry in history.entries {
    checkpoint = entry.message.checkpoint else continue
    for name in checkpoint.signers.sorted {
      if not people.has(name) { people[name] = Signer.of(history, name) }
    }
  }

  people
}

fn show_checkpoint(
  history: History,
  by_detail: Map<Name, List<Instruction>>,
  agreed: Map<Name, Agreed>,
  statuses: Statuses,
  people: Map<Name, Signer>,
  instructions: [Instruction<Terms>],
) -> CheckpointView {
  outcome = judge(history, instructions)
  listed = show_terms(history, instructions, outcome)
  terms = outcome.agreed_value()
    else return CheckpointView { status: :terms_clash, terms: listed, signers: Map() }

  details = terms.details.sorted
  signers = Map.of(terms.signers.sorted, name => {
    (name, people[name].show(history, by_detail, statuses, details))
  })

  status: Readiness = if not details.all(detail => agreed.has(detail)) {
    :not_agreed
  } else if not signers.all((_, signer) => signer.status is :signed) {
    :needs_signing
  } else {
    :clear
  }

  CheckpointView { status, terms: listed, signers }
}
