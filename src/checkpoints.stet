// Whether each checkpoint may go ahead.
part checkpoint_rules

import json { Json }
import ./approvals { ApprovalView }
import ./clashes {
  are_instructions_of, has_open_clash, Instruction, instructions_for, is_one_each, judge, stands,
}
import ./details { Agreed, is_agreed_value }
import ./history { History }
import ./names { Name, writer_of }
import ./signers {
  approval_status, has_every_status, has_signed, is_signer_right, Roster, SignerView,
}
import ./terms { are_terms_right, show_terms, Terms, terms_by_checkpoint, terms_for, TermsView }

pub type Readiness = terms_clash | not_agreed | needs_signing | clear

pub data CheckpointView is Json {
  status: Readiness,
  terms: List<TermsView>,
  signers: Map<Name, SignerView>,
}

// `agreed` and `approvals` are the plan's.
pub fn list_checkpoints(
  history: History,
  by_detail: Map<Name, List<Instruction>>,
  agreed: Map<Name, Agreed>,
  approvals: [ApprovalView],
) -> Map<Name, CheckpointView> {
  proved require are_instructions_of(history, by_detail)
  proved require every detail: Name { agreed.has(detail) == is_settled(history, detail) }
  proved require has_every_status(history, approvals)
  claim are_checkpoints_right(history, result)

  by_name = terms_by_checkpoint(history)
  roster = Roster.of(history, approvals)
  names = by_name.keys().sorted()
  var views = Map<Name, CheckpointView>()
  for done, name in names {
    invariant every other: Name { views.has(other) == names[..done].has(other) }
    invariant every other, view in views {
      is_checkpoint_right(history, terms_for(history, other), view)
    }

    views[name] = show_checkpoint(history, by_detail, agreed, roster, by_name[name])
  }

  views
}

fn show_checkpoint(
  history: History,
  by_detail: Map<Name, List<Instruction>>,
  agreed: Map<Name, Agreed>,
  roster: Roster,
  instructions: [Instruction<Terms>],
) -> CheckpointView {
  proved require are_instructions_of(history, by_detail)
  proved require every detail: Name { agreed.has(detail) == is_settled(history, detail) }
  proved require roster.is_of(history) and instructions.size > 0 and is_one_each(instructions)
  proved require every given in instructions {
    given.at < history.entries.size
      and every name in given.value.signers.sorted { roster.has(name) }
  }

  claim is_checkpoint_right(history, instructions, result)

  outcome = judge(history, instructions)
  listed = show_terms(history, instructions, outcome)
  terms = outcome.agreed_value()
    else return CheckpointView { status: :terms_clash, terms: listed, signers: Map() }

  details = terms.details.sorted
  var signers = Map<Name, SignerView>()
  for done, name in terms.signers.sorted {
    invariant every other: Name {
      signers.has(other) == terms.signers.sorted[..done].has(other)
    }

    invariant every other, signer in signers {
      is_signer_right(history, other, details, signer)
        and (signer.status is :signed) == has_signed(history, other, details)
    }

    signers[name] = roster.show(history, by_detail, name, details)
  }

  status: Readiness = if not details.all(detail => agreed.has(detail)) {
    :not_agreed
  } else if not signers.all((_, signer) => signer.status is :signed) {
    :needs_signing
  } else {
    :clear
  }

  CheckpointView { status, terms: listed, signers }
}
