// A checkpoint's terms, which are replaced, agree and clash just as a detail's values do.
import json { Json }
import ./clashes { Instruction, Outcome }
import ./history { History }
import ./names { MessageId, Name, NameList }

pub data Terms { details: NameList, signers: NameList }

pub data TermsView is Json {
  details: NameList,
  signers: NameList,
  set_by: MessageId,
  is_replaced: Bool,
}

// All the terms that each checkpoint has been given, in the history's order.
pub fn terms_by_checkpoint(history: History) -> Map<Name, List<Instruction<Terms>>> {
  var by_name = Map<Name, List<Instruction<Terms>>>()
  for at, entry in history.entries {
    if entry.message.checkpoint is some(checkpoint) {
      value = Terms { details: checkpoint.details, signers: checkpoint.signers }
      by_name.get_or_insert(checkpoint.name, []).push(Instruction { at, value })
    }
  }

  by_name
}

// The terms that stand, and any replaced ones that are still in dispute. Unlike the sides of a
// detail's clash, they're all in the history's order.
pub fn show_terms(
  history: History,
  instructions: [Instruction<Terms>],
  outcome: Outcome<Terms>,
) -> List<TermsView> {
  sides = instructions.filter(given => outcome.standing.has(given) or outcome.disputed.has(given))
  sides.map(given => TermsView {
    details: given.value.details,
    signers: given.value.signers,
    set_by: history.entries[given.at].id,
    is_replaced: not outcome.standing.has(given),
  })
}
