// A checkpoint's terms, which are replaced, agree and clash just as a detail's values do.
import json { Json }
import ./clashes { Instruction, is_disputed, is_one_each, Outcome, stands }
import ./history { History }
import ./names { MessageId, Name, NameList }

pub data Terms { details: NameList, signers: NameList }

pub data TermsView is Json {
  details: NameList,
  signers: NameList,
  set_by: MessageId,
  is_replaced: Bool,
}

// The terms that the message at `at` gives this checkpoint.
spec fn terms_at(history: History, name: Name, at: Size) -> Terms? {
  sent = try (try history.entries.get(at)).message.checkpoint
  if sent.name == name { Terms { details: sent.details, signers: sent.signers } } else { none }
}

// The terms that the history's first `count` messages give a checkpoint.
spec fn terms_in(history: History, name: Name, count: Size) -> [Instruction<Terms>] {
  require count <= history.entries.size

  // None is left out, made up or repeated.
  claim every at in 0..count {
    if terms_at(history, name, at) is some(value) { result.has(Instruction { at, value }) }
  }

  claim every given in result {
    given.at < count and terms_at(history, name, given.at) == given.value
  }

  claim is_one_each(result)

  if count == 0 { return [] }
  at = count - 1
  earlier = terms_in(history, name, at)
  value = terms_at(history, name, at) else return earlier
  earlier + [Instruction { at, value }]
}

pub spec fn terms_for(history: History, name: Name) -> [Instruction<Terms>] {
  terms_in(history, name, history.entries.size)
}

// All the terms that each checkpoint has been given, in the history's order.
pub fn terms_by_checkpoint(history: History) -> Map<Name, List<Instruction<Terms>>> {
  claim every name: Name { (result.get(name) else []) == terms_for(history, name) }
  claim every _, instructions in result { instructions.size > 0 }

  var by_name = Map<Name, List<Instruction<Terms>>>()
  for at, entry in history.entries {
    invariant every name: Name { (by_name.get(name) else []) == terms_in(history, name, at) }
    invariant every _, instructions in by_name { instructions.size > 0 }

    if entry.message.checkpoint is some(checkpoint) {
      value = Terms { details: checkpoint.details, signers: checkpoint.signers }
      by_name.get_or_insert(checkpoint.name, []).push(Instruction { at, value })
    }
  }

  by_name
}

// Just the terms that stand or are disputed are listed, as they were sent and in the history's
// order.
pub spec fn are_terms_right(
  history: History,
  instructions: [Instruction<Terms>],
  views: [TermsView],
) -> Bool {
  opaque
  sides = instructions.filter(given => {
    stands(history, instructions, given) or is_disputed(history, instructions, given)
  })

  views.size == sides.size and every i, given in sides {
    history.entries.get(given.at)?.id == views[i].set_by
      and views[i].details == given.value.details
      and views[i].signers == given.value.signers
      and views[i].is_replaced == not stands(history, instructions, given)
  }
}

// The terms that stand, and any replaced ones that are still in dispute. Unlike the sides of a
// detail's clash, they're all in the history's order.
pub fn show_terms(
  history: History,
  instructions: [Instruction<Terms>],
  outcome: Outcome<Terms>,
) -> List<TermsView> {
  proved require every given in instructions { given.at < history.entries.size }
  proved require every given in instructions {
    outcome.standing.has(given) == stands(history, instructions, given)
      and outcome.disputed.has(given) == is_disputed(history, instructions, given)
  }

  claim are_terms_right(history, instructions, result)

  sides = instructions.filter(given => outcome.standing.has(given) or outcome.disputed.has(given))
  sides.map(given => TermsView {
    details: given.value.details,
    signers: given.value.signers,
    set_by: history.entries[given.at].id,
    is_replaced: not outcome.standing.has(given),
  })
}
