// What the plan shows of each detail: its agreed value, or the sides of its clash.
part detail_rules

import json { Json }
import ./clashes {
  are_instructions_of, has_open_clash, Instruction, instructions_for, is_disputed, is_one_each,
  is_open_clash, judge, last_word, Outcome, overrules_nobody_unheard, stands,
}
import ./history { History }
import ./message { Value }
import ./names { MessageId, Name }

pub data Agreed is Json { value: Value, set_by: List<MessageId> }
pub data Side is Json { value: Value, set_by: MessageId, is_replaced: Bool }

// Puts each detail among the agreed ones or the clashes.
pub fn sort_out(
  history: History,
  by_detail: Map<Name, List<Instruction>>,
) -> (Map<Name, Agreed>, Map<Name, List<Side>>) {
  proved require are_instructions_of(history, by_detail)
  proved require every _, instructions in by_detail { instructions.size > 0 }

  claim every detail: Name {
    is_shown_right(
      history,
      instructions_for(history, detail),
      result.0.get(detail),
      result.1.get(detail),
    )
  }

  var agreed = Map<Name, Agreed>(), clashes = Map<Name, List<Side>>()
  details = by_detail.keys().sorted()
  for done, detail in details {
    invariant every name: Name {
      if details[..done].has(name) {
        is_shown_right(
          history,
          instructions_for(history, name),
          agreed.get(name),
          clashes.get(name),
        )
      } else {
        not agreed.has(name) and not clashes.has(name)
      }
    }

    match take show_detail(history, by_detail[detail]) {
      :agreed(shown) => agreed[detail] = shown
      :clash(sides) => clashes[detail] = sides
    }
  }

  (agreed, clashes)
}

type DetailView = agreed(Agreed) | clash(List<Side>)

fn show_detail(history: History, instructions: [Instruction]) -> DetailView {
  proved require instructions.size > 0 and is_one_each(instructions)
  proved require every given in instructions { given.at < history.entries.size }
  claim (result is :clash(_)) == has_open_clash(history, instructions)
  claim if result is :agreed(shown) { is_agreed_right(history, instructions, shown) }
  claim if result is :clash(sides) { are_sides_right(history, instructions, sides) }

  outcome = judge(history, instructions)
  value = outcome.agreed_value() else return :clash(sides_of(history, outcome))
  :agreed(Agreed { value, set_by: outcome.standing.map(given => history.entries[given.at].id) })
}

// The instructions that stand, and then the replaced ones that are still in dispute.
fn sides_of(history: History, outcome: Outcome) -> List<Side> {
  proved require is_one_each(outcome.standing) and is_one_each(outcome.disputed)
  proved require every a in outcome.standing {
    every b in outcome.disputed {
      if a.at == b.at { a == b }
    }
  }

  claim every side in result {
    any given: Instruction {
      (outcome.standing.has(given) or outcome.disputed.has(given))
        and is_from(history, given, side.set_by, side.value)
        and side.is_replaced == not outcome.standing.has(given)
    }
  }

  claim every given: Instruction {
    if outcome.standing.has(given) or outcome.disputed.has(given) {
      any side in result { is_from(history, given, side.set_by, side.value) }
    }
  }

  claim every j in 0..result.size {
    every i in 0..j { result[i].set_by != result[j].set_by }
  }

  replaced = outcome.disputed.filter(given => not outcome.standing.has(given))
  outcome.standing.map(given => side(history, given, is_replaced: false))
    + replaced.map(given => side(history, given, is_replaced: true))
}

fn side(history: History, given: Instruction, is_replaced: Bool) -> Side {
  Side { value: given.value, set_by: history.entries[given.at].id, is_replaced }
}
