// What the plan has to show of its details. Only proofs use these, and the code that works them out
// mustn't share them.
part of details

// A detail is listed just once if it has been set: as a clash if one is open, or else as agreed.
pub spec fn is_shown_right(
  history: History,
  instructions: [Instruction],
  agreed: Agreed?,
  clash: List<Side>?,
) -> Bool {
  if instructions.size == 0 {
    agreed is none and clash is none
  } else if has_open_clash(history, instructions) {
    agreed is none and clash is some(sides) and are_sides_right(history, instructions, sides)
  } else {
    clash is none and agreed is some(shown) and is_agreed_right(history, instructions, shown)
  }
}

spec fn is_from(history: History, given: Instruction, id: MessageId, value: Value) -> Bool {
  history.entries.get(given.at)?.id == id and given.value == value
}

// It names just the instructions that stand, and they all give its value.
spec fn is_agreed_right(history: History, instructions: [Instruction], shown: Agreed) -> Bool {
  opaque
  overrules_nobody_unheard(history, instructions, shown.value)
    and every id in shown.set_by {
      any given in instructions {
        stands(history, instructions, given) and is_from(history, given, id, shown.value)
      }
    }
    and every given in instructions {
      if stands(history, instructions, given) {
        any id in shown.set_by { is_from(history, given, id, shown.value) }
      }
    }
}

spec fn is_side(history: History, instructions: [Instruction], given: Instruction) -> Bool {
  stands(history, instructions, given) or is_disputed(history, instructions, given)
}

// Each instruction that stands or is disputed is listed once, with its own value, and no other is.
spec fn are_sides_right(history: History, instructions: [Instruction], sides: [Side]) -> Bool {
  opaque
  every side in sides {
    any given in instructions {
      is_side(history, instructions, given)
        and is_from(history, given, side.set_by, side.value)
        and side.is_replaced == not stands(history, instructions, given)
    }
  }
    and every given in instructions {
      if is_side(history, instructions, given) {
        any side in sides { is_from(history, given, side.set_by, side.value) }
      }
    }
    and every j in 0..sides.size {
      every i in 0..j { sides[i].set_by != sides[j].set_by }
    }
}

// Whoever reads a clash is shown a real disagreement. By citing its sides they have seen every
// instruction for the detail, so none is hidden that could keep the clash open.
pub proof fn sides_are_enough_to_settle(
  history: History,
  instructions: [Instruction],
  sides: [Side],
) {
  require has_open_clash(history, instructions) and are_sides_right(history, instructions, sides)

  claim any a in sides {
    any b in sides { a.value != b.value }
  }

  claim every given in instructions {
    history.is_covered_by(sides.map(side => side.set_by), given.at)
  }

  prove every given in instructions {
    if is_side(history, instructions, given) {
      given.at < history.entries.size
        and sides.map(side => side.set_by).has(history.entries[given.at].id)
    }
  }

  prove every given in instructions {
    is_side(history, instructions, last_word(history, instructions, given))
  }

  prove every a in instructions {
    every b in instructions {
      if is_open_clash(history, instructions, a, b) {
        last_word(history, instructions, a).value == b.value or is_side(history, instructions, b)
      }
    }
  }

  prove every a in instructions {
    every b in instructions {
      if is_open_clash(history, instructions, a, b) {
        any c in instructions {
          any d in instructions {
            is_side(history, instructions, c)
              and is_side(history, instructions, d)
              and c.value != d.value
          }
        }
      }
    }
  }
}

pub spec fn is_agreed_value(history: History, detail: Name, value: Value) -> Bool {
  instructions = instructions_for(history, detail)
  not has_open_clash(history, instructions) and any given in instructions {
    stands(history, instructions, given) and given.value == value
  }
}

pub proof fn shown_value_is_agreed(
  history: History,
  detail: Name,
  agreed: Agreed?,
  clash: List<Side>?,
  value: Value,
) {
  spec instructions = instructions_for(history, detail)

  require is_shown_right(history, instructions, agreed, clash)

  claim (agreed?.value == value) == is_agreed_value(history, detail, value)

  if instructions.first() is some(first) {
    prove stands(history, instructions, last_word(history, instructions, first))
  }
}
