// Whether a detail is agreed or in a clash.
import ./history { History }
import ./message { Value }
import ./names { Name }

// The value that one message gives a detail. `at` is the message's position in the History.
pub data Instruction { at: Size, value: Value }

pub fn instructions_by_detail(history: History) -> Map<Name, List<Instruction>> {
  // No instruction is left out, and none is made up.
  claim every at, entry in history.entries {
    every detail, value in entry.message.set {
      result.get(detail) is some(instructions) and instructions.has(Instruction { at, value })
    }
  }

  claim every detail, instructions in result {
    instructions.size > 0 and every given in instructions {
      history.entries.get(given.at)?.message.set.get(detail) == given.value
    }
  }

  var by_detail = Map<Name, List<Instruction>>()
  for at, entry in history.entries {
    for detail, value in entry.message.set {
      by_detail.get_or_insert(detail, []).push(Instruction { at, value })
    }
  }

  by_detail
}

// What has come of the instructions for one detail.
pub data Outcome {
  standing: List<Instruction>,  // Those that nothing has replaced.
  disputed: List<Instruction>,  // Those that a standing one crossed and disagrees with.
}

// A disputed instruction counts even if it has been replaced. Otherwise a writer who changed their
// mind, and happened to match the other side, would end a clash that they'd never seen.
pub fn Outcome.is_clash(self) -> Bool { not @disputed.is_empty() }

pub fn Outcome.agreed_value(self) -> Value? {
  if @is_clash() { none } else { (try @standing.first()).value }
}

// Two instructions crossed and disagree, and none was written after seeing both.
spec fn is_open_clash(
  history: History,
  instructions: [Instruction],
  a: Instruction,
  b: Instruction,
) -> Bool {
  a.value != b.value and history.crossed(a.at, b.at) and not any later in instructions {
    history.had_seen(later.at, a.at) and history.had_seen(later.at, b.at)
  }
}

pub spec fn has_open_clash(history: History, instructions: [Instruction]) -> Bool {
  any a in instructions {
    any b in instructions { is_open_clash(history, instructions, a, b) }
  }
}

// Whoever asked for another value was seen by someone who asked for this one.
pub spec fn overrules_nobody_unheard(
  history: History,
  instructions: [Instruction],
  value: Value,
) -> Bool {
  every given in instructions {
    given.value == value or any later in instructions {
      later.value == value and history.had_seen(later.at, given.at)
    }
  }
}

// No message gives two values.
pub spec fn is_one_each(instructions: [Instruction]) -> Bool {
  every a in instructions {
    every b in instructions {
      if a.at == b.at { a.value == b.value }
    }
  }
}

spec fn stands(history: History, instructions: [Instruction], given: Instruction) -> Bool {
  instructions.has(given) and not any later in instructions { history.had_seen(later.at, given.at) }
}

// Follows an instruction through its replacements to one that stands.
spec fn last_word(
  history: History,
  instructions: [Instruction],
  given: Instruction,
) -> Instruction {
  claim if instructions.has(given) { stands(history, instructions, result) }
  claim result == given or history.had_seen(result.at, given.at)
  decreases history.entries.size - given.at

  next = instructions.first_where(later => history.had_seen(later.at, given.at)) else return given
  last_word(history, instructions, next)
}

pub fn judge(history: History, instructions: [Instruction]) -> Outcome {
  proved require is_one_each(instructions)

  // An instruction is replaced just when the writer of another had seen it.
  claim every given: Instruction {
    result.standing.has(given) == stands(history, instructions, given)
  }

  claim result.is_clash() == has_open_clash(history, instructions)

  // A detail never drops out of sight, and nobody is overruled by someone who hadn't heard them.
  claim (result.agreed_value() is none) == (instructions.size == 0 or result.is_clash())
  claim if result.agreed_value() is some(value) {
    overrules_nobody_unheard(history, instructions, value)
  }

  standing = instructions.filter(given => {
    not instructions.any(later => history.had_seen(later.at, given.at))
  })

  disputed = instructions.filter(given => {
    standing.any(other => history.crossed(given.at, other.at) and given.value != other.value)
  })

  prove every given in instructions { standing.has(last_word(history, instructions, given)) }
  prove every given in disputed {
    any other in instructions { is_open_clash(history, instructions, given, other) }
  }

  prove if disputed.is_empty() {
    every given in instructions {
      every other in standing {
        given.value == other.value or history.had_seen(other.at, given.at)
      }
    }
  }

  Outcome { standing, disputed }
}
