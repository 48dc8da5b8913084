// Whether a detail is agreed or in a clash.
import ./history { History }
import ./message { Value }
import ./names { Name }

// The value that one message gives a detail, or to anything else that's settled as a detail is.
// `at` is the message's position in the History.
pub data Instruction<V = Value> { at: Size, value: V }

// The instructions that the history's first `count` messages give for a detail.
pub spec fn instructions_in(history: History, detail: Name, count: Size) -> [Instruction] {
  require count <= history.entries.size

  // No instruction is left out, and none is made up or repeated.
  claim every at in 0..count {
    if history.entries[at].message.set.get(detail) is some(value) {
      result.has(Instruction { at, value })
    }
  }

  claim every given in result {
    given.at < count and history.entries[given.at].message.set.get(detail) == given.value
  }

  claim is_one_each(result)

  if count == 0 { return [] }
  at = count - 1
  earlier = instructions_in(history, detail, at)
  value = history.entries[at].message.set.get(detail) else return earlier
  earlier + [Instruction { at, value }]
}

pub spec fn instructions_for(history: History, detail: Name) -> [Instruction] {
  instructions_in(history, detail, history.entries.size)
}

// Whether each detail has just the instructions that the history gives for it.
pub spec fn are_instructions_of(history: History, by_detail: Map<Name, List<Instruction>>) -> Bool {
  every detail: Name {
    (by_detail.get(detail) else []) == instructions_for(history, detail)
  }
}

pub fn instructions_by_detail(history: History) -> Map<Name, List<Instruction>> {
  claim are_instructions_of(history, result)
  claim every _, instructions in result { instructions.size > 0 }

  var by_detail = Map<Name, List<Instruction>>()
  for at, entry in history.entries {
    invariant every name: Name {
      (by_detail.get(name) else []) == instructions_in(history, name, at)
    }

    invariant every _, instructions in by_detail { instructions.size > 0 }

    for detail, value in entry.message.set {
      invariant every name: Name {
        (by_detail.get(name) else [])
          == instructions_in(history, name, if _rest.has(name) { at } else { at + 1 })
      }

      invariant every _, instructions in by_detail { instructions.size > 0 }

      by_detail.get_or_insert(detail, []).push(Instruction { at, value })
    }
  }

  by_detail
}

// What has come of the instructions for one detail.
pub data Outcome<V = Value> {
  standing: List<Instruction<V>>,  // Those that nothing has replaced.
  disputed: List<Instruction<V>>,  // Those that a standing one crossed and disagrees with.
}

// A disputed instruction counts even if it has been replaced. Otherwise a writer who changed their
// mind, and happened to match the other side, would end a clash that they'd never seen.
pub fn Outcome.is_clash(self) -> Bool { not @disputed.is_empty() }

pub fn Outcome.agreed_value<V: Copy>(self) -> V? {
  if @is_clash() { none } else { (try @standing.first()).value }
}

// Two instructions crossed and disagree, and none was written after seeing both.
pub spec fn is_open_clash<V: Equal + Copy + Owned>(
  history: History,
  instructions: [Instruction<V>],
  a: Instruction<V>,
  b: Instruction<V>,
) -> Bool {
  a.value != b.value and history.crossed(a.at, b.at) and not any later in instructions {
    history.had_seen(later.at, a.at) and history.had_seen(later.at, b.at)
  }
}

pub spec fn has_open_clash<V: Equal + Copy + Owned>(
  history: History,
  instructions: [Instruction<V>],
) -> Bool {
  any a in instructions {
    any b in instructions { is_open_clash(history, instructions, a, b) }
  }
}

// Whoever asked for another value was seen by someone who asked for this one.
pub spec fn overrules_nobody_unheard<V: Equal + Copy + Owned>(
  history: History,
  instructions: [Instruction<V>],
  value: V,
) -> Bool {
  every given in instructions {
    given.value == value or any later in instructions {
      later.value == value and history.had_seen(later.at, given.at)
    }
  }
}

// They're in the history's order, and no two are from one message.
pub spec fn is_one_each<V: Equal + Copy + Owned>(instructions: [Instruction<V>]) -> Bool {
  every j in 0..instructions.size {
    every i in 0..j { instructions[i].at < instructions[j].at }
  }
}

pub spec fn stands<V: Equal + Copy + Owned>(
  history: History,
  instructions: [Instruction<V>],
  given: Instruction<V>,
) -> Bool {
  instructions.has(given) and not any later in instructions { history.had_seen(later.at, given.at) }
}

// It's in an open clash with one that stands.
pub spec fn is_disputed<V: Equal + Copy + Owned>(
  history: History,
  instructions: [Instruction<V>],
  given: Instruction<V>,
) -> Bool {
  instructions.has(given) and any other in instructions {
    stands(history, instructions, other) and is_open_clash(history, instructions, given, other)
  }
}

// Follows an instruction through its replacements to one that stands.
pub spec fn last_word<V: Equal + Copy + Owned>(
  history: History,
  instructions: [Instruction<V>],
  given: Instruction<V>,
) -> Instruction<V> {
  claim if instructions.has(given) { stands(history, instructions, result) }
  claim result == given or history.had_seen(result.at, given.at)
  decreases history.entries.size - given.at

  next = instructions.first_where(later => history.had_seen(later.at, given.at)) else return given
  last_word(history, instructions, next)
}

pub fn judge<V: Equal + Copy + Owned>(
  history: History,
  instructions: [Instruction<V>],
) -> Outcome<V> {
  proved require is_one_each(instructions)

  // An instruction is replaced just when the writer of another had seen it.
  claim every given: Instruction<V> {
    result.standing.has(given) == stands(history, instructions, given)
  }

  claim every given: Instruction<V> {
    result.disputed.has(given) == is_disputed(history, instructions, given)
  }

  claim is_one_each(result.standing) and is_one_each(result.disputed)
  claim result.is_clash() == has_open_clash(history, instructions)

  // A detail never drops out of sight, and nobody is overruled by someone who hadn't heard them.
  claim (result.agreed_value() is none) == (instructions.size == 0 or result.is_clash())
  claim if result.agreed_value() is some(value) {
    overrules_nobody_unheard(history, instructions, value)
      and every given in result.standing { given.value == value }
  }

  standing = instructions.filter(given => {
    not instructions.any(later => history.had_seen(later.at, given.at))
  })

  disputed = instructions.filter(given => {
    standing.any(other => history.crossed(given.at, other.at) and given.value != other.value)
  })

  prove every given: Instruction<V> { standing.has(given) == stands(history, instructions, given) }
  prove every given in instructions {
    every other in standing {
      is_open_clash(history, instructions, given, other)
        == (history.crossed(given.at, other.at) and given.value != other.value)
    }
  }

  prove every given in disputed { is_disputed(history, instructions, given) }
  prove every given in instructions { standing.has(last_word(history, instructions, given)) }
  prove every given in disputed {
    any other in instructions { is_open_clash(history, instructions, given, other) }
  }

  prove if disputed.is_empty() {
    every given in instructions {
      every other in standing {
        given.value == other.value or history.had_seen(other.at, given.at)
      }
    }
  }

  Outcome { standing, disputed }
}
