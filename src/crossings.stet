// Which messages crossed one, and which of those disagree with it.
import json { Json }
import ./history { History }
import ./message { Message }
import ./names { MessageId, Name }

pub data Crossing is Json { id: MessageId, disagrees_on: List<Name> }

// Whether these are just the messages that crossed the one at `at`, each with what it disagrees on.
pub spec fn are_crossings(history: History, at: Size, crossings: [Crossing]) -> Bool {
  every crossing in crossings { is_crossing(history, at, crossing) }
    and every other, entry in history.entries {
      if history.crossed(at, other) {
        any crossing in crossings { crossing.id == entry.id }
      }
    }
}

spec fn is_crossing(history: History, at: Size, crossing: Crossing) -> Bool {
  other = history.position(crossing.id) else return false
  own = history.entries.get(at) else return false
  history.crossed(at, other)
    and are_disagreements(own.message, history.entries[other].message, crossing.disagrees_on)
}

spec fn are_disagreements(a: Message, b: Message, details: [Name]) -> Bool {
  opaque
  every detail: Name {
    details.has(detail)
      == (a.set.has(detail) and b.set.has(detail) and a.set.get(detail) != b.set.get(detail))
  }
}

// This is a record of what happened, so a crossing is still listed once its clash is settled.
pub fn crossings_of(history: History, at: Size) -> List<Crossing> {
  claim are_crossings(history, at, result)

  own = history.entries[at].message
  var crossings = List<Crossing>()
  for other, entry in history.entries {
    invariant every crossing in crossings { is_crossing(history, at, crossing) }
    invariant every done in 0..other {
      if history.crossed(at, done) {
        any crossing in crossings { crossing.id == history.entries[done].id }
      }
    }

    if history.crossed(at, other) {
      crossings.push(Crossing { id: entry.id, disagrees_on: disagreements(own, entry.message) })
    }
  }

  crossings
}

fn disagreements(a: Message, b: Message) -> List<Name> {
  claim are_disagreements(a, b, result)

  a.set.keys()
    .filter(detail => b.set.get(detail) is some(value) and value != a.set[detail])
    .sorted()
}
