// Which messages crossed one, and which of those disagree with it.
import json { Json }
import ./history { History }
import ./message { Message }
import ./names { MessageId, Name }

pub data Crossing is Json { id: MessageId, disagrees_on: List<Name> }

// This is a record of what happened, so a crossing is still listed once its clash is settled.
pub fn crossings_of(history: History, at: Size) -> List<Crossing> {
  own = history.entries[at].message
  var crossings = List<Crossing>()
  for other, entry in history.entries {
    if history.crossed(at, other) {
      crossings.push(Crossing { id: entry.id, disagrees_on: disagreements(own, entry.message) })
    }
  }

  crossings
}

fn disagreements(a: Message, b: Message) -> List<Name> {
  a.set.keys()
    .filter(detail => b.set.get(detail) is some(value) and value != a.set[detail])
    .sorted()
}
