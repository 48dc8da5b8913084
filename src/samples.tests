// Messages for tests, and a slow model of who had seen what, which is written from the spec.
import ./message { Message }
import ./names { MessageId, Name }

pub type Messages = Map<MessageId, Message>

// A message that cites, sets and approves these, as in `wrote("ann:2", "ann:1 bo:1", "truck=A")`.
pub fn wrote(id: Str, saw: Str = "", set: Str = "", approve: Str = "") -> (MessageId, Message) {
  cited = Set.of(saw.words().map(word => MessageId(word)))
  (MessageId(id), Message { saw: cited, set: details(set), approve: details(approve) })
}

fn details(text: Str) -> Map<Name, message.Value> {
  Map.of(text.words().list(), word => {
    (name, value) = word.cut('=')
    (Name(name), message.Value(value else panic("a detail is name=value")))
  })
}

// A generated message. Bit n of `saw` cites the one that was written n + 1 before it, and `truck`
// and `receiver` choose among three values, or leave the detail alone. `approves` is a truck.
pub data Draft {
  writer: Choice,
  saw: u8,
  truck: Choice?,
  receiver: Choice?,
  approves: Choice?,
  is_lost: Rare,
}

pub type Choice = a | b | c
pub type Rare = Int where 0 <= it <= 15

// The drafts as messages, in the order they were written, without those that were lost on the way.
pub fn written(drafts: [Draft]) -> Messages {
  var messages = Messages(), ids = List<Text>()
  for at, draft in drafts.first_items(14) {
    var saw = "", set = "", approve = ""
    for back in 0..min(at, 8) {
      if ((draft.saw >> back) & 1) == 1 { saw += "{ids[at - 1 - back]} " }
    }

    if draft.truck is some(choice) { set += "truck={choice.name} " }
    if draft.receiver is some(choice) { set += "receiver={choice.name} " }
    if draft.approves is some(choice) { approve = "truck={choice.name}" }
    ids.push("{draft.writer.name}:{at}")
    (id, message) = wrote(ids[at], saw, set, approve)
    if draft.is_lost != 7 { messages[id] = message }
  }

  messages
}

// Every message that the writer of `id` had seen, including any that hasn't arrived.
pub fn seen_by(messages: Messages, id: MessageId) -> Set<MessageId> {
  var seen = Set<MessageId>(), to_visit: List<MessageId> = [id]
  while to_visit.pop() is some(next) {
    message = messages.get(next) else continue
    for cited in message.saw {
      if not seen.has(cited) { to_visit.push(cited) }
      seen.add(cited)
    }
  }

  seen
}

// The messages whose whole past has arrived.
pub fn complete(messages: Messages) -> List<MessageId> {
  messages.keys().filter(id => seen_by(messages, id).all(seen => messages.has(seen))).sorted()
}
