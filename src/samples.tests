// Messages for tests, and a slow model of who had seen what, which is written from the spec.
import ./message { Checkpoint, Message }
import ./names { IdList, MessageId, Name, NameList }

pub type Messages = Map<MessageId, Message>

// A message that cites, sets and approves these, as in `wrote("ann:2", "ann:1 bo:1", "truck=A")`.
pub fn wrote(id: Str, saw: Str = "", set: Str = "", approve: Str = "") -> (MessageId, Message) {
  cited = Set.of(saw.words().map(word => MessageId(word)))
  (MessageId(id), Message { saw: cited, set: details(set), approve: details(approve) })
}

fn details(text: Str) -> Map<Name, message.Value> {
  Map.of(text.words().list(), word => {
    (name, value) = word.cut('=')
    (Name(name), message.Value(value else panic("a detail is name=value")))
  })
}

// The same message with a checkpoint, whose lists have these words.
pub fn with_checkpoint(
  sent: (MessageId, Message),
  name: Str,
  about: Str,
  signers: Str,
) -> (MessageId, Message) {
  checkpoint = Checkpoint { name: Name(name), details: listed(about), signers: listed(signers) }
  (sent.0, Message { ..sent.1, checkpoint })
}

fn listed(text: Str) -> NameList {
  NameList { sorted: text.words().map(word => Name(word)).sorted() }
}

// The same message, which now dismisses just these ids.
pub fn with_dismissal(sent: (MessageId, Message), ids: Str) -> (MessageId, Message) {
  sorted = ids.words().map(word => MessageId(word)).sorted()
  dismiss: IdList? = if sorted.is_empty() { none } else { IdList { sorted } }
  (sent.0, Message { ..sent.1, dismiss })
}

// A generated message. Bit n of `saw` cites the one that was written n + 1 before it. Each of the
// two details is set to one of three values or left alone, and is approved in the same way.
pub data Draft {
  writer: Choice,
  saw: u8,
  truck: Choice?,
  receiver: Choice?,
  approves_truck: Choice?,
  approves_receiver: Choice?,
  is_lost: Rare,
  checkpoint: DraftCheckpoint? = none,  // Only the writer `a` sends it, as a trip's organizer.
  dismisses: u8 = 0,  // Bit n dismisses the writer's message n, which may be later or not exist.
}

// The choices stand for lists, in `written`.
pub data DraftCheckpoint { is_loading: Bool, details: Choice, signers: Choice }

pub type Choice = a | b | c
pub type Rare = Int where 0 <= it <= 15

// The drafts as messages, in the order they were written, without those that were lost on the way.
pub fn written(drafts: [Draft]) -> Messages {
  var messages = Messages(), ids = List<Text>()
  for at, draft in drafts.first_items(14) {
    var saw = "", set = "", approve = ""
    for back in 0..min(at, 8) {
      if ((draft.saw >> back) & 1) == 1 { saw += "{ids[at - 1 - back]} " }
    }

    if draft.truck is some(choice) { set += "truck={choice.name} " }
    if draft.receiver is some(choice) { set += "receiver={choice.name} " }
    if draft.approves_truck is some(choice) { approve += "truck={choice.name} " }
    if draft.approves_receiver is some(choice) { approve += "receiver={choice.name} " }
    ids.push("{draft.writer.name}:{at}")
    var sent = wrote(ids[at], saw, set, approve)
    if draft.writer is :a and draft.checkpoint is some(checkpoint) {
      sent = with_checkpoint(
        sent,
        if checkpoint.is_loading { "loading" } else { "handover" },
        ["truck receiver", "truck", "receiver"][Int(checkpoint.details)],
        ["a b", "b", "c nobody"][Int(checkpoint.signers)],
      )
    }

    dismissed = List.filled_by(8, n => n).filter(n => n != at and ((draft.dismisses >> n) & 1) == 1)
    sent = with_dismissal(sent, dismissed.map(n => "{draft.writer.name}:{n}").join(" "))
    if draft.is_lost != 7 { messages[sent.0] = sent.1 }
  }

  messages
}

// Every message that the writer of `id` had seen, including any that hasn't arrived.
pub fn seen_by(messages: Messages, id: MessageId) -> Set<MessageId> {
  var seen = Set<MessageId>(), to_visit: List<MessageId> = [id]
  while to_visit.pop() is some(next) {
    message = messages.get(next) else continue
    for cited in message.saw {
      if not seen.has(cited) { to_visit.push(cited) }
      seen.add(cited)
    }
  }

  seen
}

// The messages whose whole past has arrived, and has no circle of citations.
pub fn complete(messages: Messages) -> List<MessageId> {
  messages.keys().sorted().filter(id => {
    seen_by(messages, id).all(seen => messages.has(seen) and not seen_by(messages, seen).has(seen))
  })
}

// Whether a message that counts has dismissed this one.
pub fn is_dismissed(messages: Messages, id: MessageId) -> Bool {
  complete(messages).any(other => messages[other].dismiss is some(ids) and ids.sorted.has(id))
}

// The stuck messages that no message that counts has dismissed.
pub fn model_waiting(messages: Messages) -> List<MessageId> {
  counted = complete(messages)
  messages.keys().sorted().filter(id => not counted.has(id) and not is_dismissed(messages, id))
}

// The agreed value, straight from the spec's words.
pub fn model_value(messages: Messages, detail: Name) -> message.Value? {
  setters = complete(messages).filter(id => messages[id].set.has(detail))
  for a in setters {
    for b in setters {
      crossed = a != b and not seen_by(messages, a).has(b) and not seen_by(messages, b).has(a)
      disagree = messages[a].set[detail] != messages[b].set[detail]
      settled = setters.any(id => seen_by(messages, id).has(a) and seen_by(messages, id).has(b))
      if crossed and disagree and not settled { return none }
    }
  }

  last = try setters.first_where(id => not setters.any(other => seen_by(messages, other).has(id)))
  messages[last].set[detail]
}
