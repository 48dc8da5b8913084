// A message, as its writer sends it.
import json { Json }
import ./names { IdList, MessageId, Name, NameList }

pub const max_cited = 100
pub const max_details = 10

pub type Value = Text where 1 <= it.size <= 200
pub type Words = Text where it.size <= 4_000

pub type Cited = Set<MessageId> where it.size <= max_cited, "can name at most 100 messages"
pub type Details = Map<Name, Value> where it.size <= max_details, "can have at most 10 details"

// Who has to sign for which details, before something such as a handover may go ahead.
pub data Checkpoint { name: Name, details: NameList, signers: NameList }

pub data Message {
  // What the writer had seen: these messages, and all that their writers had seen. It has no
  // default, so that a client can't forget it.
  saw: Cited,
  text: Words = "",
  set: Details = Map(),
  approve: Details = Map(),
  written_at: Moment? = none,  // By the writer's clock. It's shown, and decides nothing.
  checkpoint: Checkpoint? = none,
  dismiss: IdList? = none,  // The writer's own messages. See `History.dismissed`.
}

pub Message is Json

pub fn Message.dismissed(self) -> [MessageId] {
  if @dismiss is some(ids) { ids.sorted } else { [] }
}

pub spec fn Message.dismisses(self, id: MessageId) -> Bool {
  @dismiss is some(ids) and ids.sorted.has(id)
}
