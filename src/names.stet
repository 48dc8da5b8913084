// The names that people choose. They have one spelling each, so that "Truck" and "truck" can't be
// two details that never clash, and one person's name can't pass for another's.

const word_bytes = ascii_set("abcdefghijklmnopqrstuvwxyz0123456789_-")

fn is_word(text: Str) -> Bool {
  1 <= text.size <= 40 and text.skip(0, word_bytes) == text.size
}

// A person's name, or a detail's.
pub type Name = Text where is_word(it), "must be 1 to 40 of a-z, 0-9, _ and -"

expect Name.of("handover_time") is not none
expect Name.of(each("", "Truck", "a b", "a:b", "é", "a".repeat(41))) is none

// A few different names. They may be sent in any order, and are kept sorted, so that the order
// changes neither `==` nor what's shown.
pub data NameList { sorted: List<Name> } where 1 <= sorted.size <= 10 and is_rising(sorted)

fn is_rising<T: Ordered>(names: [T]) -> Bool {
  every i in 1..names.size { names[i - 1] < names[i] }
}

pub NameList is StandIn {
  is_lossless = true
  rejection = "must have 1 to 10 different names"
  fn stand_in(self) -> List<Name> { @sorted }

  fn from_stand_in(take names: List<Name>) -> NameList? {
    names.sort()
    if 1 <= names.size <= 10 and is_rising(names) { NameList { sorted: names } } else { none }
  }
}

fn is_message_id(text: Str) -> Bool {
  (writer, label) = text.cut(':')
  is_word(writer) and is_word(label else return false)
}

// The writer's name and a label of their choice, as in "ann:7". So a courier can make one while
// offline, and never takes an id that another account will need.
pub type MessageId = Text
  where is_message_id(it), "must be a name, a colon and a label, as in ann:7"

pub fn writer_of(id: Str) -> Str {
  // The stored rule that nobody writes in another's name relies on this.
  claim not result.has(':')
  claim result == id or id.bytes.starts_with(result.bytes + [':'])

  id.cut(':').0
}

expect MessageId.of("ann:7") is not none and writer_of("ann:7") == "ann"
expect MessageId.of(each("", "ann", "ann:", ":7", "ann:7:8", "Ann:7")) is none

// Different ids, which are kept sorted as a NameList's names are.
pub data IdList { sorted: List<MessageId> } where 1 <= sorted.size <= 100 and is_rising(sorted)

pub IdList is StandIn {
  is_lossless = true
  rejection = "must have 1 to 100 different ids"
  fn stand_in(self) -> List<MessageId> { @sorted }

  fn from_stand_in(take ids: List<MessageId>) -> IdList? {
    ids.sort()
    if 1 <= ids.size <= 100 and is_rising(ids) { IdList { sorted: ids } } else { none }
  }
}
