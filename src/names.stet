// The names that people choose. They have one spelling each, so that "Truck" and "truck" can't be
// two details that never clash, and one person's name can't pass for another's.

const word_bytes = ascii_set("abcdefghijklmnopqrstuvwxyz0123456789_-")

fn is_word(text: Str) -> Bool {
  1 <= text.size <= 40 and text.skip(0, word_bytes) == text.size
}

// A person's name, or a detail's.
pub type Name = Text where is_word(it), "must be 1 to 40 of a-z, 0-9, _ and -"

expect Name.of("handover_time") is not none
expect Name.of(each("", "Truck", "a b", "a:b", "é", "a".repeat(41))) is none

fn is_message_id(text: Str) -> Bool {
  (writer, label) = text.cut(':')
  is_word(writer) and is_word(label else return false)
}

// The writer's name and a label of their choice, as in "ann:7". So a courier can make one while
// offline, and never takes an id that another account will need.
pub type MessageId = Text
  where is_message_id(it), "must be a name, a colon and a label, as in ann:7"

pub fn writer_of(id: Str) -> Str {
  // The stored rule that nobody writes in another's name relies on this.
  claim not result.has(':')
  claim result == id or id.bytes.starts_with(result.bytes + [':'])

  id.cut(':').0
}

expect MessageId.of("ann:7") is not none and writer_of("ann:7") == "ann"
expect MessageId.of(each("", "ann", "ann:", ":7", "ann:7:8", "Ann:7")) is none

const max_listed_names = 10
const max_listed_ids = 100

// A few different names, or ids. They may be sent in any order, and are kept sorted, so that the
// order changes neither `==` nor what's shown. These are two types because each is saved under its
// own name, and is refused in its own words.
pub data NameList { sorted: List<Name> } where is_sorted_set(sorted, max_listed_names)
pub data IdList { sorted: List<MessageId> } where is_sorted_set(sorted, max_listed_ids)

fn is_sorted_set<T: Ordered>(items: [T], max_size: Int) -> Bool {
  1 <= items.size <= max_size and every i in 1..items.size { items[i - 1] < items[i] }
}

pub NameList is StandIn {
  is_lossless = true
  rejection = "must have 1 to {max_listed_names} different names"
  fn stand_in(self) -> List<Name> { @sorted }

  fn from_stand_in(take names: List<Name>) -> NameList? {
    NameList { sorted: try to_sorted_set(names, max_listed_names) }
  }
}

pub IdList is StandIn {
  is_lossless = true
  rejection = "must have 1 to {max_listed_ids} different ids"
  fn stand_in(self) -> List<MessageId> { @sorted }

  fn from_stand_in(take ids: List<MessageId>) -> IdList? {
    IdList { sorted: try to_sorted_set(ids, max_listed_ids) }
  }
}

// Returns none if there are no items, too many or two the same.
fn to_sorted_set<T: Ordered + Owned>(take items: List<T>, max_size: Int) -> List<T>? {
  items.sort()
  if is_sorted_set(items, max_size) { items } else { none }
}
