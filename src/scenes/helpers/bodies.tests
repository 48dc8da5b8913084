// Messages as JSON. A field is one or more of an object's members, and `citing` makes a body of
// them.
import json

pub fn words_of(text: Str) -> List<Text> { text.words().map(word => Text(word)) }

// A message that cites these ids, and has these fields too.
pub fn citing(saw: Str, fields: Str) -> Text { "\{\"saw\":{json.encode(words_of(saw))},{fields}}" }

// A message's `checkpoint` field, whose lists have these words.
pub fn checkpoint_field(name: Str, details: Str, signers: Str) -> Text {
  checkpoint = json.object()
    .put("name", name)
    .put("details", words_of(details))
    .put("signers", words_of(signers))

  `"checkpoint":` + checkpoint.finish()
}

// A message's `dismiss` field, which has these ids.
pub fn dismissing(ids: Str) -> Text { `"dismiss":` + json.encode(words_of(ids)) }

pub const approves_truck = `"approve":{"truck":"A"}`

pub const approves_both = `"approve":{"truck":"A","time":"10:00"}`

// The fields of a message that sets truck A, and a handover that the courier has to sign it for.
pub fn truck_handover() -> Text {
  `"set":{"truck":"A"},` + checkpoint_field("handover", "truck", "courier")
}

// The fields of a message that sets and approves a truck and a time, and sets a handover.
pub fn joint_handover(details: Str = "truck time", signers: Str = "museum courier") -> Text {
  sets_both = `"set":{"truck":"A","time":"10:00"}`
  "{sets_both},{approves_both},{checkpoint_field("handover", details, signers)}"
}

// A message with this many citations and details, and a text and values of these sizes.
pub fn sized_body(cited: Size, details: Size, text: Size, value: Size) -> Text {
  json.object()
    .put("saw", List.filled_by(cited, i => "bo:{i}"))
    .put("text", "a".repeat(text))
    .put("set", Map.of_pairs(List.filled_by(details, i => ("detail{i}", "a".repeat(value)))))
    .finish()
}

// The same JSON, with spaces after it up to this many bytes.
pub fn padded(body: Str, size: Size) -> Text { body + " ".repeat(size - body.size) }
