// These tests break each rule in `State.rules` on purpose. The routes never do, so nothing else
// would notice if a rule were weakened or removed.
import ./message { Checkpoint }
import ./names { IdList, NameList }

// Returns whether the rules let `user_id` make this edit, starting from a State with the trip
// "vienna", which Ann organizes, Bo and Di are on and has the message ann:1.
fn is_allowed(user_id: Str, make_edit: fn(edit State)) -> Bool {
  var before = State {}
  put_trip(edit before, "vienna", "ann", ["ann", "bo", "di"])
  put_message(edit before, "ann:1", "Packed.")
  var after = copy before, tx = saved_state.fake_tx(user_id, Moment.epoch())
  make_edit(edit after)
  saved_state.run_rules(before, after, edit tx)
  tx.broken_rule is none
}

// In these tests, a member's id is their name.
fn put_trip(edit state: State, id: Str, organizer: Str, names: [Str]) {
  people = Map.of(names, name => (Text(name), Name(name)))
  state.trips.put(id, Private(id, Trip { title: "A loan", organizer, people }))
}

fn put_message(edit state: State, id: Str, text: Str) {
  state.messages.put(("vienna", id), Private("vienna", Message { saw: Set(), text }))
}

test "only its organizer changes a trip" {
  expect is_allowed("ann", state => put_trip(edit state, "vienna", "ann", ["ann"]))
  expect not is_allowed("bo", state => put_trip(edit state, "vienna", "bo", ["bo"]))
  expect not is_allowed("bo", state => put_trip(edit state, "vienna", "ann", [
    "ann", "bo", "di", "cy",
  ]))
  expect is_allowed("bo", state => put_trip(edit state, "oslo", "bo", ["bo"]))
  expect not is_allowed("bo", state => put_trip(edit state, "oslo", "ann", ["ann"]))
}

test "anyone else may take themself off a trip, and change nothing more" {
  expect is_allowed("bo", state => put_trip(edit state, "vienna", "ann", ["ann", "di"]))
  for people in ["ann", "ann bo", "ann cy", "ann cy di"] {
    names = people.words().list()
    expect not is_allowed("bo", state => put_trip(edit state, "vienna", "ann", names))
  }

  expect not is_allowed("cy", state => put_trip(edit state, "vienna", "ann", ["ann", "di"]))
  expect not is_allowed("bo", state => put_trip(edit state, "vienna", "di", ["ann", "di"]))
  for (title, name) in [("Renamed", "di"), ("A loan", "renamed")] {
    people = Map.of_pairs([(Text("ann"), Name("ann")), (Text("di"), Name(name))])
    trip = Trip { title: Title(title), organizer: "ann", people }
    expect not is_allowed("bo", state => state.trips.put("vienna", Private("vienna", trip)))
  }
}

test "a trip is never removed, and keeps its organizer" {
  expect not is_allowed("ann", state => state.trips.remove("vienna"))
  expect not is_allowed("ann", state => put_trip(edit state, "vienna", "bo", ["ann", "bo"]))
  expect not is_allowed("ann", state => put_trip(edit state, "vienna", "ann", ["bo"]))
  expect not is_allowed("ann", state => put_trip(edit state, "oslo", "ann", ["bo"]))
}

test "a member organizes at most 10,000 trips" {
  expect is_allowed(
    "ann",
    state => for i in 1..10_000 { put_trip(edit state, "{i}", "ann", ["ann"]) },
  )
  expect not is_allowed(
    "ann",
    state => for i in 0..10_000 { put_trip(edit state, "{i}", "ann", ["ann"]) },
  )
}

test "a message is never changed or removed" {
  expect not is_allowed("ann", state => put_message(edit state, "ann:1", "Not packed."))
  expect not is_allowed("ann", state => state.messages.remove(("vienna", "ann:1")))
}

test "people write to their own trips, in their own name" {
  expect is_allowed("bo", state => put_message(edit state, "bo:1", "Hello."))
  expect not is_allowed("bo", state => put_message(edit state, "ann:2", "Hello."))
  expect not is_allowed("cy", state => put_message(edit state, "cy:1", "Hello."))
}

fn put_checkpoint(edit state: State, id: Str) {
  names = NameList { sorted: ["truck"] }
  checkpoint = Checkpoint { name: "handover", details: names, signers: names }
  state.messages.put(("vienna", id), Private("vienna", Message { saw: Set(), checkpoint }))
}

test "only a trip's organizer sets a checkpoint" {
  expect is_allowed("ann", state => put_checkpoint(edit state, "ann:2"))
  expect not is_allowed("bo", state => put_checkpoint(edit state, "bo:1"))
}

fn put_dismissal(edit state: State, id: Str, sorted: [MessageId]) {
  message = Message { saw: Set(), dismiss: IdList { sorted } }
  state.messages.put(("vienna", id), Private("vienna", message))
}

test "only its writer dismisses a message" {
  expect is_allowed("bo", state => put_dismissal(edit state, "bo:2", ["bo:1"]))
  expect not is_allowed("ann", state => put_dismissal(edit state, "ann:2", ["bo:1"]))
  expect not is_allowed("bo", state => put_dismissal(edit state, "bo:2", ["bo:1", "bob:1"]))
}

test "nobody takes over half of a trip's room" {
  expect is_allowed("bo", state => for i in 0..1_000 { put_message(edit state, "bo:{i}", "") })
  expect not is_allowed("bo", state => for i in 0..1_001 { put_message(edit state, "bo:{i}", "") })
}

test "a writer's share counts their own messages on the trip, and no others" {
  var state = State {}
  for id in ["bo:-", "bo:z", "b:1", "bo-:1", "bo9:1", "bo_:1", "bob:1"] {
    put_message(edit state, id, "")
  }

  state.messages.put(("vienna2", "bo:1"), Private("vienna2", Message { saw: Set() }))
  expect state.messages.keys_in(same_writer("vienna", "bo:1")).map(key => key.1) == ["bo:-", "bo:z"]
}
