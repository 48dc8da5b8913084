// Who may do what. Handlers look inside rows only through these functions, and don't test the
// caller themselves.
import error
import server/private_rows { Reader }
import ./message { Checkpoint, Message }
import ./names { MessageId, Name, writer_of }
import ./state { State, Trip }

// Someone who is on a trip. The reader is private, so that handlers can't read a row themselves.
pub check Viewer { reader: Reader, member_id: Text, pub readonly trip: Trip }

// Returns none if the member isn't on the trip, or there's no such trip.
pub fn find_viewer(state: State, member_id: Str, trip_id: Str) -> Viewer? {
  claim (result is none) == (state.name_on(trip_id, member_id) is none)
  claim if result is some(viewer) { viewer.is_for(state, member_id, trip_id) }

  reader = private_rows.read_as(trip_id)
  trip = try (try state.trips.get(trip_id)).read(reader)
  if trip.people.has(member_id) { Viewer { reader, member_id, trip } } else { none }
}

// Anyone who isn't on the trip gets 404, as if it didn't exist.
pub fn viewer_for(state: State, member_id: Str, trip_id: Str) -> Viewer {
  claim succeeds == (state.name_on(trip_id, member_id) is not none)
  claim if fails refusal { identical(refusal, error.not_found()) }
  claim if succeeds { result.is_for(state, member_id, trip_id) }

  find_viewer(state, member_id, trip_id) else fail error.not_found()
}

// It's this member's, who is on this trip, and it has the trip as that's saved.
spec fn Viewer.is_for(self, state: State, member_id: Str, trip_id: Str) -> Bool {
  @reader.owner == trip_id
    and @member_id == member_id
    and state.trips.row(trip_id) is some(stored)
    and stored.read(@reader) is some(saved)
    and saved.people.has(member_id)
    and identical(saved, @trip)
}

fn Viewer.is_organizer(self) -> Bool { @trip.organizer == @member_id }

// Whether the viewer organizes the trip, and the person with this name is already on it.
pub fn Viewer.has_added(self, name: Name) -> Bool {
  @is_organizer() and @trip.people.any((_, other) => other == name)
}

// Returns the trip, for a change to its people.
pub fn Viewer.trip_to_organize(self) -> Trip {
  if not @is_organizer() {
    fail error.forbidden(
      "Only the trip's organizer can add people, or remove someone else.",
      code: "not_organizer",
    )
  }

  @trip
}

// Returns the id of the person with this name, if the viewer may take them off the trip. The
// organizer may remove anyone else, and anyone else may remove just themself.
pub fn Viewer.member_to_remove(self, name: Name) -> Text {
  member_id = if @trip.people.get(@member_id) == name {
    @member_id
  } else {
    people = @trip_to_organize().people
    error.found(people.keys().first_where(id => people.get(id) == name))
  }

  if member_id == @trip.organizer {
    fail error.conflict("The organizer stays on the trip.", code: "is_organizer")
  }

  member_id
}

pub fn Viewer.permit_checkpoint(self, checkpoint: Checkpoint?) {
  if checkpoint is not none and not @is_organizer() {
    fail error.forbidden("Only the trip's organizer can set a checkpoint.", code: "not_organizer")
  }
}

pub fn Viewer.permit_using_id(self, id: MessageId) {
  if not (@trip.people.get(@member_id) is some(name) and name == writer_of(id)) {
    fail error.forbidden("A message's id has to start with your own name.", code: "not_your_id")
  }
}

// Not even the organizer may dismiss someone else's message.
pub fn Viewer.permit_dismissing(self, ids: [MessageId]) {
  name = @trip.people[@member_id]
  if ids.any(id => writer_of(id) != name) {
    fail error.forbidden("You can dismiss only your own messages.", code: "not_your_id")
  }
}

pub fn Viewer.message(self, state: State, id: MessageId) -> Message? {
  stored = try state.messages.get((@reader.owner, id))
  stored.read(@reader) else panic("a message belongs to the trip in its key")
}

// All that has been uploaded to the trip.
pub fn Viewer.messages(self, state: State) -> Map<MessageId, Message> {
  claim state.has_thread(@reader.owner, result)

  var messages = Map<MessageId, Message>()
  for row in state.messages.all().under(@reader.owner) {
    invariant every key: (Text, Text) {
      _rest.rows_left().get(key) is none
        or (key.0 == @reader.owner
          and identical(_rest.rows_left().get(key), state.messages.row(key)))
    }

    invariant every id: MessageId {
      if _rest.rows_left().get((@reader.owner, id)) is none {
        identical(messages.get(id), state.saved_message(@reader.owner, id))
      }
    }

    (_, id) = row.key()
    messages[MessageId(id)] =
      row.value().read(@reader) else panic("a message belongs to the trip in its key")
  }

  messages
}
