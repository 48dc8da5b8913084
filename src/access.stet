// Who may do what. Handlers look inside rows only through these functions, and don't test the
// caller themselves.
import error
import server/private_rows { Reader }
import ./state { State, Trip }

// Someone who is on a trip. The reader is private, so that handlers can't read a row themselves.
pub check Viewer { reader: Reader, member_id: Text, pub readonly trip: Trip }

// Anyone who isn't on the trip gets 404, as if it didn't exist.
pub fn viewer_for(state: State, member_id: Str, trip_id: Str) -> Viewer {
  reader = private_rows.read_as(trip_id)
  stored = error.found(state.trips.get(trip_id))
  trip = error.found(stored.read(reader))
  if not trip.people.has(member_id) { fail error.not_found() }
  Viewer { reader, member_id, trip }
}

// Returns the trip, for a change to its people.
pub fn Viewer.trip_to_organize(self) -> Trip {
  if @trip.organizer != @member_id {
    fail error.forbidden(
      "Only the trip's organizer can change who is on it.",
      code: "not_organizer",
    )
  }

  @trip
}
