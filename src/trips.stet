// The routes for trips and the people on them.
import error
import json { Json }
import system
import server/http { Created, Reply, Request, Response, SignedIn }
import server/private_rows { Private }
import server/saved_state { Tx }
import server/verbs { Verbs }
import ./access
import ./accounts
import ./allowance { row_cost }
import ./names { Name }
import ./sessions
import ./state { database, max_people, State, Title, Trip }

pub fn add_routes(edit router: http.Router<Text>) {
  router.write("POST /trips", create)
  router.read("GET /trips/:trip", show)
  router.read("GET /trips", list)
  router.write("PUT /trips/:trip/people/:name", add_person)
  router.write("DELETE /trips/:trip/people/:name", remove_person)
}

data TripView is Json { id: Text, title: Text, organizer: Name, people: List<Name> }

fn trip_view(id: Str, trip: Trip) -> TripView {
  organizer = trip.people.get(trip.organizer) else panic("an organizer stays on their trip")
  TripView { id, title: trip.title, organizer, people: trip.people.values().sorted() }
}

// The store marks a reply that it sends again under an idempotency key, and `add_person` marks its
// own repeats in the same way.
fn is_repeat(response: Response) -> Bool { response.is_repeat }

data NewTrip is Json { title: Title }

fn create(caller: SignedIn<Text>, request: Request, new: NewTrip) -> Response {
  allowance.write(request, caller, row_cost, is_repeat, (state, tx) => {
    id = tx.new_id()
    people = Map.of_pairs([(tx.user_id, accounts.own_name(tx))])
    trip = Trip { title: new.title, organizer: tx.user_id, people }
    state.trips.insert(id, Private(id, trip))
    Created(trip_view(id, trip)).respond()
  })
}

fn show(caller: SignedIn<Text>, request: Request, trip: Str) -> TripView {
  sessions.read(
    request,
    caller,
    state => trip_view(trip, access.viewer_for(state, caller.id, trip).trip),
  )
}

type PageSize = Int where 1 <= it <= 200
data Wanted { from: Text = "", limit: PageSize = 50, organizer: Name? = none }
Wanted is http.Query { null_is_none = false }  // An empty name is a 400, and not the whole list.

data TripPage { trips: List<TripView>, next: Text? }
TripPage is Json { writes_null = true }

fn list(caller: SignedIn<Text>, request: Request, wanted: Wanted) -> TripPage {
  sessions.read(request, caller, state => page_for(state, caller.id, wanted))
}

fn page_for(state: State, member_id: Str, wanted: Wanted) -> TripPage {
  // It shows no trip that they aren't on, and none by another organizer than they asked for.
  claim if succeeds {
    every view in result.trips { state.name_on(view.id, member_id) is not none }
  }

  claim if succeeds and wanted.organizer is some(name) {
    every view in result.trips { view.organizer == name }
  }

  rows = match wanted.organizer {
    some(name) => state.trips.all_with_key(it => it.person_and_organizer, (member_id, name))
    none => state.trips.all_with_key(it => it.person, member_id)
  }

  // Only the last page may be short. A full one of the largest trips is about 1 MB.
  page = rows.page(wanted.from, wanted.limit, max_bytes: system.no_limit, (id, _) => {
    (id, access.viewer_for(state, member_id, id).trip)
  })

  TripPage { trips: page.items.map(((id, trip)) => trip_view(id, trip)), next: page.next }
}

// Adding someone who is on the trip stores nothing, so it's a repeat and is free. But under a new
// idempotency key the reply has to be stored, so that costs as much as a person.
fn add_person(caller: SignedIn<Text>, request: Request, trip: Str, name: Name) -> Response {
  has_key = has_idempotency_key(request)

  // A write gets 429 once the allowance is spent, even if it would be free, so look first.
  is_free = not has_key and sessions.read(request, caller, state => {
    access.find_viewer(state, caller.id, trip) is some(viewer) and viewer.has_added(name)
  })

  if is_free { return http.empty(204) }

  allowance.write(request, caller, row_cost, is_repeat, (state, tx) => {
    viewer = access.viewer_for(state, tx.user_id, trip)
    if not viewer.has_added(name) {
      state.trips.put(trip, Private(trip, with_person(viewer.trip_to_organize(), tx, name)))
    } else if not has_key {
      return http.empty(204).as_repeat()  // Another request has added them since that look.
    }

    http.empty(204)
  })
}

// Whether a key was sent, valid or not. `header` has no value to give for one that was sent twice
// or isn't UTF-8, and says so with a 400.
fn has_idempotency_key(request: Request) -> Bool {
  (request.header("idempotency-key") is not none) catch error.Error { status: 400, .. } { true }
}

fn with_person(take trip: Trip, tx: Tx, name: Name) -> Trip {
  member = tx.members.by_name(name) else fail error.not_found("Nobody has that name.")
  trip.people[member.id] = name
  if trip.people.size > max_people {
    fail error.conflict("A trip has at most {max_people} people.", code: "too_many_people")
  }

  trip
}

pub fn remove_person(caller: SignedIn<Text>, request: Request, trip: Str, name: Name) -> Response {
  database.write(request, caller, (state, tx) => {
    take_off(edit state, tx.user_id, trip, name)
    http.empty(204)
  })
}

// The member takes the person with this name off the trip. With their own name, that's leaving.
pub fn take_off(edit state: State, member_id: Str, trip: Str, name: Name) {
  // Anyone but the organizer can leave, and is then off the trip, while everyone else stays.
  claim if (old state).name_on(trip, member_id) == name {
    succeeds == ((old state).organizer_of(trip) != member_id)
      and (fails or state.name_on(trip, member_id) is none)
      and every other: Text {
        other == member_id or state.name_on(trip, other) == (old state).name_on(trip, other)
      }
  }

  claim state.trips.differs_only_at((old state).trips, trip)
  claim identical(state.messages, (old state).messages)

  viewer = access.viewer_for(state, member_id, trip)
  var changed = viewer.trip
  _ = changed.people.swap_remove(viewer.member_to_remove(name))
  state.trips.put(trip, Private(trip, changed))
}
