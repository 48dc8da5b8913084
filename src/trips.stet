// The routes for trips and the people on them.
import error
import json { Json }
import system
import server/http { Created, Reply, Request, Response, SignedIn }
import server/private_rows { Private }
import server/verbs { Verbs }
import ./access
import ./accounts
import ./allowance { row_cost }
import ./names { Name }
import ./state { database, max_people, State, Title, Trip }

pub fn add_routes(edit router: http.Router<Text>) {
  router.write("POST /trips", create)
  router.read("GET /trips/:trip", show)
  router.read("GET /trips", list)
  router.write("PUT /trips/:trip/people/:name", add_person)
  router.write("DELETE /trips/:trip/people/:name", remove_person)
}

data TripView is Json { id: Text, title: Text, organizer: Name, people: List<Name> }

fn trip_view(id: Str, trip: Trip) -> TripView {
  organizer = trip.people.get(trip.organizer) else panic("an organizer stays on their trip")
  TripView { id, title: trip.title, organizer, people: trip.people.values().sorted() }
}

data NewTrip is Json { title: Title }

fn create(caller: SignedIn<Text>, request: Request, new: NewTrip) -> Response {
  allowance.write(request, caller, row_cost, (state, tx) => {
    id = tx.new_id()
    people = Map.of_pairs([(tx.user_id, accounts.own_name(tx))])
    trip = Trip { title: new.title, organizer: tx.user_id, people }
    state.trips.insert(id, Private(id, trip))
    Created(trip_view(id, trip)).respond()
  })
}

fn show(caller: SignedIn<Text>, request: Request, trip: Str) -> TripView {
  accounts.read(
    request,
    caller,
    state => trip_view(trip, access.viewer_for(state, caller.id, trip).trip),
  )
}

type PageSize = Int where 1 <= it <= 200
data Wanted { from: Text = "", limit: PageSize = 50, organizer: Name? = none }
Wanted is http.Query { null_is_none = false }  // An empty name is a 400, and not the whole list.

data TripPage { trips: List<TripView>, next: Text? }
TripPage is Json { writes_null = true }

fn list(caller: SignedIn<Text>, request: Request, wanted: Wanted) -> TripPage {
  accounts.read(request, caller, state => page_for(state, caller.id, wanted))
}

fn page_for(state: State, member_id: Str, wanted: Wanted) -> TripPage {
  // It shows no trip that they aren't on, and none by another organizer than they asked for.
  claim if succeeds {
    every view in result.trips { state.name_on(view.id, member_id) is not none }
  }

  claim if succeeds and wanted.organizer is some(name) {
    every view in result.trips { view.organizer == name }
  }

  rows = match wanted.organizer {
    some(name) => state.trips.all_with_key(it => it.person_and_organizer, (member_id, name))
    none => state.trips.all_with_key(it => it.person, member_id)
  }

  // Only the last page may be short. A full one of the largest trips is about 1 MB.
  page = rows.page(wanted.from, wanted.limit, max_bytes: system.no_limit, (id, _) => {
    (id, access.viewer_for(state, member_id, id).trip)
  })

  TripPage { trips: page.items.map(((id, trip)) => trip_view(id, trip)), next: page.next }
}

// Adding someone who is on the trip is a free repeat, unless its reply has to be kept under a key.
fn add_person(caller: SignedIn<Text>, request: Request, trip: Str, name: Name) -> Response {
  // A key that can't be read is left for the write to refuse.
  has_key = (request.header("idempotency-key") is not none) catch _ { true }
  if not has_key
      and accounts.read(request, caller, state => has_added(state, caller.id, trip, name)) {
    return http.empty(204)  // Even if the allowance is spent.
  }

  allowance.write(request, caller, row_cost, (state, tx) => {
    var changed = access.viewer_for(state, tx.user_id, trip).trip_to_organize()
    member = tx.members.by_name(name) else fail error.not_found("Nobody has that name.")

    // Another request may have added them since that read.
    if changed.people.has(member.id) {
      return if has_key { http.empty(204) } else { http.empty(204).as_repeat() }
    }

    changed.people[member.id] = name
    if changed.people.size > max_people {
      fail error.conflict("A trip has at most {max_people} people.", code: "too_many_people")
    }

    state.trips.put(trip, Private(trip, changed))
    http.empty(204)
  })
}

// Whether the member organizes the trip, and the person with this name is on it.
fn has_added(state: State, member_id: Str, trip: Str, name: Name) -> Bool {
  organized = access.viewer_for(state, member_id, trip).trip_to_organize() catch _ { return false }
  organized.people.values().has(name)
}

pub fn remove_person(caller: SignedIn<Text>, request: Request, trip: Str, name: Name) -> Response {
  database.write(request, caller, (state, tx) => {
    take_off(edit state, tx.user_id, trip, name)
    http.empty(204)
  })
}

// The member takes the person with this name off the trip. With their own name, that's leaving.
pub fn take_off(edit state: State, member_id: Str, trip: Str, name: Name) {
  // Anyone but the organizer can leave, and is then off the trip, while everyone else stays.
  claim if (old state).name_on(trip, member_id) == name {
    succeeds == ((old state).organizer_of(trip) != member_id)
      and (fails or state.name_on(trip, member_id) is none)
      and every other: Text {
        other == member_id or state.name_on(trip, other) == (old state).name_on(trip, other)
      }
  }

  claim state.trips.differs_only_at((old state).trips, trip)
  claim identical(state.messages, (old state).messages)

  viewer = access.viewer_for(state, member_id, trip)
  var changed = viewer.trip
  _ = changed.people.swap_remove(viewer.member_to_remove(name))
  state.trips.put(trip, Private(trip, changed))
}
