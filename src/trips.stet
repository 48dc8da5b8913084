// The routes for trips and the people on them.
import json { Json }
import server/http { Created, Reply, Request, Response, SignedIn }
import server/private_rows { Private }
import server/verbs { Verbs }
import ./access
import ./accounts
import ./names { Name }
import ./state { database, Title, Trip }

pub fn add_routes(edit router: http.Router<Text>) {
  router.write("POST /trips", create)
  router.read("GET /trips/:trip", show)
}

data TripView is Json { id: Text, title: Text, organizer: Name, people: List<Name> }

fn trip_view(id: Str, trip: Trip) -> TripView {
  organizer = trip.people.get(trip.organizer) else panic("an organizer stays on their trip")
  TripView { id, title: trip.title, organizer, people: trip.people.values().sorted() }
}

data NewTrip is Json { title: Title }

fn create(caller: SignedIn<Text>, request: Request, new: NewTrip) -> Response {
  database.write(request, caller, (state, tx) => {
    id = tx.new_id()
    people = Map.of_pairs([(tx.user_id, accounts.own_name(tx))])
    trip = Trip { title: new.title, organizer: tx.user_id, people }
    state.trips.insert(id, Private(id, trip))
    Created(trip_view(id, trip)).respond()
  })
}

fn show(caller: SignedIn<Text>, request: Request, trip: Str) -> TripView {
  database.read(request, state => trip_view(trip, access.viewer_for(state, caller.id, trip).trip))
}
