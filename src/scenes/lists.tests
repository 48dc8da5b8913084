// The list of my trips, whole or narrowed to one organizer.
import server/scenarios { TestClient }
import ../samples { Choice }
import ./helpers/calls { no_trips, restart, sign_up, start_trip, with_server }
import ./helpers/loans { Loan, set_up_loan }
import ./helpers/steps { drawn_steps, Step }

test "trips are listed in pages" with scenarios {
  with_server(() => {
    ann = sign_up("ann")
    for _ in 0..3 { _ = start_trip(ann) }
    first = ann.get("/trips?limit=2")
    last = ann.get("/trips?limit=2&from={first.text_at("next")}")
    expect first.int_at("trips.size") == 2 and last.int_at("trips.size") == 1
    expect last.json_at("next") == "null"
  })
}

test "a page has room for 1 to 200 trips" with scenarios {
  with_server(() => {
    museum = set_up_loan().museum
    for (limit, status) in [(200, 200), (0, 400), (201, 400)] {
      expect museum.get("/trips?limit={limit}").status() == status
    }
  })
}

test "a stranger's trips don't bury those of the organizer that I ask for" with scenarios {
  with_server(() => {
    Loan { trip, museum, courier, stranger, .. } = set_up_loan()
    for _ in 0..3 { _ = start_trip(stranger, [courier]) }
    _ = start_trip(museum)
    last_trip = start_trip(museum, [courier])

    first = courier.get("/trips?organizer=museum&limit=1")
    expect first.json_at("trips") == "[{courier.get(trip).body}]"
    last = courier.get("/trips?organizer=museum&limit=1&from={first.text_at("next")}")
    expect last.json_at("trips") == "[{courier.get(last_trip).body}]"
    expect last.json_at("next") == "null"
    expect courier.get("/trips?organizer=stranger").int_at("trips.size") == 3
    expect courier.get("/trips").int_at("trips.size") == 5
  })
}

test "an unknown organizer looks like one whose trips I'm not on, and a bad name is refused"
    with scenarios {
  with_server(() => {
    Loan { courier, office, .. } = set_up_loan()
    for office_has_trip in [false, true] {
      if office_has_trip { _ = start_trip(office) }
      for name in ["nobody", "office", "muse", "museums"] {
        expect courier.get("/trips?organizer={name}").body == no_trips
      }
    }

    for name in ["", "a%20b", "Museum", "museum%00", "a".repeat(41)] {
      expect courier.get("/trips?organizer={name}").status() == 400
    }
  })
}

// A slow model of who is on a trip, which is written from README.md's rules.
data ModelTrip { organizer: Choice, people: List<Choice> }

// Returns the status that the step should get.
fn Step.apply(self, edit trips: List<ModelTrip>) -> Int {
  match self {
    :start(by) => {
      trips.push(ModelTrip { organizer: by, people: [by] })
      201
    }
    :add(by, trip, person) => {
      if not trips[trip].people.has(by) { return 404 }
      if by != trips[trip].organizer { return 403 }
      trips[trip].people.push_unique(person)
      204
    }
    :remove(by, trip, person) => {
      if not trips[trip].people.has(by) { return 404 }
      if by != trips[trip].organizer and by != person { return 403 }
      if person == trips[trip].organizer { return 409 }
      if not trips[trip].people.has(person) { return 404 }
      trips[trip].people.retain(other => other != person)
      204
    }
  }
}

// Reads a list in pages of two, and returns its trips' ids.
fn listed_ids(client: TestClient, filter: Str) -> List<Text> {
  var ids = List<Text>(), from = ""
  loop {
    page = client.get("/trips?limit=2&from={from}{filter}")
    size = page.int_at("trips.size")
    expect size <= 2 and (size > 0 or ids.is_empty())
    for at in 0..size { ids.push(page.text_at("trips.{at}.id")) }
    if page.json_at("next") == "null" { return ids }
    expect size == 2
    from = page.text_at("next")
  }
}

test "whoever is added, is removed or leaves, each list has just the model's trips" (seed: u64)
    with scenarios {
  set_time_limit(120s)
  with_server(() => {
    clients = Choice.all.map(person => sign_up(person.name))
    var ids = List<Text>(), trips = List<ModelTrip>()
    for at, step in drawn_steps(seed) {
      reply = step.send(clients, ids)
      expect reply.status() == step.apply(edit trips)
      if step is :start(_) { ids.push(reply.text_at("id")) }
      if at == 40 { restart() }
    }

    by_id = Map.of_pairs(List.filled_by(ids.size, at => (ids[at], trips[at])))
    for at, person in Choice.all {
      own = ids.filter(id => by_id[id].people.has(person))
      expect listed_ids(clients[at], "") == own
      for organizer in Choice.all {
        expect listed_ids(clients[at], "&organizer={organizer.name}")
          == own.filter(id => by_id[id].organizer == organizer)
      }
    }
  })
}
