// Writes that are sent again under an Idempotency-Key. What they cost is in allowance.tests.
import server/scenarios { Reply }
import ../samples { Choice }
import ./helpers/calls { restart, send, sign_up, start_trip, with_key, with_server }
import ./helpers/steps { drawn_steps }

test "whatever anyone has done since, a keyed retry gets its first reply and changes nothing" (
  seed: u64,
) with scenarios {
  set_time_limit(120s)
  with_server(() => {
    clients = Choice.all.map(person => sign_up(person.name))
    steps = drawn_steps(seed)
    var ids = List<Text>(), replies = List<Reply>()
    for at, step in steps {
      replies.push(step.send(clients, ids, key: at))
      if step is :start(_) { ids.push(replies[at].text_at("id")) }
    }

    lists = clients.map(client => client.get("/trips?limit=200").json_at("trips"))
    restart()
    for at, first in replies {
      if first.status() >= 400 { continue }  // A refusal isn't stored, so its retry runs afresh.
      repeat = steps[at].send(clients, ids, key: at)
      expect repeat.status() == first.status() and repeat.body == first.body
    }

    expect clients.map(client => client.get("/trips?limit=200").json_at("trips")) == lists
  })
}

test "being removed from a stranger's trip, or leaving it, doesn't spoil my retry of a new trip"
    with scenarios {
  with_server(() => {
    (museum, stranger) = (sign_up("museum"), sign_up("stranger"))
    _ = start_trip(museum)
    keyed = with_key(museum, 1)
    first = keyed.post("/trips", `{"title":"A second loan"}`)
    expect first.status() == 201

    for remover in [stranger, museum] {
      expect remover.delete("{start_trip(stranger, [museum])}/people/museum").status() == 204
      repeat = keyed.post("/trips", `{"title":"A second loan"}`)
      expect repeat.status() == 201 and repeat.body == first.body
      expect museum.get("/trips").int_at("trips.size") == 2
    }
  })
}

// A stored reply would take memory for a day, and a repeat is free.
test "no reply to an upload is stored, even under an idempotency key" with scenarios {
  with_server(() => {
    ann = sign_up("ann")
    trip = start_trip(ann)
    keyed = with_key(ann, 1)
    first = send(keyed, trip, "2", `{"saw":["ann:1"]}`)
    expect first.status() == 201 and first.json_at("missing") == `["ann:1"]`

    _ = send(ann, trip, "1", `{"saw":[]}`)
    repeat = send(keyed, trip, "2", `{"saw":["ann:1"]}`)
    expect repeat.status() == 200 and repeat.json_at("missing") == "[]"
  })
}

test "a reply that was kept under a key is marked as already done, unlike other repeats"
    with scenarios {
  with_server(() => {
    ann = sign_up("ann")
    trip = start_trip(ann)
    for is_repeat in [false, true] {
      expect with_key(ann, 1).put("{trip}/people/ann", "").contains("x-already-done") == is_repeat
      expect not ann.put("{trip}/people/ann", "").contains("x-already-done")
      expect not send(ann, trip, "1", `{"saw":[]}`).contains("x-already-done")
    }
  })
}
