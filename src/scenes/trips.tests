// Trips and their people: starting one, adding, removing and leaving.
import json
import tasks
import server/scenarios { anonymous }
import ./helpers/bodies { padded, truck_handover }
import ./helpers/calls { no_trips, restart, send, sign_up, start_trip, with_server }
import ./helpers/loans { Loan, set_up_loan }

test "a trip survives a crash, and only its people see it" with scenarios {
  with_server(() => {
    (ann, bo) = (sign_up("ann"), sign_up("bo"))
    trip = start_trip(ann)

    restart()
    expect ann.get(trip).text_at("title") == "ann's loan"
    expect ann.get(trip).json_at("people") == `["ann"]`
    expect bo.get(trip).status() == 404
    expect anonymous().get(trip).status() == 401
  })
}

test "a title has 1 to 200 characters, in a body of up to 64 KiB" with scenarios {
  with_server(() => {
    museum = set_up_loan(truck_handover()).museum
    expect museum.post("/trips", padded(`{"title":"A loan"}`, 65_537)).status() == 413
    expect museum.post("/trips", padded(`{"title":"A loan"}`, 65_536)).status() == 201
    for (length, status) in [(200, 201), (201, 400), (0, 400)] {
      body = json.object().put("title", "é".repeat(length)).finish()
      expect museum.post("/trips", body).status() == status
    }
  })
}

test "only the organizer adds people and removes others" with scenarios {
  with_server(() => {
    (ann, bo, cy) = (sign_up("ann"), sign_up("bo"), sign_up("cy"))
    trip = start_trip(ann, [bo])
    expect bo.get(trip).json_at("people") == `["ann","bo"]`
    expect bo.get("/trips").int_at("trips.size") == 1
    expect bo.put("{trip}/people/cy", "").status() == 403
    expect bo.delete("{trip}/people/ann").status() == 403
    expect cy.put("{trip}/people/cy", "").status() == 404
    expect ann.put("{trip}/people/nobody", "").status() == 404
    expect ann.delete("{trip}/people/ann").status() == 409

    expect ann.delete("{trip}/people/bo").status() == 204
    expect bo.get(trip).status() == 404
    expect bo.get("/trips").int_at("trips.size") == 0
  })
}

test "a trip has at most 100 people" with scenarios {
  with_server(() => {
    ann = sign_up("ann")
    trip = start_trip(ann, List.filled_by(99, i => sign_up("person{i}")))
    _ = sign_up("bo")
    expect ann.put("{trip}/people/bo", "").text_at("error") == "too_many_people"
    expect ann.put("{trip}/people/person0", "").status() == 204
  })
}

test "removing someone shuts them out, but doesn't end their clash" with scenarios {
  with_server(() => {
    (ann, bo) = (sign_up("ann"), sign_up("bo"))
    trip = start_trip(ann, [bo])
    _ = send(ann, trip, "1", `{"saw":[],"set":{"truck":"A"}}`)
    _ = send(bo, trip, "1", `{"saw":[],"set":{"truck":"B"}}`)
    expect ann.delete("{trip}/people/bo").status() == 204
    expect send(bo, trip, "2", `{"saw":["ann:1","bo:1"],"set":{"truck":"B"}}`).status() == 404
    expect bo.get("{trip}/plan").status() == 404
    expect ann.get("{trip}/plan").int_at("clashes.truck.size") == 2
  })
}

test "leaving shuts me out, and changes nothing else that the others see" with scenarios {
  with_server(() => {
    Loan { trip, museum, courier, office, .. } = set_up_loan()
    truck_a = `{"saw":[],"set":{"truck":"A"}}`
    expect send(courier, trip, "1", truck_a).status() == 201
    expect send(office, trip, "1", `{"saw":[],"set":{"truck":"B"}}`).status() == 201
    (plan, thread) = (museum.get("{trip}/plan"), museum.get("{trip}/messages"))
    expect plan.int_at("clashes.truck.size") == 2

    expect courier.delete("{trip}/people/courier").status() == 204
    for restarts in [false, true] {
      if restarts { restart() }

      expect museum.get("{trip}/plan").body == plan.body
      expect museum.get("{trip}/messages").body == thread.body
      expect museum.get(trip).json_at("people") == `["museum","office"]`
      expect courier.get("/trips").body == no_trips
      for path in ["", "/plan", "/messages", "/messages/courier:1/crossed"] {
        expect courier.get("{trip}{path}").status() == 404
      }

      expect send(courier, trip, "1", truck_a).status() == 404
      expect courier.put("{trip}/people/courier", "").status() == 404
      expect courier.delete("{trip}/people/courier").status() == 404
    }
  })
}

test "my waiting message counts after I leave, and I see it all if I'm added again" with scenarios {
  with_server(() => {
    Loan { trip, museum, courier, office, .. } = set_up_loan()
    truck_c = `{"saw":["office:1"],"set":{"truck":"C"}}`
    expect send(courier, trip, "1", truck_c).status() == 201
    expect courier.delete("{trip}/people/courier").status() == 204
    expect send(office, trip, "1", `{"saw":[],"set":{"truck":"B"}}`).status() == 201
    plan = museum.get("{trip}/plan")
    expect plan.json_at("agreed") == `{"truck":{"value":"C","set_by":["courier:1"]}}`
    expect plan.json_at("waiting") == "[]"

    expect museum.put("{trip}/people/courier", "").status() == 204
    expect courier.get("{trip}/plan").body == plan.body
    expect send(courier, trip, "1", truck_c).status() == 200
  })
}

test "the organizer can't leave, and the others can do no more than leave" with scenarios {
  with_server(() => {
    Loan { trip, museum, courier, stranger, .. } = set_up_loan()
    removals =
      ["office", "museum", "stranger", "nobody"].map(name => courier.delete("{trip}/people/{name}"))
    for reply in removals + [courier.put("{trip}/people/courier", "")] {
      expect reply.status() == 403 and reply.text_at("error") == "not_organizer"
    }

    refusal = museum.delete("{trip}/people/museum")
    expect refusal.status() == 409 and refusal.text_at("error") == "is_organizer"
    expect museum.delete("{trip}/people/stranger").status() == 404
    expect museum.delete("{trip}/people/nobody").status() == 404
    expect stranger.delete("{trip}/people/stranger").status() == 404
    expect museum.get(trip).json_at("people") == `["courier","museum","office"]`
  })
}

test "people who leave at once, as others are added and removed, each go once" with scenarios {
  with_server(() => {
    Loan { trip, museum, courier, office, .. } = set_up_loan()
    statuses = simulate(only: [], () => tasks.map_index(5, i => match i {
      0 => courier.delete("{trip}/people/courier").status()
      1 => museum.delete("{trip}/people/courier").status()
      2 => office.delete("{trip}/people/office").status()
      3 => museum.put("{trip}/people/stranger", "").status()
      else => send(courier, trip, "1", `{"saw":[]}`).status()
    }))

    expect statuses[..2].sorted() == [204, 404] and statuses[2..4] == [204, 204]
    expect museum.get(trip).json_at("people") == `["museum","stranger"]`
    expect statuses[4]
      == if museum.get("{trip}/messages").contains("courier:1") { 201 } else { 404 }
  })
}
