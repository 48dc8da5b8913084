// Whatever the route, nobody can reach a trip that they are not on, or tell what is in it.
import json
import server/access_test { Customer }
import server/request_search
import server/scenarios { anonymous, as_user }
import server/two_worlds
import ./helpers/calls { log_in, passwords_body, send, sign_up, start_trip, with_server }

// Creates the people of one trip, for the tests that find each route by themselves.
fn set_up_customer(name: Str) -> Customer {
  (organizer, courier, spare) = (sign_up(name), sign_up("{name}-courier"), sign_up("{name}-spare"))
  leaver = sign_up("{name}-leaver")
  trip = start_trip(organizer, [courier, spare, leaver])
  for writer in [organizer, courier, spare, leaver] {
    body =
      `{"saw":[],"text":"From NAME","set":{"truck":"NAME's truck"}}`.replace("NAME", writer.name)
    expect send(writer, trip, "1", body).status() == 201
  }

  answer = json.object()
    .put("saw", ["{name}:1", "{name}-courier:1"])
    .object("set", json.object().put("truck", "{name}'s truck").put("receiver", "{name}'s porter"))
    .object(
      "approve",
      json.object().put("truck", "{name}'s truck").put("receiver", "{name}'s porter"),
    )
    .put("written_at", "2027-03-01T09:00:00Z")
    .put("dismiss", ["{name}:lost", "{name}:stuck"])
    .object(
      "checkpoint",
      json.object()
        .put("name", "{name}-handover")
        .put("details", ["receiver", "truck"])
        .put("signers", [copy organizer.name, copy courier.name]),
    )

  expect send(organizer, trip, "2", answer.finish()).status() == 201
  second_session = log_in(name)

  // This keeps the same password, so that it works each time that it's sent.
  phone = sign_up("{name}-phone")
  passwords = passwords_body("{phone.name} password", "{phone.name} password")
  lost_phone = as_user(phone.name).with_login(phone.post("/password", passwords))
  expect organizer.put("{trip}/people/{phone.name}", "").status() == 204
  Customer {
    people: [organizer, courier],
    refused: [(courier, "PUT DELETE /trips/:trip/people/:name")],
    leavers: [
      (spare, organizer.new_request("DELETE", "{trip}/people/{spare.name}", "")),
      (leaver, leaver.new_request("DELETE", "{trip}/people/{leaver.name}", "")),
      (second_session, second_session.new_request("POST", "/logout", "")),
      (lost_phone, log_in(phone.name).new_request("POST", "/password", passwords)),
    ],
  }
}

test "each route keeps trips apart" with scenarios {
  set_time_limit(5m)

  // An organizer may name any account, since a courier travels for many museums.
  access_test.run(with_server, set_up_customer, [
    :shared_input("PUT /trips/:trip/people/:name", "name"),
  ])
}

// This fails if a generated request breaks a rule in state.stet, causes a panic or gets a 500.
test "no sequence of requests breaks a rule" (seed: request_search.Seed) with scenarios {
  set_time_limit(120s)
  request_search.run(with_server, seed, set_up_customer)
}

test "nobody else can tell that Ann has a trip" with scenarios {
  set_time_limit(120s)
  two_worlds.run(with_server, worlds => {
    (ann, bo) = (set_up_customer("ann").people[0], set_up_customer("bo").people[0])
    _ = worlds.secretly(
      owner: ann,
      outsiders: [bo, anonymous()],
      () => ann.post("/trips", `{"title":"Vermeer to Vienna"}`),
    )

    worlds.also_get(["/trips?organizer=ann"])
  })
}

test "someone on Ann's other trips can't tell from their lists that she has another"
    with scenarios {
  set_time_limit(120s)
  two_worlds.run(with_server, worlds => {
    (ann, bo) = (sign_up("ann"), sign_up("bo"))
    for _ in 0..2 { _ = start_trip(ann, [bo]) }
    _ = worlds.secretly(
      owner: ann,
      outsiders: [bo],
      () => ann.post("/trips", `{"title":"Vermeer to Vienna"}`),
    )

    worlds.also_get([
      "/trips?limit=2", "/trips?organizer=ann&limit=1", "/trips?organizer=ann&limit=2",
    ])
  })
}

test "nobody else can tell that Ann wrote a message, even someone who used to be on her trip"
    with scenarios {
  set_time_limit(120s)
  two_worlds.run(with_server, worlds => {
    (ann, cy) = (sign_up("ann"), sign_up("cy"))
    bo = set_up_customer("bo").people[0]
    (trip, other_trip) = (start_trip(ann, [cy]), start_trip(cy, [ann]))
    expect send(cy, trip, "1", `{"saw":[],"set":{"truck":"A"}}`).status() == 201
    expect ann.delete("{trip}/people/cy").status() == 204
    _ = worlds.secretly(
      owner: ann,
      outsiders: [bo, cy, anonymous()],
      () => send(ann, trip, "1", `{"saw":[],"text":"Side door.","set":{"truck":"B"}}`),
    )

    // Ids are only a trip's own, so citing the secret one elsewhere doesn't find it.
    expect send(cy, other_trip, "1", `{"saw":["ann:1"]}`).json_at("missing") == `["ann:1"]`
  })
}
