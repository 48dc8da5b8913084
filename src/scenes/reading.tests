// What the thread, the crossings and the plan show of the messages that were uploaded.
import json
import random
import tasks
import server/scenarios { TestClient }
import ../history { History }
import ../message { Message }
import ../names { writer_of }
import ../plan { Plan }
import ../samples { Choice, complete, Draft, Messages, written }
import ./helpers/bodies { approves_truck, truck_handover }
import ./helpers/calls { restart, send, sign_up, start_trip, with_server }
import ./helpers/loans { set_up_loan }

test "a message that arrives early waits, unread, for what its writer had seen" with scenarios {
  with_server(() => {
    (ann, bo) = (sign_up("ann"), sign_up("bo"))
    trip = start_trip(ann, [bo])
    expect send(bo, trip, "2", `{"saw":["bo:1"],"text":"Landed."}`).json_at("missing") == `["bo:1"]`
    expect ann.get("{trip}/messages").body
      == `{"messages":[],"waiting":[{"id":"bo:2","waits_for":["bo:1"]}],"latest":[]}`
    expect ann.get("{trip}/messages/bo:2/crossed").text_at("error") == "waiting"
    expect ann.get("{trip}/messages/bo:1/crossed").status() == 404

    expect send(bo, trip, "1", `{"saw":[],"text":"Boarded."}`).json_at("missing") == "[]"
    thread = ann.get("{trip}/messages")
    expect thread.text_at("messages.1.text") == "Landed." and thread.json_at("waiting") == "[]"
  })
}

// The museum changes the truck during the flight, and so does the courier, whose clock is wrong.
const flight: List<(Text, Text)> = [
  ("museum:1", `{"saw":[],"set":{"truck":"A","receiver":"Kim"}}`),
  ("museum:2", `{"saw":["museum:1"],"set":{"truck":"B"}}`),
  (
    "courier:1",
    `{"saw":["museum:1"],"set":{"receiver":"Lee"},"written_at":"1999-01-01T00:00:00Z"}`,
  ),
  ("courier:2", `{"saw":["courier:1"],"set":{"truck":"C"},"written_at":"2099-01-01T00:00:00Z"}`),
]

test "messages that upload all at once give one plan, whose clash stays until it's settled"
    with scenarios {
  with_server(() => {
    (museum, courier) = (sign_up("museum"), sign_up("courier"))
    trip = start_trip(museum, [courier])
    statuses = simulate(only: [], () => tasks.map_index(flight.size, i => {
      (id, body) = flight[i]
      writer = if id.starts_with("museum") { museum } else { courier }
      writer.put("{trip}/messages/{id}", body).status()
    }))

    expect statuses.all(status => status == 201)
    plan = courier.get("{trip}/plan")
    expect plan.body == museum.get("{trip}/plan").body
    expect plan.json_at("agreed") == `{"receiver":{"value":"Lee","set_by":["courier:1"]}}`
    expect plan.json_at("clashes.truck.0")
      == `{"value":"B","set_by":"museum:2","is_replaced":false}`
    expect plan.json_at("clashes.truck.1")
      == `{"value":"C","set_by":"courier:2","is_replaced":false}`
    expect plan.json_at("latest") == `["museum:2","courier:2"]`
    expect museum.get("{trip}/messages/museum:2/crossed").json_at("crossed")
      == `[{"id":"courier:1","disagrees_on":[]},{"id":"courier:2","disagrees_on":["truck"]}]`

    _ = send(museum, trip, "3", `{"saw":["museum:2"],"set":{"truck":"C"}}`)
    expect courier.get("{trip}/plan").int_at("clashes.truck.size") == 3

    _ = send(courier, trip, "3", `{"saw":["museum:3","courier:2"],"set":{"truck":"C"}}`)
    settled = museum.get("{trip}/plan")
    expect settled.json_at("clashes") == "\{}" and settled.text_at("agreed.truck.value") == "C"
  })
}

test "everyone sees that an approved detail has changed" with scenarios {
  with_server(() => {
    (ann, ivy) = (sign_up("ann"), sign_up("ivy"))
    trip = start_trip(ann, [ivy])
    _ = send(ann, trip, "1", `{"saw":[],"set":{"truck":"A"}}`)
    _ = send(ivy, trip, "1", `{"saw":["ann:1"],"approve":{"truck":"A"}}`)
    expect ann.get("{trip}/plan").text_at("approvals.0.status") == "holds"

    _ = send(ann, trip, "2", `{"saw":["ann:1"],"set":{"truck":"B"}}`)
    expect ivy.get("{trip}/plan").json_at("approvals.0")
      == `{"detail":"truck","value":"A","given_in":"ivy:1","status":"changed","changed_by":"ann:2"}`
  })
}

fn expect_routes_show(reader: TestClient, trip: Str, sent: Messages) {
  (plan, history) = (Plan.of(sent), History.of(sent))
  expect reader.get("{trip}/plan").body == json.encode(plan)

  thread = reader.get("{trip}/messages")
  expect thread.int_at("messages.size") == complete(sent).size
  expect thread.json_at("waiting") == json.encode(plan.waiting)
  expect thread.json_at("latest") == json.encode(plan.latest)
  for at, entry in history.entries {
    expect thread.text_at("messages.{at}.id") == entry.id
    expect entry.id.starts_with("{thread.text_at("messages.{at}.writer")}:")
    expect json.decode<Message>(thread.json_at("messages.{at}")) == sent[entry.id]
  }
}

test "`changed_by` is the first change in the thread, and not the first to arrive" with scenarios {
  with_server(() => {
    loan = set_up_loan(truck_handover())
    loan.write("courier:1", "museum:1", approves_truck)
    loan.write("museum:2", "office:1", `"set":{"truck":"C"}`)
    loan.write("office:1", "courier:1", `"set":{"truck":"B"}`)
    expect loan.plan().text_at("agreed.truck.value") == "C"
    expect loan.approvals() == "courier:1 changed"
    expect loan.plan().text_at("approvals.0.changed_by") == "office:1"
  })
}

test "values are compared exactly" with scenarios {
  with_server(() => {
    loan = set_up_loan(truck_handover())
    loan.write("office:1", "museum:1", `"set":{"time":"10:00","receiver":"Kim"}`)
    loan.write("courier:1", "museum:1", `"set":{"time":"10.00","receiver":"kim"}`)
    plan = loan.plan()
    expect plan.int_at("clashes.time.size") == 2 and plan.int_at("clashes.receiver.size") == 2
    expect plan.json_at("agreed") == `{"truck":{"value":"A","set_by":["museum:1"]}}`
    expect loan.museum.get("{loan.trip}/messages/office:1/crossed").body
      == `{"crossed":[{"id":"courier:1","disagrees_on":["receiver","time"]}]}`
  })
}

// The proofs stop where a handler passes on its inputs and encodes the answer. This covers the
// rest.
test "after each upload, the routes show the messages that have been sent" (
  drafts: List<Draft>,
  seed: u64,
) with scenarios {
  set_time_limit(120s)
  with_server(() => {
    clients = Map.of(Choice.all, writer => (Text(writer.name), sign_up(writer.name)))
    trip = start_trip(clients["a"], [clients["b"], clients["c"]])
    other_trip = start_trip(clients["a"], [clients["b"], clients["c"]])
    messages = written(drafts)
    var arrivals = messages.keys() + messages.keys(), rng = random.new(seed), sent = Messages()
    rng.shuffle(edit arrivals)
    restart_at = rng.below(arrivals.size + 1)
    for step, id in arrivals {
      writer = clients[writer_of(id)]
      reply = writer.put("{trip}/messages/{id}", json.encode(messages[id]))
      expect reply.status() == if sent.has(id) { 200 } else { 201 }
      sent[id] = messages[id]
      missing = messages[id].saw.keys().filter(cited => not sent.has(cited)).sorted()
      expect reply.json_at("missing") == json.encode(missing)

      // The same id on another trip is another message.
      _ = writer.put("{other_trip}/messages/{id}", `{"saw":[],"set":{"truck":"Z"}}`)
      if step == restart_at { restart() }

      expect_routes_show(clients.values()[step % 3], trip, sent)
    }
  })
}

// In UTC these fall in the years -1 and 10000, which RFC 3339 can't write.
test "a wildly wrong clock neither stops a message nor spoils the thread" with scenarios {
  with_server(() => {
    ann = sign_up("ann")
    trip = start_trip(ann)
    for i, clock in ["0000-01-01T00:00:00+01:00", "9999-12-31T23:59:59-05:00"] {
      body = `{"saw":[],"written_at":"TIME"}`.replace("TIME", clock)
      expect send(ann, trip, "{i}", body).status() == 201
      expect send(ann, trip, "{i}", body).status() == 200
    }

    thread = ann.get("{trip}/messages")
    expect thread.int_at("messages.size") == 2 and not thread.contains("written_at")
  })
}

test "the first and last times that RFC 3339 can write are shown" with scenarios {
  with_server(() => {
    ann = sign_up("ann")
    trip = start_trip(ann)
    for i, clock in ["0000-01-01T00:00:00.000Z", "9999-12-31T23:59:59.999999Z"] {
      _ = send(ann, trip, "{i}", `{"saw":[],"written_at":"TIME"}`.replace("TIME", clock))
      expect ann.get("{trip}/messages").text_at("messages.{i}.written_at") == clock
    }
  })
}
