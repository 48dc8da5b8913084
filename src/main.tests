// These tests run the real server on a simulated network, disk and clock.
import json
import random
import tasks
import server/scenarios { Reply, TestClient, wait }
import ./history { History }
import ./message { Message }
import ./names { writer_of }
import ./plan { Plan }
import ./samples { Choice, complete, Draft, Messages, written }
import ./scenes/helpers/bodies {
  approves_both, approves_truck, checkpoint_field, citing, dismissing, joint_handover, sized_body,
  truck_handover, words_of,
}
import ./scenes/helpers/calls { restart, send, sign_up, start_trip, with_server }
import ./scenes/helpers/loans { Loan, set_up_loan }

test "a message is saved once, and its id can't be used again" with scenarios {
  with_server(() => {
    ann = sign_up("ann")
    trip = start_trip(ann)
    body = `{"saw":[],"text":"Packed.","set":{"a":"1","b":"2"},"written_at":"2027-03-01T10:00:00.123456+01:00"}`
    expect send(ann, trip, "1", body).status() == 201

    restart()
    expect send(ann, trip, "1", body.replace(`"a":"1","b":"2"`, `"b":"2","a":"1"`)).status() == 200
    expect send(ann, trip, "1", body.replace("Packed", "Unpacked")).text_at("error") == "id_used"
    thread = ann.get("{trip}/messages")
    expect thread.int_at("messages.size") == 1 and thread.text_at("messages.0.text") == "Packed."
    expect thread.text_at("messages.0.writer") == "ann" and thread.json_at("latest") == `["ann:1"]`
  })
}

test "a bad message is refused" with scenarios {
  with_server(() => {
    (ann, bo, cy) = (sign_up("ann"), sign_up("bo"), sign_up("cy"))
    trip = start_trip(ann, [bo])
    expect bo.put("{trip}/messages/ann:1", `{"saw":[]}`).status() == 403
    expect send(cy, trip, "1", `{"saw":[]}`).status() == 404
    for body in [
      `{"text":"It doesn't say what I saw."}`,
      `{"saw":["ann:1"]}`,
      `{"saw":["nobody"]}`,
      `{"saw":[],"set":{"Truck":"A"}}`,
      `{"saw":[],"set":{"truck":""}}`,
      `{"saw":[],"set":{"truck":"A","truck":"B"}}`,
      `{"saw":[],"sets":{"truck":"A"}}`,
    ] {
      expect send(ann, trip, "1", body).status() == 400
    }

    expect ann.get("{trip}/messages").body == `{"messages":[],"waiting":[],"latest":[]}`
  })
}

test "a message that arrives early waits, unread, for what its writer had seen" with scenarios {
  with_server(() => {
    (ann, bo) = (sign_up("ann"), sign_up("bo"))
    trip = start_trip(ann, [bo])
    expect send(bo, trip, "2", `{"saw":["bo:1"],"text":"Landed."}`).json_at("missing") == `["bo:1"]`
    expect ann.get("{trip}/messages").body
      == `{"messages":[],"waiting":[{"id":"bo:2","waits_for":["bo:1"]}],"latest":[]}`
    expect ann.get("{trip}/messages/bo:2/crossed").text_at("error") == "waiting"
    expect ann.get("{trip}/messages/bo:1/crossed").status() == 404

    expect send(bo, trip, "1", `{"saw":[],"text":"Boarded."}`).json_at("missing") == "[]"
    thread = ann.get("{trip}/messages")
    expect thread.text_at("messages.1.text") == "Landed." and thread.json_at("waiting") == "[]"
  })
}

test "a message may reach each limit, but not pass it" with scenarios {
  with_server(() => {
    ann = sign_up("ann")
    trip = start_trip(ann)
    expect send(ann, trip, "1", sized_body(100, 10, 4_000, 200)).status() == 201
    expect send(ann, trip, "2", sized_body(101, 10, 4_000, 200)).status() == 400
    expect send(ann, trip, "2", sized_body(100, 11, 4_000, 200)).status() == 400
    expect send(ann, trip, "2", sized_body(100, 10, 4_001, 200)).status() == 400
    expect send(ann, trip, "2", sized_body(100, 10, 4_000, 201)).status() == 400
  })
}

// The museum changes the truck during the flight, and so does the courier, whose clock is wrong.
const flight: List<(Text, Text)> = [
  ("museum:1", `{"saw":[],"set":{"truck":"A","receiver":"Kim"}}`),
  ("museum:2", `{"saw":["museum:1"],"set":{"truck":"B"}}`),
  (
    "courier:1",
    `{"saw":["museum:1"],"set":{"receiver":"Lee"},"written_at":"1999-01-01T00:00:00Z"}`,
  ),
  ("courier:2", `{"saw":["courier:1"],"set":{"truck":"C"},"written_at":"2099-01-01T00:00:00Z"}`),
]

test "messages that upload all at once give one plan, whose clash stays until it's settled"
    with scenarios {
  with_server(() => {
    (museum, courier) = (sign_up("museum"), sign_up("courier"))
    trip = start_trip(museum, [courier])
    statuses = simulate(only: [], () => tasks.map_index(flight.size, i => {
      (id, body) = flight[i]
      writer = if id.starts_with("museum") { museum } else { courier }
      writer.put("{trip}/messages/{id}", body).status()
    }))

    expect statuses.all(status => status == 201)
    plan = courier.get("{trip}/plan")
    expect plan.body == museum.get("{trip}/plan").body
    expect plan.json_at("agreed") == `{"receiver":{"value":"Lee","set_by":["courier:1"]}}`
    expect plan.json_at("clashes.truck.0")
      == `{"value":"B","set_by":"museum:2","is_replaced":false}`
    expect plan.json_at("clashes.truck.1")
      == `{"value":"C","set_by":"courier:2","is_replaced":false}`
    expect plan.json_at("latest") == `["museum:2","courier:2"]`
    expect museum.get("{trip}/messages/museum:2/crossed").json_at("crossed")
      == `[{"id":"courier:1","disagrees_on":[]},{"id":"courier:2","disagrees_on":["truck"]}]`

    _ = send(museum, trip, "3", `{"saw":["museum:2"],"set":{"truck":"C"}}`)
    expect courier.get("{trip}/plan").int_at("clashes.truck.size") == 3

    _ = send(courier, trip, "3", `{"saw":["museum:3","courier:2"],"set":{"truck":"C"}}`)
    settled = museum.get("{trip}/plan")
    expect settled.json_at("clashes") == "\{}" and settled.text_at("agreed.truck.value") == "C"
  })
}

// The proofs stop where a handler passes on its inputs and encodes the answer. This covers the
// rest.
test "after each upload, the routes show the messages that have been sent" (
  drafts: List<Draft>,
  seed: u64,
) with scenarios {
  set_time_limit(120s)
  with_server(() => {
    clients = Map.of(Choice.all, writer => (Text(writer.name), sign_up(writer.name)))
    trip = start_trip(clients["a"], [clients["b"], clients["c"]])
    other_trip = start_trip(clients["a"], [clients["b"], clients["c"]])
    messages = written(drafts)
    var arrivals = messages.keys() + messages.keys(), rng = random.new(seed), sent = Messages()
    rng.shuffle(edit arrivals)
    restart_at = rng.below(arrivals.size + 1)
    for step, id in arrivals {
      writer = clients[writer_of(id)]
      reply = writer.put("{trip}/messages/{id}", json.encode(messages[id]))
      expect reply.status() == if sent.has(id) { 200 } else { 201 }
      sent[id] = messages[id]
      missing = messages[id].saw.keys().filter(cited => not sent.has(cited)).sorted()
      expect reply.json_at("missing") == json.encode(missing)

      // The same id on another trip is another message.
      _ = writer.put("{other_trip}/messages/{id}", `{"saw":[],"set":{"truck":"Z"}}`)
      if step == restart_at { restart() }

      expect_routes_show(clients.values()[step % 3], trip, sent)
    }
  })
}

fn expect_routes_show(reader: TestClient, trip: Str, sent: Messages) {
  (plan, history) = (Plan.of(sent), History.of(sent))
  expect reader.get("{trip}/plan").body == json.encode(plan)

  thread = reader.get("{trip}/messages")
  expect thread.int_at("messages.size") == complete(sent).size
  expect thread.json_at("waiting") == json.encode(plan.waiting)
  expect thread.json_at("latest") == json.encode(plan.latest)
  for at, entry in history.entries {
    expect thread.text_at("messages.{at}.id") == entry.id
    expect entry.id.starts_with("{thread.text_at("messages.{at}.writer")}:")
    expect json.decode<Message>(thread.json_at("messages.{at}")) == sent[entry.id]
  }
}

test "everyone sees that an approved detail has changed" with scenarios {
  with_server(() => {
    (ann, ivy) = (sign_up("ann"), sign_up("ivy"))
    trip = start_trip(ann, [ivy])
    _ = send(ann, trip, "1", `{"saw":[],"set":{"truck":"A"}}`)
    _ = send(ivy, trip, "1", `{"saw":["ann:1"],"approve":{"truck":"A"}}`)
    expect ann.get("{trip}/plan").text_at("approvals.0.status") == "holds"

    _ = send(ann, trip, "2", `{"saw":["ann:1"],"set":{"truck":"B"}}`)
    expect ivy.get("{trip}/plan").json_at("approvals.0")
      == `{"detail":"truck","value":"A","given_in":"ivy:1","status":"changed","changed_by":"ann:2"}`
  })
}

test "of two messages that race for one id, one is saved" with scenarios {
  with_server(() => {
    ann = sign_up("ann")
    trip = start_trip(ann)
    statuses = simulate(only: [], () => {
      tasks.map_index(
        2,
        i => send(ann, trip, "1", `{"saw":[],"text":"N"}`.replace("N", "{i}")).status(),
      )
    })

    expect statuses.has(201) and statuses.has(409)
    expect statuses[ann.get("{trip}/messages").text_at("messages.0.text").to_int() else -1] == 201
  })
}

fn send_three(writer: TestClient, trip: Str) -> List<Reply> {
  tasks.map_index(3, i => send(writer, trip, "{i}", `{"saw":[]}`))
}

fn expect_three_saved_once(ann: TestClient, trip: Str, replies: [Reply]) {
  // One that was accepted shows at once. One whose reply was lost may still be on its way to disk.
  at_once = ann.get("{trip}/messages")
  wait(1m)
  saved = ann.get("{trip}/messages")
  for i, reply in replies {
    if reply.end is :status(201) {
      expect at_once.contains("ann:{i}") and saved.contains("ann:{i}")
    }

    retry = send(ann, trip, "{i}", `{"saw":[]}`)
    expect retry.status() == if saved.contains("ann:{i}") { 200 } else { 201 }
  }

  expect ann.get("{trip}/messages").int_at("messages.size") == 3
}

// This runs many times, with a crash, a power loss or a disk fault at each write and sync in turn.
test "whatever fails, an accepted message is kept and a retry doesn't save it twice"
    with scenarios {
  with_server(() => {
    ann = sign_up("ann")
    trip = start_trip(ann)
    expect_three_saved_once(ann, trip, simulate(() => send_three(ann, trip)))
  })
}

test "an upload is saved once if its connection is reset while the disk is slow" with scenarios {
  with_server(() => {
    ann = sign_up("ann")
    trip = start_trip(ann)
    replies = simulate(
      replay: "random_fault(step, 1), random_fault(step, 2), random_fault(step, 5), order(4032299424), dice(483211403985)",
      () => send_three(ann, trip),
    )

    expect_three_saved_once(ann, trip, replies)
  })
}

// In UTC these fall in the years -1 and 10000, which RFC 3339 can't write.
test "a wildly wrong clock neither stops a message nor spoils the thread" with scenarios {
  with_server(() => {
    ann = sign_up("ann")
    trip = start_trip(ann)
    for i, clock in ["0000-01-01T00:00:00+01:00", "9999-12-31T23:59:59-05:00"] {
      body = `{"saw":[],"written_at":"TIME"}`.replace("TIME", clock)
      expect send(ann, trip, "{i}", body).status() == 201
      expect send(ann, trip, "{i}", body).status() == 200
    }

    thread = ann.get("{trip}/messages")
    expect thread.int_at("messages.size") == 2 and not thread.contains("written_at")
  })
}

test "the first and last times that RFC 3339 can write are shown" with scenarios {
  with_server(() => {
    ann = sign_up("ann")
    trip = start_trip(ann)
    for i, clock in ["0000-01-01T00:00:00.000Z", "9999-12-31T23:59:59.999999Z"] {
      _ = send(ann, trip, "{i}", `{"saw":[],"written_at":"TIME"}`.replace("TIME", clock))
      expect ann.get("{trip}/messages").text_at("messages.{i}.written_at") == clock
    }
  })
}

test "someone who floods a trip can't stop the others from settling a clash" with scenarios {
  set_time_limit(120s)
  with_server(() => {
    (ann, bo) = (sign_up("ann"), sign_up("bo"))
    trip = start_trip(ann, [bo])
    _ = send(ann, trip, "1", `{"saw":[],"set":{"truck":"A"}}`)
    _ = send(bo, trip, "1", `{"saw":[],"set":{"truck":"B"}}`)
    for n in 2..=2_000 {
      reply = send(bo, trip, "{n}", `{"saw":[]}`)
      expect if n <= 1_000 { reply.status() == 201 } else { reply.text_at("error") == "share_used" }
    }

    // Leaving and being added again gives him no new share.
    expect bo.delete("{trip}/people/bo").status() == 204
    expect ann.put("{trip}/people/bo", "").status() == 204
    expect send(bo, trip, "again", `{"saw":[]}`).text_at("error") == "share_used"

    // A retry still works, and so does another trip.
    expect send(bo, trip, "2", `{"saw":[]}`).status() == 200
    expect send(bo, start_trip(bo), "1", `{"saw":[]}`).status() == 201

    expect send(ann, trip, "2", `{"saw":["ann:1","bo:1"],"set":{"truck":"A"}}`).status() == 201
    expect ann.get("{trip}/plan").text_at("agreed.truck.value") == "A"
  })
}

test "only the organizer sets a checkpoint" with scenarios {
  with_server(() => {
    Loan { trip, museum, office, stranger, .. } = set_up_loan(joint_handover())
    thread = museum.get("{trip}/messages").body
    body = citing("museum:1", checkpoint_field("handover", "truck", "office"))
    for id in ["office:1", "museum:1", "museum:2"] {
      refusal = office.put("{trip}/messages/{id}", body)
      expect refusal.status() == 403 and refusal.text_at("error") == "not_organizer"
    }

    expect send(stranger, trip, "1", body).status() == 404
    expect museum.get("{trip}/messages").body == thread
    expect send(office, trip, "1", `{"saw":[],"checkpoint":null}`).status() == 201
    expect send(office, trip, "1", body).text_at("error") == "not_organizer"
  })
}

test "a checkpoint has a name, and two lists of 1 to 10 different names" with scenarios {
  with_server(() => {
    Loan { trip, museum, .. } = set_up_loan(joint_handover())
    ten = "a b c d e f g h i j"
    for field in [
      `"checkpoint":{"details":["truck"],"signers":["museum"]}`,
      `"checkpoint":{"name":"loading","signers":["museum"]}`,
      `"checkpoint":{"name":"loading","details":["truck"]}`,
      `"checkpoint":{"name":"loading","details":["truck"],"signers":null}`,
      `"checkpoint":{"name":"loading","details":["truck"],"signers":["museum"],"status":"clear"}`,
      checkpoint_field("Loading", "truck", "museum"),
      checkpoint_field("loading", "", "museum"),
      checkpoint_field("loading", "truck", ""),
      checkpoint_field("loading", "{ten} k", "museum"),
      checkpoint_field("loading", "truck", "{ten} k"),
      checkpoint_field("loading", "truck time truck", "museum"),
      checkpoint_field("loading", "truck", "museum courier museum"),
      checkpoint_field("loading", "Truck", "museum"),
      checkpoint_field("loading", "truck", "museum:1"),
    ] {
      expect send(museum, trip, "2", citing("", field)).status() == 400
    }

    expect send(museum, trip, "2", citing("", checkpoint_field("loading", ten, ten))).status()
      == 201
  })
}

test "a checkpoint is shown sorted in the thread, and compared in a repeat" with scenarios {
  with_server(() => {
    Loan { trip, museum, courier, .. } = set_up_loan(joint_handover())
    expect send(courier, trip, "1", citing("museum:1", approves_both)).status() == 201

    restart()
    thread = courier.get("{trip}/messages")
    expect thread.json_at("messages.0.checkpoint")
      == `{"name":"handover","details":["time","truck"],"signers":["courier","museum"]}`
    expect not thread.json_at("messages.1").contains("checkpoint")

    reordered = joint_handover("time truck", "courier museum")
    expect send(museum, trip, "1", citing("", reordered)).status() == 200
    for other in [
      joint_handover(signers: "museum office"),
      joint_handover(details: "truck"),
      joint_handover().replace("handover", "loading"),
    ] {
      refusal = send(museum, trip, "1", citing("", other))
      expect refusal.status() == 409 and refusal.text_at("error") == "id_used"
    }
  })
}

const first_clearance = "clear; courier signed in courier:1; museum signed in museum:1"

fn set_up_clear_handover() -> Loan {
  loan = set_up_loan(joint_handover())
  loan.write("courier:1", "museum:1", approves_both)
  expect loan.checkpoint() == first_clearance
  loan
}

test "a handover is clear once each signer has approved all of it in one message" with scenarios {
  with_server(() => {
    loan = set_up_loan(joint_handover())
    expect loan.museum.get("{start_trip(loan.museum)}/plan").json_at("checkpoints") == `{}`
    expect loan.checkpoint()
      == "needs_signing; courier unsigned, unseen time truck; museum signed in museum:1"

    loan.write("courier:1", "museum:1", `"approve":{"truck":"A"}`)
    loan.write("courier:2", "courier:1", `"approve":{"time":"10:00"}`)
    expect loan.checkpoint() == "needs_signing; courier unsigned; museum signed in museum:1"

    loan.write("courier:3", "courier:2", approves_both)
    expect loan.checkpoint() == "clear; courier signed in courier:3; museum signed in museum:1"

    plan = loan.plan()
    restart()
    expect loan.plan().body == plan.body
  })
}

test "a change of truck during the flight has to be signed for again" with scenarios {
  with_server(() => {
    loan = set_up_clear_handover()
    loan.write("office:1", "courier:1", `"set":{"truck":"B"}`)
    loan.write("courier:2", "courier:1", `"text":"Boarded."`)
    expect loan.checkpoint()
      == "needs_signing; courier lapsed, unseen truck; museum lapsed, unseen truck"

    approves_new = `"approve":{"truck":"B","time":"10:00"}`
    loan.write("museum:2", "office:1", approves_new)
    expect loan.plan().json_at("checkpoints")
      == [
        `{"handover":{"status":"needs_signing","terms":[{"details":["time","truck"],`,
        `"signers":["courier","museum"],"set_by":"museum:1","is_replaced":false}],`,
        `"signers":{"courier":{"status":"lapsed","unseen":["truck"]},`,
        `"museum":{"status":"signed","signed_in":"museum:2","unseen":[]}}}}`,
      ].join("")

    loan.write("courier:3", "courier:2 office:1", `"approve":{"truck":"B"}`)
    expect loan.checkpoint() == "needs_signing; courier lapsed; museum signed in museum:2"

    loan.write("courier:4", "courier:3", approves_new)
    expect loan.checkpoint() == "clear; courier signed in courier:4; museum signed in museum:2"
  })
}

test "a handover stays clear if a value is repeated, but not if it changes and changes back"
    with scenarios {
  with_server(() => {
    loan = set_up_clear_handover()
    loan.write("office:1", "courier:1", `"set":{"truck":"A","handover":"dock 2"}`)
    expect loan.checkpoint() == first_clearance

    loan.write("office:2", "office:1", `"set":{"truck":"B"}`)
    loan.write("office:3", "office:2", `"set":{"truck":"A"}`)
    expect loan.checkpoint()
      == "needs_signing; courier lapsed, unseen truck; museum lapsed, unseen truck"
  })
}

test "crossed changes to different details stop a handover, in every order of uploads"
    with scenarios {
  with_server(() => {
    loan = set_up_loan(joint_handover())
    later = `"set":{"time":"22:00"},"approve":{"truck":"A","time":"22:00"}`
    signers = "courier lapsed, unseen truck; museum lapsed, unseen time truck"
    loan.write("office:1", "museum:1", `"set":{"truck":"B"}`)
    loan.write("courier:1", "museum:1", later)
    expect loan.plan().json_at("clashes") == `{}`
      and loan.checkpoint() == "needs_signing; {signers}"

    loan.write("courier:2", "courier:1", `"set":{"truck":"C"}`)
    expect loan.checkpoint() == "not_agreed; {signers}"

    loan.expect_same_plan_in_every_order([
      ("museum:1", "", joint_handover()),
      ("office:1", "museum:1", `"set":{"truck":"B"}`),
      ("courier:1", "museum:1", later),
      ("courier:2", "courier:1", `"set":{"truck":"C"}`),
    ])
  })
}

// Two desks at the museum change the handover's signers at once. The first adds the office.
fn Loan.cross_terms(self, second_signers: Str) {
  signers: List<Text> = ["museum courier office", second_signers]
  _ = simulate(only: [], () => tasks.map_index(2, i => {
    @write("museum:{i + 2}", "courier:1", checkpoint_field("handover", "truck time", signers[i]))
  }))
}

// Terms that stand, as the plan shows them. The lists are given in sorted order.
fn terms_json(details: Str, signers: Str, set_by: Str) -> Text {
  json.object()
    .put("details", words_of(details))
    .put("signers", words_of(signers))
    .put("set_by", set_by)
    .put("is_replaced", false)
    .finish()
}

test "terms that cross and differ clash, until someone who has seen both sets them" with scenarios {
  with_server(() => {
    loan = set_up_clear_handover()
    loan.cross_terms("museum")
    first = terms_json("time truck", "courier museum office", "museum:2")
    second = terms_json("time truck", "museum", "museum:3")
    clash = `{"status":"terms_clash","terms":[` + "{first},{second}" + `],"signers":{}}`
    expect loan.plan().json_at("checkpoints.handover") == clash

    loan.write("museum:4", "museum:2 museum:3", `"text":"Which is it?"`)
    expect loan.plan().json_at("checkpoints.handover") == clash

    settled = checkpoint_field("handover", "truck time receiver", "museum courier")
    loan.write("museum:5", "museum:4", settled)
    expect loan.checkpoint() == "not_agreed; courier unsigned; museum unsigned"
    expect loan.plan().json_at("checkpoints.handover.terms")
      == "[{terms_json("receiver time truck", "courier museum", "museum:5")}]"
  })
}

test "terms that cross agree if they have the same names in another order" with scenarios {
  with_server(() => {
    loan = set_up_clear_handover()
    loan.cross_terms("office museum courier")
    both = ["museum:2", "museum:3"].map(id => terms_json("time truck", "courier museum office", id))
    expect loan.plan().json_at("checkpoints.handover.terms") == "[{both.join(",")}]"
    signed = "courier signed in courier:1; museum signed in museum:1"
    expect loan.checkpoint() == "needs_signing; {signed}; office unsigned, unseen time truck"
  })
}

test "a waiting signature counts once its past arrives, and after its writer leaves"
    with scenarios {
  with_server(() => {
    loan = set_up_loan(joint_handover())
    loan.write("courier:2", "courier:1", approves_both)
    expect loan.checkpoint()
      == "needs_signing; courier unsigned, unseen time truck; museum signed in museum:1"

    loan.write("courier:1", "museum:1", `"text":"Boarded."`)
    expect loan.checkpoint() == "clear; courier signed in courier:2; museum signed in museum:1"

    plan = loan.plan()
    expect loan.courier.delete("{loan.trip}/people/courier").status() == 204
    expect loan.plan().body == plan.body
  })
}

test "a second checkpoint counts earlier approvals, and may name someone with no account"
    with scenarios {
  with_server(() => {
    loan = set_up_loan(joint_handover())
    handover = loan.plan().json_at("checkpoints.handover")
    loan.write("museum:2", "museum:1", checkpoint_field("loading", "truck", "museum nobody"))
    expect loan.checkpoint("loading")
      == "needs_signing; museum signed in museum:1; nobody unsigned, unseen truck"
    expect loan.plan().json_at("checkpoints.handover") == handover
  })
}

// The courier's second message cites their first, which hasn't arrived.
fn set_up_stuck_message() -> Loan {
  loan = set_up_loan(`"set":{"truck":"A"}`)
  loan.write("courier:2", "courier:1", `"set":{"truck":"B"}`)
  expect loan.waiting() == "courier:2 for courier:1"
  loan
}

test "nobody else can dismiss my message, not even the organizer" with scenarios {
  with_server(() => {
    Loan { trip, museum, courier, stranger, .. } = set_up_stuck_message()
    thread = museum.get("{trip}/messages").body
    for reply in [
      send(museum, trip, "2", citing("museum:1", dismissing("courier:2"))),
      send(museum, trip, "1", citing("", dismissing("courier:2"))),
      museum.put("{trip}/messages/courier:3", citing("museum:1", dismissing("courier:2"))),
      send(courier, trip, "3", citing("museum:1", dismissing("courier:2 office:1"))),
      send(courier, trip, "3", citing("museum:1", dismissing("courier2:1"))),
      send(courier, trip, "3", citing("museum:1", dismissing("cour:1"))),
    ] {
      expect reply.status() == 403 and reply.text_at("error") == "not_your_id"
    }

    expect send(stranger, trip, "1", citing("", dismissing("courier:2"))).status() == 404
    expect museum.get("{trip}/messages").body == thread
  })
}

fn courier_ids(count: Size) -> Text { List.filled_by(count, i => "courier:old{i}").join(" ") }

test "a message dismisses 1 to 100 different ids, and not its own" with scenarios {
  with_server(() => {
    loan = set_up_stuck_message()
    for field in [
      dismissing(""),
      dismissing(courier_ids(101)),
      dismissing("courier:2 courier:2"),
      dismissing("courier:2 courier:1 courier:2"),
      dismissing("courier:3"),
      dismissing("2"),
      `"dismiss":[2]`,
      `"dismiss":[null]`,
      `"dismiss":"courier:2"`,
    ] {
      expect send(loan.courier, loan.trip, "3", citing("museum:1", field)).status() == 400
    }

    loan.write("courier:3", "museum:1", `"dismiss":null`)
    expect send(loan.courier, loan.trip, "3", `{"saw":["museum:1"]}`).status() == 200
    expect not loan.museum.get("{loan.trip}/messages").contains("dismiss")
    loan.write("courier:4", "courier:3", dismissing(courier_ids(100)))
    expect loan.waiting() == "courier:2 for courier:1"
  })
}

test "a 400 comes before the 403 for dismissing someone else's message" with scenarios {
  with_server(() => {
    Loan { trip, courier, office, .. } = set_up_stuck_message()
    itself = dismissing("courier:3 office:1")
    handover = checkpoint_field("handover", "truck", "office")
    for reply in [
      send(courier, trip, "3", citing("", itself)),
      send(courier, trip, "3", citing("", "{itself},{handover}")),
      office.put("{trip}/messages/courier:3", citing("", itself)),
    ] {
      expect reply.status() == 400 and reply.text_at("error") == "dismisses_itself"
    }

    expect send(courier, trip, "3", citing("", dismissing("office:1 office:1"))).status() == 400
    expect send(courier, trip, "3", citing("courier:3", dismissing("office:1"))).status() == 400
  })
}

test "a dismissal is shown sorted in the thread, and compared in a repeat" with scenarios {
  with_server(() => {
    Loan { trip, museum, office, .. } = set_up_stuck_message()
    first = send(office, trip, "3", citing("museum:1", dismissing("office:2 office:1")))
    expect first.status() == 201 and first.json_at("missing") == "[]"

    restart()
    thread = museum.get("{trip}/messages")
    expect not thread.json_at("messages.0").contains("dismiss")
    expect thread.json_at("messages.1.dismiss") == `["office:1","office:2"]`

    reversed = dismissing("office:1 office:2")
    expect send(office, trip, "3", citing("museum:1", reversed)).status() == 200
    for other in [dismissing("office:1"), `"dismiss":null`] {
      refusal = send(office, trip, "3", citing("museum:1", other))
      expect refusal.status() == 409 and refusal.text_at("error") == "id_used"
    }
  })
}

test "I can send a stuck instruction again, and dismiss the dead copy" with scenarios {
  with_server(() => {
    loan = set_up_stuck_message()
    loan.write("courier:3", "museum:1", `"set":{"truck":"B"},` + dismissing("courier:2"))
    for restarts in [false, true] {
      if restarts { restart() }

      (plan, thread) = (loan.plan(), loan.office.get("{loan.trip}/messages"))
      expect loan.waiting() == ""
      expect plan.json_at("agreed") == `{"truck":{"value":"B","set_by":["courier:3"]}}`
      expect plan.json_at("latest") == `["courier:3"]`
      expect thread.int_at("messages.size") == 2
      expect thread.text_at("messages.0.id") == "museum:1"
      expect not thread.json_at("messages.0").contains("dismiss")
      expect thread.text_at("messages.1.id") == "courier:3"
      expect thread.json_at("messages.1.dismiss") == `["courier:2"]`
    }
  })
}

test "what waits for a dismissed message is listed until it's dismissed too" with scenarios {
  with_server(() => {
    loan = set_up_stuck_message()
    for id in ["courier:3", "office:1"] { loan.write(id, "courier:2", `"text":"Noted."`) }
    loan.write("courier:4", "museum:1", dismissing("courier:2"))
    expect loan.waiting() == "courier:3 for courier:2; office:1 for courier:2"

    loan.write("courier:5", "courier:4", dismissing("courier:3"))
    expect loan.waiting() == "office:1 for courier:2"
    expect loan.plan().text_at("agreed.truck.value") == "A"
  })
}

test "a message dismisses nothing while it's waiting itself" with scenarios {
  with_server(() => {
    loan = set_up_stuck_message()
    loan.write("courier:4", "courier:3", dismissing("courier:2"))
    expect loan.waiting() == "courier:2 for courier:1; courier:4 for courier:3"

    loan.write("courier:3", "museum:1", `"text":"Landed."`)
    expect loan.waiting() == ""
  })
}

test "a circle can be dismissed as it uploads, and stays so after its writer leaves"
    with scenarios {
  with_server(() => {
    loan = set_up_stuck_message()
    _ = simulate(only: [], () => tasks.map_index(3, i => match i {
      0 => loan.write("office:1", "office:2", `"text":"Before."`)
      1 => loan.write("office:2", "office:1", `"text":"After."`)
      else => loan.write("office:3", "museum:1", dismissing("office:2 office:1"))
    }))

    expect loan.waiting() == "courier:2 for courier:1"

    plan = loan.plan()
    expect loan.office.delete("{loan.trip}/people/office").status() == 204
    expect loan.plan().body == plan.body
  })
}

test "a dismissed message is kept, and counts if its past arrives after all" with scenarios {
  with_server(() => {
    loan = set_up_stuck_message()
    Loan { trip, courier, .. } = loan
    loan.write("courier:3", "museum:1", `"set":{"truck":"C"},` + dismissing("courier:2"))
    expect send(courier, trip, "2", citing("courier:1", `"set":{"truck":"B"}`)).status() == 200
    expect send(courier, trip, "2", `{"saw":[]}`).text_at("error") == "id_used"
    expect courier.get("{trip}/messages/courier:2/crossed").text_at("error") == "waiting"
    expect loan.waiting() == "" and loan.plan().text_at("agreed.truck.value") == "C"

    loan.write("courier:1", "museum:1", `"text":"Boarded."`)
    expect loan.waiting() == "" and loan.plan().int_at("clashes.truck.size") == 2
    expect courier.get("{trip}/messages").int_at("messages.size") == 4
  })
}

// JSON takes six bytes for each byte of this message's text and values.
test "a message may reach every limit at once" with scenarios {
  with_server(() => {
    writer = sign_up("w".repeat(40))
    names = List.filled_by(10, i => i.zero_pad(40))
    details = Map.of(names, name => (name, "\u{1}".repeat(200)))
    ids = List.filled_by(200, i => "{writer.name}:{i.zero_pad(40)}")
    checkpoint = json.object().put("name", names[0]).put("details", names).put("signers", names)
    body = json.object()
      .put("saw", ids[..100])
      .put("text", "\u{1}".repeat(4_000))
      .put("set", details)
      .put("approve", details)
      .put("written_at", "2027-03-01T10:00:00.123456+01:00")
      .object("checkpoint", checkpoint)
      .put("dismiss", ids[100..])

    expect send(writer, start_trip(writer), "1", body.finish()).status() == 201
  })
}

const withdrawn_truck =
  `[{"detail":"truck","value":"A","given_in":"courier:1","status":"withdrawn"}]`

test "a stuck signature that I've dismissed clears nothing, in every order of uploads"
    with scenarios {
  with_server(() => {
    loan = set_up_loan(truck_handover())
    do_not_go = `"text":"Do not go",` + dismissing("courier:1")
    loan.write("courier:1", "office:1", approves_truck)
    loan.write("courier:2", "museum:1", do_not_go)
    expect loan.approvals() == "" and loan.waiting() == ""

    loan.write("office:1", "museum:1", `"text":"Booked."`)
    expect loan.checkpoint() == "needs_signing; courier unsigned"
    plan = loan.plan()
    expect plan.json_at("approvals") == withdrawn_truck
    expect loan.office.get("{loan.trip}/messages").int_at("messages.size") == 4

    loan.expect_same_plan_in_every_order([
      ("museum:1", "", truck_handover()),
      ("courier:1", "office:1", approves_truck),
      ("courier:2", "museum:1", do_not_go),
      ("office:1", "museum:1", `"text":"Booked."`),
    ])

    restart()
    expect loan.plan().body == plan.body
  })
}

test "I can take back a signature that counts, and sign again" with scenarios {
  with_server(() => {
    loan = set_up_loan(truck_handover())
    loan.write("courier:1", "museum:1", approves_truck)
    expect loan.checkpoint() == "clear; courier signed in courier:1"

    loan.write("courier:2", "courier:1", dismissing("courier:1"))
    expect loan.checkpoint() == "needs_signing; courier unsigned"

    loan.write("courier:3", "courier:2", approves_truck)
    expect loan.checkpoint() == "clear; courier signed in courier:3"
    expect loan.approvals() == "courier:1 withdrawn; courier:3 holds"
  })
}

test "a dismissal withdraws just the approvals, once it counts and for good" with scenarios {
  with_server(() => {
    loan = set_up_loan(truck_handover())
    loan.write("courier:1", "museum:1", `"set":{"time":"10:00"},` + approves_truck)
    loan.write("courier:3", "courier:2", dismissing("courier:1"))
    expect loan.checkpoint() == "clear; courier signed in courier:1"
    expect loan.waiting() == "courier:3 for courier:2"

    loan.write("courier:2", "courier:1", `"text":"Landed."`)
    expect loan.checkpoint() == "needs_signing; courier unsigned"
    expect loan.plan().json_at("agreed.time") == `{"value":"10:00","set_by":["courier:1"]}`

    loan.write("museum:2", "courier:3", `"set":{"truck":"B"}`)
    expect loan.plan().json_at("approvals") == withdrawn_truck
    expect loan.checkpoint() == "needs_signing; courier unsigned, unseen truck"

    loan.write("courier:4", "courier:3", dismissing("courier:3"))
    expect loan.plan().json_at("approvals") == withdrawn_truck
  })
}

test "one message can dismiss a stuck signature and sign in its place" with scenarios {
  with_server(() => {
    loan = set_up_loan(truck_handover())
    loan.write("courier:1", "office:1", approves_truck)
    loan.write("courier:2", "museum:1", "{approves_truck},{dismissing("courier:1")}")
    expect loan.checkpoint() == "clear; courier signed in courier:2"

    loan.write("office:1", "museum:1", `"text":"Booked."`)
    expect loan.checkpoint() == "clear; courier signed in courier:2"
    expect loan.approvals() == "courier:2 holds; courier:1 withdrawn"
  })
}
