// Dismissing a stuck message, and taking a signature back.
import tasks
import server/scenarios
import ./helpers/bodies { approves_truck, citing, dismissing, truck_handover }
import ./helpers/calls { restart, send, with_server }
import ./helpers/loans { Loan, set_up_loan, set_up_stuck_message }

test "nobody else can dismiss my message, not even the organizer" with scenarios {
  with_server(() => {
    Loan { trip, museum, courier, stranger, .. } = set_up_stuck_message()
    thread = museum.get("{trip}/messages").body
    for reply in [
      send(museum, trip, "2", citing("museum:1", dismissing("courier:2"))),
      send(museum, trip, "1", citing("", dismissing("courier:2"))),
      museum.put("{trip}/messages/courier:3", citing("museum:1", dismissing("courier:2"))),
      send(courier, trip, "3", citing("museum:1", dismissing("courier:2 office:1"))),
      send(courier, trip, "3", citing("museum:1", dismissing("courier2:1"))),
      send(courier, trip, "3", citing("museum:1", dismissing("cour:1"))),
    ] {
      expect reply.status() == 403 and reply.text_at("error") == "not_your_id"
    }

    expect send(stranger, trip, "1", citing("", dismissing("courier:2"))).status() == 404
    expect museum.get("{trip}/messages").body == thread
  })
}

fn courier_ids(count: Size) -> Text { List.filled_by(count, i => "courier:old{i}").join(" ") }

test "a message dismisses 1 to 100 different ids, and not its own" with scenarios {
  with_server(() => {
    loan = set_up_stuck_message()
    for field in [
      dismissing(""),
      dismissing(courier_ids(101)),
      dismissing("courier:2 courier:2"),
      dismissing("courier:2 courier:1 courier:2"),
      dismissing("courier:3"),
      dismissing("2"),
      `"dismiss":[2]`,
      `"dismiss":[null]`,
      `"dismiss":"courier:2"`,
    ] {
      expect send(loan.courier, loan.trip, "3", citing("museum:1", field)).status() == 400
    }

    loan.write("courier:3", "museum:1", `"dismiss":null`)
    expect send(loan.courier, loan.trip, "3", `{"saw":["museum:1"]}`).status() == 200
    expect not loan.museum.get("{loan.trip}/messages").contains("dismiss")
    loan.write("courier:4", "courier:3", dismissing(courier_ids(100)))
    expect loan.waiting() == "courier:2 for courier:1"
  })
}

test "a dismissal is shown sorted in the thread, and compared in a repeat" with scenarios {
  with_server(() => {
    Loan { trip, museum, office, .. } = set_up_stuck_message()
    first = send(office, trip, "3", citing("museum:1", dismissing("office:2 office:1")))
    expect first.status() == 201 and first.json_at("missing") == "[]"

    restart()
    thread = museum.get("{trip}/messages")
    expect not thread.json_at("messages.0").contains("dismiss")
    expect thread.json_at("messages.1.dismiss") == `["office:1","office:2"]`

    reversed = dismissing("office:1 office:2")
    expect send(office, trip, "3", citing("museum:1", reversed)).status() == 200
    for other in [dismissing("office:1"), `"dismiss":null`] {
      refusal = send(office, trip, "3", citing("museum:1", other))
      expect refusal.status() == 409 and refusal.text_at("error") == "id_used"
    }
  })
}

test "I can send a stuck instruction again, and dismiss the dead copy" with scenarios {
  with_server(() => {
    loan = set_up_stuck_message()
    loan.write("courier:3", "museum:1", `"set":{"truck":"B"},` + dismissing("courier:2"))
    for restarts in [false, true] {
      if restarts { restart() }

      (plan, thread) = (loan.plan(), loan.office.get("{loan.trip}/messages"))
      expect loan.waiting() == ""
      expect plan.json_at("agreed") == `{"truck":{"value":"B","set_by":["courier:3"]}}`
      expect plan.json_at("latest") == `["courier:3"]`
      expect thread.int_at("messages.size") == 2
      expect thread.text_at("messages.0.id") == "museum:1"
      expect not thread.json_at("messages.0").contains("dismiss")
      expect thread.text_at("messages.1.id") == "courier:3"
      expect thread.json_at("messages.1.dismiss") == `["courier:2"]`
    }
  })
}

test "what waits for a dismissed message is listed until it's dismissed too" with scenarios {
  with_server(() => {
    loan = set_up_stuck_message()
    for id in ["courier:3", "office:1"] { loan.write(id, "courier:2", `"text":"Noted."`) }
    loan.write("courier:4", "museum:1", dismissing("courier:2"))
    expect loan.waiting() == "courier:3 for courier:2; office:1 for courier:2"

    loan.write("courier:5", "courier:4", dismissing("courier:3"))
    expect loan.waiting() == "office:1 for courier:2"
    expect loan.plan().text_at("agreed.truck.value") == "A"
  })
}

test "a message dismisses nothing while it's waiting itself" with scenarios {
  with_server(() => {
    loan = set_up_stuck_message()
    loan.write("courier:4", "courier:3", dismissing("courier:2"))
    expect loan.waiting() == "courier:2 for courier:1; courier:4 for courier:3"

    loan.write("courier:3", "museum:1", `"text":"Landed."`)
    expect loan.waiting() == ""
  })
}

test "a circle can be dismissed as it uploads, and stays so after its writer leaves"
    with scenarios {
  with_server(() => {
    loan = set_up_stuck_message()
    _ = simulate(only: [], () => tasks.map_index(3, i => match i {
      0 => loan.write("office:1", "office:2", `"text":"Before."`)
      1 => loan.write("office:2", "office:1", `"text":"After."`)
      else => loan.write("office:3", "museum:1", dismissing("office:2 office:1"))
    }))

    expect loan.waiting() == "courier:2 for courier:1"

    plan = loan.plan()
    expect loan.office.delete("{loan.trip}/people/office").status() == 204
    expect loan.plan().body == plan.body
  })
}

test "a dismissed message is kept, and counts if its past arrives after all" with scenarios {
  with_server(() => {
    loan = set_up_stuck_message()
    Loan { trip, courier, .. } = loan
    loan.write("courier:3", "museum:1", `"set":{"truck":"C"},` + dismissing("courier:2"))
    expect send(courier, trip, "2", citing("courier:1", `"set":{"truck":"B"}`)).status() == 200
    expect send(courier, trip, "2", `{"saw":[]}`).text_at("error") == "id_used"
    expect courier.get("{trip}/messages/courier:2/crossed").text_at("error") == "waiting"
    expect loan.waiting() == "" and loan.plan().text_at("agreed.truck.value") == "C"

    loan.write("courier:1", "museum:1", `"text":"Boarded."`)
    expect loan.waiting() == "" and loan.plan().int_at("clashes.truck.size") == 2
    expect courier.get("{trip}/messages").int_at("messages.size") == 4
  })
}

const withdrawn_truck =
  `[{"detail":"truck","value":"A","given_in":"courier:1","status":"withdrawn"}]`

test "a stuck signature that I've dismissed clears nothing, in every order of uploads"
    with scenarios {
  with_server(() => {
    loan = set_up_loan(truck_handover())
    do_not_go = `"text":"Do not go",` + dismissing("courier:1")
    loan.write("courier:1", "office:1", approves_truck)
    loan.write("courier:2", "museum:1", do_not_go)
    expect loan.approvals() == "" and loan.waiting() == ""

    loan.write("office:1", "museum:1", `"text":"Booked."`)
    expect loan.checkpoint() == "needs_signing; courier unsigned"
    plan = loan.plan()
    expect plan.json_at("approvals") == withdrawn_truck
    expect loan.office.get("{loan.trip}/messages").int_at("messages.size") == 4

    loan.expect_same_plan_in_every_order([
      ("museum:1", "", truck_handover()),
      ("courier:1", "office:1", approves_truck),
      ("courier:2", "museum:1", do_not_go),
      ("office:1", "museum:1", `"text":"Booked."`),
    ])

    restart()
    expect loan.plan().body == plan.body
  })
}

test "I can take back a signature that counts, and sign again" with scenarios {
  with_server(() => {
    loan = set_up_loan(truck_handover())
    loan.write("courier:1", "museum:1", approves_truck)
    expect loan.checkpoint() == "clear; courier signed in courier:1"

    loan.write("courier:2", "courier:1", dismissing("courier:1"))
    expect loan.checkpoint() == "needs_signing; courier unsigned"

    loan.write("courier:3", "courier:2", approves_truck)
    expect loan.checkpoint() == "clear; courier signed in courier:3"
    expect loan.approvals() == "courier:1 withdrawn; courier:3 holds"
  })
}

test "if I've signed twice, I have to dismiss both" with scenarios {
  with_server(() => {
    loan = set_up_loan(truck_handover())
    loan.write("courier:1", "museum:1", approves_truck)
    loan.write("courier:2", "courier:1", approves_truck)
    expect loan.checkpoint() == "clear; courier signed in courier:1"

    loan.write("courier:3", "courier:2", dismissing("courier:1"))
    expect loan.checkpoint() == "clear; courier signed in courier:2"

    loan.write("courier:4", "courier:3", dismissing("courier:2"))
    expect loan.checkpoint() == "needs_signing; courier unsigned"
  })
}

test "a dismissal withdraws just the approvals, once it counts and for good" with scenarios {
  with_server(() => {
    loan = set_up_loan(truck_handover())
    loan.write("courier:1", "museum:1", `"set":{"time":"10:00"},` + approves_truck)
    loan.write("courier:3", "courier:2", dismissing("courier:1"))
    expect loan.checkpoint() == "clear; courier signed in courier:1"
    expect loan.waiting() == "courier:3 for courier:2"

    loan.write("courier:2", "courier:1", `"text":"Landed."`)
    expect loan.checkpoint() == "needs_signing; courier unsigned"
    expect loan.plan().json_at("agreed.time") == `{"value":"10:00","set_by":["courier:1"]}`

    loan.write("museum:2", "courier:3", `"set":{"truck":"B"}`)
    expect loan.plan().json_at("approvals") == withdrawn_truck
    expect loan.checkpoint() == "needs_signing; courier unsigned, unseen truck"

    loan.write("courier:4", "courier:3", dismissing("courier:3"))
    expect loan.plan().json_at("approvals") == withdrawn_truck
  })
}

test "one message can dismiss a stuck signature and sign in its place" with scenarios {
  with_server(() => {
    loan = set_up_loan(truck_handover())
    loan.write("courier:1", "office:1", approves_truck)
    loan.write("courier:2", "museum:1", "{approves_truck},{dismissing("courier:1")}")
    expect loan.checkpoint() == "clear; courier signed in courier:2"

    loan.write("office:1", "museum:1", `"text":"Booked."`)
    expect loan.checkpoint() == "clear; courier signed in courier:2"
    expect loan.approvals() == "courier:2 holds; courier:1 withdrawn"
  })
}

test "at my limit on messages I can't take a signature back, but someone else can make it lapse"
    with scenarios {
  set_time_limit(120s)
  with_server(() => {
    loan = set_up_loan(truck_handover())
    loan.write("courier:1", "museum:1", approves_truck)
    for n in 2..=1_000 { loan.write("courier:{n}", "courier:{n - 1}", `"text":""`) }
    refusal = send(loan.courier, loan.trip, "1001", citing("courier:1000", dismissing("courier:1")))
    expect refusal.status() == 409 and refusal.text_at("error") == "share_used"
    expect loan.checkpoint() == "clear; courier signed in courier:1"

    loan.write("office:1", "courier:1000", `"set":{"truck":"B"}`)
    expect loan.checkpoint() == "needs_signing; courier lapsed, unseen truck"
  })
}
