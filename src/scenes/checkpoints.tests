// Setting a checkpoint, signing for it, and terms that cross.
import json
import tasks
import server/scenarios
import ./helpers/bodies { approves_both, checkpoint_field, citing, joint_handover, words_of }
import ./helpers/calls { restart, send, start_trip, with_server }
import ./helpers/loans { Loan, set_up_loan }

test "only the organizer sets a checkpoint" with scenarios {
  with_server(() => {
    Loan { trip, museum, office, stranger, .. } = set_up_loan(joint_handover())
    thread = museum.get("{trip}/messages").body
    body = citing("museum:1", checkpoint_field("handover", "truck", "office"))
    for id in ["office:1", "museum:1", "museum:2"] {
      refusal = office.put("{trip}/messages/{id}", body)
      expect refusal.status() == 403 and refusal.text_at("error") == "not_organizer"
    }

    expect send(stranger, trip, "1", body).status() == 404
    expect museum.get("{trip}/messages").body == thread
    expect send(office, trip, "1", `{"saw":[],"checkpoint":null}`).status() == 201
    expect send(office, trip, "1", body).text_at("error") == "not_organizer"
  })
}

test "a checkpoint has a name, and two lists of 1 to 10 different names" with scenarios {
  with_server(() => {
    Loan { trip, museum, .. } = set_up_loan(joint_handover())
    ten = "a b c d e f g h i j"
    for field in [
      `"checkpoint":{"details":["truck"],"signers":["museum"]}`,
      `"checkpoint":{"name":"loading","signers":["museum"]}`,
      `"checkpoint":{"name":"loading","details":["truck"]}`,
      `"checkpoint":{"name":"loading","details":["truck"],"signers":null}`,
      `"checkpoint":{"name":"loading","details":["truck"],"signers":["museum"],"status":"clear"}`,
      checkpoint_field("Loading", "truck", "museum"),
      checkpoint_field("loading", "", "museum"),
      checkpoint_field("loading", "truck", ""),
      checkpoint_field("loading", "{ten} k", "museum"),
      checkpoint_field("loading", "truck", "{ten} k"),
      checkpoint_field("loading", "truck time truck", "museum"),
      checkpoint_field("loading", "truck", "museum courier museum"),
      checkpoint_field("loading", "Truck", "museum"),
      checkpoint_field("loading", "truck", "museum:1"),
    ] {
      expect send(museum, trip, "2", citing("", field)).status() == 400
    }

    expect send(museum, trip, "2", citing("", checkpoint_field("loading", ten, ten))).status()
      == 201
  })
}

test "a checkpoint is shown sorted in the thread, and compared in a repeat" with scenarios {
  with_server(() => {
    Loan { trip, museum, courier, .. } = set_up_loan(joint_handover())
    expect send(courier, trip, "1", citing("museum:1", approves_both)).status() == 201

    restart()
    thread = courier.get("{trip}/messages")
    expect thread.json_at("messages.0.checkpoint")
      == `{"name":"handover","details":["time","truck"],"signers":["courier","museum"]}`
    expect not thread.json_at("messages.1").contains("checkpoint")

    reordered = joint_handover("time truck", "courier museum")
    expect send(museum, trip, "1", citing("", reordered)).status() == 200
    for other in [
      joint_handover(signers: "museum office"),
      joint_handover(details: "truck"),
      joint_handover().replace("handover", "loading"),
    ] {
      refusal = send(museum, trip, "1", citing("", other))
      expect refusal.status() == 409 and refusal.text_at("error") == "id_used"
    }
  })
}

const first_clearance = "clear; courier signed in courier:1; museum signed in museum:1"

fn set_up_clear_handover() -> Loan {
  loan = set_up_loan(joint_handover())
  loan.write("courier:1", "museum:1", approves_both)
  expect loan.checkpoint() == first_clearance
  loan
}

test "a handover is clear once each signer has approved all of it in one message" with scenarios {
  with_server(() => {
    loan = set_up_loan(joint_handover())
    expect loan.museum.get("{start_trip(loan.museum)}/plan").json_at("checkpoints") == `{}`
    expect loan.checkpoint()
      == "needs_signing; courier unsigned, unseen time truck; museum signed in museum:1"

    loan.write("courier:1", "museum:1", `"approve":{"truck":"A"}`)
    loan.write("courier:2", "courier:1", `"approve":{"time":"10:00"}`)
    expect loan.checkpoint() == "needs_signing; courier unsigned; museum signed in museum:1"

    loan.write("courier:3", "courier:2", approves_both)
    expect loan.checkpoint() == "clear; courier signed in courier:3; museum signed in museum:1"

    plan = loan.plan()
    restart()
    expect loan.plan().body == plan.body
  })
}

test "a change of truck during the flight has to be signed for again" with scenarios {
  with_server(() => {
    loan = set_up_clear_handover()
    loan.write("office:1", "courier:1", `"set":{"truck":"B"}`)
    loan.write("courier:2", "courier:1", `"text":"Boarded."`)
    expect loan.checkpoint()
      == "needs_signing; courier lapsed, unseen truck; museum lapsed, unseen truck"

    approves_new = `"approve":{"truck":"B","time":"10:00"}`
    loan.write("museum:2", "office:1", approves_new)
    expect loan.plan().json_at("checkpoints")
      == [
        `{"handover":{"status":"needs_signing","terms":[{"details":["time","truck"],`,
        `"signers":["courier","museum"],"set_by":"museum:1","is_replaced":false}],`,
        `"signers":{"courier":{"status":"lapsed","unseen":["truck"]},`,
        `"museum":{"status":"signed","signed_in":"museum:2","unseen":[]}}}}`,
      ].join("")

    loan.write("courier:3", "courier:2 office:1", `"approve":{"truck":"B"}`)
    expect loan.checkpoint() == "needs_signing; courier lapsed; museum signed in museum:2"

    loan.write("courier:4", "courier:3", approves_new)
    expect loan.checkpoint() == "clear; courier signed in courier:4; museum signed in museum:2"
  })
}

test "a handover stays clear if a value is repeated, but not if it changes and changes back"
    with scenarios {
  with_server(() => {
    loan = set_up_clear_handover()
    loan.write("office:1", "courier:1", `"set":{"truck":"A","handover":"dock 2"}`)
    expect loan.checkpoint() == first_clearance

    loan.write("office:2", "office:1", `"set":{"truck":"B"}`)
    loan.write("office:3", "office:2", `"set":{"truck":"A"}`)
    expect loan.checkpoint()
      == "needs_signing; courier lapsed, unseen truck; museum lapsed, unseen truck"
  })
}

test "crossed changes to different details stop a handover, in every order of uploads"
    with scenarios {
  with_server(() => {
    loan = set_up_loan(joint_handover())
    later = `"set":{"time":"22:00"},"approve":{"truck":"A","time":"22:00"}`
    signers = "courier lapsed, unseen truck; museum lapsed, unseen time truck"
    loan.write("office:1", "museum:1", `"set":{"truck":"B"}`)
    loan.write("courier:1", "museum:1", later)
    expect loan.plan().json_at("clashes") == `{}`
      and loan.checkpoint() == "needs_signing; {signers}"

    loan.write("courier:2", "courier:1", `"set":{"truck":"C"}`)
    expect loan.checkpoint() == "not_agreed; {signers}"

    loan.expect_same_plan_in_every_order([
      ("museum:1", "", joint_handover()),
      ("office:1", "museum:1", `"set":{"truck":"B"}`),
      ("courier:1", "museum:1", later),
      ("courier:2", "courier:1", `"set":{"truck":"C"}`),
    ])
  })
}

test "a waiting signature counts once its past arrives, and after its writer leaves"
    with scenarios {
  with_server(() => {
    loan = set_up_loan(joint_handover())
    loan.write("courier:2", "courier:1", approves_both)
    expect loan.checkpoint()
      == "needs_signing; courier unsigned, unseen time truck; museum signed in museum:1"

    loan.write("courier:1", "museum:1", `"text":"Boarded."`)
    expect loan.checkpoint() == "clear; courier signed in courier:2; museum signed in museum:1"

    plan = loan.plan()
    expect loan.courier.delete("{loan.trip}/people/courier").status() == 204
    expect loan.plan().body == plan.body
  })
}

test "a second checkpoint counts earlier approvals, and may name someone with no account"
    with scenarios {
  with_server(() => {
    loan = set_up_loan(joint_handover())
    handover = loan.plan().json_at("checkpoints.handover")
    loan.write("museum:2", "museum:1", checkpoint_field("loading", "truck", "museum nobody"))
    expect loan.checkpoint("loading")
      == "needs_signing; museum signed in museum:1; nobody unsigned, unseen truck"
    expect loan.plan().json_at("checkpoints.handover") == handover
  })
}

// Two desks at the museum change the handover's signers at once. The first adds the office.
fn Loan.cross_terms(self, second_signers: Str) {
  signers: List<Text> = ["museum courier office", second_signers]
  _ = simulate(only: [], () => tasks.map_index(2, i => {
    @write("museum:{i + 2}", "courier:1", checkpoint_field("handover", "truck time", signers[i]))
  }))
}

// Terms that stand, as the plan shows them. The lists are given in sorted order.
fn terms_json(details: Str, signers: Str, set_by: Str) -> Text {
  json.object()
    .put("details", words_of(details))
    .put("signers", words_of(signers))
    .put("set_by", set_by)
    .put("is_replaced", false)
    .finish()
}

test "terms that cross and differ clash, until someone who has seen both sets them" with scenarios {
  with_server(() => {
    loan = set_up_clear_handover()
    loan.cross_terms("museum")
    first = terms_json("time truck", "courier museum office", "museum:2")
    second = terms_json("time truck", "museum", "museum:3")
    clash = `{"status":"terms_clash","terms":[` + "{first},{second}" + `],"signers":{}}`
    expect loan.plan().json_at("checkpoints.handover") == clash

    loan.write("museum:4", "museum:2 museum:3", `"text":"Which is it?"`)
    expect loan.plan().json_at("checkpoints.handover") == clash

    settled = checkpoint_field("handover", "truck time receiver", "museum courier")
    loan.write("museum:5", "museum:4", settled)
    expect loan.checkpoint() == "not_agreed; courier unsigned; museum unsigned"
    expect loan.plan().json_at("checkpoints.handover.terms")
      == "[{terms_json("receiver time truck", "courier museum", "museum:5")}]"
  })
}

test "terms that cross agree if they have the same names in another order" with scenarios {
  with_server(() => {
    loan = set_up_clear_handover()
    loan.cross_terms("office museum courier")
    both = ["museum:2", "museum:3"].map(id => terms_json("time truck", "courier museum office", id))
    expect loan.plan().json_at("checkpoints.handover.terms") == "[{both.join(",")}]"
    signed = "courier signed in courier:1; museum signed in museum:1"
    expect loan.checkpoint() == "needs_signing; {signed}; office unsigned, unseen time truck"
  })
}
