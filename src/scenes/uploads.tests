// Which messages are accepted, and that each is saved once, whatever fails.
import json
import tasks
import server/scenarios { Reply, TestClient, wait }
import ./helpers/bodies { checkpoint_field, citing, dismissing, padded, sized_body, truck_handover }
import ./helpers/calls { restart, send, sign_up, start_trip, with_server }
import ./helpers/loans { Loan, set_up_loan, set_up_stuck_message }

test "a bad message is refused" with scenarios {
  with_server(() => {
    (ann, bo, cy) = (sign_up("ann"), sign_up("bo"), sign_up("cy"))
    trip = start_trip(ann, [bo])
    expect bo.put("{trip}/messages/ann:1", `{"saw":[]}`).status() == 403
    expect send(cy, trip, "1", `{"saw":[]}`).status() == 404
    for body in [
      `{"text":"It doesn't say what I saw."}`,
      `{"saw":["ann:1"]}`,
      `{"saw":["nobody"]}`,
      `{"saw":[],"set":{"Truck":"A"}}`,
      `{"saw":[],"set":{"truck":""}}`,
      `{"saw":[],"set":{"truck":"A","truck":"B"}}`,
      `{"saw":[],"sets":{"truck":"A"}}`,
    ] {
      expect send(ann, trip, "1", body).status() == 400
    }

    expect ann.get("{trip}/messages").body == `{"messages":[],"waiting":[],"latest":[]}`
  })
}

test "a message that cites itself and breaks other rules gets the first refusal" with scenarios {
  with_server(() => {
    Loan { trip, courier, .. } = set_up_loan(truck_handover())
    for (id, fields, status, code) in [
      ("courier:1", `"text":""`, 400, "cites_itself"),
      ("courier:1", checkpoint_field("handover", "truck", "courier"), 403, "not_organizer"),
      ("office:1", `"text":""`, 403, "not_your_id"),
      ("office:1", dismissing("office:1"), 400, "dismisses_itself"),
    ] {
      refusal = courier.put("{trip}/messages/{id}", citing(id, fields))
      expect refusal.status() == status and refusal.text_at("error") == code
    }
  })
}

test "a 400 comes before the 403 for dismissing someone else's message" with scenarios {
  with_server(() => {
    Loan { trip, courier, office, .. } = set_up_stuck_message()
    itself = dismissing("courier:3 office:1")
    handover = checkpoint_field("handover", "truck", "office")
    for reply in [
      send(courier, trip, "3", citing("", itself)),
      send(courier, trip, "3", citing("", "{itself},{handover}")),
      office.put("{trip}/messages/courier:3", citing("", itself)),
    ] {
      expect reply.status() == 400 and reply.text_at("error") == "dismisses_itself"
    }

    expect send(courier, trip, "3", citing("", dismissing("office:1 office:1"))).status() == 400
    expect send(courier, trip, "3", citing("courier:3", dismissing("office:1"))).status() == 400
  })
}

test "a message may reach each limit, but not pass it" with scenarios {
  with_server(() => {
    ann = sign_up("ann")
    trip = start_trip(ann)
    expect send(ann, trip, "1", sized_body(100, 10, 4_000, 200)).status() == 201
    expect send(ann, trip, "2", sized_body(101, 10, 4_000, 200)).status() == 400
    expect send(ann, trip, "2", sized_body(100, 11, 4_000, 200)).status() == 400
    expect send(ann, trip, "2", sized_body(100, 10, 4_001, 200)).status() == 400
    expect send(ann, trip, "2", sized_body(100, 10, 4_000, 201)).status() == 400
  })
}

// JSON takes six bytes for each byte of this message's text and values.
test "a message may reach every limit at once" with scenarios {
  with_server(() => {
    writer = sign_up("w".repeat(40))
    names = List.filled_by(10, i => i.zero_pad(40))
    details = Map.of(names, name => (name, "\u{1}".repeat(200)))
    ids = List.filled_by(200, i => "{writer.name}:{i.zero_pad(40)}")
    checkpoint = json.object().put("name", names[0]).put("details", names).put("signers", names)
    body = json.object()
      .put("saw", ids[..100])
      .put("text", "\u{1}".repeat(4_000))
      .put("set", details)
      .put("approve", details)
      .put("written_at", "2027-03-01T10:00:00.123456+01:00")
      .object("checkpoint", checkpoint)
      .put("dismiss", ids[100..])

    expect send(writer, start_trip(writer), "1", body.finish()).status() == 201
  })
}

test "an upload's body may be 72 KiB" with scenarios {
  with_server(() => {
    Loan { trip, museum, .. } = set_up_loan(truck_handover())
    expect send(museum, trip, "2", padded(`{"saw":["museum:1"]}`, 73_729)).status() == 413
    expect send(museum, trip, "2", padded(`{"saw":["museum:1"]}`, 73_728)).status() == 201
  })
}

test "someone who floods a trip can't stop the others from settling a clash" with scenarios {
  set_time_limit(120s)
  with_server(() => {
    (ann, bo) = (sign_up("ann"), sign_up("bo"))
    trip = start_trip(ann, [bo])
    _ = send(ann, trip, "1", `{"saw":[],"set":{"truck":"A"}}`)
    _ = send(bo, trip, "1", `{"saw":[],"set":{"truck":"B"}}`)
    for n in 2..=2_000 {
      reply = send(bo, trip, "{n}", `{"saw":[]}`)
      expect if n <= 1_000 { reply.status() == 201 } else { reply.text_at("error") == "share_used" }
    }

    // Leaving and being added again gives him no new share.
    expect bo.delete("{trip}/people/bo").status() == 204
    expect ann.put("{trip}/people/bo", "").status() == 204
    expect send(bo, trip, "again", `{"saw":[]}`).text_at("error") == "share_used"

    // A retry still works, and so does another trip.
    expect send(bo, trip, "2", `{"saw":[]}`).status() == 200
    expect send(bo, start_trip(bo), "1", `{"saw":[]}`).status() == 201

    expect send(ann, trip, "2", `{"saw":["ann:1","bo:1"],"set":{"truck":"A"}}`).status() == 201
    expect ann.get("{trip}/plan").text_at("agreed.truck.value") == "A"
  })
}

test "a message is saved once, and its id can't be used again" with scenarios {
  with_server(() => {
    ann = sign_up("ann")
    trip = start_trip(ann)
    body = `{"saw":[],"text":"Packed.","set":{"a":"1","b":"2"},"written_at":"2027-03-01T10:00:00.123456+01:00"}`
    expect send(ann, trip, "1", body).status() == 201

    restart()
    expect send(ann, trip, "1", body.replace(`"a":"1","b":"2"`, `"b":"2","a":"1"`)).status() == 200
    expect send(ann, trip, "1", body.replace("Packed", "Unpacked")).text_at("error") == "id_used"
    thread = ann.get("{trip}/messages")
    expect thread.int_at("messages.size") == 1 and thread.text_at("messages.0.text") == "Packed."
    expect thread.text_at("messages.0.writer") == "ann" and thread.json_at("latest") == `["ann:1"]`
  })
}

test "of two messages that race for one id, one is saved" with scenarios {
  with_server(() => {
    ann = sign_up("ann")
    trip = start_trip(ann)
    statuses = simulate(only: [], () => {
      tasks.map_index(
        2,
        i => send(ann, trip, "1", `{"saw":[],"text":"N"}`.replace("N", "{i}")).status(),
      )
    })

    expect statuses.has(201) and statuses.has(409)
    expect statuses[ann.get("{trip}/messages").text_at("messages.0.text").to_int() else -1] == 201
  })
}

fn send_three(writer: TestClient, trip: Str) -> List<Reply> {
  tasks.map_index(3, i => send(writer, trip, "{i}", `{"saw":[]}`))
}

fn expect_three_saved_once(ann: TestClient, trip: Str, replies: [Reply]) {
  // One that was accepted shows at once. One whose reply was lost may still be on its way to disk.
  at_once = ann.get("{trip}/messages")
  wait(1m)
  saved = ann.get("{trip}/messages")
  for i, reply in replies {
    if reply.end is :status(201) {
      expect at_once.contains("ann:{i}") and saved.contains("ann:{i}")
    }

    retry = send(ann, trip, "{i}", `{"saw":[]}`)
    expect retry.status() == if saved.contains("ann:{i}") { 200 } else { 201 }
  }

  expect ann.get("{trip}/messages").int_at("messages.size") == 3
}

// This runs many times, with a crash, a power loss or a disk fault at each write and sync in turn.
test "whatever fails, an accepted message is kept and a retry doesn't save it twice"
    with scenarios {
  with_server(() => {
    ann = sign_up("ann")
    trip = start_trip(ann)
    expect_three_saved_once(ann, trip, simulate(() => send_three(ann, trip)))
  })
}

test "an upload is saved once if its connection is reset while the disk is slow" with scenarios {
  with_server(() => {
    ann = sign_up("ann")
    trip = start_trip(ann)
    replies = simulate(
      replay: "random_fault(step, 1), random_fault(step, 2), random_fault(step, 5), order(4032299424), dice(483211403985)",
      () => send_three(ann, trip),
    )

    expect_three_saved_once(ann, trip, replies)
  })
}
