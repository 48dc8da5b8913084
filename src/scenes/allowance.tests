// What an account pays for, what is free, and what happens once its allowance is spent.
import json
import random
import tasks
import server/scenarios { as_user, stored_rows, TestClient, wait }
import ../samples { Choice }
import ./helpers/bodies { checkpoint_field, citing, sized_body, truck_handover }
import ./helpers/calls {
  change_password, restart, send, sign_up, spend_allowance, start_trip, with_key,
  with_small_allowance,
}
import ./helpers/loans { Loan, set_up_loan }
import ./helpers/steps { drawn_steps }

type UpTo100 = Int where 0 <= it <= 100

// A write that adds data. A message's sizes are percentages of their limits.
type Addition =
  | trip
  | person
  | kept_reply
  | message(cited: UpTo100, details: UpTo100, text: UpTo100)

test "whatever an account adds, it's stopped at its allowance, and only for a while" (
  first: Addition,
  more: List<Addition>,
) with scenarios {
  set_time_limit(120s)
  with_small_allowance(() => {
    (ann, bo) = (sign_up("ann"), sign_up("bo"))
    trip = start_trip(bo, [ann])
    own_trip = start_trip(ann)
    additions = [first] + more
    var added = 0
    for step in 0..100 {
      (reply, size) = match additions[step % additions.size] {
        :trip => (ann.post("/trips", `{"title":"A loan"}`), 1_000)
        :person => {
          _ = ann.delete("{own_trip}/people/bo")
          (ann.put("{own_trip}/people/bo", ""), 1_000)
        }
        :kept_reply => (with_key(ann, step).put("{own_trip}/people/ann", ""), 1_000)
        :message(cited, details, text) => {
          body = sized_body(cited, details / 10, text * 40, 200)
          (send(ann, trip, "{step}", body), max(body.size, 1_000))
        }
      }

      if reply.status() == 429 { break }
      expect reply.status() is 201 | 204
      added += size
    }

    expect 10_000 <= added <= 64_000
    expect send(bo, trip, "own", sized_body(100, 10, 4_000, 200)).status() == 201
    wait(24h)
    expect send(ann, trip, "next-day", sized_body(100, 10, 4_000, 200)).status() == 201
  })
}

test "an account pays once for each trip and person that it adds, and for no other step" (seed: u64)
    with scenarios {
  set_time_limit(120s)
  with_small_allowance(() => {
    clients = Choice.all.map(person => sign_up(person.name))
    var ids = List<Text>(), added = [0; 3]
    for at, step in drawn_steps(seed).first_items(60) {  // These fit in the allowance.
      reply = step.send(clients, ids, key: at)
      expect step.send(clients, ids, key: at).status() == reply.status()
      if step is :start(_) { ids.push(reply.text_at("id")) }
      match step {
        :start(by) | :add(by, _, _) => if reply.status() < 400 { added[Int(by)] += 1 }
        :remove(_, _, _) => {}
      }
    }

    for at, client in clients { expect added[at] + spend_allowance(client) == 64 }
  })
}

// This goes by what's stored, and not by which requests should be free.
test "an account pays for each step that stores more, and for nothing else" (seed: u64)
    with scenarios {
  set_time_limit(120s)
  with_small_allowance(() => {
    clients = Choice.all.map(person => sign_up(person.name))
    var ids = List<Text>(), paid = [0; 3], rng = random.new(seed), rows = stored_rows()
    for step in drawn_steps(seed).first_items(60) {  // These fit in the allowance.
      // A key may be new, or have been used for the same request or for another.
      has_key = step is not :start(_) and rng.below(3) == 0
      reply = step.send(clients, ids, key: if has_key { rng.below(4) } else { none })
      if step is :start(_) { ids.push(reply.text_at("id")) }
      before = replace(edit rows, stored_rows())
      match step {
        :start(by) | :add(by, _, _) => if rows != before { paid[Int(by)] += 1 }
        :remove(_, _, _) => {}
      }
    }

    for at, client in clients { expect paid[at] + spend_allowance(client) == 64 }
  })
}

test "uploads that arrive together share one allowance, and repeats and refusals are free"
    with scenarios {
  with_small_allowance(() => {
    (ann, bo) = (sign_up("ann"), sign_up("bo"))
    (trip, own_trip) = (start_trip(bo, [ann]), start_trip(ann, [bo]))
    body = sized_body(0, 0, 4_000, 0)
    expect send(ann, trip, "first", body).status() == 201
    for _ in 0..20 {
      expect send(ann, trip, "first", body).status() == 200
      expect send(ann, trip, "first", body.replace("aaaa", "bbbb")).status() == 409
    }

    // She has spent 7,000 of 64,000, and each of these costs 5,000.
    statuses =
      simulate(only: [], () => tasks.map_index(14, i => send(ann, trip, "{i}", body).status()))
    expect statuses.count(status => status == 201) == 11
    expect statuses.count(status => status == 429) == 3

    // With nothing left, she can still read, and take someone off her trip.
    for _ in 0..2 { _ = start_trip(ann) }
    refused = send(ann, trip, "last", body)
    expect refused.status() == 429
    expect ann.get("{trip}/messages").int_at("messages.size") == 12
    expect ann.delete("{own_trip}/people/bo").status() == 204

    wait(Duration.from_seconds(refused.header("retry-after").to_int() else panic("it's seconds")))
    expect send(ann, trip, "last", body).status() == 201
  })
}

test "a checkpoint is charged to the allowance" with scenarios {
  with_small_allowance(() => {
    ann = sign_up("ann")
    trip = start_trip(ann)
    names = List.filled_by(10, i => i.zero_pad(40)).join(" ")
    body = citing("", checkpoint_field("n".repeat(40), names, names))
    for n in 0..10 { expect send(ann, trip, "{n}", body).status() == 201 }

    // Of 64,000, the trip cost 1,000, and each message 1,000 and 72 for each of its 21 names.
    expect spend_allowance(ann) == 37
  })
}

test "a dismissal is charged to the allowance as a citation is" with scenarios {
  with_small_allowance(() => {
    ids = json.encode(List.filled_by(100, i => "ann:{i.zero_pad(34)}"))
    body = each(`{"saw":IDS}`, `{"saw":[],"dismiss":IDS}`).replace("IDS", ids)
    ann = sign_up("ann")
    expect send(ann, start_trip(ann), "1", body).status() == 201

    // Of 64,000, the trip cost 1,000, and the message 1,000 and 70 for each of its ids.
    expect spend_allowance(ann) == 55
  })
}

test "adding someone who is on the trip is free, but adding them after a removal isn't"
    with scenarios {
  with_small_allowance(() => {
    Loan { trip, museum, .. } = set_up_loan(truck_handover())
    for name in ["courier", "museum"] {
      for _ in 0..70 {
        expect museum.put("{trip}/people/{name}", "").status() == 204
      }
    }

    expect send(museum, trip, "2", `{"saw":["museum:1"]}`).status() == 201

    // A trip, two people and two messages have cost a little over 5,000 of 64,000.
    for n in 0..59 {
      expect museum.delete("{trip}/people/office").status() == 204
      expect museum.put("{trip}/people/office", "").status() == if n < 58 { 204 } else { 429 }
    }

    expect museum.put("{trip}/people/courier", "").status() == 204
    expect change_password(museum, "museum password").status() == 200
  })
}

test "once my allowance is spent, I can add someone who is on the trip only without a key"
    with scenarios {
  with_small_allowance(() => {
    Loan { trip, museum, courier, .. } = set_up_loan(truck_handover())
    _ = spend_allowance(museum)
    expect museum.put("{trip}/people/courier", "").status() == 204
    expect with_key(museum, 1).put("{trip}/people/courier", "").status() == 429
    expect courier.put("{trip}/people/office", "").status() == 403

    restart()
    expect with_key(museum, 1).put("{trip}/people/courier", "").status() == 204
  })
}

fn with_two_keys(client: TestClient) -> TestClient {
  client.with_header("idempotency-key", "one\r\nidempotency-key: two")
}

test "once my allowance is spent, an add that would be refused gets 429 first" with scenarios {
  with_small_allowance(() => {
    Loan { trip, museum, courier, stranger, .. } = set_up_loan()
    for client in [museum, courier, stranger] { _ = spend_allowance(client) }
    for client in [with_two_keys(museum), courier, stranger] {
      expect client.put("{trip}/people/office", "").status() == 429
    }

    expect museum.put("{trip}/people/nobody", "").status() == 429
  })
}

test "adds that arrive together are paid for once, and under a new key each time" with scenarios {
  with_small_allowance(() => {
    (ann, _) = (sign_up("ann"), sign_up("bo"))
    path = "{start_trip(ann)}/people/bo"
    statuses = simulate(only: [], () => tasks.map_index(4, _ => ann.put(path, "").status()))
    expect statuses == [204, 204, 204, 204]
    expect with_two_keys(ann).put(path, "").text_at("error") == "odd_key"
    for key in [1, 1, 2] { expect with_key(ann, key).put(path, "").status() == 204 }
    expect spend_allowance(ann) == 60
  })
}

test "retrying a new trip under its key uses none of the allowance" with scenarios {
  with_small_allowance(() => {
    ann = sign_up("ann")
    keyed = with_key(ann, 1)
    trip = start_trip(keyed)
    for _ in 0..70 { expect start_trip(keyed) == trip }
    expect send(ann, trip, "1", `{"saw":[]}`).status() == 201
  })
}

test "leaving is free, and works when my allowance is spent" with scenarios {
  with_small_allowance(() => {
    Loan { trip, courier, stranger, .. } = set_up_loan()
    expect courier.delete("{start_trip(stranger, [courier])}/people/courier").status() == 204
    expect spend_allowance(courier) == 64
    expect courier.delete("{trip}/people/courier").status() == 204
  })
}

test "changing my password is free, and works when my allowance is spent" with scenarios {
  with_small_allowance(() => {
    ann = as_user("ann").with_login(change_password(sign_up("ann"), "ann password"))
    expect spend_allowance(ann) == 64
    expect change_password(ann, "a new password", "another password").status() == 200
  })
}
