// Names and passwords, and shutting out a lost phone.
import tasks
import server/scenarios { anonymous, as_user, wait }
import ./helpers/bodies { approves_truck, citing, dismissing, truck_handover }
import ./helpers/calls {
  change_password, log_in, restart, send, sign_up, try_joining, try_password, with_server,
}
import ./helpers/loans { Loan, set_up_loan }

test "a name has one spelling" with scenarios {
  with_server(() => {
    _ = sign_up("ann")
    expect try_joining("ann", "ann password").status() == 409
    for name in ["Ann", "ann:1", "ann@example.com", ""] {
      expect try_joining(name, "{name} password").status() == 400
    }
  })
}

test "changing my password shuts out a lost phone, and I can then dismiss what it signed"
    with scenarios {
  with_server(() => {
    loan = set_up_loan(truck_handover())
    Loan { trip, courier, .. } = loan
    second_phone = log_in("courier")
    loan.write("courier:1", "museum:1", approves_truck)
    (plan, trips) = (loan.plan(), courier.get("/trips"))

    changed = change_password(second_phone, "courier password")
    expect changed.status() == 200 and changed.text_at("name") == "courier"
    renewed = as_user("courier").with_login(changed)
    for restarts in [false, true] {
      if restarts { restart() }

      for phone in [courier, second_phone] {
        expect phone.get("{trip}/plan").status() == 401
        expect send(phone, trip, "2", citing("courier:1", approves_truck)).status() == 401
      }

      expect try_password("courier", "courier password").status() == 401
      login = try_password("courier", "a new password")
      expect login.status() == 200
      expect login.body.replace(login.text_at("token"), changed.text_at("token")) == changed.body
      expect renewed.get("/trips").body == trips.body and loan.plan().body == plan.body
      expect loan.checkpoint() == "clear; courier signed in courier:1"
    }

    expect send(renewed, trip, "2", citing("courier:1", dismissing("courier:1"))).status() == 201
    expect loan.checkpoint() == "needs_signing; courier unsigned"
  })
}

test "changing my password to the one that it is still ends every earlier token" with scenarios {
  with_server(() => {
    Loan { trip, courier, .. } = set_up_loan(truck_handover())
    second_phone = log_in("courier")
    changed = change_password(second_phone, "courier password", "courier password")
    expect changed.status() == 200
    expect change_password(second_phone, "courier password", "courier password").status() == 401
    for phone in [courier, second_phone] { expect phone.get("{trip}/plan").status() == 401 }
    expect as_user("courier").with_login(changed).get("{trip}/plan").status() == 200
    expect try_password("courier", "courier password").status() == 200
  })
}

// A token is checked when a request's headers arrive, and its sender can then hold back the body.
// The library checks it again only if that takes a few seconds.
test "a request that a lost phone began earlier does nothing once I've changed my password"
    with scenarios {
  with_server(() => {
    Loan { trip, museum, courier, .. } = set_up_loan(truck_handover())
    (method, path, body) = each(
      ("GET", "/trips", `{}`),
      ("GET", "TRIP", `{}`),
      ("GET", "TRIP/plan", `{}`),
      ("GET", "TRIP/messages", `{}`),
      ("GET", "TRIP/messages/museum:1/crossed", `{}`),
      ("GET", "TRIP/messages/museum:2/crossed", `{}`),
      ("POST", "/trips", `{"title":"A loan"}`),
      ("PUT", "TRIP/messages/museum:2", `{"saw":[]}`),
      ("PUT", "TRIP/people/courier", `{}`),
      ("PUT", "TRIP/people/stranger", `{}`),
      ("DELETE", "TRIP/people/courier", `{}`),
    )

    (trips, plan) = (courier.get("/trips"), courier.get("{trip}/plan"))
    statuses = tasks.map_index(2, i => if i == 0 {
      museum.with_slow_body(1s).call(method, path.replace("TRIP", trip), body).status()
    } else {
      wait(200ms)
      change_password(museum, "museum password").status()
    })

    expect statuses == [401, 200]
    expect courier.get("/trips").body == trips.body and courier.get("{trip}/plan").body == plan.body
  })
}

test "of two changes of password that race, one wins, and no login beside them outlasts it"
    with scenarios {
  with_server(() => {
    phones = [sign_up("ann"), log_in("ann")]
    replies = simulate(only: [], () => tasks.map_index(3, i => if i < 2 {
      change_password(phones[i], "ann password", "new password {i}")
    } else {
      try_password("ann", "ann password")
    }))

    expect replies[..2].count(reply => reply.status() == 200) == 1
    for i, reply in replies {
      has_won = i < 2 and reply.status() == 200
      expect try_password("ann", "new password {i}").status() == if has_won { 200 } else { 401 }
      if reply.status() == 200 {
        expect as_user("ann").with_login(reply).get("/trips").status()
          == if has_won { 200 } else { 401 }
      }
    }

    for phone in phones { expect phone.get("/trips").status() == 401 }
  })
}

test "a change of password that's refused changes nothing" with scenarios {
  with_server(() => {
    Loan { trip, courier, .. } = set_up_loan(truck_handover())
    expect change_password(anonymous(), "courier password").status() == 401
    for wrong in ["a wrong password", "museum password", ""] {
      refusal = change_password(courier, wrong)
      expect refusal.status() == 403 and refusal.text_at("error") == "bad_password"
    }

    for weak in ["abc", "", "password", "a".repeat(4_097)] {
      expect try_joining("porter", weak).status() == 400
      expect change_password(courier, "courier password", weak).status() == 400
    }

    for body in [
      `{"new_password":"a new password"}`,
      `{"old_password":null,"new_password":"a new password"}`,
      `{"old_password":"courier password"}`,
    ] {
      expect courier.post("/password", body).status() == 400
    }

    expect courier.get("{trip}/plan").status() == 200
    expect try_password("courier", "courier password").status() == 200
    expect try_password("courier", "a new password").status() == 401
  })
}

test "a new password is refused just if it would be at `/join`, even for being my name"
    with scenarios {
  with_server(() => {
    password = each(
      "NAME",
      "UPPER",
      " NAME\t",
      "\u{a0}NAME",
      "NAME1",
      "NAME NAME",
      "NAME\u{0}",
      "\u{17f}hipper-LAST",
      "iloveyou",
      "7 chars",
      "8 chars.",
    )

    chosen = ["shipper-a", "shipper-b"].map(name => {
      password.replace("NAME", name).replace("UPPER", name.upper_ascii()).replace("LAST", name[8..])
    })

    joined = try_joining("shipper-a", chosen[0])
    phone = sign_up("shipper-b")
    changed = change_password(phone, "shipper-b password", chosen[1])
    if joined.status() == 201 {
      expect changed.status() == 200 and try_password("shipper-b", chosen[1]).status() == 200
    } else {
      expect changed.status() == 400 and changed.body == joined.body
      expect phone.get("/trips").status() == 200
        and log_in("shipper-b").get("/trips").status() == 200
    }
  })
}

test "guesses at my old password are slowed" with scenarios {
  with_server(() => {
    ann = sign_up("ann")
    started = Clock.monotonic()
    for n in 0..10 { expect change_password(ann, "guess {n}").status() == 403 }
    expect Clock.monotonic() - started >= 7s  // Five are free, and then there's one every 1.5 s.

    // After ten, there's one try every 30 s.
    expect change_password(ann, "ann password").status() == 429
    wait(30s)
    expect change_password(ann, "ann password").status() == 200
  })
}
