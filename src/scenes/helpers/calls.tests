// Runs the real server on a simulated network, disk and clock, and calls it as its users would.
import json
import server/scenarios { anonymous, as_user, kill, Reply, start, TestClient }
import ../../main

pub fn with_server(scenario: fn()) { scenarios.run(main.main, scenario) }

pub fn with_small_allowance(scenario: fn()) {
  scenarios.run(main.main, settings: ["DAILY_ALLOWANCE=64K"], scenario)
}

// Kills the server, and starts it again on the same disk.
pub fn restart() {
  kill()
  start([])
}

fn login_body(name: Str, password: Str) -> Text {
  json.object().put("name", name).put("password", password).finish()
}

pub fn try_joining(name: Str, password: Str) -> Reply {
  anonymous().post("/join", login_body(name, password))
}

pub fn try_password(name: Str, password: Str) -> Reply {
  anonymous().post("/login", login_body(name, password))
}

// Ann's password is "ann password", and so on.
pub fn sign_up(name: Str) -> TestClient {
  as_user(name).with_login(try_joining(name, "{name} password"))
}

pub fn log_in(name: Str) -> TestClient {
  as_user(name).with_login(try_password(name, "{name} password"))
}

pub fn passwords_body(from: Str, to: Str) -> Text {
  json.object().put("old_password", from).put("new_password", to).finish()
}

pub fn change_password(client: TestClient, from: Str, to: Str = "a new password") -> Reply {
  client.post("/password", passwords_body(from, to))
}

pub fn with_key(client: TestClient, key: Int) -> TestClient {
  client.with_header("idempotency-key", "key-{key}")
}

// Returns the new trip's path.
pub fn start_trip(organizer: TestClient, others: [TestClient] = []) -> Text {
  reply = organizer.post("/trips", json.object().put("title", "{organizer.name}'s loan").finish())
  expect reply.status() == 201
  trip = "/trips/{reply.text_at("id")}"
  for other in others {
    expect organizer.put("{trip}/people/{other.name}", "").status() == 204
  }

  trip
}

// The body of an empty list of trips.
pub const no_trips = `{"trips":[],"next":null}`

// Uploads a message under the writer's name and this label.
pub fn send(writer: TestClient, trip: Str, label: Str, body: Str) -> Reply {
  writer.put("{trip}/messages/{writer.name}:{label}", body)
}

// Spends the rest of an allowance, and returns how many trips that paid for.
pub fn spend_allowance(client: TestClient) -> Int {
  var started = 0
  loop {
    status = client.post("/trips", `{"title":"A loan"}`).status()
    if status == 429 { return started }
    expect status == 201
    started += 1
  }
}
