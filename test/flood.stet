// One account stores all that it can on a server with little memory, and another must still be
// able to write.
import exec
import json { Json }
import settings
import web

data Login is Json { name: Text, password: Text }
data Joined is Json { token: Text }
data Trip is Json { id: Text }
data Sent is Json { saw: List<Text>, text: Text }

fn join(url: Url, name: Str) -> web.Client {
  var api = web.Client { site: web.site(url) }
  login = Login { name, password: "a long password" }
  api.auth = web.bearer_from_secret(api.post_json<Joined>("/join", json.encode(login)).token, url)
  api
}

fn start_trip(api: web.Client) -> Text { api.post_json<Trip>("/trips", `{"title":"A loan"}`).id }

// Uploads a large message, and returns the status.
fn put(api: web.Client, trip: Str, id: Str) -> Int {
  saw = List.filled_by(100, i => "{"w".repeat(40)}:{i.zero_pad(40)}")
  body = json.encode(Sent { saw, text: "x".repeat(4_000) }).into_bytes()
  request = web.Request { method: "PUT", body: :bytes("application/json", body) }
  :response(response) = api.send("/trips/{trip}/messages/{id}", request) else panic("no response")
  response.status
}

// Returns the first status that isn't 201.
fn flood(api: web.Client, name: Str) -> Int {
  for _ in 0..100 {
    trip = start_trip(api)
    for n in 0..1_000 {
      status = put(api, trip, "{name}:{n}")
      if status != 201 { return status }
    }
  }

  panic("the flood was never refused")
}

fn main() {
  program = settings.program("PROGRAM") else panic("PROGRAM isn't set")
  options = exec.Start {
    output: :pipe,
    settings: [exec.EnvVar { name: "STET_MEMORY", value: "256M" }],
    overrides: exec.any_environment(),
  }

  :started(server) = exec.start(program, options) else panic("the server didn't start")
  if Exec.stream(server, :output)?.next() is none { panic("the server didn't start") }

  url = settings.url("URL") else panic("URL isn't set")
  (ann, bo) = (join(url, "ann"), join(url, "bo"))
  trip = start_trip(ann)
  refusal = flood(bo, "bo")
  for n in 0..100 {
    status = put(ann, trip, "ann:{n}")
    if status != 201 { panic("after Bo's flood, Ann's message got {status}") }
  }

  if refusal != 429 { panic("the flood ended with {refusal}") }
  _ = exec.stop(server, :term, 10s)
}
