// Starts the built server for a script, and calls it. Each script begins in an empty folder, with
// the program's path in PROGRAM, a free port in PORT, and its address in URL.
import exec
import json { Json }
import settings
import web

// Starts the server with these environment variables too, and waits until it says that it's ready.
// Its log has a line for each write, so a script that makes thousands leaves that hidden.
pub fn start(variables: [(Setting, Setting)] = [], shows_log: Bool = false) -> exec.Child {
  program = settings.program("PROGRAM") else panic("PROGRAM isn't set")
  options = exec.Start {
    output: :pipe,
    error: if shows_log { :inherit } else { :discard },
    settings: variables.map(((name, value)) => exec.EnvVar { name, value }),
    overrides: exec.any_environment(),
  }

  :started(server) = exec.start(program, options) else panic("the server didn't start")
  if Exec.stream(server, :output)?.next() is none { panic("the server didn't start") }
  server
}

pub const password = "a long password"

data Login is Json { name: Text, password: Text }
data Joined is Json { token: Text }

// Returns a client that's signed in to a new account.
pub fn sign_up(name: Str) -> web.Client {
  url = settings.url("URL") else panic("URL isn't set")
  var api = web.Client { site: web.site(url) }
  token = api.post_json<Joined>("/join", json.encode(Login { name, password })).token
  api.auth = web.bearer_from_secret(token, url)
  api
}

pub data Trip is Json { id: Text, title: Text }

pub fn start_trip(api: web.Client, title: Str = "A loan") -> Trip {
  api.post_json<Trip>("/trips", json.object().put("title", title).finish())
}

// Uploads a message, and returns the status.
pub fn upload(api: web.Client, trip: Str, id: Str, take body: Text) -> Int {
  request = web.Request { method: "PUT", body: :bytes("application/json", body.into_bytes()) }
  :response(response) = api.send("/trips/{trip}/messages/{id}", request) else panic("no response")
  response.status
}
