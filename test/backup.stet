// Backs up and restores the built server's data, with the commands that README.md gives.
import exec
import json { Json }
import settings
import web

const readme: [u8] = embed "../README.md"

data Joined is Json { token: Text }
data WithId is Json { id: Text }
data Thread is Json { messages: List<WithId> }

fn start() -> exec.Child {
  program = settings.program("PROGRAM") else panic("PROGRAM isn't set")
  options = exec.Start { output: :pipe, overrides: exec.any_environment() }
  :started(server) = exec.start(program, options) else panic("the server didn't start")
  if Exec.stream(server, :output)?.next() is none { panic("the server didn't start") }
  server
}

const back_up = `mkdir backup && cp -a data/. backup`
const restore = `mv data "data-replaced-$(date +%Y%m%d-%H%M%S)" && cp -a backup data`

fn upload(api: web.Client, trip: Str, id: Str, body: Str) {
  request = web.Request { method: "PUT", body: :bytes("application/json", copy body.bytes) }
  status = api.request("/trips/{trip}/messages/{id}", request).status
  if status != 201 { panic("{id} got {status}") }
}

fn expect_thread(api: web.Client, trip: Str, expected: Str) {
  ids = api.get_json<Thread>("/trips/{trip}/messages").messages.map(message => message.id).join(" ")
  if ids != expected { panic("the thread has {ids}, and not {expected}") }
}

fn main() {
  if not (readme.contains(back_up) and readme.contains(restore)) {
    panic("README.md gives other commands")
  }

  url = settings.url("URL") else panic("URL isn't set")
  var api = web.Client { site: web.site(url) }, server = start()
  token = api.post_json<Joined>("/join", `{"name":"museum","password":"a long password"}`).token
  api.auth = web.bearer_from_secret(copy token, url)
  trip = api.post_json<WithId>("/trips", `{"title":"A loan"}`).id
  upload(api, trip, "museum:1", `{"saw":[]}`)

  _ = exec.stop(server, :term, 10s)
  _ = exec.run(exec.any_shell("sh", back_up)).output_if_ok() else panic("the backup failed")
  server = start()
  upload(api, trip, "museum:2", `{"saw":["museum:1"]}`)
  _ = api.post_json<Joined>(
    "/password",
    `{"old_password":"a long password","new_password":"another password"}`,
  )

  // The change of password goes too, so the token that it ended works again.
  _ = exec.stop(server, :term, 10s)
  _ = exec.run(exec.any_shell("sh", restore)).output_if_ok() else panic("the restore failed")
  server = start()
  expect_thread(api, trip, "museum:1")
  upload(api, trip, "museum:2", `{"saw":["museum:1"]}`)

  _ = exec.stop(server, :kill, 0s)
  server = start()
  expect_thread(api, trip, "museum:1 museum:2")
  _ = exec.stop(server, :term, 10s)
}
