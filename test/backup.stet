// Backs up and restores the built server's data, with the commands that README.md gives.
import exec
import json { Json }
import web
import ./harness { password, sign_up, start, start_trip, upload }

const readme: [u8] = embed "../README.md"

data WithId is Json { id: Text }
data Thread is Json { messages: List<WithId> }

const back_up = `mkdir backup && cp -a data/. backup`
const restore = `mv data "data-replaced-$(date +%Y%m%d-%H%M%S)" && cp -a backup data`

fn expect_saved(api: web.Client, trip: Str, id: Str, body: Str) {
  status = upload(api, trip, id, body)
  if status != 201 { panic("{id} got {status}") }
}

fn expect_thread(api: web.Client, trip: Str, expected: Str) {
  ids = api.get_json<Thread>("/trips/{trip}/messages").messages.map(message => message.id).join(" ")
  if ids != expected { panic("the thread has {ids}, and not {expected}") }
}

fn main() {
  if not (readme.contains(back_up) and readme.contains(restore)) {
    panic("README.md gives other commands")
  }

  var server = start()
  api = sign_up("museum")
  trip = start_trip(api).id
  expect_saved(api, trip, "museum:1", `{"saw":[]}`)

  _ = exec.stop(server, :term, 10s)
  _ = exec.run(exec.any_shell("sh", back_up)).output_if_ok() else panic("the backup failed")
  server = start()
  expect_saved(api, trip, "museum:2", `{"saw":["museum:1"]}`)
  passwords = json.object().put("old_password", password).put("new_password", "another password")
  body = web.Body.bytes("application/json", passwords.finish().into_bytes())
  _ = api.request("/password", web.Request { method: "POST", body })

  // The change of password goes too, so the token that it ended works again.
  _ = exec.stop(server, :term, 10s)
  _ = exec.run(exec.any_shell("sh", restore)).output_if_ok() else panic("the restore failed")
  server = start()
  expect_thread(api, trip, "museum:1")
  expect_saved(api, trip, "museum:2", `{"saw":["museum:1"]}`)

  _ = exec.stop(server, :kill, 0s)
  server = start()
  expect_thread(api, trip, "museum:1 museum:2")
  _ = exec.stop(server, :term, 10s)
}
