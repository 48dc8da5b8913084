// One account stores all that it can on a server with little memory, and another must still be
// able to write.
import exec
import json { Json }
import web
import ./harness { sign_up, start, start_trip, upload }

data Sent is Json { saw: List<Text>, text: Text }

// Uploads a large message, and returns the status.
fn put(api: web.Client, trip: Str, id: Str) -> Int {
  saw = List.filled_by(100, i => "{"w".repeat(40)}:{i.zero_pad(40)}")
  upload(api, trip, id, json.encode(Sent { saw, text: "x".repeat(4_000) }))
}

// Returns the first status that isn't 201.
fn flood(api: web.Client, name: Str) -> Int {
  for _ in 0..100 {
    trip = start_trip(api).id
    for n in 0..1_000 {
      status = put(api, trip, "{name}:{n}")
      if status != 201 { return status }
    }
  }

  panic("the flood was never refused")
}

fn main() {
  server = start([("STET_MEMORY", "256M")])
  (ann, bo) = (sign_up("ann"), sign_up("bo"))
  trip = start_trip(ann).id
  refusal = flood(bo, "bo")
  for n in 0..100 {
    status = put(ann, trip, "ann:{n}")
    if status != 201 { panic("after Bo's flood, Ann's message got {status}") }
  }

  if refusal != 429 { panic("the flood ended with {refusal}") }
  _ = exec.stop(server, :term, 10s)
}
