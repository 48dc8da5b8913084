// Fills trips to their limits on the built server, in the shapes that cost the most, and reads each
// one back by every route. Then does the same for a page of the list of trips.
import exec
import json { Json }
import tasks
import web
import ./harness { sign_up, start, start_trip, upload }

const max_messages = 2_000
const max_cited = 100

data Checkpoint { name: Text, details: List<Text>, signers: List<Text> }

data Sent is Json {
  saw: List<Text>,
  text: Text,
  set: Map<Text, Text>,
  approve: Map<Text, Text>,
  checkpoint: Checkpoint?,
  dismiss: List<Text>?,
}

type Shape =
  | unanimous  // Every message crosses every other, and they all agree.
  | divided    // The same, but they all disagree.
  | layered    // Each cites a layer of 100 that crossed, and disagrees with the rest of its own.
  // Each cites the 100 before it, and has new details and texts that JSON has to escape.
  | sprawling
  // Nearly all cross and agree, and the last 100 cite them. Ten signers have seen every
  // instruction, and each of their messages falls short of a signature only at its last detail.
  | unsigned
  // Like a sprawling one, but each also dismisses 100 ids that no other does. One of those is its
  // writer's last message, if they have one.
  | dismissing

// The organizer writes half of a trip, one or nine others write the rest, and another finds it
// full.
fn writer_of(shape: Shape, n: Int) -> Int {
  half = n / (max_messages / 2)
  if shape is not :unsigned { return half }
  if n == max_messages { 10 } else if n % 2 == 0 { 0 } else { 1 + n / 2 % 9 }
}

fn name_of(shape: Shape, writer: Int) -> Text { "{shape.name}{writer}".pad_start(40, 'w') }

fn message_id(shape: Shape, n: Int) -> Text {
  "{name_of(shape, writer_of(shape, n))}:{n.zero_pad(40)}"
}

fn message(shape: Shape, n: Int) -> Sent {
  layer = n - n % max_cited
  (first_cited, end) = match shape {
    :unanimous | :divided => (0, 0)
    :layered => (max(layer - max_cited, 0), layer)
    :sprawling | :dismissing => (max(n - max_cited, 0), n)
    :unsigned => if n < 1_900 { (0, 0) } else { (n % 20 * 95, n % 20 * 95 + 95) }
  }

  sprawls = shape is :sprawling | :dismissing
  filler = if sprawls { "\u{1}" } else { "x" }
  value = filler.repeat(196) + (if shape is :unanimous | :unsigned { 0 } else { n }).zero_pad(4)
  var details = Map<Text, Text>()
  for i in 0..10 {
    details[(if sprawls { n * 10 + i } else { i }).zero_pad(40)] = value
  }

  var saw = List.filled_by(end - first_cited, i => message_id(shape, first_cited + i))
  var set = copy details, approve = copy details
  if shape is :unsigned {
    approve[9.zero_pad(40)] = "another value"
    if n >= 1_900 {
      saw.push(message_id(shape, n - 1))
      set.clear()
    }
  }

  checkpoint = checkpoint_in(shape, n, details.keys())
  Sent {
    saw,
    text: filler.repeat(4_000),
    set,
    approve,
    checkpoint,
    dismiss: dismissed_by(shape, n),
  }
}

fn dismissed_by(shape: Shape, n: Int) -> List<Text>? {
  if shape is not :dismissing { return none }
  writer = name_of(shape, writer_of(shape, n))
  var ids = List.filled_by(100, i => "{writer}:{(max_messages + 1 + n * 100 + i).zero_pad(40)}")
  if n % (max_messages / 2) > 0 { ids[0] = message_id(shape, n - 1) }
  ids
}

// Each of the organizer's messages sets a new checkpoint. On a divided trip, it gives other terms
// to the same one.
fn checkpoint_in(shape: Shape, n: Int, details: [Text]) -> Checkpoint? {
  if writer_of(shape, n) != 0 { return none }
  signers = List.filled_by(10, i => match shape {
    :divided if i == 9 => "z".repeat(36) + n.zero_pad(4)
    :sprawling | :dismissing => name_of(shape, n * 10 + i)
    else => name_of(shape, i)
  })

  Checkpoint { name: (if shape is :divided { 0 } else { n }).zero_pad(40), details, signers }
}

fn put(writers: [web.Client], trip: Str, shape: Shape, n: Int) -> Int {
  writer = writers[writer_of(shape, n)]
  upload(writer, trip, message_id(shape, n), json.encode(message(shape, n)))
}

fn read(api: web.Client, path: Url) -> json.Doc {
  started = Clock.monotonic()
  response = api.request(path, web.Request { max_body: 200 << 20 })
  Console.print("  {response.body.size.with_commas()} bytes in {Clock.monotonic() - started}")
  json.parse(response.body)
}

fn expect_count(what: Str, count: Int, expected: Int) {
  if count != expected { panic("{what}: {count}, and not {expected}") }
}

fn fill_and_read(shape: Shape) {
  Console.print(shape.name)
  writers =
    List.filled_by(writer_of(shape, max_messages) + 1, writer => sign_up(name_of(shape, writer)))
  api = writers[0]
  trip = start_trip(api).id
  for writer in 1..writers.size {
    _ = api.request("/trips/{trip}/people/{name_of(shape, writer)}", web.Request { method: "PUT" })
  }

  // The last is sent first, so that messages have to wait.
  _ = tasks.map_index(8, lane => {
    for i in 0..max_messages / 8 {
      n = max_messages - 1 - (i * 8 + lane)
      expect_count("an upload's status", put(writers, trip, shape, n), 201)
    }
  })

  expect_count("one too many", put(writers, trip, shape, max_messages), 409)
  expect_count("a retry on a full trip", put(writers, trip, shape, 0), 200)

  (agreed, clashes, crossed) = match shape {
    :unanimous => (10, 0, max_messages - 1)
    :divided => (0, 10, max_messages - 1)
    :layered => (0, 10, max_cited - 1)
    :sprawling | :dismissing => (max_messages * 10, 0, 0)
    :unsigned => (10, 0, 1_899)
  }

  (checkpoints, status) = match shape {
    :divided => (1, "terms_clash")
    :layered => (1_000, "not_agreed")
    :unanimous | :sprawling | :unsigned | :dismissing => (1_000, "needs_signing")
  }

  plan = read(api, "/trips/{trip}/plan")
  expect_count("checkpoints", plan.at("checkpoints").entries().count(), checkpoints)
  shown = plan.at("checkpoints").at(0.zero_pad(40))
  expect_count("terms", shown.at("terms").items().count(), 1_000 / checkpoints)
  if shown.at("status").text() != status { panic("the first checkpoint isn't {status}") }

  expect_count("agreed", plan.at("agreed").entries().count(), agreed)
  expect_count("clashes", plan.at("clashes").entries().count(), clashes)
  expect_count("approvals", plan.at("approvals").items().count(), max_messages * 10)
  expect_count(
    "withdrawn",
    plan.at("approvals").items().filter(view => view.at("status").text() == "withdrawn").size,
    if shape is :dismissing { (max_messages - 2) * 10 } else { 0 },
  )

  thread = read(api, "/trips/{trip}/messages")
  expect_count("messages", thread.at("messages").items().count(), max_messages)

  crossings = read(api, "/trips/{trip}/messages/{message_id(shape, 0)}/crossed")
  expect_count("crossed", crossings.at("crossed").items().count(), crossed)
}

// A page is full even if each of its trips has the longest title and 100 of the longest names.
fn fill_and_list() {
  Console.print("a page of trips")
  names = List.filled_by(100, n => n.zero_pad(40))
  people = names.map(name => sign_up(name))
  (organizer, courier) = (people[0], people[1])
  _ = tasks.map_index(26, _ => {
    for _ in 0..8 {
      trip = start_trip(organizer, "🖼".repeat(200)).id
      for name in names[1..] {
        _ = organizer.request("/trips/{trip}/people/{name}", web.Request { method: "PUT" })
      }
    }
  })

  narrowed = read(courier, "/trips?limit=200&organizer={names[0]}")
  expect_count("a narrowed page", narrowed.at("trips").items().count(), 200)
  rest = read(courier, "/trips?limit=200&organizer={names[0]}&from={narrowed.at("next").text()}")
  expect_count("the last page", rest.at("trips").items().count(), 8)
  expect_count("a page", read(courier, "/trips?limit=200").at("trips").items().count(), 200)
}

fn main() {
  var server = start()
  for shape in Shape.all {
    if shape is not :dismissing { fill_and_read(shape) }
  }

  fill_and_list()
  _ = exec.stop(server, :term, 10s)

  // A whole share of these costs more than the default allowance.
  server = start([("DAILY_ALLOWANCE", "36M"), ("DATA", "dismissing")])
  fill_and_read(:dismissing)
  _ = exec.stop(server, :term, 10s)
}
