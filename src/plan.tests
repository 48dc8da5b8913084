import random
import ./samples { Draft, written, wrote }

test "a clash shows each side, and leaves the other details agreed" {
  plan = Plan.of(Map.of_pairs([
    wrote("ann:1", "", "truck=A receiver=Kim"),
    wrote("ann:2", "ann:1", "truck=B"),
    wrote("bo:1", "", "truck=B receiver=Kim"),
  ]))

  expect plan.agreed
    == Map.of_pairs([(Name("receiver"), Agreed { value: "Kim", set_by: ["ann:1", "bo:1"] })])
  expect plan.clashes.keys() == ["truck"]
  expect plan.clashes["truck"] == [
    Side { value: "B", set_by: "bo:1", is_replaced: false },
    Side { value: "B", set_by: "ann:2", is_replaced: false },
    Side { value: "A", set_by: "ann:1", is_replaced: true },
  ]
}

test "neither the clocks nor the order of arrival changes a byte of the plan" (
  drafts: List<Draft>,
  seed: u64,
) {
  messages = written(drafts)
  var arrivals = messages.keys(), rng = random.new(seed), changed = Map<MessageId, Message>()
  rng.shuffle(edit arrivals)
  for id in arrivals {
    changed[id] = Message {
      ..messages[id],
      written_at: Moment.from_seconds(rng.below(10_000_000_000)),
    }
  }

  expect json.encode(Plan.of(changed)) == json.encode(Plan.of(messages))
}

test "a message that cites `latest` settles the details that it sets, and no others" (
  drafts: List<Draft>,
) {
  var messages = written(drafts)
  before = Plan.of(messages)
  (id, message) = wrote("boss:1", before.latest.join(" "), "truck=Z")
  messages[id] = message
  after = Plan.of(messages)
  expect after.agreed["truck"] == Agreed { value: "Z", set_by: [id] }
    and not after.clashes.has("truck")
  expect after.agreed.get("receiver") == before.agreed.get("receiver")
  expect after.clashes.get("receiver") == before.clashes.get("receiver")
}

test "a clash outlasts every message that cites none of it" (
  drafts: List<Draft>,
  value: samples.Choice,
) {
  var messages = written(drafts)
  before = Plan.of(messages)
  (id, message) = wrote("late:1", "", "truck={value.name}")
  messages[id] = message
  if before.clashes.has("truck") { expect Plan.of(messages).clashes.has("truck") }
}
