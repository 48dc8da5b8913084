import random
import ./samples { complete, Draft, seen_by, written, wrote }

test "a clash shows each side, and leaves the other details agreed" {
  plan = Plan.of(Map.of_pairs([
    wrote("ann:1", "", "truck=A receiver=Kim"),
    wrote("ann:2", "ann:1", "truck=B"),
    wrote("bo:1", "", "truck=B receiver=Kim"),
  ]))

  expect plan.agreed
    == Map.of_pairs([(Name("receiver"), Agreed { value: "Kim", set_by: ["ann:1", "bo:1"] })])
  expect plan.clashes.keys() == ["truck"]
  expect plan.clashes["truck"] == [
    Side { value: "B", set_by: "bo:1", is_replaced: false },
    Side { value: "B", set_by: "ann:2", is_replaced: false },
    Side { value: "A", set_by: "ann:1", is_replaced: true },
  ]
}

test "neither the clocks nor the order of arrival changes a byte of the plan" (
  drafts: List<Draft>,
  seed: u64,
) {
  messages = written(drafts)
  var arrivals = messages.keys(), rng = random.new(seed), changed = Map<MessageId, Message>()
  rng.shuffle(edit arrivals)
  for id in arrivals {
    changed[id] = Message {
      ..messages[id],
      written_at: Moment.from_seconds(rng.below(10_000_000_000)),
    }
  }

  expect json.encode(Plan.of(changed)) == json.encode(Plan.of(messages))
}

test "a message that cites `latest` settles the details that it sets, and no others" (
  drafts: List<Draft>,
) {
  var messages = written(drafts)
  before = Plan.of(messages)
  (id, message) = wrote("boss:1", before.latest.join(" "), "truck=Z")
  messages[id] = message
  after = Plan.of(messages)
  expect after.agreed["truck"] == Agreed { value: "Z", set_by: [id] }
    and not after.clashes.has("truck")
  expect after.agreed.get("receiver") == before.agreed.get("receiver")
  expect after.clashes.get("receiver") == before.clashes.get("receiver")
}

test "a clash outlasts every message that cites none of it" (
  drafts: List<Draft>,
  value: samples.Choice,
) {
  var messages = written(drafts)
  before = Plan.of(messages)
  (id, message) = wrote("late:1", "", "truck={value.name}")
  messages[id] = message
  if before.clashes.has("truck") { expect Plan.of(messages).clashes.has("truck") }
}

// The status of each approval, once Ann has set truck A, Ivy has approved it, and these follow.
fn statuses_after(more: [(MessageId, Message)]) -> List<Status> {
  start: List<(MessageId, Message)> = [
    wrote("ann:1", "", "truck=A"),
    wrote("ivy:1", "ann:1", approve: "truck=A"),
  ]
  Plan.of(Map.of_pairs(start + more)).approvals.map(approval => approval.status)
}

test "an approval holds until its own detail changes" {
  expect statuses_after([]) == [:holds]
  expect statuses_after([wrote("ann:2", "ivy:1", "truck=A receiver=Kim")]) == [:holds]
  expect statuses_after([wrote("ann:2", "ivy:1", "truck=B")]) == [:changed]
}

test "an approval doesn't cover a change that it crossed" {
  expect statuses_after([wrote("ann:2", "ann:1", "truck=B")]) == [:changed]
  expect statuses_after([wrote("bo:1", "", "truck=B")]) == [:changed]
}

test "a detail that changes back has to be approved again" {
  back: List<(MessageId, Message)> = [
    wrote("ann:2", "ivy:1", "truck=B"),
    wrote("ann:3", "ann:2", "truck=A"),
  ]
  expect statuses_after(back) == [:changed]
  expect statuses_after(back + [wrote("ivy:2", "ann:3", approve: "truck=A")]) == [:changed, :holds]
}

test "approving one side doesn't settle a clash, but counts once that side is chosen" {
  clash: List<(MessageId, Message)> = [
    wrote("bo:1", "", "truck=B"),
    wrote("ivy:2", "ivy:1 bo:1", approve: "truck=B"),
  ]
  expect statuses_after(clash) == [:changed, :not_agreed]
  expect statuses_after(clash + [wrote("ann:2", "ivy:2", "truck=B")]) == [:changed, :holds]
}

test "one message can set a detail and approve it, and nothing else is approved with it" {
  expect statuses_after([wrote("ivy:2", "ivy:1", "truck=B", "truck=B")]) == [:changed, :holds]
  expect statuses_after([wrote("ivy:2", "ivy:1", approve: "receiver=Kim")]) == [:holds, :not_agreed]
}

test "approvals match the model" (drafts: List<Draft>) {
  messages = written(drafts)
  plan = Plan.of(messages)
  approvers = complete(messages).filter(id => messages[id].approve.has("truck"))
  expect plan.approvals.map(approval => approval.given_in).sorted() == approvers
  for approval in plan.approvals {
    id = approval.given_in
    expect approval.value == messages[id].approve["truck"]
    unseen_changes = complete(messages).filter(other => {
      other != id
        and not seen_by(messages, id).has(other)
        and messages[other].set.get("truck") is some(value)
        and value != approval.value
    })

    is_agreed = plan.agreed.get("truck")?.value == approval.value
    match approval.status {
      :holds => expect is_agreed and unseen_changes.is_empty()
      :changed => expect approval.changed_by is some(change) and unseen_changes.has(change)
      :not_agreed => expect not is_agreed and unseen_changes.is_empty()
    }
  }
}
