import random
import ./approvals { Status }
import ./samples { complete, Draft, is_dismissed, Messages, model_value, seen_by, written, wrote }

test "a clash shows each side, and leaves the other details agreed" {
  plan = Plan.of(Map.of_pairs([
    wrote("ann:1", "", "truck=A receiver=Kim"),
    wrote("ann:2", "ann:1", "truck=B"),
    wrote("bo:1", "", "truck=B receiver=Kim"),
  ]))

  expect plan.agreed
    == Map.of_pairs([(Name("receiver"), Agreed { value: "Kim", set_by: ["ann:1", "bo:1"] })])
  expect plan.clashes.keys() == ["truck"]
  expect plan.clashes["truck"] == [
    Side { value: "B", set_by: "bo:1", is_replaced: false },
    Side { value: "B", set_by: "ann:2", is_replaced: false },
    Side { value: "A", set_by: "ann:1", is_replaced: true },
  ]
}

// A retry may list the same citations and details in another order, and whichever comes first is
// saved.
test "neither the clocks nor the order of arrival changes a byte of the plan" (
  drafts: List<Draft>,
  seed: u64,
) {
  messages = written(drafts)
  var arrivals = messages.keys(), rng = random.new(seed), changed = Map<MessageId, Message>()
  rng.shuffle(edit arrivals)
  for id in arrivals {
    message = messages[id]
    changed[id] = Message {
      ..message,
      saw: Set.of(message.saw.keys().reversed()),
      set: Map.of(message.set.keys().reversed(), name => (name, message.set[name])),
      approve: Map.of(message.approve.keys().reversed(), name => (name, message.approve[name])),
      written_at: Moment.from_seconds(rng.below(10_000_000_000)),
    }
  }

  expect json.encode(Plan.of(changed)) == json.encode(Plan.of(messages))
}

test "but for `waiting` and withdrawn approvals, a dismissed message just approves nothing" (
  drafts: List<Draft>,
) {
  messages = written(drafts)
  plan = Plan.of(messages)
  plain = Plan.of(Map.of(messages.keys(), id => {
    approve = if is_dismissed(messages, id) { Map() } else { messages[id].approve }
    (id, Message { ..messages[id], approve, dismiss: none })
  }))

  approvals = plan.approvals.filter(view => view.status is not :withdrawn)
  expect json.encode(Plan { ..plan, approvals, waiting: plain.waiting }) == json.encode(plain)
  expect plan.waiting.all(held => plain.waiting.has(held))
}

test "a message that cites `latest` settles the details that it sets, and no others" (
  drafts: List<Draft>,
) {
  var messages = written(drafts)
  before = Plan.of(messages)
  (id, message) = wrote("boss:1", before.latest.join(" "), "truck=Z")
  messages[id] = message
  after = Plan.of(messages)
  expect after.agreed["truck"] == Agreed { value: "Z", set_by: [id] }
    and not after.clashes.has("truck")
  expect after.agreed.get("receiver") == before.agreed.get("receiver")
  expect after.clashes.get("receiver") == before.clashes.get("receiver")
}

test "a clash outlasts every message that cites none of it" (
  drafts: List<Draft>,
  value: samples.Choice,
) {
  var messages = written(drafts)
  before = Plan.of(messages)
  (id, message) = wrote("late:1", "", "truck={value.name}")
  messages[id] = message
  if before.clashes.has("truck") { expect Plan.of(messages).clashes.has("truck") }
}

// The status of each approval, once Ann has set truck A, Ivy has approved it, and these follow.
fn statuses_after(more: [(MessageId, Message)]) -> List<Status> {
  start: List<(MessageId, Message)> = [
    wrote("ann:1", "", "truck=A"),
    wrote("ivy:1", "ann:1", approve: "truck=A"),
  ]
  Plan.of(Map.of_pairs(start + more)).approvals.map(approval => approval.status)
}

test "an approval holds until its own detail changes" {
  expect statuses_after([]) == [:holds]
  expect statuses_after([wrote("ann:2", "ivy:1", "truck=A receiver=Kim")]) == [:holds]
  expect statuses_after([wrote("ann:2", "ivy:1", "truck=B")]) == [:changed]
}

test "an approval doesn't cover a change that it crossed" {
  expect statuses_after([wrote("ann:2", "ann:1", "truck=B")]) == [:changed]
  expect statuses_after([wrote("bo:1", "", "truck=B")]) == [:changed]
}

test "a detail that changes back has to be approved again" {
  back: List<(MessageId, Message)> = [
    wrote("ann:2", "ivy:1", "truck=B"),
    wrote("ann:3", "ann:2", "truck=A"),
  ]
  expect statuses_after(back) == [:changed]
  expect statuses_after(back + [wrote("ivy:2", "ann:3", approve: "truck=A")]) == [:changed, :holds]
}

test "approving one side doesn't settle a clash, but counts once that side is chosen" {
  clash: List<(MessageId, Message)> = [
    wrote("bo:1", "", "truck=B"),
    wrote("ivy:2", "ivy:1 bo:1", approve: "truck=B"),
  ]
  expect statuses_after(clash) == [:changed, :not_agreed]
  expect statuses_after(clash + [wrote("ann:2", "ivy:2", "truck=B")]) == [:changed, :holds]
}

test "one message can set a detail and approve it, and nothing else is approved with it" {
  expect statuses_after([wrote("ivy:2", "ivy:1", "truck=B", "truck=B")]) == [:changed, :holds]
  expect statuses_after([wrote("ivy:2", "ivy:1", approve: "receiver=Kim")]) == [:holds, :not_agreed]
}

test "each detail that a message approves is listed, with a status of its own" {
  plan = Plan.of(Map.of_pairs([
    wrote("ann:1", "", "truck=A receiver=Kim"),
    wrote("ivy:1", "ann:1", approve: "truck=A receiver=Kim time=9"),
    wrote("ann:2", "ivy:1", "receiver=Lee"),
  ]))

  expect plan.approvals.map(view => "{view.detail} {view.status.name} {view.changed_by else "-"}")
    == ["receiver changed ann:2", "time not_agreed -", "truck holds -"]
}

fn expect_approvals_match_model(messages: Messages, plan: Plan) {
  given = complete(messages).flat_map(id => {
    messages[id].approve.map((detail, value) => (id, detail, value))
  })

  expect plan.approvals.map(view => (view.given_in, view.detail, view.value)).sorted()
    == given.sorted()
  for approval in plan.approvals {
    id = approval.given_in
    unseen_changes = complete(messages).filter(other => {
      other != id
        and not seen_by(messages, id).has(other)
        and messages[other].set.get(approval.detail) is some(value)
        and value != approval.value
    })

    is_agreed = plan.agreed.get(approval.detail)?.value == approval.value
    is_withdrawn = is_dismissed(messages, id)
    expect (approval.status is :withdrawn) == is_withdrawn
    expect (approval.changed_by is none) == (is_withdrawn or unseen_changes.is_empty())
    match approval.status {
      :withdrawn => {}
      :holds => expect is_agreed and unseen_changes.is_empty()
      :changed => expect approval.changed_by is some(change) and unseen_changes.has(change)
      :not_agreed => expect not is_agreed and unseen_changes.is_empty()
    }
  }
}

test "approvals match the model" (drafts: List<Draft>) {
  messages = written(drafts)
  expect_approvals_match_model(messages, Plan.of(messages))
}

fn expect_details_match_model(messages: Messages, plan: Plan) {
  for detail in [Name("truck"), Name("receiver")] {
    setters = complete(messages).filter(id => messages[id].set.has(detail))
    standing = setters.filter(id => not setters.any(other => seen_by(messages, other).has(id)))
    var agreed: Agreed? = none, sides = List<Side>()
    if model_value(messages, detail) is some(value) {
      agreed = Agreed { value, set_by: standing }
    } else {
      for id in setters {
        value = messages[id].set[detail]
        is_disputed = standing.any(other => {
          messages[other].set[detail] != value and not seen_by(messages, other).has(id)
        })

        if standing.has(id) or is_disputed {
          sides.push(Side { value, set_by: id, is_replaced: not standing.has(id) })
        }
      }
    }

    expect plan.agreed.get(detail).map(shown => Agreed { ..shown, set_by: shown.set_by.sorted() })
      == agreed
    expect plan.clashes.has(detail) == not sides.is_empty()
    expect (plan.clashes.get(detail) else []).sorted_by(side => side.set_by[..]) == sides
  }
}

test "agreed details and the sides of each clash match the model" (drafts: List<Draft>) {
  messages = written(drafts)
  expect_details_match_model(messages, Plan.of(messages))
}

test "a message that cites just the sides of a clash settles it" (drafts: List<Draft>) {
  messages = written(drafts)
  for detail, sides in Plan.of(messages).clashes {
    var more = copy messages
    (id, message) = wrote("boss:1", sides.map(side => side.set_by).join(" "), "{detail}=Z")
    more[id] = message
    expect Plan.of(more).agreed.get(detail) == Agreed { value: "Z", set_by: [id] }
  }
}

// Drawn messages may miss a rare shape, so this tries every one that's small.
test "the plan matches the model for every way that four messages can cite and set a truck" {
  trucks: List<samples.Choice?> = [none, :a, :b]
  for citations in 0..64 {
    saw = [0, citations & 1, (citations >> 1) & 3, citations >> 3]
    for choices in 0..81 {
      messages = written(List.filled_by(4, at => Draft {
        writer: samples.Choice.all[2 - at % 3],
        saw: u8(saw[at]),
        truck: trucks[choices / Int(3).pow(at) % 3],
        receiver: none,
        approves_truck: :a,
        approves_receiver: none,
        is_lost: 0,
      }))

      plan = Plan.of(messages)
      expect_details_match_model(messages, plan)
      expect_approvals_match_model(messages, plan)
    }
  }
}
