import ./message { Message }
import ./plan { Plan }
import ./samples { Draft, Messages, with_checkpoint, written, wrote }

// Ann's message, which asks these signers to sign for the truck at the handover.
fn asks(id: Str, saw: Str, signers: Str) -> (MessageId, Message) {
  with_checkpoint(wrote(id, saw), "handover", "truck", signers)
}

// Who set each of the handover's terms, with a replaced one in parentheses.
fn listed(messages: [(MessageId, Message)]) -> Text {
  terms = Plan.of(Map.of_pairs(messages)).checkpoints["handover"].terms
  terms.map(view => if view.is_replaced { "({view.set_by})" } else { Text(view.set_by) }).join(" ")
}

test "terms replace those that their writer had seen, and stand beside those that they crossed" {
  expect listed([asks("ann:1", "", "bo"), asks("ann:2", "ann:1", "cy")]) == "ann:2"
  expect listed([asks("ann:1", "", "bo cy"), asks("ann:2", "", "cy bo")]) == "ann:1 ann:2"
  expect listed([asks("ann:1", "", "bo"), asks("ann:2", "lost:1", "cy")]) == "ann:1"
}

test "replaced terms that are still in dispute keep their place in the thread's order" {
  clash: List<(MessageId, Message)> = [
    asks("ann:1", "", "bo"),
    asks("ann:2", "", "cy"),
    asks("ann:3", "ann:1", "cy"),
  ]

  expect listed(clash) == "(ann:1) ann:2 ann:3"
  expect listed(clash + [asks("ann:4", "ann:2 ann:3", "bo")]) == "ann:4"
}

test "a checkpoint has nothing to do with another, or with a detail of the same name" {
  plan = Plan.of(Map.of_pairs([
    with_checkpoint(wrote("ann:1"), "loading", "crate", "cy"),
    asks("ann:2", "", "bo"),
    wrote("bo:1", "", "handover=dock"),
  ]))

  expect plan.checkpoints.map((name, view) => "{name} {view.terms.size}")
    == ["handover 1", "loading 1"]
  expect plan.agreed.keys() == ["handover"] and plan.clashes.is_empty()
}

// Each message that sets a truck also asks for a signer of that name.
test "terms are listed just as the same values of a detail are" (drafts: List<Draft>) {
  var messages = Messages()
  for id, message in written(drafts) {
    messages[id] = match message.set.get("truck") {
      some(truck) => with_checkpoint((id, message), "handover", "time", truck).1
      none => Message { ..message, checkpoint: none }
    }
  }

  plan = Plan.of(messages)
  sides = match plan.agreed.get("truck") {
    some(agreed) => agreed.set_by.map(id => (id, Text(agreed.value), false))
    none => (plan.clashes.get("truck") else []).map(
      side => (side.set_by, Text(side.value), side.is_replaced)
    )
  }

  terms = plan.checkpoints.get("handover")?.terms else []
  expect terms.map(view => (view.set_by, Text(view.signers.sorted[0]), view.is_replaced))
    == History.of(messages).entries.flat_map(entry => sides.filter(side => side.0 == entry.id))
}
