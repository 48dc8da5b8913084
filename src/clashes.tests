import ./message { Message }
import ./names { MessageId }
import ./samples { Draft, model_value, written, wrote }

// The agreed truck, or the ids of the disputed messages, as in "clash: ann:1 bo:1".
fn truck(messages: [(MessageId, Message)]) -> Text {
  history = History.of(Map.of_pairs(messages))
  outcome = judge(history, instructions_by_detail(history).get("truck") else return "not set")
  if outcome.agreed_value() is some(value) { return value }
  "clash: {outcome.disputed.map(given => history.entries[given.at].id).sorted().join(" ")}"
}

fn crossing() -> List<(MessageId, Message)> {
  [wrote("ann:1", "", "truck=A"), wrote("bo:1", "", "truck=B")]
}

test "an instruction replaces one that its writer had seen, even through other messages" {
  expect truck([wrote("bo:1", "", "truck=A"), wrote("ann:1", "bo:1", "truck=B")]) == "B"
  expect truck([
    wrote("bo:1", "", "truck=A"),
    wrote("cy:1", "bo:1"),
    wrote("ann:1", "cy:1", "truck=B"),
  ]) == "B"
}

test "messages that crossed clash only if they disagree about one detail" {
  expect truck(crossing()) == "clash: ann:1 bo:1"
  expect truck([wrote("ann:1", "", "truck=A"), wrote("bo:1", "", "truck=A")]) == "A"
  expect truck([wrote("ann:1", "", "truck=A"), wrote("bo:1", "", "receiver=Kim")]) == "A"
}

test "a clash ends when someone who has seen both sides sets the detail" {
  expect truck(crossing() + [wrote("cy:1", "ann:1 bo:1", "truck=C")]) == "C"
  expect truck(crossing() + [wrote("cy:1", "ann:1 bo:1", "receiver=Kim")]) == "clash: ann:1 bo:1"
  expect truck(crossing() + [wrote("cy:1", "ann:1", "truck=C")]) == "clash: ann:1 bo:1 cy:1"
}

test "a clash doesn't end when one side happens to come round to the other" {
  expect truck(crossing() + [wrote("ann:2", "ann:1", "truck=B")]) == "clash: ann:1"
}

test "settlements that cross clash in their turn, unless they agree" {
  settled = crossing() + [wrote("ann:2", "ann:1 bo:1", "truck=A")]
  expect truck(settled + [wrote("bo:2", "ann:1 bo:1", "truck=B")]) == "clash: ann:2 bo:2"
  expect truck(settled + [wrote("bo:2", "ann:1 bo:1", "truck=A")]) == "A"
}

test "a third side that arrives after a settlement opens a clash" {
  settled = crossing() + [wrote("ann:2", "ann:1 bo:1", "truck=A")]
  expect truck(settled + [wrote("cy:1", "", "truck=C")]) == "clash: ann:1 ann:2 bo:1 cy:1"
}

test "agreed values match the model" (drafts: List<Draft>) {
  messages = written(drafts)
  history = History.of(messages)
  by_detail = instructions_by_detail(history)
  for detail in [Name("truck"), Name("receiver")] {
    outcome = judge(history, by_detail.get(detail) else [])
    expect outcome.agreed_value() == model_value(messages, detail)
  }
}
