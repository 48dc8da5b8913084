import ./message { Message }
import ./names { MessageId }
import ./plan { Plan }
import ./samples { with_checkpoint, wrote }

// The handover's status and Bo's, once Ann has set truck A and time 9 and asked him to sign for
// both, and these follow.
fn handover_after(more: [(MessageId, Message)]) -> Text {
  first = with_checkpoint(wrote("ann:1", "", "truck=A time=9"), "handover", "truck time", "bo")
  view = Plan.of(Map.of_pairs([first] + more)).checkpoints["handover"]
  bo = view.signers["bo"]
  "{view.status.name}, {bo.status.name} in {bo.signed_in else "-"}, unseen [{bo.unseen.join(" ")}]"
}

fn signs(id: Str, saw: Str) -> (MessageId, Message) { wrote(id, saw, approve: "truck=A time=9") }

test "a signature is the first message that approves every detail, whatever else it approves" {
  expect handover_after([]) == "needs_signing, unsigned in -, unseen [time truck]"
  expect handover_after([signs("bo:2", "ann:1"), signs("bo:1", "bo:2")])
    == "clear, signed in bo:2, unseen []"
  expect handover_after([
    wrote("bo:1", "ann:1", approve: "truck=A time=9 dock=1"),
    wrote("ann:2", "bo:1", "dock=2"),
  ]) == "clear, signed in bo:1, unseen []"
}

test "a signature needn't have seen the terms, or the values that it approves" {
  expect handover_after([signs("bo:1", "")]) == "clear, signed in bo:1, unseen []"
}

test "nobody signs for someone else, and setting a value isn't approving it" {
  expect handover_after([signs("b:1", "ann:1"), signs("bob:1", "ann:1"), signs("cy:bo", "ann:1")])
    == "needs_signing, unsigned in -, unseen [time truck]"
  expect handover_after([wrote("bo:1", "ann:1", "truck=A time=9")])
    == "needs_signing, unsigned in -, unseen []"
}

test "a signature lapses only if it was for every detail, and one of those has changed" {
  change = wrote("ann:2", "ann:1", "truck=B")
  expect handover_after([signs("bo:1", "ann:1"), change])
    == "needs_signing, lapsed in -, unseen [truck]"
  expect handover_after([wrote("bo:1", "ann:1", approve: "truck=A"), change])
    == "needs_signing, unsigned in -, unseen [truck]"

  // He saw the change, and approved the old truck anyway.
  expect handover_after([change, signs("bo:1", "ann:2")])
    == "needs_signing, unsigned in -, unseen []"
}

test "a signature that's given during a clash counts once its side is chosen" {
  clash: List<(MessageId, Message)> = [wrote("cy:1", "", "truck=B"), signs("bo:1", "ann:1 cy:1")]
  expect handover_after(clash) == "not_agreed, unsigned in -, unseen []"
  expect handover_after(clash + [wrote("ann:2", "bo:1", "truck=A")])
    == "clear, signed in bo:1, unseen []"
}

test "a signer has been told all that any of their messages had seen, unless it's waiting" {
  change = wrote("cy:1", "", "truck=A")
  expect handover_after([change, wrote("bo:1", "ann:1"), wrote("bo:2", "cy:1")])
    == "needs_signing, unsigned in -, unseen []"
  expect handover_after([change, wrote("bo:1", "ann:1"), wrote("bo:2", "cy:1 lost:1")])
    == "needs_signing, unsigned in -, unseen [truck]"
}
