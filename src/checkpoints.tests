import random
import ./approvals { Status }
import ./message { Message }
import ./names { MessageId }
import ./plan { Plan }
import ./samples {
  Choice, complete, Draft, DraftCheckpoint, is_dismissed, Messages, model_value, seen_by,
  with_checkpoint, written, wrote,
}
import ./signers { Signing }

// The handover's status and Bo's, once Ann has set truck A and time 9 and asked him to sign for
// both, and these follow.
fn handover_after(more: [(MessageId, Message)]) -> Text {
  first = with_checkpoint(wrote("ann:1", "", "truck=A time=9"), "handover", "truck time", "bo")
  view = Plan.of(Map.of_pairs([first] + more)).checkpoints["handover"]
  bo = view.signers["bo"]
  "{view.status.name}, {bo.status.name} in {bo.signed_in else "-"}, unseen [{bo.unseen.join(" ")}]"
}

fn signs(id: Str, saw: Str) -> (MessageId, Message) { wrote(id, saw, approve: "truck=A time=9") }

test "a signature is the first message that approves every detail, whatever else it approves" {
  expect handover_after([]) == "needs_signing, unsigned in -, unseen [time truck]"
  expect handover_after([signs("bo:2", "ann:1"), signs("bo:1", "bo:2")])
    == "clear, signed in bo:2, unseen []"
  expect handover_after([
    wrote("bo:1", "ann:1", approve: "truck=A time=9 dock=1"),
    wrote("ann:2", "bo:1", "dock=2"),
  ]) == "clear, signed in bo:1, unseen []"
}

test "a signature needn't have seen the terms, or the values that it approves" {
  expect handover_after([signs("bo:1", "")]) == "clear, signed in bo:1, unseen []"
}

test "nobody signs for someone else, and setting a value isn't approving it" {
  expect handover_after([signs("b:1", "ann:1"), signs("bob:1", "ann:1"), signs("cy:bo", "ann:1")])
    == "needs_signing, unsigned in -, unseen [time truck]"
  expect handover_after([wrote("bo:1", "ann:1", "truck=A time=9")])
    == "needs_signing, unsigned in -, unseen []"
}

test "a signature lapses only if it was for every detail, and one of those has changed" {
  change = wrote("ann:2", "ann:1", "truck=B")
  expect handover_after([signs("bo:1", "ann:1"), change])
    == "needs_signing, lapsed in -, unseen [truck]"
  expect handover_after([wrote("bo:1", "ann:1", approve: "truck=A"), change])
    == "needs_signing, unsigned in -, unseen [truck]"

  // He saw the change, and approved the old truck anyway.
  expect handover_after([change, signs("bo:1", "ann:2")])
    == "needs_signing, unsigned in -, unseen []"
}

test "a signature that's given during a clash counts once its side is chosen" {
  clash: List<(MessageId, Message)> = [wrote("cy:1", "", "truck=B"), signs("bo:1", "ann:1 cy:1")]
  expect handover_after(clash) == "not_agreed, unsigned in -, unseen []"
  expect handover_after(clash + [wrote("ann:2", "bo:1", "truck=A")])
    == "clear, signed in bo:1, unseen []"
}

test "a signer has been told all that any of their messages had seen, unless it's waiting" {
  change = wrote("cy:1", "", "truck=A")
  expect handover_after([change, wrote("bo:1", "ann:1"), wrote("bo:2", "cy:1")])
    == "needs_signing, unsigned in -, unseen []"
  expect handover_after([change, wrote("bo:1", "ann:1"), wrote("bo:2", "cy:1 lost:1")])
    == "needs_signing, unsigned in -, unseen [truck]"
}

// A slow model of the checkpoints, which is written from README.md's rules. `thread` is the
// messages that count, in the thread's order.
data Model { messages: Messages, thread: List<MessageId> }

fn Model.had_seen(self, later: MessageId, earlier: MessageId) -> Bool {
  seen_by(@messages, later).has(earlier)
}

fn Model.standing(self, setters: [MessageId]) -> List<MessageId> {
  setters.filter(id => not setters.any(later => @had_seen(later, id)))
}

fn Model.setters(self, detail: Name) -> List<MessageId> {
  @thread.filter(id => @messages[id].set.has(detail))
}

fn Model.approval(self, id: MessageId, detail: Name) -> Status? {
  value = try @messages[id].approve.get(detail)
  if is_dismissed(@messages, id) { return :withdrawn }

  is_changed = @setters(detail).any(other => {
    other != id and not @had_seen(id, other) and @messages[other].set[detail] != value
  })

  if is_changed { return :changed }
  if model_value(@messages, detail) == value { :holds } else { :not_agreed }
}

fn Model.signer(self, name: Name, details: [Name]) -> SignerView {
  own = @thread.filter(id => id.starts_with("{name}:"))
  whole = own.filter(id => details.all(detail => @messages[id].approve.has(detail)))
  if whole.first_where(id => details.all(detail => @approval(id, detail) == :holds)) is some(id) {
    return SignerView { status: :signed, signed_in: id, unseen: [] }
  }

  is_lapsed = whole.any(id => details.any(detail => @approval(id, detail) == :changed))
  unseen = details.filter(detail => @standing(@setters(detail)).any(id => {
    not own.has(id) and not own.any(later => @had_seen(later, id))
  }))

  SignerView { status: if is_lapsed { :lapsed } else { :unsigned }, signed_in: none, unseen }
}

fn Model.is_open_clash(self, setters: [MessageId], a: MessageId, b: MessageId) -> Bool {
  @messages[a].checkpoint != @messages[b].checkpoint
    and not @had_seen(a, b)
    and not @had_seen(b, a)
    and not setters.any(id => @had_seen(id, a) and @had_seen(id, b))
}

fn Model.checkpoint(self, name: Name) -> CheckpointView? {
  setters = @thread.filter(id => @messages[id].checkpoint?.name == name)
  standing = @standing(setters)
  terms = setters
    .filter(id => standing.has(id) or standing.any(other => @is_open_clash(setters, id, other)))
    .map(id => {
      sent = @messages[id].checkpoint else panic("a setter has a checkpoint")
      is_replaced = not standing.has(id)
      TermsView { details: sent.details, signers: sent.signers, set_by: id, is_replaced }
    })

  if setters.any(a => setters.any(b => @is_open_clash(setters, a, b))) {
    return CheckpointView { status: :terms_clash, terms, signers: Map() }
  }

  agreed = try terms.last()
  signers =
    Map.of(agreed.signers.sorted, person => (person, @signer(person, agreed.details.sorted)))
  var status = Readiness.clear
  if signers.any((_, signer) => signer.status is not :signed) { status = :needs_signing }
  if agreed.details.sorted.any(detail => model_value(@messages, detail) is none) {
    status = :not_agreed
  }

  CheckpointView { status, terms, signers }
}

fn expect_checkpoints_match_model(messages: Messages) -> List<CheckpointView> {
  thread = History.of(messages).entries.map(entry => entry.id)
  expect thread.sorted() == complete(messages)
  model = Model { messages, thread }
  expected = [Name("handover"), Name("loading")].filter_map(name => {
    model.checkpoint(name).map(view => (name, view))
  })

  checkpoints = Plan.of(messages).checkpoints
  expect json.encode(checkpoints) == json.encode(Map.of_pairs(expected))
  checkpoints.values()
}

test "checkpoints match the model" (drafts: List<Draft>) {
  _ = expect_checkpoints_match_model(written(drafts))
}

// Mostly the first choice, so that people often agree.
fn usual(edit rng: random.Rng) -> Choice { Choice.all[[0, 0, 0, 0, 1, 2][rng.below(6)]] }

fn maybe_usual(edit rng: random.Rng, percent: Int) -> Choice? {
  if rng.below(100) < percent { usual(edit rng) } else { none }
}

// Evenly drawn messages seldom clear anything.
fn agreeable_drafts(edit rng: random.Rng) -> List<Draft> {
  List.filled_by(10, _ => Draft {
    writer: Choice.all[rng.below(3)],
    saw: u8(rng.below(8)),
    truck: maybe_usual(edit rng, 30),
    receiver: maybe_usual(edit rng, 30),
    approves_truck: maybe_usual(edit rng, 80),
    approves_receiver: maybe_usual(edit rng, 80),
    is_lost: rng.below(16),
    checkpoint: maybe_usual(edit rng, 70).map(details => {
      DraftCheckpoint { is_loading: rng.below(4) == 0, details, signers: usual(edit rng) }
    }),
  })
}

test "checkpoints match the model when people mostly agree, and every status comes up" {
  var rng = random.new(1), readinesses = List<Readiness>(), signings = List<Signing>()
  for _ in 0..1_000 {
    for view in expect_checkpoints_match_model(written(agreeable_drafts(edit rng))) {
      readinesses.push(view.status)
      for _, signer in view.signers { signings.push(signer.status) }
    }
  }

  for status in Readiness.all { expect readinesses.count(found => found == status) >= 50 }
  for status in Signing.all { expect signings.count(found => found == status) >= 50 }
}

test "whatever is dismissed, nobody is shown as signed in a message that they've dismissed" {
  var rng = random.new(2), cleared = 0
  for _ in 0..1_000 {
    messages = written(agreeable_drafts(edit rng)
      .map(draft => { Draft { ..draft, dismisses: u8(1 << rng.below(8)) } }))

    for _, view in Plan.of(messages).checkpoints {
      if view.status is :clear { cleared += 1 }
      for _, signer in view.signers {
        if signer.signed_in is some(id) { expect not is_dismissed(messages, id) }
      }
    }

    _ = expect_checkpoints_match_model(messages)
  }

  expect cleared >= 25
}
