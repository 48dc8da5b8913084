// A loan is the trip that most scenes start from. Its methods write to it, and put its plan in
// words.
import json
import server/scenarios { Reply, TestClient }
import ../../approvals { ApprovalView }
import ../../checkpoints { CheckpointView }
import ../../history { Waiting }
import ../../names { writer_of }
import ./bodies { citing }
import ./calls { sign_up, start_trip }

// A trip that the museum organizes, and that the courier and the office are on.
pub data Loan {
  trip: Text,
  museum: TestClient,
  courier: TestClient,
  office: TestClient,
  stranger: TestClient,
}

// If there's an `opening`, the museum writes `museum:1`, which has those fields and cites nothing.
pub fn set_up_loan(opening: Str? = none) -> Loan {
  (museum, courier, office) = (sign_up("museum"), sign_up("courier"), sign_up("office"))
  trip = start_trip(museum, [courier, office])
  loan = Loan { trip, museum, courier, office, stranger: sign_up("stranger") }
  if opening is some(fields) { loan.write("museum:1", "", fields) }
  loan
}

// The courier's second message cites their first, which hasn't arrived.
pub fn set_up_stuck_message() -> Loan {
  loan = set_up_loan(`"set":{"truck":"A"}`)
  loan.write("courier:2", "courier:1", `"set":{"truck":"B"}`)
  expect loan.waiting() == "courier:2 for courier:1"
  loan
}

// Uploads a new message from the person that its id names.
pub fn Loan.write(self, id: Str, saw: Str, fields: Str) {
  writer = [@museum, @courier, @office].first_where(person => person.name == writer_of(id))
    else panic("the writer is on the trip")
  expect writer.put("{@trip}/messages/{id}", citing(saw, fields)).status() == 201
}

pub fn Loan.plan(self) -> Reply { @museum.get("{@trip}/plan") }

// A checkpoint's status and its signers', as in "needs_signing; courier lapsed, unseen truck".
pub fn Loan.checkpoint(self, name: Str = "handover") -> Text {
  view = json.decode<CheckpointView>(@plan().json_at("checkpoints.{name}"))
  var words = Text(view.status.name)
  for person, signer in view.signers {
    words += "; {person} {signer.status.name}"
    if signer.signed_in is some(id) { words += " in {id}" }
    if not signer.unseen.is_empty() { words += ", unseen {signer.unseen.join(" ")}" }
  }

  words
}

// The plan's approvals, as in "courier:1 withdrawn; courier:3 holds".
pub fn Loan.approvals(self) -> Text {
  views = json.decode<List<ApprovalView>>(@plan().json_at("approvals"))
  views.map(view => "{view.given_in} {view.status.name}").join("; ")
}

// What everyone's plan and thread list, as in "courier:2 for courier:1; office:1 for courier:2".
pub fn Loan.waiting(self) -> Text {
  listed = @plan().json_at("waiting")
  for reader in [@museum, @courier, @office] {
    for path in ["plan", "messages"] {
      expect reader.get("{@trip}/{path}").json_at("waiting") == listed
    }
  }

  waiting = json.decode<List<Waiting>>(listed)
  waiting.map(held => "{held.id} for {held.waits_for.join(" ")}").join("; ")
}

// Uploads the messages in every order, each on a new trip, and expects this loan's plan each time.
// A message is an id, its citations and its fields, as for `write`.
pub fn Loan.expect_same_plan_in_every_order(self, messages: [(Text, Text, Text)]) {
  for order in every_order(messages.size) {
    other = Loan { ..self, trip: start_trip(@museum, [@courier, @office]) }
    for at in order {
      (id, saw, fields) = messages[at]
      other.write(id, saw, fields)
    }

    for reader in [@museum, @office] { expect reader.get("{other.trip}/plan").body == @plan().body }
  }
}

// Every order of the numbers from 0 up to `count`.
fn every_order(count: Size) -> List<List<Int>> {
  if count == 0 { return [[]] }
  last: List<Int> = [count - 1]
  every_order(count - 1)
    .flat_map(rest => List.filled_by(count, at => rest[..at] + last + rest[at..]))
}

expect Set.of(every_order(4)).size == 24

expect every_order(4).all(order => order.sorted() == [0, 1, 2, 3])
