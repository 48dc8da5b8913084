// Whether someone has signed for a checkpoint's details, and what they have yet to be told.
import json { Json }
import ./clashes { Instruction }
import ./history { History }
import ./names { MessageId, Name, writer_of }
import ./plan { ApprovalView, Status }

pub type Signing = signed | lapsed | unsigned

pub data SignerView is Json { status: Signing, signed_in: MessageId?, unseen: List<Name> }

// The plan's approvals, by message and detail.
pub type Statuses = Map<MessageId, Map<Name, Status>>

pub fn statuses_of(approvals: [ApprovalView]) -> Statuses {
  var statuses = Statuses()
  for view in approvals {
    statuses.get_or_insert(view.given_in, Map()).put(view.detail, view.status)
  }

  statuses
}

// One person's part in a history. It's worked out once, however many checkpoints name them.
pub data Signer {
  wrote: List<Size>,  // The positions of their messages.
  knows: List<Bool>,  // For each entry, whether they wrote it or one of their messages had seen it.
}

pub fn Signer.of(history: History, name: Name) -> Signer {
  var wrote = List<Size>()
  for at, entry in history.entries {
    if writer_of(entry.id) == name { wrote.push(at) }
  }

  knows = List.filled_by(history.entries.size, at => {
    wrote.any(own => own == at or history.had_seen(own, at))
  })

  Signer { wrote, knows }
}

pub fn Signer.show(
  self,
  history: History,
  by_detail: Map<Name, List<Instruction>>,
  statuses: Statuses,
  details: [Name],
) -> SignerView {
  var status = Signing.unsigned
  for at in @wrote {
    id = history.entries[at].id
    match signing(statuses.get(id) else continue, details) {
      :signed => return SignerView { status: :signed, signed_in: id, unseen: [] }
      :lapsed => status = :lapsed
      :unsigned => {}
    }
  }

  unseen = details.filter(detail => @has_missed(by_detail.get(detail) else []))
  SignerView { status, signed_in: none, unseen }
}

// What one message's approvals come to, for these details.
fn signing(approved: Map<Name, Status>, details: [Name]) -> Signing {
  var all_hold = true, has_changed = false
  for detail in details {
    status = approved.get(detail) else return :unsigned
    all_hold = all_hold and status is :holds
    has_changed = has_changed or status is :changed
  }

  if all_hold { :signed } else if has_changed { :lapsed } else { :unsigned }
}

// Whether they've missed an instruction that stands. It needn't ask which those are: whoever has
// missed a replaced one has missed its replacement too.
fn Signer.has_missed(self, instructions: [Instruction]) -> Bool {
  instructions.any(given => not @knows[given.at])
}
