// Whether someone has signed for a checkpoint's details, and what they have yet to be told.
import json { Json }
import ./clashes { Instruction }
import ./history { History }
import ./names { MessageId, Name, writer_of }
import ./plan { ApprovalView, Status }

pub type Signing = signed | lapsed | unsigned

pub data SignerView is Json { status: Signing, signed_in: MessageId?, unseen: List<Name> }

// What has been approved, and what each signer has written and seen. It's worked out once, however
// many checkpoints there are.
pub type Roster {
  statuses: List<Map<Name, Status>>,  // For each entry, the status of each of its approvals.
  signers: Map<Name, Signer>,         // Everyone whom any checkpoint has named.
}

// `approvals` is the plan's.
pub fn Roster.of(history: History, approvals: [ApprovalView]) -> Roster {
  Roster { statuses: statuses_of(history, approvals), signers: named_signers(history) }
}

fn statuses_of(history: History, approvals: [ApprovalView]) -> List<Map<Name, Status>> {
  var statuses = List.filled(history.entries.size, Map<Name, Status>())
  for view in approvals {
    at = history.position(view.given_in) else panic("only messages that count have approvals")
    statuses[at][view.detail] = view.status
  }

  statuses
}

fn named_signers(history: History) -> Map<Name, Signer> {
  var signers = Map<Name, Signer>()
  for entry in history.entries {
    checkpoint = entry.message.checkpoint else continue
    for name in checkpoint.signers.sorted {
      if not signers.has(name) { signers[name] = Signer.of(history, name) }
    }
  }

  signers
}

data Signer {
  wrote: List<Size>,  // The positions of their messages.
  knows: List<Bool>,  // For each entry, whether they wrote it or one of their messages had seen it.
}

fn Signer.of(history: History, name: Name) -> Signer {
  var wrote = List<Size>()
  for at, entry in history.entries {
    if writer_of(entry.id) == name { wrote.push(at) }
  }

  knows = List.filled_by(history.entries.size, at => {
    wrote.any(own => own == at or history.had_seen(own, at))
  })

  Signer { wrote, knows }
}

pub fn Roster.show(
  self,
  history: History,
  by_detail: Map<Name, List<Instruction>>,
  name: Name,
  details: [Name],
) -> SignerView {
  signer = @signers[name]
  var status = Signing.unsigned
  for at in signer.wrote {
    match signing(@statuses[at], details) {
      :signed => return SignerView {
        status: :signed,
        signed_in: history.entries[at].id,
        unseen: [],
      }
      :lapsed => status = :lapsed
      :unsigned => {}
    }
  }

  unseen = details.filter(detail => signer.has_missed(by_detail.get(detail) else []))
  SignerView { status, signed_in: none, unseen }
}

// What one message's approvals come to, for these details.
fn signing(approved: Map<Name, Status>, details: [Name]) -> Signing {
  var all_hold = true, has_changed = false
  for detail in details {
    status = approved.get(detail) else return :unsigned
    all_hold = all_hold and status is :holds
    has_changed = has_changed or status is :changed
  }

  if all_hold { :signed } else if has_changed { :lapsed } else { :unsigned }
}

// Whether they've missed an instruction that stands. It needn't ask which those are: whoever has
// missed a replaced one has missed its replacement too.
fn Signer.has_missed(self, instructions: [Instruction]) -> Bool {
  instructions.any(given => not @knows[given.at])
}
