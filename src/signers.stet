// Whether someone has signed for a checkpoint's details, and what they have yet to be told.
part signer_rules

import json { Json }
import ./approvals { ApprovalView, Status }
import ./clashes { are_instructions_of, Instruction, instructions_for, last_word, stands }
import ./details { is_agreed_value }
import ./history { Entry, History }
import ./message { Value }
import ./names { MessageId, Name, writer_of }

pub type Signing = signed | lapsed | unsigned

pub data SignerView is Json { status: Signing, signed_in: MessageId?, unseen: List<Name> }

// What has been approved, and what each signer has written and seen. It's worked out once, however
// many checkpoints there are.
pub type Roster {
  statuses: List<Map<Name, Status>>,  // For each entry, the status of each of its approvals.
  signers: Map<Name, Signer>,         // Everyone whom any checkpoint has named.
}

// `approvals` is the plan's.
pub fn Roster.of(history: History, approvals: [ApprovalView]) -> Roster {
  proved require has_every_status(history, approvals)
  claim result.is_of(history)

  Roster { statuses: statuses_of(history, approvals), signers: named_signers(history) }
}

fn statuses_of(history: History, approvals: [ApprovalView]) -> List<Map<Name, Status>> {
  proved require has_every_status(history, approvals)
  claim are_statuses_of(history, result)

  var statuses = List.filled(history.entries.size, Map<Name, Status>())
  for done, view in approvals {
    invariant statuses.size == history.entries.size
    invariant every i, approved in statuses {
      every detail: Name {
        approved.get(detail) is none or approved.get(detail) == approval_status(history, i, detail)
      }
    }

    invariant every earlier in approvals[..done] {
      history.position(earlier.given_in) is some(i) and statuses[i].has(earlier.detail)
    }

    at = history.position(view.given_in) else panic("only messages that count have approvals")
    statuses[at][view.detail] = view.status
  }

  statuses
}

fn named_signers(history: History) -> Map<Name, Signer> {
  claim has_signers_of(history.entries, result)
  claim every name, signer in result { signer.is_of(history, name) }

  var signers = Map<Name, Signer>()
  for at, entry in history.entries {
    // Each signer that the earlier messages name is here, and is right.
    invariant has_signers_of(history.entries[..at], signers)
    invariant every name, signer in signers { signer.is_of(history, name) }

    checkpoint = entry.message.checkpoint else continue
    for done, name in checkpoint.signers.sorted {
      invariant has_signers_of(history.entries[..at], signers)
      invariant every earlier in checkpoint.signers.sorted[..done] { signers.has(earlier) }

      if not signers.has(name) { signers[name] = Signer.of(history, name) }
    }
  }

  signers
}

data Signer {
  wrote: List<Size>,  // The positions of their messages.
  knows: List<Bool>,  // For each entry, whether they wrote it or one of their messages had seen it.
}

fn Signer.of(history: History, name: Name) -> Signer {
  claim result.is_of(history, name)

  var wrote = List<Size>()
  for at, entry in history.entries {
    invariant every own: Size { wrote.has(own) == (own < at and is_by(history, name, own)) }
    invariant wrote.strictly_sorted((a, b) => a < b)

    if writer_of(entry.id) == name { wrote.push(at) }
  }

  knows = List.filled_by(history.entries.size, at => {
    wrote.any(own => own == at or history.had_seen(own, at))
  })

  Signer { wrote, knows }
}

pub fn Roster.show(
  self,
  history: History,
  by_detail: Map<Name, List<Instruction>>,
  name: Name,
  details: [Name],
) -> SignerView {
  proved require @is_of(history) and @has(name)
  proved require are_instructions_of(history, by_detail)

  claim is_signer_right(history, name, details, result)
  claim (result.status is :signed) == has_signed(history, name, details)
  claim never panics

  signer = @signers[name]
  prove signer.is_of(history, name)
  proof unfold signer.is_of(history, name)
  var status = Signing.unsigned
  for done, at in signer.wrote {
    invariant every own in signer.wrote[..done] { not is_signature(history, own, details) }
    invariant status is not :signed
    invariant (status is :lapsed)
      == any own in signer.wrote[..done] { is_lapsed(history, own, details) }

    prove every own in signer.wrote {
      if own < at { signer.wrote[..done].has(own) }
    }

    match signing(@statuses[at], details) {
      :signed => return SignerView {
        status: :signed,
        signed_in: history.entries[at].id,
        unseen: [],
      }
      :lapsed => status = :lapsed
      :unsigned => {}
    }
  }

  prove every detail in details {
    is_unseen(history, name, detail)
      == any given in (by_detail.get(detail) else []) { not signer.knows[given.at] }
  } by {
    missing_one_is_missing_the_last(history, name, detail)
  }

  prove every detail in details {
    is_unseen(history, name, detail) == signer.has_missed(by_detail.get(detail) else [])
  }

  unseen = details.filter(detail => signer.has_missed(by_detail.get(detail) else []))
  prove unseen == details.filter(detail => is_unseen(history, name, detail))
  SignerView { status, signed_in: none, unseen }
}

// What one message's approvals come to, for these details.
fn signing(approved: Map<Name, Status>, details: [Name]) -> Signing {
  claim (result is :signed) == every detail in details { approved.get(detail) == :holds }
  claim (result is :lapsed)
    == (every detail in details { approved.has(detail) }
      and any detail in details { approved.get(detail) == :changed })

  var all_hold = true, has_changed = false
  for done, detail in details {
    invariant has_changed == any earlier in details[..done] { approved.get(earlier) == :changed }

    status = approved.get(detail) else return :unsigned
    all_hold = all_hold and status is :holds
    has_changed = has_changed or status is :changed
  }

  if all_hold { :signed } else if has_changed { :lapsed } else { :unsigned }
}

// Whether they've missed an instruction that stands. It needn't ask which those are: whoever has
// missed a replaced one has missed its replacement too.
fn Signer.has_missed(self, instructions: [Instruction]) -> Bool {
  proved require every given in instructions { given.at < @knows.size }
  claim result == any given in instructions { not @knows[given.at] }

  instructions.any(given => not @knows[given.at])
}
