// What the plan has to show of a signer. Only proofs use these, and the code that works it out
// mustn't share them.
part of signers

// The message at `other` gives the detail another value, after the one at `at` or crossing it.
spec fn changes(history: History, other: Size, at: Size, detail: Name, value: Value) -> Bool {
  history.entries.get(other)?.message.set.get(detail) is some(given)
    and given != value
    and (history.had_seen(other, at) or history.crossed(other, at))
}

// It's none if the message at `at` doesn't approve the detail.
pub spec fn approval_status(history: History, at: Size, detail: Name) -> Status? {
  opaque
  value = try (try history.entries.get(at)).message.approve.get(detail)
  if history.has_dismissed(history.entries[at].id) { return :withdrawn }
  if any other in 0..history.entries.size { changes(history, other, at, detail, value) } {
    return :changed
  }

  if is_agreed_value(history, detail, value) { :holds } else { :not_agreed }
}

// Each has its status, and none is left out.
pub spec fn has_every_status(history: History, approvals: [ApprovalView]) -> Bool {
  every view in approvals {
    history.position(view.given_in) is some(at)
      and approval_status(history, at, view.detail) == view.status
  }
    and every at, entry in history.entries {
      every detail: Name {
        if approval_status(history, at, detail) is not none {
          any view in approvals { view.given_in == entry.id and view.detail == detail }
        }
      }
    }
}

spec fn is_by(history: History, name: Name, at: Size) -> Bool {
  history.entries.get(at) is some(entry) and writer_of(entry.id) == name
}

// The message approves all of the details, and each of those approvals holds.
spec fn is_signature(history: History, at: Size, details: [Name]) -> Bool {
  every detail in details { approval_status(history, at, detail) == :holds }
}

// The message approves all of the details, and one of those approvals has changed.
spec fn is_lapsed(history: History, at: Size, details: [Name]) -> Bool {
  every detail in details { approval_status(history, at, detail) is not none }
    and any detail in details { approval_status(history, at, detail) == :changed }
}

pub spec fn has_signed(history: History, name: Name, details: [Name]) -> Bool {
  any at in 0..history.entries.size {
    is_by(history, name, at) and is_signature(history, at, details)
  }
}

spec fn has_lapsed(history: History, name: Name, details: [Name]) -> Bool {
  any at in 0..history.entries.size { is_by(history, name, at) and is_lapsed(history, at, details) }
}

// They wrote the message at `at`, or one of their messages had seen it.
spec fn is_known(history: History, name: Name, at: Size) -> Bool {
  any own in 0..history.entries.size {
    is_by(history, name, own) and (own == at or history.had_seen(own, at))
  }
}

spec fn is_unseen(history: History, name: Name, detail: Name) -> Bool {
  instructions = instructions_for(history, detail)
  any given in instructions {
    stands(history, instructions, given) and not is_known(history, name, given.at)
  }
}

pub spec fn is_signer_right(
  history: History,
  name: Name,
  details: [Name],
  view: SignerView,
) -> Bool {
  opaque
  if has_signed(history, name, details) {
    view.status is :signed
      and view.unseen.size == 0
      and view.signed_in is some(id)
      and history.position(id) is some(at)
      and is_by(history, name, at)
      and is_signature(history, at, details)
      and every earlier in 0..at {
        not (is_by(history, name, earlier) and is_signature(history, earlier, details))
      }
  } else {
    view.signed_in is none
      and view.status == (if has_lapsed(history, name, details) { :lapsed } else { :unsigned })
      and view.unseen == details.filter(detail => is_unseen(history, name, detail))
  }
}

spec fn Signer.is_of(self, history: History, name: Name) -> Bool {
  opaque
  every at: Size { @wrote.has(at) == is_by(history, name, at) }
    and @wrote.strictly_sorted((a, b) => a < b)
    and @knows.size == history.entries.size
    and every at, knows in @knows { knows == is_known(history, name, at) }
}

spec fn are_statuses_of(history: History, statuses: [Map<Name, Status>]) -> Bool {
  statuses.size == history.entries.size and every at, approved in statuses {
    every detail: Name { approved.get(detail) == approval_status(history, at, detail) }
  }
}

// Whether each signer of the checkpoints in these messages is there.
spec fn has_signers_of(entries: [Entry], signers: Map<Name, Signer>) -> Bool {
  every entry in entries {
    if entry.message.checkpoint is some(checkpoint) {
      every name in checkpoint.signers.sorted { signers.has(name) }
    }
  }
}

pub spec fn Roster.is_of(self, history: History) -> Bool {
  are_statuses_of(history, @statuses)
    and has_signers_of(history.entries, @signers)
    and every name, signer in @signers { signer.is_of(history, name) }
}

pub spec fn Roster.has(self, name: Name) -> Bool { @signers.has(name) }

// Whoever has missed a replaced instruction has missed its replacement too.
proof fn missing_one_is_missing_the_last(history: History, name: Name, detail: Name) {
  claim is_unseen(history, name, detail)
    == any given in instructions_for(history, detail) { not is_known(history, name, given.at) }

  spec instructions = instructions_for(history, detail)
  prove every given in instructions {
    if is_known(history, name, last_word(history, instructions, given).at) {
      is_known(history, name, given.at)
    }
  }
}
