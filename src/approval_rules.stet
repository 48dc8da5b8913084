// What the plan has to show of its approvals. Only proofs use these, and the code that works them
// out mustn't share them.
part of approvals

// Every approval is listed once, with its status, and nothing else is.
pub spec fn are_approvals_right(
  history: History,
  agreed: Map<Name, Agreed>,
  views: [ApprovalView],
) -> Bool {
  lists_approvals_of(history.entries, views)
    and repeats_no_approval(views)
    and every view in views { is_approval_right(history, agreed, view) }
}

spec fn lists_approvals_of(entries: [Entry], views: [ApprovalView]) -> Bool {
  every entry in entries {
    every detail, _ in entry.message.approve {
      any view in views { view.given_in == entry.id and view.detail == detail }
    }
  }
}

spec fn repeats_no_approval(views: [ApprovalView]) -> Bool {
  every j in 0..views.size {
    every i in 0..j {
      views[i].given_in != views[j].given_in or views[i].detail != views[j].detail
    }
  }
}

spec fn is_approval_right(history: History, agreed: Map<Name, Agreed>, view: ApprovalView) -> Bool {
  opaque
  at = history.position(view.given_in) else return false
  if history.entries[at].message.approve.get(view.detail) != view.value { return false }

  if history.has_dismissed(view.given_in) {
    view.status is :withdrawn and view.changed_by is none
  } else if any other in 0..history.entries.size { is_change(history, view, at, other) } {
    view.status is :changed
      and view.changed_by is some(id)
      and history.position(id) is some(other)
      and is_change(history, view, at, other)
  } else {
    is_agreed = agreed.get(view.detail)?.value == view.value
    view.changed_by is none and view.status == if is_agreed { :holds } else { :not_agreed }
  }
}

// The message at `other` gives the approved detail another value, and was written after the
// approval at `at` or crossed it.
spec fn is_change(history: History, view: ApprovalView, at: Size, other: Size) -> Bool {
  history.entries.get(other)?.message.set.get(view.detail) is some(value)
    and value != view.value
    and (history.had_seen(other, at) or history.crossed(other, at))
}
