// What a plan has to show. Only proofs use these, and the code that makes a plan mustn't share
// them.
part of plan

pub spec fn Plan.follows_from(self, messages: Map<MessageId, Message>) -> Bool {
  any history: History { history.follows_from(messages) and @shows(history, messages) }
}

// All that a plan says, in terms of the messages and who had seen what.
spec fn Plan.shows(self, history: History, messages: Map<MessageId, Message>) -> Bool {
  every detail: Name {
    is_shown_right(
      history,
      instructions_for(history, detail),
      @agreed.get(detail),
      @clashes.get(detail),
    )
  }
    and are_approvals_right(history, @agreed, @approvals)
    and history.is_waiting(messages, @waiting)
    and history.is_latest(@latest)
    and are_checkpoints_right(history, @checkpoints)
}

// Every approval is listed once, with its status, and nothing else is.
spec fn are_approvals_right(
  history: History,
  agreed: Map<Name, Agreed>,
  views: [ApprovalView],
) -> Bool {
  lists_approvals_of(history.entries, views)
    and repeats_no_approval(views)
    and every view in views { is_approval_right(history, agreed, view) }
}

spec fn lists_approvals_of(entries: [Entry], views: [ApprovalView]) -> Bool {
  every entry in entries {
    every detail, _ in entry.message.approve {
      any view in views { view.given_in == entry.id and view.detail == detail }
    }
  }
}

spec fn repeats_no_approval(views: [ApprovalView]) -> Bool {
  every j in 0..views.size {
    every i in 0..j {
      views[i].given_in != views[j].given_in or views[i].detail != views[j].detail
    }
  }
}

spec fn is_approval_right(history: History, agreed: Map<Name, Agreed>, view: ApprovalView) -> Bool {
  opaque
  at = history.position(view.given_in) else return false
  if history.entries[at].message.approve.get(view.detail) != view.value { return false }

  if history.has_dismissed(view.given_in) {
    view.status is :withdrawn and view.changed_by is none
  } else if any other in 0..history.entries.size { is_change(history, view, at, other) } {
    view.status is :changed
      and view.changed_by is some(id)
      and history.position(id) is some(other)
      and is_change(history, view, at, other)
  } else {
    is_agreed = agreed.get(view.detail)?.value == view.value
    view.changed_by is none and view.status == if is_agreed { :holds } else { :not_agreed }
  }
}

// The message at `other` gives the approved detail another value, and was written after the
// approval at `at` or crossed it.
spec fn is_change(history: History, view: ApprovalView, at: Size, other: Size) -> Bool {
  history.entries.get(other)?.message.set.get(view.detail) is some(value)
    and value != view.value
    and (history.had_seen(other, at) or history.crossed(other, at))
}

// My approval is withdrawn only if I said so, in a message that everyone can read. The last
// `require` is what `State.rules` asks of each message that's saved.
pub proof fn only_its_writer_withdraws_an_approval(
  messages: Map<MessageId, Message>,
  history: History,
  plan: Plan,
  view: ApprovalView,
) {
  require history.follows_from(messages) and plan.shows(history, messages)
  require plan.approvals.has(view) and view.status is :withdrawn
  require every other, sent in messages {
    if sent.dismisses(view.given_in) { writer_of(other) == writer_of(view.given_in) }
  }

  claim any entry in history.entries {
    writer_of(entry.id) == writer_of(view.given_in) and entry.message.dismisses(view.given_in)
  }
}

// The checkpoints' rules speak of the messages, and their code reads the rest of the plan.
proof fn checkpoints_can_rely_on(
  history: History,
  agreed: Map<Name, Agreed>,
  clashes: Map<Name, List<Side>>,
  approvals: [ApprovalView],
) {
  require every detail: Name {
    is_shown_right(
      history,
      instructions_for(history, detail),
      agreed.get(detail),
      clashes.get(detail),
    )
  }

  require are_approvals_right(history, agreed, approvals)
  claim every detail: Name { agreed.has(detail) == is_settled(history, detail) }
  claim has_every_status(history, approvals)

  prove every view in approvals {
    history.position(view.given_in) is some(at)
      and approval_status(history, at, view.detail) == view.status
  } by {
    shown_value_is_agreed(
      history,
      view.detail,
      agreed.get(view.detail),
      clashes.get(view.detail),
      view.value,
    )
  }
}
