// What a plan has to show. Only proofs use these, and the code that makes a plan mustn't share
// them.
part of plan

pub spec fn Plan.follows_from(self, messages: Map<MessageId, Message>) -> Bool {
  any history: History { history.follows_from(messages) and @shows(history, messages) }
}

// All that a plan says, in terms of the messages and who had seen what.
spec fn Plan.shows(self, history: History, messages: Map<MessageId, Message>) -> Bool {
  every detail: Name {
    is_shown_right(
      history,
      instructions_for(history, detail),
      @agreed.get(detail),
      @clashes.get(detail),
    )
  }
    and are_approvals_right(history, @agreed, @approvals)
    and history.is_waiting(messages, @waiting)
    and history.is_latest(@latest)
    and are_checkpoints_right(history, @checkpoints)
}

// My approval is withdrawn only if I said so, in a message that everyone can read. The last
// `require` is what `State.rules` asks of each message that's saved.
pub proof fn only_its_writer_withdraws_an_approval(
  messages: Map<MessageId, Message>,
  history: History,
  plan: Plan,
  view: ApprovalView,
) {
  require history.follows_from(messages) and plan.shows(history, messages)
  require plan.approvals.has(view) and view.status is :withdrawn
  require every other, sent in messages {
    if sent.dismisses(view.given_in) { writer_of(other) == writer_of(view.given_in) }
  }

  claim any entry in history.entries {
    writer_of(entry.id) == writer_of(view.given_in) and entry.message.dismisses(view.given_in)
  }
}

// The checkpoints' rules speak of the messages, and their code reads the rest of the plan.
proof fn checkpoints_can_rely_on(
  history: History,
  agreed: Map<Name, Agreed>,
  clashes: Map<Name, List<Side>>,
  approvals: [ApprovalView],
) {
  require every detail: Name {
    is_shown_right(
      history,
      instructions_for(history, detail),
      agreed.get(detail),
      clashes.get(detail),
    )
  }

  require are_approvals_right(history, agreed, approvals)
  claim every detail: Name { agreed.has(detail) == is_settled(history, detail) }
  claim has_every_status(history, approvals)

  prove every view in approvals {
    history.position(view.given_in) is some(at)
      and approval_status(history, at, view.detail) == view.status
  } by {
    shown_value_is_agreed(
      history,
      view.detail,
      agreed.get(view.detail),
      clashes.get(view.detail),
      view.value,
    )
  }
}
