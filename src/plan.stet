// A trip's plan, as everyone on it sees it.
part plan_rules

import json { Json }
import ./approvals { Approval, verdict }
import ./checkpoints { are_checkpoints_right, CheckpointView, is_settled, list_checkpoints }
import ./clashes { are_instructions_of, Instruction, instructions_by_detail, instructions_for }
import ./details { Agreed, is_shown_right, shown_value_is_agreed, Side, sort_out }
import ./history { arrival_order_is_ignored, Entry, History, Waiting, waiting_ignores_order }
import ./message { Message, Value }
import ./names { MessageId, Name, writer_of }
import ./signers { approval_status, has_every_status }

pub type Status = withdrawn | holds | changed | not_agreed

pub data ApprovalView is Json {
  detail: Name,
  value: Value,
  given_in: MessageId,
  status: Status,
  changed_by: MessageId?,
}

// Each detail that has been set is in `agreed` or in `clashes`.
pub data Plan is Json {
  agreed: Map<Name, Agreed>,
  clashes: Map<Name, List<Side>>,
  approvals: List<ApprovalView>,
  waiting: List<Waiting>,
  latest: List<MessageId>,
  checkpoints: Map<Name, CheckpointView>,
}

pub fn Plan.of(messages: Map<MessageId, Message>) -> Plan {
  claim result.follows_from(messages)

  // Messages can't be removed, so one that caused a panic or a hang would hide the plan for good.
  claim never panics
  claim terminates

  history = History.of(messages)
  by_detail = instructions_by_detail(history)
  (agreed, clashes) = sort_out(history, by_detail)
  approvals = list_approvals(history, by_detail, agreed)
  proof checkpoints_can_rely_on(history, agreed, clashes, approvals)
  checkpoints = list_checkpoints(history, by_detail, agreed, approvals)
  plan = Plan {
    agreed,
    clashes,
    approvals,
    waiting: history.waiting(messages),
    latest: history.latest(),
    checkpoints,
  }

  // This is the history that `follows_from` says exists.
  prove plan.shows(history, messages)
  plan
}

// A Map keeps the order in which its messages were added, and that changes no part of the plan.
pub proof fn upload_order_is_ignored(a: Map<MessageId, Message>, b: Map<MessageId, Message>) {
  require every id: MessageId { identical(a.get(id), b.get(id)) }
  claim if Plan.of(a) returns first {
    if Plan.of(b) returns second { identical(first, second) }
  }

  arrival_order_is_ignored(a, b)
  waiting_ignores_order(a, b)
}

fn list_approvals(
  history: History,
  by_detail: Map<Name, List<Instruction>>,
  agreed: Map<Name, Agreed>,
) -> List<ApprovalView> {
  proved require are_instructions_of(history, by_detail)

  claim are_approvals_right(history, agreed, result)

  // An approval is never shown to hold for anything but the agreed value.
  claim every view in result {
    if view.status is :holds { agreed.get(view.detail)?.value == view.value }
  }

  dismissed = history.dismissed()
  var views = List<ApprovalView>()
  for at, entry in history.entries {
    invariant every view in views {
      is_approval_right(history, agreed, view)
        and history.position(view.given_in) is some(given_at)
        and given_at < at
    }

    invariant lists_approvals_of(history.entries[..at], views)
    invariant repeats_no_approval(views)

    details = entry.message.approve.keys().sorted()
    added = details.map(detail => {
      show_approval(history, by_detail.get(detail) else [], agreed, dismissed, at, detail)
    })

    prove every i, view in added {
      view.given_in == entry.id
        and view.detail == details[i]
        and is_approval_right(history, agreed, view)
    }

    prove repeats_no_approval(added)
    prove every detail, _ in entry.message.approve {
      any view in added { view.given_in == entry.id and view.detail == detail }
    }

    views.append(added)
  }

  views
}

// What the message at `at` approves for this detail.
fn show_approval(
  history: History,
  instructions: [Instruction],
  agreed: Map<Name, Agreed>,
  dismissed: Set<MessageId>,
  at: Size,
  detail: Name,
) -> ApprovalView {
  proved require instructions == instructions_for(history, detail)
  proved require every id: MessageId { dismissed.has(id) == history.has_dismissed(id) }
  claim result.given_in == history.entries[at].id and result.detail == detail
  claim is_approval_right(history, agreed, result)

  entry = history.entries[at]
  value = entry.message.approve[detail]
  (status, changed_by): (Status, MessageId?) = match verdict(
    history,
    instructions,
    agreed.get(detail)?.value,
    Approval { at, value, is_dismissed: dismissed.has(entry.id) },
  ) {
    :withdrawn => (:withdrawn, none)
    :holds => (:holds, none)
    :changed_by(change) => (:changed, history.entries[change.at].id)
    :not_agreed => (:not_agreed, none)
  }

  ApprovalView { detail, value, given_in: entry.id, status, changed_by }
}
