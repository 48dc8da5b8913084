// A trip's plan, as everyone on it sees it.
part plan_rules

import json { Json }
import ./approvals { ApprovalView, are_approvals_right, list_approvals }
import ./checkpoints { are_checkpoints_right, CheckpointView, is_settled, list_checkpoints }
import ./clashes { instructions_by_detail, instructions_for }
import ./details { Agreed, is_shown_right, shown_value_is_agreed, Side, sort_out }
import ./history { arrival_order_is_ignored, History, Waiting, waiting_ignores_order }
import ./message { Message, Value }
import ./names { MessageId, Name, writer_of }
import ./signers { approval_status, has_every_status }

// Each detail that has been set is in `agreed` or in `clashes`.
pub data Plan is Json {
  agreed: Map<Name, Agreed>,
  clashes: Map<Name, List<Side>>,
  approvals: List<ApprovalView>,
  waiting: List<Waiting>,
  latest: List<MessageId>,
  checkpoints: Map<Name, CheckpointView>,
}

pub fn Plan.of(messages: Map<MessageId, Message>) -> Plan {
  claim result.follows_from(messages)

  // Messages can't be removed, so one that caused a panic or a hang would hide the plan for good.
  claim never panics
  claim terminates

  history = History.of(messages)
  by_detail = instructions_by_detail(history)
  (agreed, clashes) = sort_out(history, by_detail)
  approvals = list_approvals(history, by_detail, agreed)
  proof checkpoints_can_rely_on(history, agreed, clashes, approvals)
  checkpoints = list_checkpoints(history, by_detail, agreed, approvals)
  plan = Plan {
    agreed,
    clashes,
    approvals,
    waiting: history.waiting(messages),
    latest: history.latest(),
    checkpoints,
  }

  // This is the history that `follows_from` says exists.
  prove plan.shows(history, messages)
  plan
}

// A Map keeps the order in which its messages were added, and that changes no part of the plan.
pub proof fn upload_order_is_ignored(a: Map<MessageId, Message>, b: Map<MessageId, Message>) {
  require every id: MessageId { identical(a.get(id), b.get(id)) }
  claim if Plan.of(a) returns first {
    if Plan.of(b) returns second { identical(first, second) }
  }

  arrival_order_is_ignored(a, b)
  waiting_ignores_order(a, b)
}
