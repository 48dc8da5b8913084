// A trip's plan, as everyone on it sees it.
import json { Json }
import ./approvals { Approval, verdict }
import ./clashes { Instruction, instructions_by_detail, judge, Outcome }
import ./history { History, Waiting }
import ./message { Message, Value }
import ./names { MessageId, Name }

pub data Agreed is Json { value: Value, set_by: List<MessageId> }
pub data Side is Json { value: Value, set_by: MessageId, is_replaced: Bool }

pub type Status = holds | changed | not_agreed

pub data ApprovalView is Json {
  detail: Name,
  value: Value,
  given_in: MessageId,
  status: Status,
  changed_by: MessageId?,
}

// Each detail that has been set is in `agreed` or in `clashes`.
pub data Plan is Json {
  agreed: Map<Name, Agreed>,
  clashes: Map<Name, List<Side>>,
  approvals: List<ApprovalView>,
  waiting: List<Waiting>,
  latest: List<MessageId>,
}

pub fn Plan.of(messages: Map<MessageId, Message>) -> Plan {
  history = History.of(messages)
  by_detail = instructions_by_detail(history)
  var agreed = Map<Name, Agreed>(), clashes = Map<Name, List<Side>>()
  for detail in by_detail.keys().sorted() {
    outcome = judge(history, by_detail[detail])
    if outcome.agreed_value() is some(value) {
      agreed[detail] = Agreed {
        value,
        set_by: outcome.standing.map(given => history.entries[given.at].id),
      }
    } else {
      clashes[detail] = sides(history, outcome)
    }
  }

  approvals = list_approvals(history, by_detail, agreed)
  Plan { agreed, clashes, approvals, waiting: history.waiting(messages), latest: history.latest() }
}

// The instructions that stand, and then the replaced ones that are still in dispute.
fn sides(history: History, outcome: Outcome) -> List<Side> {
  replaced = outcome.disputed.filter(given => not outcome.standing.has(given))
  outcome.standing.map(given => side(history, given, is_replaced: false))
    + replaced.map(given => side(history, given, is_replaced: true))
}

fn side(history: History, given: Instruction, is_replaced: Bool) -> Side {
  Side { value: given.value, set_by: history.entries[given.at].id, is_replaced }
}

fn list_approvals(
  history: History,
  by_detail: Map<Name, List<Instruction>>,
  agreed: Map<Name, Agreed>,
) -> List<ApprovalView> {
  var views = List<ApprovalView>()
  for at, entry in history.entries {
    for detail in entry.message.approve.keys().sorted() {
      value = entry.message.approve[detail]
      instructions = by_detail.get(detail) else []
      (status, changed_by): (Status, MessageId?) = match verdict(
        history,
        instructions,
        agreed.get(detail)?.value,
        Approval { at, value },
      ) {
        :holds => (:holds, none)
        :changed_by(change) => (:changed, history.entries[change.at].id)
        :not_agreed => (:not_agreed, none)
      }

      views.push(ApprovalView { detail, value, given_in: entry.id, status, changed_by })
    }
  }

  views
}
