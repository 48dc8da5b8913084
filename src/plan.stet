// A trip's plan, as everyone on it sees it.
import json { Json }
import ./approvals { Approval, verdict }
import ./clashes {
  has_open_clash, Instruction, instructions_by_detail, is_one_each, judge, Outcome,
  overrules_nobody_unheard,
}
import ./history { History, Waiting }
import ./message { Message, Value }
import ./names { MessageId, Name }

pub data Agreed is Json { value: Value, set_by: List<MessageId> }
pub data Side is Json { value: Value, set_by: MessageId, is_replaced: Bool }

pub type Status = holds | changed | not_agreed

pub data ApprovalView is Json {
  detail: Name,
  value: Value,
  given_in: MessageId,
  status: Status,
  changed_by: MessageId?,
}

// Each detail that has been set is in `agreed` or in `clashes`.
pub data Plan is Json {
  agreed: Map<Name, Agreed>,
  clashes: Map<Name, List<Side>>,
  approvals: List<ApprovalView>,
  waiting: List<Waiting>,
  latest: List<MessageId>,
}

pub fn Plan.of(messages: Map<MessageId, Message>) -> Plan {
  history = History.of(messages)
  by_detail = instructions_by_detail(history)
  (agreed, clashes) = sort_out(history, by_detail)
  approvals = list_approvals(history, by_detail, agreed)
  Plan { agreed, clashes, approvals, waiting: history.waiting(messages), latest: history.latest() }
}

// Puts each detail among the agreed ones or the clashes.
fn sort_out(
  history: History,
  by_detail: Map<Name, List<Instruction>>,
) -> (Map<Name, Agreed>, Map<Name, List<Side>>) {
  proved require every _, instructions in by_detail {
    instructions.size > 0 and is_one_each(instructions)
  }

  claim every detail, instructions in by_detail {
    is_shown_right(history, instructions, result.0.get(detail), result.1.has(detail))
  }

  var agreed = Map<Name, Agreed>(), clashes = Map<Name, List<Side>>()
  details = by_detail.keys().sorted()
  for done, detail in details {
    invariant every name: Name {
      if details[..done].has(name) {
        is_shown_right(history, by_detail.get(name) else [], agreed.get(name), clashes.has(name))
      } else {
        not agreed.has(name) and not clashes.has(name)
      }
    }

    outcome = judge(history, by_detail[detail])
    if outcome.agreed_value() is some(value) {
      set_by = outcome.standing.map(given => history.entries[given.at].id)
      agreed[detail] = Agreed { value, set_by }
    } else {
      clashes[detail] = sides(history, outcome)
    }
  }

  (agreed, clashes)
}

spec fn is_shown_right(
  history: History,
  instructions: [Instruction],
  agreed: Agreed?,
  is_clash: Bool,
) -> Bool {
  is_clash == has_open_clash(history, instructions) and match agreed {
    none => is_clash
    some(shown) => not is_clash and overrules_nobody_unheard(history, instructions, shown.value)
  }
}

// The instructions that stand, and then the replaced ones that are still in dispute.
fn sides(history: History, outcome: Outcome) -> List<Side> {
  replaced = outcome.disputed.filter(given => not outcome.standing.has(given))
  outcome.standing.map(given => side(history, given, is_replaced: false))
    + replaced.map(given => side(history, given, is_replaced: true))
}

fn side(history: History, given: Instruction, is_replaced: Bool) -> Side {
  Side { value: given.value, set_by: history.entries[given.at].id, is_replaced }
}

fn list_approvals(
  history: History,
  by_detail: Map<Name, List<Instruction>>,
  agreed: Map<Name, Agreed>,
) -> List<ApprovalView> {
  // An approval is never shown to hold for anything but the agreed value.
  claim every view in result {
    if view.status is :holds { agreed.get(view.detail)?.value == view.value }
  }

  var views = List<ApprovalView>()
  for at, entry in history.entries {
    for detail in entry.message.approve.keys().sorted() {
      value = entry.message.approve[detail]
      instructions = by_detail.get(detail) else []
      (status, changed_by): (Status, MessageId?) = match verdict(
        history,
        instructions,
        agreed.get(detail)?.value,
        Approval { at, value },
      ) {
        :holds => (:holds, none)
        :changed_by(change) => (:changed, history.entries[change.at].id)
        :not_agreed => (:not_agreed, none)
      }

      views.push(ApprovalView { detail, value, given_in: entry.id, status, changed_by })
    }
  }

  views
}
