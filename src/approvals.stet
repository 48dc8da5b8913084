// Whether each approval still counts.
part approval_rules

import json { Json }
import ./clashes { are_instructions_of, Instruction, instructions_for }
import ./details { Agreed }
import ./history { Entry, History }
import ./message { Value }
import ./names { MessageId, Name }

pub type Status =
  | withdrawn  // Its message was dismissed, which can't be undone.
  | holds
  | changed     // For good, even if the detail changes back.
  | not_agreed  // Nothing has changed since, but the plan doesn't give this value.

pub data ApprovalView is Json {
  detail: Name,
  value: Value,
  given_in: MessageId,
  status: Status,
  changed_by: MessageId?,
}

pub fn list_approvals(
  history: History,
  by_detail: Map<Name, List<Instruction>>,
  agreed: Map<Name, Agreed>,
) -> List<ApprovalView> {
  proved require are_instructions_of(history, by_detail)

  claim are_approvals_right(history, agreed, result)

  // An approval is never shown to hold for anything but the agreed value.
  claim every view in result {
    if view.status is :holds { agreed.get(view.detail)?.value == view.value }
  }

  dismissed = history.dismissed()
  var views = List<ApprovalView>()
  for at in 0..history.entries.size {
    invariant every view in views {
      is_approval_right(history, agreed, view)
        and history.position(view.given_in) is some(given_at)
        and given_at < at
    }

    invariant lists_approvals_of(history.entries[..at], views)
    invariant repeats_no_approval(views)

    views.append(approvals_in(history, by_detail, agreed, dismissed, at))
  }

  views
}

// The approvals that the message at `at` gives, in order of detail.
fn approvals_in(
  history: History,
  by_detail: Map<Name, List<Instruction>>,
  agreed: Map<Name, Agreed>,
  dismissed: Set<MessageId>,
  at: Size,
) -> List<ApprovalView> {
  proved require are_instructions_of(history, by_detail) and at < history.entries.size
  proved require every id: MessageId { dismissed.has(id) == history.has_dismissed(id) }
  claim every view in result {
    view.given_in == history.entries[at].id and is_approval_right(history, agreed, view)
  }

  claim repeats_no_approval(result)
  claim every detail, _ in history.entries[at].message.approve {
    any view in result { view.detail == detail }
  }

  details = history.entries[at].message.approve.keys().sorted()
  views = details.map(detail => {
    show_approval(history, by_detail.get(detail) else [], agreed, dismissed, at, detail)
  })

  prove every i, detail in details { views[i].detail == detail }
  views
}

// What the message at `at` approves for this detail.
fn show_approval(
  history: History,
  instructions: [Instruction],
  agreed: Map<Name, Agreed>,
  dismissed: Set<MessageId>,
  at: Size,
  detail: Name,
) -> ApprovalView {
  proved require instructions == instructions_for(history, detail)
  proved require every id: MessageId { dismissed.has(id) == history.has_dismissed(id) }
  claim result.given_in == history.entries[at].id and result.detail == detail
  claim is_approval_right(history, agreed, result)

  entry = history.entries[at]
  value = entry.message.approve[detail]
  approval = Approval { at, value, is_dismissed: dismissed.has(entry.id) }
  (status, change) = status_of(history, instructions, agreed.get(detail)?.value, approval)
  changed_by = change.map(given => history.entries[given.at].id)
  ApprovalView { detail, value, given_in: entry.id, status, changed_by }
}

// The value that one message approves for a detail. `at` is the message's position in the History.
data Approval { at: Size, value: Value, is_dismissed: Bool }

// Returns the approval's status, and the first instruction that changed it. `instructions` is all
// of those for the detail, and `agreed` is its value in the plan.
fn status_of(
  history: History,
  instructions: [Instruction],
  agreed: Value?,
  approval: Approval,
) -> (Status, Instruction?) {
  claim (result.0 is :withdrawn) == approval.is_dismissed
  claim (result.0 is :holds)
    == (not approval.is_dismissed and agreed == approval.value and every given in instructions {
      given.value == approval.value
        or given.at == approval.at
        or history.had_seen(approval.at, given.at)
    })

  // Any different value that was written after the approval, or that crossed it, is reported.
  claim (result.0 is :changed)
    == (not approval.is_dismissed and any given in instructions {
      given.value != approval.value
        and (history.had_seen(given.at, approval.at) or history.crossed(given.at, approval.at))
    })

  claim (result.1 is not none) == (result.0 is :changed)
  claim if result.1 is some(given) {
    instructions.has(given)
      and given.value != approval.value
      and (history.had_seen(given.at, approval.at) or history.crossed(given.at, approval.at))
  }

  if approval.is_dismissed { return (:withdrawn, none) }

  change = instructions.first_where(given => {
    given.at != approval.at
      and not history.had_seen(approval.at, given.at)
      and given.value != approval.value
  })

  if change is some(given) { return (:changed, given) }
  if agreed == approval.value { (:holds, none) } else { (:not_agreed, none) }
}
