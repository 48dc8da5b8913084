// A trip's plan, as everyone on it sees it.
part plan_rules

import json { Json }
import ./approvals { Approval, verdict }
import ./checkpoints { are_checkpoints_right, CheckpointView, is_settled, list_checkpoints }
import ./clashes {
  are_instructions_of, has_open_clash, Instruction, instructions_by_detail, instructions_for,
  is_disputed, is_one_each, is_open_clash, last_word, judge, Outcome, overrules_nobody_unheard,
  stands,
}
import ./history { arrival_order_is_ignored, Entry, History, Waiting, waiting_ignores_order }
import ./message { Message, Value }
import ./names { MessageId, Name, writer_of }
import ./signers { approval_status, has_every_status, is_agreed_value }

pub data Agreed is Json { value: Value, set_by: List<MessageId> }
pub data Side is Json { value: Value, set_by: MessageId, is_replaced: Bool }

pub type Status = withdrawn | holds | changed | not_agreed

pub data ApprovalView is Json {
  detail: Name,
  value: Value,
  given_in: MessageId,
  status: Status,
  changed_by: MessageId?,
}

// Each detail that has been set is in `agreed` or in `clashes`.
pub data Plan is Json {
  agreed: Map<Name, Agreed>,
  clashes: Map<Name, List<Side>>,
  approvals: List<ApprovalView>,
  waiting: List<Waiting>,
  latest: List<MessageId>,
  checkpoints: Map<Name, CheckpointView>,
}

pub fn Plan.of(messages: Map<MessageId, Message>) -> Plan {
  claim result.follows_from(messages)

  // Messages can't be removed, so one that caused a panic or a hang would hide the plan for good.
  claim never panics
  claim terminates

  history = History.of(messages)
  by_detail = instructions_by_detail(history)
  (agreed, clashes) = sort_out(history, by_detail)
  approvals = list_approvals(history, by_detail, agreed)
  proof checkpoints_can_rely_on(history, agreed, clashes, approvals)
  checkpoints = list_checkpoints(history, by_detail, agreed, approvals)
  plan = Plan {
    agreed,
    clashes,
    approvals,
    waiting: history.waiting(messages),
    latest: history.latest(),
    checkpoints,
  }

  // This is the history that `follows_from` says exists.
  prove plan.shows(history, messages)
  plan
}

// A Map keeps the order in which its messages were added, and that changes no part of the plan.
pub proof fn upload_order_is_ignored(a: Map<MessageId, Message>, b: Map<MessageId, Message>) {
  require every id: MessageId { identical(a.get(id), b.get(id)) }
  claim if Plan.of(a) returns first {
    if Plan.of(b) returns second { identical(first, second) }
  }

  arrival_order_is_ignored(a, b)
  waiting_ignores_order(a, b)
}

// Puts each detail among the agreed ones or the clashes.
fn sort_out(
  history: History,
  by_detail: Map<Name, List<Instruction>>,
) -> (Map<Name, Agreed>, Map<Name, List<Side>>) {
  proved require are_instructions_of(history, by_detail)
  proved require every _, instructions in by_detail { instructions.size > 0 }

  claim every detail: Name {
    is_shown_right(
      history,
      instructions_for(history, detail),
      result.0.get(detail),
      result.1.get(detail),
    )
  }

  var agreed = Map<Name, Agreed>(), clashes = Map<Name, List<Side>>()
  details = by_detail.keys().sorted()
  for done, detail in details {
    invariant every name: Name {
      if details[..done].has(name) {
        is_shown_right(
          history,
          instructions_for(history, name),
          agreed.get(name),
          clashes.get(name),
        )
      } else {
        not agreed.has(name) and not clashes.has(name)
      }
    }

    match take show_detail(history, by_detail[detail]) {
      :agreed(shown) => agreed[detail] = shown
      :clash(sides) => clashes[detail] = sides
    }
  }

  (agreed, clashes)
}

type DetailView = agreed(Agreed) | clash(List<Side>)

fn show_detail(history: History, instructions: [Instruction]) -> DetailView {
  proved require instructions.size > 0 and is_one_each(instructions)
  proved require every given in instructions { given.at < history.entries.size }
  claim (result is :clash(_)) == has_open_clash(history, instructions)
  claim if result is :agreed(shown) { is_agreed_right(history, instructions, shown) }
  claim if result is :clash(sides) { are_sides_right(history, instructions, sides) }

  outcome = judge(history, instructions)
  value = outcome.agreed_value() else return :clash(sides_of(history, outcome))
  :agreed(Agreed { value, set_by: outcome.standing.map(given => history.entries[given.at].id) })
}

// The instructions that stand, and then the replaced ones that are still in dispute.
fn sides_of(history: History, outcome: Outcome) -> List<Side> {
  proved require is_one_each(outcome.standing) and is_one_each(outcome.disputed)
  proved require every a in outcome.standing {
    every b in outcome.disputed {
      if a.at == b.at { a == b }
    }
  }

  claim every side in result {
    any given: Instruction {
      (outcome.standing.has(given) or outcome.disputed.has(given))
        and is_from(history, given, side.set_by, side.value)
        and side.is_replaced == not outcome.standing.has(given)
    }
  }

  claim every given: Instruction {
    if outcome.standing.has(given) or outcome.disputed.has(given) {
      any side in result { is_from(history, given, side.set_by, side.value) }
    }
  }

  claim every j in 0..result.size {
    every i in 0..j { result[i].set_by != result[j].set_by }
  }

  replaced = outcome.disputed.filter(given => not outcome.standing.has(given))
  outcome.standing.map(given => side(history, given, is_replaced: false))
    + replaced.map(given => side(history, given, is_replaced: true))
}

fn side(history: History, given: Instruction, is_replaced: Bool) -> Side {
  Side { value: given.value, set_by: history.entries[given.at].id, is_replaced }
}

fn list_approvals(
  history: History,
  by_detail: Map<Name, List<Instruction>>,
  agreed: Map<Name, Agreed>,
) -> List<ApprovalView> {
  proved require are_instructions_of(history, by_detail)

  claim are_approvals_right(history, agreed, result)

  // An approval is never shown to hold for anything but the agreed value.
  claim every view in result {
    if view.status is :holds { agreed.get(view.detail)?.value == view.value }
  }

  dismissed = history.dismissed()
  var views = List<ApprovalView>()
  for at, entry in history.entries {
    invariant every view in views {
      is_approval_right(history, agreed, view)
        and history.position(view.given_in) is some(given_at)
        and given_at < at
    }

    invariant lists_approvals_of(history.entries[..at], views)
    invariant repeats_no_approval(views)

    details = entry.message.approve.keys().sorted()
    added = details.map(detail => {
      show_approval(history, by_detail.get(detail) else [], agreed, dismissed, at, detail)
    })

    prove every i, view in added {
      view.given_in == entry.id
        and view.detail == details[i]
        and is_approval_right(history, agreed, view)
    }

    prove repeats_no_approval(added)
    prove every detail, _ in entry.message.approve {
      any view in added { view.given_in == entry.id and view.detail == detail }
    }

    views.append(added)
  }

  views
}

// What the message at `at` approves for this detail.
fn show_approval(
  history: History,
  instructions: [Instruction],
  agreed: Map<Name, Agreed>,
  dismissed: Set<MessageId>,
  at: Size,
  detail: Name,
) -> ApprovalView {
  proved require instructions == instructions_for(history, detail)
  proved require every id: MessageId { dismissed.has(id) == history.has_dismissed(id) }
  claim result.given_in == history.entries[at].id and result.detail == detail
  claim is_approval_right(history, agreed, result)

  entry = history.entries[at]
  value = entry.message.approve[detail]
  (status, changed_by): (Status, MessageId?) = match verdict(
    history,
    instructions,
    agreed.get(detail)?.value,
    Approval { at, value, is_dismissed: dismissed.has(entry.id) },
  ) {
    :withdrawn => (:withdrawn, none)
    :holds => (:holds, none)
    :changed_by(change) => (:changed, history.entries[change.at].id)
    :not_agreed => (:not_agreed, none)
  }

  ApprovalView { detail, value, given_in: entry.id, status, changed_by }
}
