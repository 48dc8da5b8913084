// Whether an approval still counts.
import ./clashes { Instruction }
import ./history { History }
import ./message { Value }

// The value that one message approves for a detail. `at` is the message's position in the History.
pub data Approval { at: Size, value: Value, is_dismissed: Bool }

pub type Verdict =
  | withdrawn  // Its message was dismissed, which can't be undone.
  | holds
  | changed_by(Instruction)  // For good, even if the detail changes back.
  | not_agreed               // Nothing has changed since, but the plan doesn't give this value.

// `instructions` is all of those for the detail, and `agreed` is its value in the plan.
pub fn verdict(
  history: History,
  instructions: [Instruction],
  agreed: Value?,
  approval: Approval,
) -> Verdict {
  claim (result is :withdrawn) == approval.is_dismissed
  claim (result is :holds)
    == (not approval.is_dismissed and agreed == approval.value and every given in instructions {
      given.value == approval.value
        or given.at == approval.at
        or history.had_seen(approval.at, given.at)
    })

  // Any different value that was written after the approval, or that crossed it, is reported.
  claim (result is :changed_by(_))
    == (not approval.is_dismissed and any given in instructions {
      given.value != approval.value
        and (history.had_seen(given.at, approval.at) or history.crossed(given.at, approval.at))
    })

  claim if result is :changed_by(given) {
    instructions.has(given)
      and given.value != approval.value
      and (history.had_seen(given.at, approval.at) or history.crossed(given.at, approval.at))
  }

  if approval.is_dismissed { return :withdrawn }

  change = instructions.first_where(given => {
    given.at != approval.at
      and not history.had_seen(approval.at, given.at)
      and given.value != approval.value
  })

  if change is some(given) { return :changed_by(given) }
  if agreed == approval.value { :holds } else { :not_agreed }
}
