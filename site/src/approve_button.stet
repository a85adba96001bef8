import calls { CallError }
import locale
import widgets/dialog
import widgets/toasts
import ../../share/platforms { Platform }
import ../../share/wording { customers }
import ../../src/approvals
import ../../src/plan { Choice, Plan }

// The screen follows other people's changes, so new counts may be drawn without the manager's
// noticing. `decision` then stops her next approval, as the server does if the screen is behind.
// This view has to stay in place as she tries other minimums, or it would forget what she has seen.
pub view ApproveButton(platform: Platform, plan: Plan, choice: Choice) {
  live decision = calls.deciding_on(plan.basis)
  live is_lowering = plan.minimum is some(current) and choice.minimum < current.version

  fn approve() {
    minimum = choice.minimum  // The choice on the screen may change while she's being asked.
    question = "Make {minimum} the {platform.label} minimum?"
    if not await dialog.confirm(
      question,
      detail: consequences(plan, choice),
      accept: "Approve {minimum}",
    ) {
      return
    }

    await Server.approvals.approve(platform, minimum, @decision.seen) catch error {
      fail explained(error)
    }

    toasts.show("{minimum} is now the {platform.label} minimum.", kind: :success)
  }

  if plan.minimum?.version != choice.minimum {
    <button
      class.primary={not @is_lowering}
      disabled={plan.limit is none or (choice.over_limit_by > 0 and not @is_lowering)}
      on.click={await approve()}
    >
      if @is_lowering { "Lower the minimum to this" } else { "Approve this minimum" }
    </button>
  }
}

fn consequences(plan: Plan, choice: Choice) -> Text {
  counts = plan.counts else return ""
  stranded = customers(choice.split.stranded)
  updating = choice.split.can_update.with_commas()
  "This would strand {stranded}, and {updating} would have to update, by the counts of {locale.date(counts.date)}."
}

// The server says just what has changed. When the page itself stops the call, its words are vaguer.
fn explained(error: CallError) -> CallError {
  if error.code != "changed_elsewhere" or error.status is not none { return error }
  calls.invalid(
    "Nothing was approved. New counts or other changes have arrived since you looked. Check the figures, and approve again if they still suit you."
  )
}
