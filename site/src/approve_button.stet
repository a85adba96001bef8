import calls { Seen }
import locale
import widgets/dialog
import widgets/toasts
import ../../share/platforms { Platform }
import ../../share/versions { AppVersion }
import ../../share/wording { customers }
import ../../src/approvals { Basis }
import ../../src/plan { Choice, Plan }

// `seen` is the plan as the manager knows it. `on.miss` has to tell her that it has changed, and
// `on.stop` says that the server has told her. `on.approve` gives it as her approval has left it.
pub view ApproveButton(
  platform: Platform,
  plan: Plan,
  choice: Choice,
  seen: Basis,
  on.miss,
  on.stop,
  on.approve: Basis,
) {
  live is_lowering = plan.minimum is some(current) and choice.minimum < current.version

  fn approve() {
    minimum = choice.minimum  // The choice on the screen may change while she's being asked.
    has_missed_change = plan.basis != seen
    question = "Make {minimum} the {platform.label} minimum?"
    if not await dialog.confirm(
      question,
      detail: consequences(plan, choice),
      accept: "Approve {minimum}",
    ) {
      return
    }

    if has_missed_change {
      await on.miss()
      return
    }

    // allow(unchecked-edit): no refresh changes `seen`.
    await Server.approvals.approve(platform, minimum, Seen.of(seen)) catch error {
      if error.code == "changed_elsewhere" { await on.stop() }
      fail error
    }

    await on.approve(once_approved(plan, minimum))
    toasts.show("{minimum} is now the {platform.label} minimum.", kind: :success)
  }

  if plan.minimum?.version != choice.minimum {
    <button
      class.primary={not @is_lowering}
      disabled={plan.limit is none or (choice.over_limit_by > 0 and not @is_lowering)}
      on.click={await approve()}
    >
      if @is_lowering { "Lower the minimum to this" } else { "Approve this minimum" }
    </button>
  }
}

fn once_approved(plan: Plan, minimum: AppVersion) -> Basis {
  closed = plan.proposals.filter(it => it.minimum <= minimum).map(it => it.id)
  Basis {
    ..plan.basis,
    minimum,
    last_approval: plan.basis.last_approval + 1,
    proposal_ids: plan.basis.proposal_ids.filter(id => not closed.has(id)),
  }
}

fn consequences(plan: Plan, choice: Choice) -> Text {
  counts = plan.counts else return ""
  stranded = customers(choice.split.stranded)
  updating = choice.split.can_update.with_commas()
  "This would strand {stranded}, and {updating} would have to update, by the counts of {locale.date(counts.date)}."
}
