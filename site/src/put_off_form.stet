// Putting off all of a platform's raises at once.
import calls { Seen }
import locale
import time
import widgets/dialog
import widgets/toasts
import ../../share/scheduling { Delay }
import ../../src/approvals { Basis }
import ../../src/plan { Plan }
import ../../src/raises { PlannedRaise }
import ./approve_button { once_approved }
import ./layout { Field }

// `seen` and the handlers are as for ApproveButton.
pub view PutOffForm(plan: Plan, seen: Basis, on.miss, on.stop, on.put_off: Basis) {
  // Returns whether they were put off.
  fn put_off(days: Delay) -> Bool {
    highest = plan.raises.max_by(it => it.minimum) else return false
    has_missed_change = plan.basis != seen
    delay = days.with_noun("day", "days")
    question: Text = "Put off all {plan.platform.label} raises by {delay}?"
    lines = plan.raises.map(
      it => "{it.minimum} goes from {locale.date(it.day)} to {locale.date(new_day(it, days))}."
    )
    detail = lines + ["", "You become the approver of each, and it's checked on its new day."]
    if not await dialog.confirm(question, detail: detail.join("\n"), accept: "Put off by {delay}") {
      return false
    }

    if has_missed_change {
      await on.miss()
      return false
    }

    // allow(unchecked-edit): no refresh changes `seen`.
    await Server.raises.put_off_all(plan.platform, days, Seen.of(seen)) catch error {
      if error.code == "changed_elsewhere" { await on.stop() }
      fail error
    }

    await on.put_off(once_approved(plan, highest.minimum, new_day(highest, days)))
    toasts.show("The {plan.platform.label} raises are put off by {delay}.", kind: :success)
    true
  }

  if not plan.raises.is_empty() {
    <form class="put-off" on.submit={if await put_off(form) { form.reset() }}>
      <Field label="Days to put off by" name="days" inputmode="numeric" data-never-store=""/>
      <button>"Put off all"</button>
    </form>
  }
}

fn new_day(raise: PlannedRaise, days: Delay) -> time.Date {
  raise.day.plus_days(days) else panic("a raise is at most a year ahead")
}
