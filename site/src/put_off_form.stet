// Putting off all of a platform's raises at once.
import locale
import time
import widgets/toasts
import ../../share/scheduling { Delay }
import ../../src/plan { Plan }
import ../../src/planned_raises { PlannedRaise }
import ../../src/raises
import ./layout { Field }
import ./looking { Question, looking_at }

pub view PutOffForm(plan: Plan, look: looking_at) {
  // Returns whether they were put off.
  fn put_off(days: Delay) -> Bool {
    delay = days.with_noun("day", "days")
    lines = plan.raises.map(
      it => "{it.minimum} goes from {locale.date(it.day)} to {locale.date(new_day(it, days))}."
    )
    detail = lines + ["", "You become the approver of each, and it's checked on its new day."]
    question = Question {
      title: "Put off all {plan.platform.label} raises by {delay}?",
      detail: detail.join("\n"),
      accept: "Put off by {delay}",
    }

    if not await look.decide(:put_off_all(days), question) { return false }

    toasts.show("The {plan.platform.label} raises are put off by {delay}.", kind: :success)
    true
  }

  if not plan.raises.is_empty() {
    <form class="put-off" on.submit={if await put_off(form) { form.reset() }}>
      <Field label="Days to put off by" name="days" inputmode="numeric" data-never-store=""/>
      <button>"Put off all"</button>
    </form>
  }
}

fn new_day(raise: PlannedRaise, days: Delay) -> time.Date {
  raise.day.plus_days(days) else panic("a raise is at most a year ahead")
}
