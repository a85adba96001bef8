// The raises that are waiting or held, as the plan and the overview show them.
import icons { Icon }
import locale
import ../../share/wording { customers }
import ../../src/plan { Plan }
import ../../src/raises { PlannedRaise }

pub view RaiseList(plan: Plan, buttons: view(PlannedRaise)) {
  if not plan.raises.is_empty() {
    <ul class="raises" aria-label="Raises on {plan.platform.label}">
      for raise in plan.raises {
        <li class="card" class.held={raise.why_held is not none}>
          <Icon name={if raise.why_held is none { icons.calendar_clock } else { icons.circle_pause }}/>
          <RaiseText plan={plan} raise={raise}/>
          buttons(raise)
        </li>
      }
    </ul>
  }
}

view RaiseText(plan: Plan, raise: PlannedRaise) {
  live choice = plan.choices.first_where(it => it.minimum == raise.minimum)
  live now = @choice.map(it => "Strands {it.split.stranded.with_commas()} now") else "No counts now"

  <div class="raise">
    <p>
      <a href="/{plan.platform}?minimum={raise.minimum}">
        if raise.why_held is none {
          "{raise.minimum} is waiting for {locale.date(raise.day)}"
        } else {
          "{raise.minimum} was held on {locale.date(raise.day)}"
        }
      </a>
      <span class="muted">"Approved by {raise.approved_by}"</span>
    </p>
    <p class="figures">"{@now}, against {raise.stranded_when_approved.with_commas()} when approved."</p>
    if raise.why_held is some(reason) {
      <p class="problem danger">"{reason} It won't start by itself."</p>
    } else if @choice is some(it) and it.over_limit_by > 0 {
      <p class="problem danger">"Over the limit by {customers(it.over_limit_by)}."</p>
    }
    if raise.needs_counts_from is some(date) {
      <p class="problem warning">"Needs counts dated {locale.date(date)} or later."</p>
    }
  </div>
}
