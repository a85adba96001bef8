// The raises that are waiting or held, as the plan and the overview show them.
import icons { Icon }
import locale
import ../../share/scheduling { explain_hold }
import ../../share/versions { AppVersion }
import ../../share/wording { customers }
import ../../src/plan { Plan }
import ../../src/planned_raises { PlannedRaise }
import ../../src/raises
import ../../src/state { Reason }
import ./proposal_views { ReasonDialog }

pub view RaiseList(plan: Plan, buttons: view(PlannedRaise)) {
  if not plan.raises.is_empty() {
    <ul class="raises" aria-label="Raises on {plan.platform.label}">
      for raise in plan.raises {
        <li class="card" class.held={raise.why_held is not none}>
          <Icon
            name={if raise.why_held is none { icons.calendar_clock } else { icons.circle_pause }}
          />
          <RaiseText plan={plan} raise={raise}/>
          buttons(raise)
        </li>
      }
    </ul>
  }
}

// `on.call_off` says that a raise has been called off here.
pub view ManagersRaiseList(plan: Plan, on.move: AppVersion, on.call_off) {
  // The dialog outlasts its raise, so that she's told if that has started or ended meanwhile.
  var calling_off: PlannedRaise? = none

  fn call_off(raise: PlannedRaise, reason: Reason) {
    await Server.raises.call_off(plan.platform, raise.minimum, raise.day, reason)
    await on.call_off()
  }

  <RaiseList plan={plan}>
    view buttons(raise) {
      <button
        class="small"
        aria-label="Move the raise to {raise.minimum}"
        on.click={on.move(raise.minimum)}
      >
        "Move"
      </button>
      <button class="small" aria-label="Call off {raise.minimum}" on.click={@calling_off = raise}>
        "Call off"
      </button>
    }
  </RaiseList>
  if @calling_off is some(raise) {
    <ReasonDialog
      title="Call off the raise to {raise.minimum} for {locale.date(raise.day)}"
      question="Why are you calling it off?"
      accept="Call off raise"
      on.send={await call_off(raise, value)}
      on.close={@calling_off = none}
    />
  }
}

view RaiseText(plan: Plan, raise: PlannedRaise) {
  live choice = plan.choices.first_where(it => it.minimum == raise.minimum)
  live now = @choice.map(it => "Strands {it.split.stranded.with_commas()} now") else "No counts now"

  <div class="raise">
    <p>
      <a href="/{plan.platform}?minimum={raise.minimum}">
        if raise.why_held is none {
          "{raise.minimum} is waiting for {locale.date(raise.day)}"
        } else {
          "{raise.minimum} was held on {locale.date(raise.day)}"
        }
      </a>
      <span class="muted">"Approved by {raise.approved_by}"</span>
    </p>
    <p class="figures">
      "{@now}, against {raise.stranded_when_approved.with_commas()} when approved."
    </p>
    if raise.why_held is some(reasons) {
      <p class="problem danger">
        "{explain_hold(reasons, day => locale.date(day))} It won't start by itself."
      </p>
    } else if @choice is some(it) and it.over_limit_by > 0 {
      <p class="problem danger">"Over the limit by {customers(it.over_limit_by)}."</p>
    }
    if raise.needs_counts_from is some(date) {
      <p class="problem warning">"Needs counts dated {locale.date(date)} or later."</p>
    }
  </div>
}
