import calls { Seen }
import locale
import time
import widgets/dialog
import widgets/toasts
import ../../share/platforms { Platform }
import ../../share/scheduling { max_days_ahead }
import ../../share/versions { AppVersion }
import ../../share/wording { customers }
import ../../src/approvals { Basis }
import ../../src/plan { Choice, Plan }
import ../../src/raises { PlannedRaise }

// `seen` is the plan as the manager knows it. `on.miss` has to tell her that it has changed, and
// `on.stop` says that the server has told her. `on.approve` gives it as her approval has left it.
// `moving` is a raise that she has asked to move, until the field for its day has the focus.
pub view ApproveButton(
  platform: Platform,
  plan: Plan,
  choice: Choice,
  seen: Basis,
  edit moving: AppVersion?,
  on.miss,
  on.stop,
  on.approve: Basis,
) {
  live today = plan.today
  var typed_day: time.Date? = @today
  live is_lowering = is_lower(plan, choice.minimum)
  live own_raise = plan.raises.first_where(it => it.minimum == choice.minimum)

  // This is none for an approval that takes effect at once.
  live later_day = if @is_lowering or @typed_day == @today { none } else { @typed_day }
  live is_put_off = @later_day is some(day) and @own_raise is some(raise) and day > raise.day
  live is_blocked = plan.limit is none
    or (not @is_lowering and (@typed_day is none or (choice.over_limit_by > 0 and not @is_put_off)))
  live verb = if @own_raise is none { "Schedule" } else { "Move" }

  task offer_each_new_day {
    restart on @today

    if @typed_day is some(day) and day < @today { @typed_day = @today }
  }

  fn approve() {
    // The choice on the screen and the bank's day may change while she's being asked.
    (minimum, later) = (choice.minimum, @later_day)
    has_missed_change = plan.basis != seen
    (question, accept, outcome): (Text, Text, Text) = match later {
      none => (
        "Make {minimum} the {platform.label} minimum?",
        "Approve {minimum}",
        "{minimum} is now the {platform.label} minimum.",
      )
      some(day) => (
        "Raise the {platform.label} minimum to {minimum} on {locale.date(day)}?",
        "{@verb} {minimum}",
        "{minimum} is scheduled for {locale.date(day)}.",
      )
    }

    detail = [consequences(plan, choice)] + effects_on_raises(plan, minimum, later)
    if not await dialog.confirm(question, detail: detail.join(" "), accept: accept) { return }

    if has_missed_change {
      await on.miss()
      return
    }

    // allow(unchecked-edit): no refresh changes `seen`.
    match later {
      none => await Server.approvals.approve(platform, minimum, Seen.of(seen))
      some(day) => await Server.raises.schedule(platform, minimum, day, Seen.of(seen))
    } catch error {
      if error.code == "changed_elsewhere" { await on.stop() }
      fail error
    }

    @typed_day = @today
    await on.approve(once_approved(plan, minimum, later))
    toasts.show(outcome, kind: :success)
  }

  if plan.minimum?.version != choice.minimum {
    if not @is_lowering {
      <label class="day">
        "Takes effect on"
        <input
          type="date"
          value={edit @typed_day}
          min="{@today}"
          max={@today.plus_days(max_days_ahead).map(last => "{last}")}
          data-never-store=""
          autofocus={@moving == choice.minimum}
          on.focus={@moving = none}
        />
      </label>
    }
    <button class.primary={not @is_lowering} disabled={@is_blocked} on.click={await approve()}>
      if @is_lowering {
        "Lower the minimum to this"
      } else if @later_day is none {
        "Approve this minimum"
      } else {
        "{@verb} this raise"
      }
    </button>
  }
}

fn is_lower(plan: Plan, minimum: AppVersion) -> Bool {
  plan.minimum is some(current) and minimum < current.version
}

pub fn once_approved(plan: Plan, minimum: AppVersion, later_day: time.Date?) -> Basis {
  closed = plan.proposals.filter(it => it.minimum <= minimum).map(it => it.id)
  var basis = copy plan.basis
  basis.proposal_ids.retain(id => not closed.has(id))
  if later_day is none {
    basis.minimum = minimum
    basis.last_approval += 1
  }

  ends_raises = plan.raises.any(it => it.minimum <= minimum or is_lower(plan, minimum))
  if later_day is not none or ends_raises { basis.schedule_changes += 1 }
  basis
}

fn consequences(plan: Plan, choice: Choice) -> Text {
  counts = plan.counts else return ""
  stranded = customers(choice.split.stranded)
  updating = choice.split.can_update.with_commas()
  "This would strand {stranded}, and {updating} would have to update, by the counts of {locale.date(counts.date)}."
}

// A sentence for each raise that the approval would move or end.
fn effects_on_raises(plan: Plan, minimum: AppVersion, later_day: time.Date?) -> List<Text> {
  plan.raises.filter_map(raise => {
    name: Text = "the raise to {raise.minimum} for {locale.date(raise.day)}"
    if is_lower(plan, minimum) { return some("This calls off {name}.") }
    if raise.minimum > minimum { return none }
    if raise.minimum == minimum {
      return some(if later_day is none { "This starts {name} now." } else { "This moves {name}." })
    }

    if later_day is none { return some("This ends {name}, as overtaken.") }
    if raise.why_held is none {
      none
    } else {
      some("When it starts, it will end {name}, which is held.")
    }
  })
}
