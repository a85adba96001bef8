import locale
import time
import widgets/toasts
import ../../share/platforms { Platform }
import ../../share/scheduling { max_days_ahead }
import ../../share/versions { AppVersion }
import ../../share/wording { customers }
import ../../src/plan { Choice, Plan }
import ./looking { Question, Request, looking_at }

// `moving` is a raise that she has asked to move, until the field for its day has the focus.
pub view ApproveButton(
  platform: Platform,
  plan: Plan,
  choice: Choice,
  look: looking_at,
  edit moving: AppVersion?,
) {
  live today = plan.today
  var typed_day: time.Date? = @today
  live is_lowering = is_lower(plan, choice.minimum)
  live own_raise = plan.raises.first_where(it => it.minimum == choice.minimum)

  // This is none for an approval that takes effect at once.
  live later_day = if @is_lowering or @typed_day == @today { none } else { @typed_day }
  live is_moved_later = @later_day is some(day) and @own_raise is some(raise) and day > raise.day
  live is_blocked = plan.limit is none
    or (not @is_lowering
      and (@typed_day is none or (choice.over_limit_by > 0 and not @is_moved_later)))
  live verb = if @own_raise is none { "Schedule" } else { "Move" }

  task offer_each_new_day {
    restart on @today

    if @typed_day is some(day) and day < @today { @typed_day = @today }
  }

  fn approve() {
    // The choice on the screen and the bank's day may change while she's being asked.
    (minimum, later) = (choice.minimum, @later_day)
    (request, title, accept, outcome): (Request, Text, Text, Text) = match later {
      none => (
        :approve(minimum),
        "Make {minimum} the {platform.label} minimum?",
        "Approve {minimum}",
        "{minimum} is now the {platform.label} minimum.",
      )
      some(day) => (
        :schedule(minimum, day),
        "Raise the {platform.label} minimum to {minimum} on {locale.date(day)}?",
        "{@verb} {minimum}",
        "{minimum} is scheduled for {locale.date(day)}.",
      )
    }

    detail = [consequences(plan, choice)] + effects_on_raises(plan, minimum, later)
    question = Question { title, detail: detail.join(" "), accept }
    if not await look.decide(request, question) { return }

    @typed_day = @today
    toasts.show(outcome, kind: :success)
  }

  if plan.minimum?.version != choice.minimum {
    if not @is_lowering {
      <label class="day">
        "Takes effect on"
        <input
          type="date"
          value={edit @typed_day}
          min="{@today}"
          max={@today.plus_days(max_days_ahead).map(last => "{last}")}
          data-never-store=""
          autofocus={@moving == choice.minimum}
          on.focus={@moving = none}
        />
      </label>
    }
    <button class.primary={not @is_lowering} disabled={@is_blocked} on.click={await approve()}>
      if @is_lowering {
        "Lower the minimum to this"
      } else if @later_day is none {
        "Approve this minimum"
      } else {
        "{@verb} this raise"
      }
    </button>
  }
}

fn is_lower(plan: Plan, minimum: AppVersion) -> Bool {
  plan.minimum is some(current) and minimum < current.version
}

fn consequences(plan: Plan, choice: Choice) -> Text {
  counts = plan.counts else return ""
  stranded = customers(choice.split.stranded)
  updating = choice.split.can_update.with_commas()
  "This would strand {stranded}, and {updating} would have to update, by the counts of {locale.date(counts.date)}."
}

// A sentence for each raise that the approval would move or end.
fn effects_on_raises(plan: Plan, minimum: AppVersion, later_day: time.Date?) -> List<Text> {
  plan.raises.filter_map(raise => {
    name: Text = "the raise to {raise.minimum} for {locale.date(raise.day)}"
    if is_lower(plan, minimum) { return some("This calls off {name}.") }
    if raise.minimum > minimum { return none }
    if raise.minimum == minimum {
      return some(if later_day is none { "This starts {name} now." } else { "This moves {name}." })
    }

    if later_day is none { return some("This ends {name}, as overtaken.") }
    if raise.why_held is none {
      none
    } else {
      some("When it starts, it will end {name}, which is held.")
    }
  })
}
