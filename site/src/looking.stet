// What the manager has seen of the plan that she has open, and how a change that she has missed
// stops her, once. The proofs take the page's word for what she has seen, and this is that word.
//
// 1. `seen` begins as the plan that she's first shown.
// 2. What she saves on that screen is added to it. Other people's changes are drawn as they come,
//    but she may not notice them, so they stay out.
// 3. `decide` stops her if her screen had such a change when she was asked. Otherwise it sends
//    `seen`, and the server's `approvals.check_seen` stops her if the plan has changed by then.
// 4. Either way she's told to check the figures, so `seen` becomes the plan as it is now.
import calls { Seen }
import router
import time
import widgets/dialog
import ../../share/platforms { Platform }
import ../../share/scheduling { Delay }
import ../../share/versions { AppVersion }
import ../../share/wording { Decision, minimum_has_changed, schedule_has_changed }
import ../../src/approvals { Basis }
import ../../src/plan { Plan }
import ../../src/raises
import ../../src/state { Customers }

// What she can only do on a plan that she has seen.
pub type Request =
  | approve(minimum: AppVersion)
  | schedule(minimum: AppVersion, day: time.Date)
  | put_off_all(days: Delay)

pub data Question { title: Text, detail: Text, accept: Text }

data Look { platform: Platform, basis: Basis }

// This can't be the screen's own var. Back shows a screen's last figures, and Stet starts it over,
// vars and all, when newer ones come, which may be long after she has read the old ones.
var look: Look? = none

// The plan stays in view while another screen loads.
task forget_once_she_leaves {
  run while @look is some(it)
    and router.segments() != [it.platform.name]
    and router.shown_url() == router.url

  @look = none
}

// `shown` is a function since a handler's parameters stay as they were before she was asked.
// `calls.deciding_on` won't do in place of this helper, since it overlooks a change that comes with
// a sign-in or with the answer to a save.
pub helper looking_at(platform: Platform, shown: fn() -> Plan) {
  var first_shown = copy shown().basis

  live seen: Basis = if @look is some(it) and it.platform == platform {
    it.basis
  } else {
    @first_shown
  }

  task begin { set(@seen) }

  // Returns whether the request was saved, or fails with what stopped it.
  pub fn decide(request: Request, question: Question) -> Bool {
    (asked_on, seen_by_then) = (shown(), copy @seen)
    if not await dialog.confirm(question.title, detail: question.detail, accept: question.accept) {
      return false
    }

    if asked_on.basis != seen_by_then {
      missed = what_was_missed(@seen, shown().basis)
      set(shown().basis)
      fail calls.invalid(request.decision().stopped_by(missed))
    }

    // allow(unchecked-edit): no refresh changes `seen`.
    await send(platform, request, Seen.of(seen_by_then)) catch error {
      if error.code == "changed_elsewhere" { set(shown().basis) }
      fail error
    }

    set(once_saved(asked_on, request))
    true
  }

  // Her other saves each change just their own part, since she may have missed the rest.
  pub fn note_limit(limit: Customers?) { set(Basis { ..@seen, limit }) }

  pub fn note_called_off() {
    set(Basis { ..@seen, schedule_changes: @seen.schedule_changes + 1 })
  }

  pub fn note_declined(id: Str) {
    set(Basis { ..@seen, proposal_ids: @seen.proposal_ids.filter(open => open != id) })
  }

  fn set(basis: Basis) { @look = Look { platform, basis } }
}

fn send(platform: Platform, request: Request, seen: Seen<Basis>) {
  match request {
    :approve(minimum) => await Server.approvals.approve(platform, minimum, seen)
    :schedule(minimum, day) => await Server.raises.schedule(platform, minimum, day, seen)
    :put_off_all(days) => await Server.raises.put_off_all(platform, days, seen)
  }
}

// The plan as her request leaves it. This is worked out, and not read from the refreshed screen,
// which may already have someone else's next change.
fn once_saved(plan: Plan, request: Request) -> Basis {
  var basis = copy plan.basis
  if request is :approve(minimum) {
    is_lowering = basis.minimum is some(current) and minimum < current
    if plan.raises.any(it => is_lowering or it.minimum <= minimum) { basis.schedule_changes += 1 }
    basis.minimum = minimum
    basis.last_approval += 1
  } else {
    basis.schedule_changes += 1
  }

  highest = match request {
    :approve(minimum) | :schedule(minimum, _) => minimum
    :put_off_all(_) => plan.raises.map(it => it.minimum).max() else panic("some were put off")
  }

  closed = plan.proposals.filter(it => it.minimum <= highest).map(it => it.id)
  basis.proposal_ids.retain(id => not closed.has(id))
  basis
}

fn Request.decision(self) -> Decision {
  if self is :put_off_all(_) { :putting_off } else { :approval }
}

// This is vaguer than the server's `approvals.what_changed`, which only speaks when the two differ
// and so can always name a part. Here the change that stopped her may have been undone while she
// was being asked. Both always name the minimum and the schedule, and then pass over the proposals,
// which those changes close.
fn what_was_missed(seen: Basis, current: Basis) -> Text {
  Basis { minimum, last_approval, schedule_changes, proposal_ids, .. } = current
  var news = List<Text>()
  if seen.last_approval != last_approval { news.push(minimum_has_changed) }
  if seen.schedule_changes != schedule_changes { news.push(schedule_has_changed) }
  is_all = Basis { ..seen, minimum, last_approval, schedule_changes, proposal_ids } == current
  if news.is_empty() or not is_all {
    news.insert(0, "New counts or other changes have arrived since you looked.")
  }

  news.join(" ")
}
