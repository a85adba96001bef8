// Everything that has been done to a platform's plan, and who did it.
import time
import server/backend { User }
import ../share/platforms { Platform }
import ../share/scheduling { explain_hold }
import ../share/wording { customers, day_name }
import ./account
import ./due_raises
import ./groups { Split }
import ./state { Action, Approval, Count, Raise, State }

// `deed` follows the name, as in "Ann" and "removed release 5.2".
pub data Entry {
  key id: Text,
  by: Text,
  is_by_schedule: Bool = false,  // A person could have its name.
  deed: Text,
  remark: Text,
  counts: CountLink?,
  at: Moment,
}

pub data CountLink { number: Int, date: time.Date }

// `next` is what to pass as `before` for the following page, if there is one.
pub data HistoryPage { entries: List<Entry>, next: Text? = none }

pub const page_size = 40

// The newest comes first.
export query page(_: User, db: State, platform: Platform, before: Text?) -> HistoryPage {
  newest_first = db.history.all().under(platform.name).reversed()
  found = newest_first.page(before else "", page_size, (key, event) => Entry {
    id: key.1,
    deed: describe(db, platform, event.action),
    by: if event.by == "" { "The schedule" } else { account.name_of(db, event.by) },
    is_by_schedule: event.by == "",
    remark: remark_on(event.action),
    counts: counts_behind(event.action).map(it => CountLink { number: it.number, date: it.date }),
    at: event.at,
  })

  HistoryPage { entries: found.items, next: found.next }
}

fn describe(db: State, platform: Platform, action: Action) -> Text {
  match action {
    :listed(release) =>
      "listed release {release.version}, which needs {platform.system_name(release.oldest_system)}"
    :edited(was, now) if was.oldest_system != now.oldest_system => {
      needs = platform.system_name(now.oldest_system)
      "changed release {now.version} to need {needs}, from {platform.system_name(was.oldest_system)}"
    }
    :edited(_, now) => "edited the date or the note of release {now.version}"
    :removed(release) => "removed release {release.version}"
    :counted(count) => "entered counts of {customers(count.total)}"
    :corrected(was, now) =>
      "corrected counts of {customers(was.total)} to {now.total.with_commas()}"
    :withdrew_count(count) => "withdrew counts of {customers(count.total)}"
    :set_limit(none, now) => "set the limit to {customers(now)}"
    :set_limit(some(was), now) => "changed the limit from {was.with_commas()} to {customers(now)}"
    :proposed(proposal) => "proposed {proposal.minimum} as the minimum"
    :withdrew_proposal(proposal) => "withdrew the proposal of {proposal.minimum}"
    :declined(proposal, _) => "declined the proposal of {proposal.minimum}"
    :approved(approval) if approval.started_on is some(day) => {
      deed = with_former_minimum("started {name_raise(Raise { day, approval })}", approval)
      "{deed}, approved by {account.name_of(db, approval.by)}"
    }
    :approved(approval) =>
      with_former_minimum("approved {approval.minimum} as the minimum", approval)
    :held(raise) => "held {name_raise(raise)}, approved by {account.name_of(db, raise.approval.by)}"
    :scheduled(raise) => "scheduled a raise to {raise.approval.minimum} for {day_name(raise.day)}"
    :moved(was, now) =>
      "moved the raise to {now.approval.minimum} from {day_name(was)} to {day_name(now.day)}"
    :moved_to_today(raise) => "moved {name_raise(raise)}, to start it at once"
    :called_off(raise, _) | :called_off_by_lowering(raise, _) => "called off {name_raise(raise)}"
    :overtaken(raise, _) => "ended {name_raise(raise)} as overtaken"
  }
}

fn name_raise(raise: Raise) -> Text {
  "the raise to {raise.approval.minimum} for {day_name(raise.day)}"
}

fn with_former_minimum(deed: Str, approval: Approval) -> Text {
  was = approval.was else return deed
  if was < approval.minimum { "{deed}, up from {was}" } else { "{deed}, down from {was}" }
}

fn remark_on(action: Action) -> Text {
  match action {
    :approved(approval) | :scheduled(Raise { approval, .. }) | :moved(_, Raise { approval, .. }) =>
      describe_groups(approval.split, approval.limit)
    :held(raise) => {
      reason = explain_hold(due_raises.why_held(raise) else [], day_name)
      :held(some(check)) = raise.status else return reason
      "{reason} {describe_groups(check.split, check.limit)}"
    }
    :proposed(proposal) => "“{proposal.reason}”"
    :declined(_, reason) | :called_off(_, reason) => "“{reason}”"
    :called_off_by_lowering(_, minimum) => "The minimum was lowered to {minimum}."
    :overtaken(_, minimum) => "The minimum rose to {minimum}."
    else => ""
  }
}

fn describe_groups(split: Split, limit: Int) -> Text {
  rest: Text =
    "{split.unaffected.with_commas()} unaffected, {split.can_update.with_commas()} could update"
  "{rest} and {split.stranded.with_commas()} stranded, against a limit of {limit.with_commas()}."
}

fn counts_behind(action: Action) -> Count? {
  match action {
    :counted(count) | :corrected(_, count) | :withdrew_count(count) => count
    :approved(approval) => approval.count
    :scheduled(raise) | :moved(_, raise) => raise.approval.count
    :held(raise) if raise.status is :held(some(check)) => check.count
    else => none
  }
}
