// Where everyone weighs a platform's possible minimums.
import calls
import ../../share/platforms { Platform }
import ../../share/versions { AppVersion }
import ../../share/wording { Decision, minimum_has_changed, schedule_has_changed }
import ../../src/account
import ../../src/approvals { Basis }
import ../../src/plan
import ./approve_button { ApproveButton }
import ./choice_table { ChoiceTable }
import ./impact { CustomerMap, ImpactCard }
import ./looking { looking_at }
import ./plan_facts { PlanFacts, PlanWarnings }
import ./platform_layout { PlatformLayout }
import ./proposal_views { ProposalList, ProposeButton }
import ./put_off_form { PutOffForm }
import ./raise_views { ManagersRaiseList, RaiseList }
import ./trend { Trend }

view PlanScreen(
  platform: Platform,
  edit minimum: AppVersion? = none,
) at "/{platform}" in PlatformLayout {
  live me = await Server.account.me()
  live planner = await Server.plan.explore(platform, @minimum)
  live current = @planner.plan
  live look = looking_at(platform, @current.basis)
  var moving: AppVersion? = none

  // This is here since the button only knows the plan as it was before she was asked.
  fn stop(decision: Decision) {
    missed = what_was_missed(@look.seen, @current.basis)
    @look.set(@current.basis)
    fail calls.invalid(decision.stopped_by(missed))
  }

  <title>"{platform.label} plan"</title>
  <PlanFacts
    platform={platform}
    plan={@current}
    may_set_limit={@me.may.has(:set_limit)}
    on.set_limit={@look.change(seen => seen.limit = value)}
  />
  <PlanWarnings platform={platform} plan={@current}/>
  if @me.may.has(:call_off) {
    <ManagersRaiseList
      plan={@current}
      on.move={(@minimum, @moving) = (value, value)}
      on.call_off={@look.change(seen => seen.schedule_changes += 1)}
    />
  } else {
    <RaiseList plan={@current}/>
  }
  if @me.may.has(:put_off) {
    <PutOffForm
      plan={@current}
      seen={@look.seen}
      on.miss={stop(:putting_off)}
      on.stop={@look.set(@current.basis)}
      on.put_off={@look.set(value)}
    />
  }
  <ProposalList
    platform={platform}
    plan={@current}
    may_decline={@me.may.has(:decline)}
    on.decline={@look.change(seen => seen.proposal_ids.retain(id => id != value))}
  />
  if @planner.impact is some(impact) {
    <div class="planner">
      <ChoiceTable plan={@current} chosen={impact.choice.minimum} on.choose={@minimum = value}/>
      <ImpactCard platform={platform} plan={@current} impact={impact}>
        if @me.may.has(:approve) {
          <ApproveButton
            platform={platform}
            plan={@current}
            choice={impact.choice}
            seen={@look.seen}
            moving={edit @moving}
            on.miss={stop(:approval)}
            on.stop={@look.set(@current.basis)}
            on.approve={@look.set(value)}
          />
        }
        if @me.may.has(:propose) {
          <ProposeButton platform={platform} plan={@current} choice={impact.choice}/>
        }
      </ImpactCard>
    </div>
    if @current.counts is some(counts) {
      <CustomerMap platform={platform} counted_on={counts.date} impact={impact}/>
    }
    if impact.trend.size > 1 {
      <Trend minimum={impact.choice.minimum} points={impact.trend} limit={@current.limit}/>
    }
  }
}

fn what_was_missed(seen: Basis, current: Basis) -> Text {
  Basis { minimum, last_approval, schedule_changes, proposal_ids, .. } = current
  var news = List<Text>()
  if seen.last_approval != last_approval { news.push(minimum_has_changed) }
  if seen.schedule_changes != schedule_changes { news.push(schedule_has_changed) }
  is_all = Basis { ..seen, minimum, last_approval, schedule_changes, proposal_ids } == current
  if news.is_empty() or not is_all {
    news.insert(0, "New counts or other changes have arrived since you looked.")
  }

  news.join(" ")
}
