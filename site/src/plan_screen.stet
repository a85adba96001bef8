// Where everyone weighs a platform's possible minimums.
import ../../share/platforms { Platform }
import ../../share/versions { AppVersion }
import ../../src/account
import ../../src/plan
import ./approve_button { ApproveButton }
import ./choice_table { ChoiceTable }
import ./impact { CustomerMap, ImpactCard }
import ./looking { looking_at }
import ./plan_facts { PlanFacts, PlanWarnings }
import ./platform_layout { PlatformLayout }
import ./proposal_views { ProposalList, ProposeButton }
import ./put_off_form { PutOffForm }
import ./raise_views { ManagersRaiseList, RaiseList }
import ./trend { Trend }

view PlanScreen(
  platform: Platform,
  edit minimum: AppVersion? = none,
) at "/{platform}" in PlatformLayout {
  live me = await Server.account.me()
  live planner = await Server.plan.explore(platform, @minimum)
  live current = @planner.plan
  live look = looking_at(platform, () => @current)
  var moving: AppVersion? = none

  <title>"{platform.label} plan"</title>
  <PlanFacts
    platform={platform}
    plan={@current}
    may_set_limit={@me.may.has(:set_limit)}
    on.set_limit={@look.note_limit(value)}
  />
  <PlanWarnings platform={platform} plan={@current}/>
  if @me.may.has(:call_off) {
    <ManagersRaiseList
      plan={@current}
      on.move={(@minimum, @moving) = (value, value)}
      on.call_off={@look.note_called_off()}
    />
  } else {
    <RaiseList plan={@current}/>
  }
  if @me.may.has(:put_off) { <PutOffForm plan={@current} look={@look}/> }
  <ProposalList
    platform={platform}
    plan={@current}
    may_decline={@me.may.has(:decline)}
    on.decline={@look.note_declined(value)}
  />
  if @planner.impact is some(impact) {
    <div class="planner">
      <ChoiceTable plan={@current} chosen={impact.choice.minimum} on.choose={@minimum = value}/>
      <ImpactCard platform={platform} plan={@current} impact={impact}>
        if @me.may.has(:approve) {
          <ApproveButton
            platform={platform}
            plan={@current}
            choice={impact.choice}
            look={@look}
            moving={edit @moving}
          />
        }
        if @me.may.has(:propose) {
          <ProposeButton platform={platform} plan={@current} choice={impact.choice}/>
        }
      </ImpactCard>
    </div>
    if @current.counts is some(counts) {
      <CustomerMap platform={platform} counted_on={counts.date} impact={impact}/>
    }
    if impact.trend.size > 1 {
      <Trend minimum={impact.choice.minimum} points={impact.trend} limit={@current.limit}/>
    }
  }
}
