// The first screen: where each platform stands, and what's waiting for this person.
import icons { Icon }
import locale
import ../../share/versions { AppVersion }
import ../../src/access { Work }
import ../../src/account
import ../../src/plan { Plan }
import ./layout { Shell }
import ./next_steps
import ./raise_views { RaiseList }
import ./split_views { SplitBar, SplitFigures }

view OverviewScreen() at "/" in Shell {
  live me = await Server.account.me()
  live plans = await Server.plan.overview()

  <title>"Overview"</title>
  <header>
    <hgroup>
      <h1>"Overview"</h1>
      <p>"How far each platform's minimum could be raised, and who that would affect."</p>
    </hgroup>
    if @me.may.has(:manage_people) {
      <a class="button primary" href="/people">"Invite the team"</a>
    }
  </header>
  <div class="platforms">
    for current in @plans key current.platform { <PlatformCard plan={current} may={@me.may}/> }
  </div>
}

view PlatformCard(plan: Plan, may: List<Work>) {
  live platform = plan.platform

  <section class="card stack platform" id="at-{@platform.name}">
    <header class="row">
      <h2>{@platform.label}</h2>
      <a class="button small end" href="/{@platform}">"Open the {@platform.label} plan"</a>
    </header>
    <div class="journey">
      <p>"Minimum today" <strong>{version_or_dash(plan.minimum?.version)}</strong></p>
      <Icon name={icons.arrow_right}/>
      <p>"Highest within the limit" <strong>{version_or_dash(plan.highest)}</strong></p>
    </div>
    <Outlook plan={plan}/>
    <RaiseList plan={plan}/>
    <ul class="next-steps" aria-label="Waiting for you on {@platform.label}">
      for i, step in next_steps.for_person(plan, may) key i {
        <li><a href={step.link}>{step.text} <Icon name={icons.chevron_right}/></a></li>
      }
    </ul>
  </section>
}

fn version_or_dash(version: AppVersion?) -> Text { version.map(it => "{it}") else "–" }

view Outlook(plan: Plan) {
  if plan.counts is some(counts)
      and plan.choices.first_where(it => it.minimum == plan.highest) is some(choice) {
    <SplitBar split={choice.split}/>
    <SplitFigures split={choice.split}/>
    <p class="muted">
      "At a minimum of {choice.minimum}, by the counts of {locale.date(counts.date)}."
    </p>
  } else if plan.counts is none {
    <p class="empty">"No {plan.platform.label} customers have been counted yet."</p>
  } else if plan.limit is none {
    <p class="empty">"The service manager hasn't set a limit yet."</p>
  } else {
    <p class="empty">"Every listed release would strand more customers than the limit."</p>
  }
}
