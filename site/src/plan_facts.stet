// The figures at the top of a plan, and what it's still waiting for.
import editing { Draft }
import locale
import widgets/dialog
import ../../share/platforms { Platform }
import ../../share/wording { customers, share }
import ../../src/limits
import ../../src/plan { Plan }
import ../../src/state { Customers }
import ./layout { Field }

pub view PlanFacts(platform: Platform, plan: Plan, may_set_limit: Bool, on.set_limit: Customers?) {
  var is_editing = false
  live best = plan.choices.first_where(choice => choice.minimum == plan.highest)

  <dl class="stats facts">
    <div>
      <dt>"Minimum today"</dt>
      if plan.minimum is some(minimum) {
        <dd><a href="/{platform}?minimum={minimum.version}">"{minimum.version}"</a></dd>
        <dd>
          "Approved by {minimum.approved_by} on {locale.moment_date(minimum.approved_at)}"
          if minimum.started_on is some(day) { ", for {locale.date(day)}" }
        </dd>
      } else {
        <dd>"None"</dd>
        <dd>"Every release is allowed"</dd>
      }
    </div>
    <div>
      <dt>"Highest within the limit"</dt>
      if @best is some(choice) {
        <dd><a href="/{platform}?minimum={choice.minimum}">"{choice.minimum}"</a></dd>
        <dd>"Strands {customers(choice.split.stranded)}"</dd>
      } else {
        <dd>"None"</dd>
      }
    </div>
    <div>
      <dt>"Limit on stranded"</dt>
      <dd>{plan.limit?.with_commas() else "Not set"}</dd>
      <dd>
        if plan.limit is some(limit) and plan.counts is some(counts) {
          "{share(min(limit, counts.total), counts.total)} of customers "
        }
        if may_set_limit {
          <button
            class="link"
            aria-label="Set the {platform.label} limit"
            on.click={@is_editing = true}
          >
            if plan.limit is none { "Set the limit" } else { "Change" }
          </button>
        }
      </dd>
    </div>
    <div>
      <dt>"Customers counted"</dt>
      <dd>{plan.counts?.total.with_commas() else "None"}</dd>
      if plan.counts is some(counts) {
        <dd><a href="/{platform}/counts/{counts.number}">"On {locale.date(counts.date)}"</a></dd>
      }
    </div>
  </dl>
  if @is_editing {
    <LimitDialog
      platform={platform}
      plan={plan}
      on.save={on.set_limit(value)}
      on.close={@is_editing = false}
    />
  }
}

view LimitDialog(platform: Platform, plan: Plan, on.save: Customers?, on.close) {
  var draft = Draft.of(plan.limit)

  <dialog.Dialog aria-label="Limit" on.close={on.close()}>
    <h2>"Limit on stranded {platform.label} customers"</h2>
    <p class="muted">
      "The minimum can't be raised to a release that would strand more than this."
    </p>
    <form
      edits={edit @draft}
      key={1}
      on.submit={
        limit = @draft.value() else none
        await Server.limits.set(platform, form)
        await on.save(limit)
        on.close()
      }
    >
      <Field
        label="Most customers to strand"
        inputmode="numeric"
        value={edit @draft}
        required
        autofocus
      />
      <footer>
        <button type="button" on.click={on.close()}>"Cancel"</button>
        <button class="primary">"Save limit"</button>
      </footer>
    </form>
  </dialog.Dialog>
}

pub view PlanWarnings(platform: Platform, plan: Plan) {
  if plan.basis.releases.is_empty() {
    <p class="empty">
      <span>
        "To begin, a developer "
        <a href="/{platform}/releases">"lists the {platform.label} releases"</a> "."
      </span>
    </p>
  } else if plan.counts is none {
    <p class="empty">
      <span>
        "Next, an analyst "
        <a href="/{platform}/counts">"enters the {platform.label} counts"</a> "."
      </span>
    </p>
  } else if plan.limit is none {
    <p class="alert">"Nothing can be approved until the service manager sets a limit."</p>
  } else if plan.highest is none {
    <p class="alert warning">"Every listed release would strand more customers than the limit."</p>
  }
  if plan.is_minimum_over_limit {
    <p class="alert danger">"Today's minimum now strands more customers than the limit."</p>
  }
  if plan.are_counts_stale {
    <p class="alert warning">"These counts are over 30 days old. Ask an analyst for newer ones."</p>
  }
}
