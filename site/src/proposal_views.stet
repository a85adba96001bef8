// Proposing a minimum, and the proposals that are waiting for the manager.
import avatar { Avatar }
import widgets/dialog
import widgets/relative_time { RelativeTime }
import ../../share/platforms { Platform }
import ../../share/versions { AppVersion }
import ../../src/plan { Choice, Plan }
import ../../src/proposals { OpenProposal }
import ../../src/state { Reason }

pub view ProposeButton(platform: Platform, plan: Plan, choice: Choice) {
  // The choice on the screen may change while the dialog is open.
  var proposing: AppVersion? = none
  live is_higher = plan.minimum.map(current => current.version < choice.minimum) else true
  live is_taken = plan.proposals.any(it => it.minimum == choice.minimum)
    or plan.raises.any(it => it.minimum == choice.minimum)

  if @is_higher and not @is_taken {
    <button class="primary" on.click={@proposing = choice.minimum}>"Propose this minimum"</button>
  }
  if @proposing is some(minimum) {
    <ReasonDialog
      title="Propose {minimum} as the {platform.label} minimum"
      question="Why should the older releases be retired?"
      accept="Propose {minimum}"
      on.send={await Server.proposals.propose(platform, minimum, value)}
      on.close={@proposing = none}
    />
  }
}

// `on.decline` is given the id of a proposal that has been declined here.
pub view ProposalList(platform: Platform, plan: Plan, may_decline: Bool, on.decline: Text) {
  if not plan.proposals.is_empty() {
    <ul class="proposals" aria-label="Proposals">
      for proposal in plan.proposals key proposal.id {
        <li class="card">
          <Avatar name={proposal.by}/>
          <ProposalText platform={platform} plan={plan} proposal={proposal}/>
          if proposal.may_withdraw {
            <WithdrawButton platform={platform} proposal={proposal}/>
          }
          if may_decline {
            <DeclineButton
              platform={platform}
              proposal={proposal}
              on.decline={on.decline(proposal.id)}
            />
          }
        </li>
      }
    </ul>
  }
}

view ProposalText(platform: Platform, plan: Plan, proposal: OpenProposal) {
  <div class="proposal">
    <p>
      <a href="/{platform}?minimum={proposal.minimum}">
        "{proposal.by} proposes {proposal.minimum}"
      </a>
      <RelativeTime class="muted" at={proposal.at} is_past={true}/>
    </p>
    <p class="reason">{proposal.reason}</p>
  </div>
  if plan.choices.first_where(it => it.minimum == proposal.minimum) is some(choice) {
    <span class="badge" class.danger={choice.over_limit_by > 0}>
      "Strands {choice.split.stranded.with_commas()}"
      if choice.over_limit_by > 0 { ", over the limit" }
    </span>
  }
}

view WithdrawButton(platform: Platform, proposal: OpenProposal) {
  <button
    class="small"
    aria-label="Withdraw {proposal.minimum}"
    on.click={
      question = "Withdraw your proposal of {proposal.minimum}?"
      if await dialog.confirm(question, accept: "Withdraw proposal") {
        await Server.proposals.withdraw(platform, proposal.id)
      }
    }
  >
    "Withdraw"
  </button>
}

view DeclineButton(platform: Platform, proposal: OpenProposal, on.decline) {
  var is_asking = false

  <button class="small" aria-label="Decline {proposal.minimum}" on.click={@is_asking = true}>
    "Decline"
  </button>
  if @is_asking {
    <ReasonDialog
      title="Decline {proposal.by}'s proposal of {proposal.minimum}"
      question="Why are you declining it?"
      accept="Decline proposal"
      on.send={
        await Server.proposals.decline(platform, proposal.id, value)
        await on.decline()
      }
      on.close={@is_asking = false}
    />
  }
}

pub view ReasonDialog(title: Str, question: Str, accept: Str, on.send: Reason, on.close) {
  fn send(reason: Reason) {
    await on.send(reason)
    await on.close()
  }

  <dialog.Dialog aria-label={title} on.close={on.close()}>
    <h2>{title}</h2>
    <form on.submit={await send(form)}>
      <div><label>{question} <textarea name="reason" rows="3" autofocus></textarea></label></div>
      <footer>
        <button type="button" on.click={on.close()}>"Cancel"</button>
        <button class="primary">{accept}</button>
      </footer>
    </form>
  </dialog.Dialog>
}
