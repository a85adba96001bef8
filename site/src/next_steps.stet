// What a platform's plan is waiting for one person to do.
import ../../src/access { Work }
import ../../src/plan { Plan }

pub data Step { text: Text, link: Href }

pub fn for_person(plan: Plan, may: [Work]) -> List<Step> {
  may.flat_map(work => steps_for(plan, work))
}

fn steps_for(plan: Plan, work: Work) -> List<Step> {
  platform = plan.platform
  has_releases = not plan.basis.releases.is_empty()
  match work {
    :list_releases if not has_releases => [
      Step { text: "List the releases", link: "/{platform}/releases" },
    ]
    :enter_counts if has_releases and plan.counts is none => [
      Step { text: "Enter the first counts", link: "/{platform}/counts/new" },
    ]
    :enter_counts if plan.are_counts_stale => [
      Step { text: "Enter newer counts", link: "/{platform}/counts/new" },
    ]
    :set_limit if plan.limit is none => [Step { text: "Set your limit", link: "/{platform}" }]
    :set_limit if plan.is_minimum_over_limit => [
      Step { text: "Today's minimum is over your limit", link: "/{platform}" },
    ]
    :approve => plan.proposals.map(proposal => Step {
      text: "Decide on {proposal.by}'s proposal of {proposal.minimum}",
      link: "/{platform}?minimum={proposal.minimum}",
    })
    else => []
  }
}
