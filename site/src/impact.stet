// What one minimum would do, and to whom.
import icons { Icon }
import time
import ../../share/platforms { Platform }
import ../../share/versions { SystemVersion }
import ../../share/wording { customers }
import ../../src/plan { Choice, Impact, Plan, Square }
import ./matrix { Matrix }
import ./split_views { Legend, SplitBar, SplitFigures }
import ./spreadsheet

pub view ImpactCard(platform: Platform, plan: Plan, impact: Impact, children: view()) {
  live choice = impact.choice
  live needed = platform.system_name(@choice.needs)

  <section class="card stack impact">
    <h2>
      if plan.minimum?.version == @choice.minimum {
        "At today's minimum, {@choice.minimum}"
      } else {
        "If the minimum were {@choice.minimum}"
      }
    </h2>
    <SplitBar split={@choice.split}/>
    <SplitFigures split={@choice.split}>
      view explanation(group) {
        match group {
          :unaffected => "Already on {@choice.minimum} or later"
          :can_update => "On an older release, with {@needed} or later"
          :stranded => "On an older release, with a phone before {@needed}"
        }
      }
    </SplitFigures>
    if @choice.split.stranded > 0 {
      <p class="stranded-phones">
        <span class="muted">"Stranded:"</span>
        for (system, count) in stranded_by_system(impact.squares) key "{system}" {
          <span class="badge">"{count.with_commas()} on {platform.system_name(system)}"</span>
        }
      </p>
    }
    if already_stranded(plan, @choice) is some(count) and count > 0 {
      <p class="muted">"Today's minimum already strands {count.with_commas()} of them."</p>
    }
    if plan.limit is some(limit) { <Verdict choice={@choice} limit={limit}/> }
    <div class="row actions">children()</div>
  </section>
}

fn stranded_by_system(squares: [Square]) -> List<(SystemVersion, Int)> {
  var counts = Map<SystemVersion, Int>()
  for square in squares {
    if square.group is :stranded { counts.get_or_insert(square.system, 0) += square.customers }
  }

  counts.keys().sorted().map(system => (system, counts.get(system) else 0))
}

// Whoever a lower minimum strands is stranded by a higher one too.
fn already_stranded(plan: Plan, choice: Choice) -> Int? {
  current = try plan.minimum
  if choice.minimum <= current.version { return none }
  plan.choices.first_where(it => it.minimum == current.version)?.split.stranded
}

view Verdict(choice: Choice, limit: Int) {
  if choice.over_limit_by > 0 {
    <p class="alert danger verdict">"Over the limit by {customers(choice.over_limit_by)}."</p>
  } else {
    <p class="alert success verdict">
      "Within the limit, with {(limit - choice.split.stranded).with_commas()} to spare."
    </p>
  }
}

pub view CustomerMap(platform: Platform, counted_on: time.Date, impact: Impact) {
  live by_pair = Map.of(impact.squares, square => ((square.release, square.system), square))

  <section>
    <header>
      <h2>"Where each customer falls at {impact.choice.minimum}"</h2>
      <Legend/>
      <button class="ghost small" on.click={spreadsheet.download(platform, counted_on, impact)}>
        <Icon name={icons.download}/>
        "Download CSV"
      </button>
    </header>
    <Matrix
      platform={platform}
      label="Customers by release and system"
      releases={impact.squares.map(square => square.release)}
      systems={impact.squares.map(square => square.system)}
    >
      view square(release, system) {
        if @by_pair.get((release, system)) is some(found) {
          <span class="square group-{found.group.name}">
            {found.customers.with_commas()}
            <span class="sr-only">" {split_views.label(found.group)}"</span>
          </span>
        }
      }
    </Matrix>
  </section>
}
