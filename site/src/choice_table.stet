// Every listed release as a possible minimum. Picking one shows it in detail.
import extra/data_table
import ../../share/versions { AppVersion }
import ../../src/plan { Choice, Plan }
import ./split_views { SplitBar }
import ./tables { Pager, drawn_column }

// A longer table scrolls, so that the rest of the plan isn't far below.
const rows_shown_whole = 20

pub view ChoiceTable(plan: Plan, chosen: AppVersion, on.choose: AppVersion) {
  live columns = [
    drawn_column("release", "Minimum"),
    drawn_column("bar", "Customers"),
    drawn_column("updating", "Can update", numeric: true),
    drawn_column("stranded", "Stranded", numeric: true),
  ]
  live is_long = plan.choices.size > rows_shown_whole
  var query = tables.long_pages
  live table = data_table.table(
    plan.choices,
    choice => "{choice.minimum}",
    @columns,
    @query,
    on.query: @query = value,
  )

  <section class="choices">
    <h2>"Possible minimums"</h2>
    if @is_long {
      <p class="muted">
        "There are {plan.choices.size.with_commas()}. Scroll the table for the older ones."
      </p>
    }
    <data_table.Table table={@table} label="Possible minimums" cards={false} class.long={@is_long}>
      view cell(choice, field) {
        match field {
          "release" => <ChoiceName
            plan={plan}
            choice={choice}
            is_chosen={choice.minimum == chosen}
            on.choose={on.choose(choice.minimum)}
          />
          "bar" => <SplitBar split={choice.split}/>
          "updating" => <span class="updating">{choice.split.can_update.with_commas()}</span>
          else => <span class="stranded" class.over-limit={choice.over_limit_by > 0}>
            {choice.split.stranded.with_commas()}
          </span>
        }
      }
    </data_table.Table>
    <Pager table={@table}/>
  </section>
}

view ChoiceName(plan: Plan, choice: Choice, is_chosen: Bool, on.choose) {
  <div class="choice-name">
    // A link would scroll the page back to its top.
    <button
      class="plain row-link"
      on.click={on.choose()}
      aria-label="Try {choice.minimum}"
      aria-current={if is_chosen { "true" }}
    >
      "{choice.minimum}"
    </button>
    if choice.minimum == plan.minimum?.version { <span class="badge primary">"Today"</span> }
    if plan.proposals.any(it => it.minimum == choice.minimum) {
      <span class="badge">"Proposed"</span>
    }
    if plan.raises.first_where(it => it.minimum == choice.minimum) is some(raise) {
      if raise.why_held is none {
        <span class="badge">"Waiting"</span>
      } else {
        <span class="badge warning">"Held"</span>
      }
    }
    if choice.over_limit_by > 0 { <span class="badge danger">"Over limit"</span> }
    if choice.minimum == plan.highest { <span class="badge success">"Highest"</span> }
  </div>
}
