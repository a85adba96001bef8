// A platform's sets of counts, and the figures in one of them.
import icons { Icon }
import locale
import extra/data_table
import widgets/dialog
import ../../share/platforms { Platform }
import ../../share/wording { customers }
import ../../src/account
import ../../src/counts { Summary }
import ./matrix { Matrix }
import ./platform_layout { PlatformLayout }
import ./tables { Pager, drawn_column }

view CountsScreen(platform: Platform) at "/{platform}/counts" in PlatformLayout {
  live me = await Server.account.me()
  live summaries = await Server.counts.list(platform)
  live columns = [
    data_table.column("date", "Counted on"),
    data_table.column("total", "Customers", numeric: true),
    data_table.column("by", "Entered by"),
    data_table.column("at", "Entered"),
    drawn_column("standing", "Status"),
  ]
  live table = data_table.table(@summaries, summary => "{summary.number}", @columns)

  <title>"{platform.label} counts"</title>
  <header>
    <hgroup>
      <h2>"Counts"</h2>
      <p>"Customers by release and phone system. The plan uses the set with the latest date."</p>
    </hgroup>
    if @me.may.has(:enter_counts) {
      <a class="button primary" href="/{platform}/counts/new">
        <Icon name={icons.plus}/>"Enter counts"
      </a>
    }
  </header>
  <data_table.Table
    table={@table}
    label="Counts"
    empty="No {platform.label} customers have been counted yet."
  >
    view cell(summary, field) {
      match field {
        "date" => <a class="row-link" href="/{platform}/counts/{summary.number}">
          {locale.date(summary.date)}
        </a>
        "total" => <span class="total">{summary.total.with_commas()}</span>
        "by" => "{summary.by}"
        "at" => <span class="muted">{locale.date_time(summary.at)}</span>
        else => <StatusBadge summary={summary}/>
      }
    }
  </data_table.Table>
  <Pager table={@table}/>
}

view StatusBadge(summary: Summary) {
  match summary.status {
    :standing if summary.is_in_use => <span class="badge primary">"In use"</span>
    :standing => <span class="badge">"Earlier"</span>
    :replaced => <span class="badge warning">"Replaced"</span>
    :withdrawn => <span class="badge warning">"Withdrawn"</span>
  }
}

view FiguresScreen(
  platform: Platform,
  number: Int,
) at "/{platform}/counts/{number}" in PlatformLayout {
  live me = await Server.account.me()
  live figures = await Server.counts.one(platform, number)
  live summary = @figures.summary
  live by_pair = Map.of(@figures.lines, line => ((line.release, line.system), line.customers))

  <title>"{platform.label} counts of {locale.date(@summary.date)}"</title>
  <header>
    <hgroup>
      <h2>"Counts of {locale.date(@summary.date)} " <StatusBadge summary={@summary}/></h2>
      <p>
        "{customers(@summary.total)}, entered by {@summary.by} on {locale.moment_date(@summary.at)}"
      </p>
    </hgroup>
    if @me.may.has(:enter_counts) and @summary.status is :standing {
      <button class="ghost" on.click={await withdraw(platform, @summary)}>"Withdraw"</button>
      <a class="button" href="/{platform}/counts/{number}/correct">"Correct"</a>
    }
  </header>
  <Matrix
    platform={platform}
    label="Customers"
    releases={@figures.lines.map(line => line.release)}
    systems={@figures.lines.map(line => line.system)}
  >
    view square(release, system) {
      <span class="square">{@by_pair.get((release, system))?.with_commas() else "–"}</span>
    }
  </Matrix>
}

fn withdraw(platform: Platform, summary: Summary) {
  is_sure = await dialog.confirm(
    "Withdraw the counts of {locale.date(summary.date)}?",
    detail: "They stay on record, but the plan won't use them. This can't be undone.",
    accept: "Withdraw counts",
    is_destructive: true,
  )

  if is_sure { await Server.counts.withdraw(platform, summary.number) }
}
