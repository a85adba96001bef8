// Who did what to a platform's plan or to the team, newest first.
import avatar { Avatar }
import icons { Icon }
import locale
import ../../share/platforms { Platform }
import ../../src/history { Entry }
import ../../src/team_history
import ./layout { Shell }
import ./platform_layout { PlatformLayout }

view HistoryScreen(
  platform: Platform,
  before: Text? = none,
) at "/{platform}/history" in PlatformLayout {
  live page = await Server.history.page(platform, before)

  <title>"{platform.label} history"</title>
  <hgroup>
    <h2>"History"</h2>
    <p>"Every change to the plan, and who made it. Nothing here can be edited or removed."</p>
  </hgroup>
  if @page.entries.is_empty() { <p class="empty">"Nothing has happened yet."</p> }
  <ol class="list history">
    for entry in @page.entries {
      <EntryRow entry={entry}>
        if entry.counts is some(counts) {
          <small>
            <a href="/{platform}/counts/{counts.number}">"Counts of {locale.date(counts.date)}"</a>
          </small>
        }
      </EntryRow>
    }
  </ol>
  <nav class="row" aria-label="Pages">
    if before is not none { <a href="/{platform}/history">"Newest"</a> }
    if @page.next is some(next) {
      <a class="end" href="/{platform}/history?before={next}">"Older"</a>
    }
  </nav>
}

view TeamHistoryScreen(before: Text? = none) at "/team-history" in Shell {
  live page = await Server.team_history.page(before)

  <title>"Team history"</title>
  <hgroup>
    <h1>"Team history"</h1>
    <p>
      "Every change to who holds a role, and who made it. Nothing here can be edited or removed."
    </p>
  </hgroup>
  if @page.entries.is_empty() { <p class="empty">"No change has been recorded yet."</p> }
  <ol class="list history">
    for entry in @page.entries { <EntryRow entry={entry}/> }
  </ol>
  <nav class="row" aria-label="Pages">
    if before is not none { <a href="/team-history">"Newest"</a> }
    if @page.next is some(next) {
      <a class="end" href="/team-history?before={next}">"Older"</a>
    }
  </nav>
}

view EntryRow(entry: Entry, children: view()) {
  <li>
    if entry.is_by_schedule {
      <span class="by-schedule"><Icon name={icons.calendar_clock}/></span>
    } else {
      <Avatar name={entry.by}/>
    }
    <div>
      <p class="what"><strong>{entry.by}</strong> " {entry.deed}"</p>
      if not entry.remark.is_empty() { <p class="remark muted">{entry.remark}</p> }
      children()
    </div>
    <time class="muted">{locale.date_time(entry.at)}</time>
  </li>
}
