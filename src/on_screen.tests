// What people do on the page, where that takes several steps. A test spells them out only if
// something happens in between.
import test_tabs { BrowserTab, css }
import server/scenarios { wait }
import ./state { Line }

// ## On the plan

// `minimum` is the one that the plan is showing.
pub fn approve_on(tab: BrowserTab, minimum: Str) {
  tab.click("Approve this minimum")
  tab.click("Approve {minimum}")
}

pub fn lower_on(tab: BrowserTab, minimum: Str) {
  tab.click("Lower the minimum to this")
  tab.click("Approve {minimum}")
}

// Returns the question that she's asked.
pub fn ask_to_schedule(tab: BrowserTab, minimum: Str, date: Str, verb: Str = "Schedule") -> Text {
  tab.click("Try {minimum}")
  tab.type("Takes effect on", date)
  tab.click("{verb} this raise")
  tab.texts(css("dialog[open]")).join(" ")
}

pub fn schedule_on(tab: BrowserTab, minimum: Str, date: Str, verb: Str = "Schedule") {
  _ = ask_to_schedule(tab, minimum, date, verb: verb)
  tab.click("{verb} {minimum}")
  wait(1s)
}

pub fn call_off_on(tab: BrowserTab, minimum: Str) {
  tab.click("Call off {minimum}")
  tab.type("Why are you calling it off?", "Too soon")
  tab.click("Call off raise")
  wait(1s)
}

pub fn ask_to_put_off(tab: BrowserTab, days: Str) {
  tab.type("Days to put off by", days)
  tab.click("Put off all")
}

pub fn put_off_on(tab: BrowserTab, days: Int) {
  ask_to_put_off(tab, "{days}")
  tab.click("Put off by {days.with_noun("day", "days")}")
  wait(1s)
}

// ## In the form for counts

pub fn fill_grid(tab: BrowserTab, rows: Str) {
  tab.click("Paste from a spreadsheet")
  tab.paste("Rows", rows)
  tab.click("Fill the grid")
}

pub fn rows_of(lines: [Line]) -> Text {
  lines.map(it => "{it.release}\t{it.system}\t{it.customers}").join("\n")
}
