// The question before counts are saved, about whatever is unlike the counts in use.
import widgets/dialog
import ../../share/platforms { Platform }
import ../../share/wording { customers }
import ../../src/counts { CountsInUse }
import ../../src/state { Line }

// Returns false only if the analyst is asked, and chooses to keep editing.
pub fn are_intended(platform: Platform, lines: List<Line>, in_use: CountsInUse?) -> Bool {
  if lines.is_empty() { return true }  // The server refuses counts of nobody.
  counts = in_use else return true
  (about_systems, about_total) =
    (doubt_systems(platform, lines, counts), doubt_total(lines, counts))
  (title, detail): (Text, Text) = match (about_systems, about_total) {
    (none, none) => return true
    (none, some(total)) => ("Are these all of the customers?", total)
    (some(systems), none) => ("Are these the right phone systems?", systems)
    (some(systems), some(total)) => ("Are these the right phone systems?", "{systems} {total}")
  }

  await dialog.confirm(title, detail: detail, accept: "Save anyway", decline: "Keep editing")
}

// Counts by Android's API level, or without the oldest phones, make every minimum look safer.
fn doubt_systems(platform: Platform, lines: [Line], in_use: CountsInUse) -> Text? {
  (oldest, oldest_in_use) = (try lines.map(line => line.system).min(), try in_use.oldest_system)
  if oldest <= oldest_in_use { return none }
  "Your oldest phone system with customers is {platform.system_name(oldest)}, and the counts in use go back to {platform.system_name(oldest_in_use)}."
}

// So do counts that are only half entered.
fn doubt_total(lines: [Line], in_use: CountsInUse) -> Text? {
  total = lines.sum(line => Int(line.customers))
  if not differs_by_over_a_fifth(total, in_use.total) { return none }
  "You've entered {customers(total)}, and the counts in use have {in_use.total.with_commas()}."
}

fn differs_by_over_a_fifth(total: Int, total_in_use: Int) -> Bool {
  (total - total_in_use).abs() * 5 > total_in_use
}
