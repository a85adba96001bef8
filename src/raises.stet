// What a manager does to a raise, which is an approval for a later day. Each action is a part, and
// not a module, so that its address stays under /_calls/raises. due_raises.stet has what happens
// on its day.
part raises/calling_off
part raises/putting_off
part raises/scheduling

import calls { Seen }
import time
import server/backend { Tx }
import ../share/platforms { Platform }
import ../share/roles { Role }
import ../share/scheduling { Delay, max_days_ahead }
import ../share/versions { AppVersion }
import ../share/wording { day_name }
import ./access
import ./approvals { Basis }
import ./groups
import ./state { Raise, Reason, State, VersionKey, version_key }

// Of two raises that wait, the higher has to have the later day. Scheduling and putting off each
// check this order, and word their own refusal.
fn are_out_of_order(low: Raise, high: Raise) -> Bool {
  low.approval.minimum < high.approval.minimum and high.day <= low.day
}
