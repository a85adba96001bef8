// What a manager does to a raise, which is an approval for a later day. Each action is a part, and
// not a module, so that its address stays under /_calls/raises.
part raises/calling_off
part raises/putting_off
part raises/scheduling

import calls { Seen }
import time
import server/backend { Tx }
import ../share/platforms { Platform }
import ../share/roles { Role }
import ../share/scheduling { Delay, max_days_ahead }
import ../share/versions { AppVersion }
import ../share/wording { day_name }
import ./access
import ./approvals { Basis }
import ./groups
import ./state { Raise, Reason, State, VersionKey, version_key }
