import calls
import ./versions { SystemVersion, system_limit }

// Each platform has its own releases, counts, limit and minimum.
pub table Platform | label: Str {
  android          | "Android"
  ios              | "iOS"
}

pub fn Platform.system_name(self, system: SystemVersion) -> Text { "{@label} {system}" }

pub fn Platform.check_system(self, system: SystemVersion) {
  if not system.is_plausible() {
    fail calls.invalid("There's no {@system_name(system)}, since {system_limit}.")
  }
}
