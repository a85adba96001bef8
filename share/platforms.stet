import ./versions { SystemVersion }

// Each platform has its own releases, counts, limit and minimum.
pub table Platform | label: Str {
  android          | "Android"
  ios              | "iOS"
}

pub fn Platform.system_name(self, system: SystemVersion) -> Text { "{@label} {system}" }
