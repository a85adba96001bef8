// How figures are put into words.
import locale
import time
import ../../share/platforms { Platform }
import ../../share/versions { SystemVersion }

pub fn system_name(platform: Platform, system: SystemVersion) -> Text {
  "{platform.label} {system}"
}

pub fn today() -> time.Date { locale.local_date(Clock.now()) else time.date(Clock.now()) }
