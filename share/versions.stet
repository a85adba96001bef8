// An app's version and a phone system's are separate types, so that one can't be compared with the
// other by mistake.

pub type Part = Int where 0 <= it <= 99_999

pub data AppVersion { major: Part, minor: Part = 0, patch: Part = 0 }
pub data SystemVersion { major: Part, minor: Part = 0, patch: Part = 0 }

AppVersion is Ordered
SystemVersion is Ordered

// A larger number is a slip, such as a count in the wrong column. The type allows one, since
// earlier builds saved them.
pub fn SystemVersion.is_plausible(self) -> Bool { @major <= 99 }

pub const system_limit = "a phone system's first number is at most 99"

pub AppVersion is Shown, FromText {
  misfit = "must be a release's number, such as 5.2 or 5.2.1"

  fn text(self) -> Text {
    if @patch == 0 { "{@major}.{@minor}" } else { "{@major}.{@minor}.{@patch}" }
  }

  fn read(text: Str) -> AppVersion? {
    (major, minor, patch) = try read_parts(text)
    AppVersion { major, minor, patch }
  }
}

pub SystemVersion is Shown, FromText {
  misfit = "must be a system's number, such as 12 or 15.4"

  // People say "Android 12", and not "Android 12.0".
  fn text(self) -> Text {
    if @patch != 0 { return "{@major}.{@minor}.{@patch}" }
    if @minor == 0 { "{@major}" } else { "{@major}.{@minor}" }
  }

  fn read(text: Str) -> SystemVersion? {
    (major, minor, patch) = try read_parts(text)
    SystemVersion { major, minor, patch }
  }
}

// Reads one to three numbers with dots between them. Those that are left out are 0.
fn read_parts(text: Str) -> (Part, Part, Part)? {
  (major, after_major) = text.trim().cut('.')
  (minor, patch) = (after_major else "0").cut('.')
  (try read_part(major), try read_part(minor), try read_part(patch else "0"))
}

fn read_part(digits: Str) -> Part? { Part.of(try digits.parse_digits(10)) }
