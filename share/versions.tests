pub fn app(text: Str) -> AppVersion { AppVersion.read(text) else panic("not a version") }
pub fn os(text: Str) -> SystemVersion { SystemVersion.read(text) else panic("not a version") }

test "versions are compared by number, and not as text" {
  expect app("5.9") < app("5.10") and app("5.10") < app("5.10.1") and app("9.9") < app("10")
  expect os("9") < os("10") and os("15") < os("15.4")
  expect app("5.2") == app(" 5.2.0 ")
}

test "a version is written as people say it" {
  expect "{app("5")} {app("5.2.0")} {app("5.0.1")}" == "5.0 5.2 5.0.1"
  expect "{os("12.0")} {os("15.4")} {os("16.0.2")}" == "12 15.4 16.0.2"
}

test "anything but one to three numbers is refused" {
  text = each("", "5.", ".5", "5..1", "1.2.3.4", "-1", "+5", "5,2", "v5", "5.2b", "100000")
  expect AppVersion.read(text) is none and SystemVersion.read(text) is none
}

test "a version reads back as it was written" (major: Part, minor: Part, patch: Part) {
  (release, system) = (AppVersion { major, minor, patch }, SystemVersion { major, minor, patch })
  expect app("{release}") == release and os("{system}") == system
}
