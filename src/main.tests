// Scenes run the real main on a simulated network, disk and clock.
import server/scenarios
import ./account { signed_in }  // so that stet eval has it

// Starts the server and runs a scene.
pub fn play(scene: fn()) { play_on(main, scene) }

// The same, on the data that `earlier_build` has left.
pub fn play_after(earlier_build: concurrent fn() -> u8, scene: fn()) {
  play_on(
    () => if Env.get("UPGRADED") is none { earlier_build() } else { main() },
    () => {
      expect scenarios.becomes_true(1m, () => not scenarios.program_is_running())
      scenarios.start(["UPGRADED=1"])
      scene()
    },
  )
}

// Put any settings that the server needs here, as in "LIMIT=5".
fn play_on(program: concurrent fn() -> u8, scene: fn()) {
  settings: [Str] = [
    "ADMIN_EMAIL=admin@example.com",
    "ADMIN_PASSWORD=a-password",
    "SMTP={scenarios.mail_relay_address("smtp")}",
    "MAIL_FROM=app@example.com",
    "SITE_URL=https://app.example",
  ]

  scenarios.run(program, settings: settings, scene)
}
