// Scenes run the real main on a simulated network, disk and clock.
import server/scenarios { wait }
import ./samples { saudi_time }
import ./scene_helpers { busy_group }  // so that stet eval has it

// Runs a scene from June 9 at 09:00, the day before the sample trips leave.
pub fn play(scene: fn()) {
  with_server(() => {
    wait_until(9, "09:00")
    scene()
  })
}

// Put any settings that the server needs here, as in "LIMIT=5".
pub fn with_server(scene: fn()) {
  settings: [Str] = [
    "ADMIN_EMAIL=admin@example.com",
    "ADMIN_PASSWORD=a-password",
    "SMTP={scenarios.mail_relay_address("smtp")}",
    "MAIL_FROM=app@example.com",
    "SITE_URL=https://app.example",
  ]

  scenarios.run(main, settings: settings, scene)
}

// `day` is in June, and `clock` is in Saudi time.
pub fn wait_until(day: Int, clock: Str) { wait(saudi_time(day, clock) - Clock.now(), jumps: 2) }
