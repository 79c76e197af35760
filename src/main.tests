// Scenes run the real main on a simulated network, disk and clock. rolls.tests has examples.
import server/scenarios
import ./people { invited }  // so that stet eval has it

// Starts the server and runs a scene.
pub fn play(scene: fn()) { scenarios.run(main, settings: test_settings(), scene) }

// The same, with other limits on each request.
pub fn play_with(limits: http.Config, scene: fn()) {
  scenarios.run(() => {
    serve(limits)
    0
  }, settings: test_settings(), scene)
}

// Put any settings that the server needs here, as in "LIMIT=5".
fn test_settings() -> List<Text> {
  [
    "ADMIN_EMAIL=admin@example.com",
    "ADMIN_PASSWORD=a-password",
    "SMTP={scenarios.mail_relay_address("smtp")}",
    "MAIL_FROM=app@example.com",
    "SITE_URL=https://app.example",
  ]
}
