// Scenes run the real main on a simulated network, disk and clock.
import server/scenarios
import ./account { signed_in }  // so that stet eval has it

// These add the first lead, and send mail to where a scene can read it.
pub fn lab_settings() -> List<Text> {
  [
    "ADMIN_EMAIL=lead@example.com",
    "ADMIN_PASSWORD=a-password",
    "SMTP={scenarios.mail_relay_address("smtp")}",
    "MAIL_FROM=app@example.com",
    "SITE_URL=https://app.example",
  ]
}

// Starts the server and runs a scene.
pub fn play(scene: fn()) { scenarios.run(main, settings: lab_settings(), scene) }
