// Scenes run the real main on a simulated network, disk and clock.
import server/scenarios

// Starts the server and runs a scene, at 10:00 on March 1, 2027, in a zone an hour ahead of UTC.
pub fn play(scene: fn()) {
  settings: [Str] = [
    "ADMIN_EMAIL=admin@example.com",
    "ADMIN_PASSWORD=a-password",
    "SMTP={scenarios.mail_relay_address("smtp")}",
    "MAIL_FROM=app@example.com",
    "TZ=CET-1",
    "SITE_URL=https://app.example",
  ]

  scenarios.run(main, settings: settings, scene)
}
