// Scenes run the real main on a simulated network, disk and clock.
import server/scenarios
import ./account { joined }  // so that stet eval has it

// Starts the server and runs a scene. `stet eval` only finds this if it has no other parameter.
pub fn play(scene: fn()) { play_in("UTC0", scene) }

pub fn play_in(zone: Str, scene: fn()) {
  scenarios.run(main, settings: test_settings(zone).map(it => it[..]), scene)
}

pub fn test_settings(zone: Str = "UTC0") -> List<Text> {
  [
    "TZ={zone}",
    "ADMIN_EMAIL=admin@example.com",
    "ADMIN_PASSWORD=a-password",
    "SMTP={scenarios.mail_relay_address("smtp")}",
    "MAIL_FROM=app@example.com",
    "SITE_URL=https://app.example",
  ]
}
