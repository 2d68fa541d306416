// Scenes run the real main on a simulated network, disk and clock.
import server/scenarios
import ./account { joined, signed_in }  // so that stet eval has them
import ./archive { Archive }            // so that stet eval has it

// Starts the server and runs a scene. Give this no other parameter, or `stet eval` won't use it.
pub fn play(scene: fn()) { play_with_data([], scene) }

// The same, with these files in its data folder. Put any settings that the server needs here, as in
// "LIMIT=5".
pub fn play_with_data(folder: [(Str, [u8])], scene: fn()) {
  settings: [Str] = [
    "ADMIN_EMAIL=admin@example.com",
    "ADMIN_PASSWORD=a-password",
    "SMTP={scenarios.mail_relay_address("smtp")}",
    "MAIL_FROM=app@example.com",
    "SITE_URL=https://app.example",
  ]

  files = folder.map(((name, bytes)) => (Text("data/{name}"), bytes))
  scenarios.run(
    main,
    settings: settings,
    files: files.map(((path, bytes)) => (path[..], bytes)),
    scene,
  )
}
