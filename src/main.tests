// Scenes run the real main on a simulated network, disk and clock.
import server/scenarios
import ./account { joined }  // so that stet eval has it
import ./courses { LoadedDice }

// Starts the server and runs a scene.
pub fn play(scene: fn()) { scenarios.run(main, settings: scene_settings(), scene) }

// The same, with these files in the server's data folder.
pub fn play_on(saved: [(Str, [u8])], scene: fn()) {
  paths = saved.map(((name, _)) => Text("data/{name}"))
  files = List.filled_by(saved.size, at => (paths[at][..], saved[at].1))
  scenarios.run(main, settings: scene_settings(), files: files, scene)
}

// The same, for a scene that chooses its courses. Its test needs `with Rolls = QueuedRolls {}`.
pub fn play_with_loaded_dice(scene: fn()) {
  scenarios.run(main_with_loaded_dice, settings: scene_settings(), scene)
}

fn main_with_loaded_dice() -> u8 {
  with Random = LoadedDice {} { main() }
}

// Every scene has an admin, and a mail relay whose mail it can read.
fn scene_settings() -> List<Text> {
  [
    "ADMIN_EMAIL=admin@example.com",
    "ADMIN_PASSWORD=a-password",
    "SMTP={scenarios.mail_relay_address("smtp")}",
    "MAIL_FROM=app@example.com",
    "SITE_URL=https://app.example",
  ]
}
