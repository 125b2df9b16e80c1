// Draws keys, news and screen sizes, and checks each batch against what was on the screen.
import random
import system { FakeDisk }
import ./desk { Desk, down, log_failed, log_status }
import ./records { Sending }
import ./samples { sent }
import ./saved_files { take_batches }

with Fs, Disk, FileInfo, FileControl = FakeDisk.new()

// Each is typed all at once, so the screen isn't drawn between its keys.
const bursts: List<Text> = [
  "m",
  "m",
  "m",
  "m",
  "y",
  "y",
  "y",
  "y",
  "my",
  "mm",
  "fm",
  "{down}m",
  "{down}my",
  "ny",
  "\x08y",
  "Y",
  "\x1by",
  "\t",
  "\x1b[200~y\x1b[201~",
]

// Returns how many messages were handed over.
fn draw_session(seed: u64) -> Int {
  var rng = random.new(seed), logged: List<Sending> = [sent("m0")], handed_count = 0
  log_failed(logged)
  var desk = Desk([])
  _ = desk.press("\r")
  for step in 1..=40 {
    if rng.chance(0.15) {
      desk.session.resize((rng.between(0, 80), rng.between(0, 24)))
    }

    if rng.chance(0.1) { log_status([logged[rng.below(logged.size)]], :delivered) }
    if rng.chance(0.3) {
      id = "m{step}" + "界-".repeat([0, 0, 12, 200][rng.below(4)])
      logged.push(Sending { ..sent(id, 1m * rng.between(1, 20)), to: "+4477009001{step}" })
      log_failed(logged.last_items(1))
    }

    if rng.chance(0.3) { _ = desk.wait(1s) }
    desk.look()
    seen = desk.screen().replace("│", "").words().list().join("")  // The question may be wrapped.
    keys = bursts[rng.below(bursts.size)]
    _ = desk.press(keys)
    for line in take_batches() {
      expect keys == "y" and seen.contains("Handover{line.message}to{line.to}?")
      handed_count += 1
    }
  }

  handed_count
}

test "a text is handed over only by y, and only if the question about it was there in full" (
  seed: u64,
) {
  set_time_limit(120s)
  expect draw_session(seed) succeeds
}

test "the drawn sessions do hand texts over" {
  set_time_limit(120s)
  expect List.filled_by(10, seed => draw_session(u64(seed))).sum() >= 10
}
