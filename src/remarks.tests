import io
import random
import system { FakeDisk }
import ./desk { Desk, escape, log_failed }
import ./samples { sent }
import ./saved_files { outbox_folder }

with Fs, Disk, FileInfo, FileControl = FakeDisk.new()

test "a remark goes away by itself" {
  var desk = Desk([])
  desk.app.warn("Oh dear.")
  expect desk.screen().contains("Oh dear.")
  desk.look()
  expect not desk.wait(10s).contains("Oh dear.")
}

// These are the remarks that keys make once a route's only message has been handed over.
const remarking_keys: List<(Text, Text)> = [
  ("s", "Saved 0 messages"),
  ("h", "Nothing to hand over."),
  ("m", "Nothing to hand over."),
  ("fmf", "Not handed over: the text of m1"),
  ("br{escape}", "Not released: "),
]

test "a remark is shown for ten seconds, whatever came before it and however long it took" (
  seed: u64,
) {
  set_time_limit(120s)
  log_failed([sent("m1")])
  var rng = random.new(seed), desk = Desk([])
  _ = desk.press("\rh")
  for _ in 0..6 {
    (keys, remark) = remarking_keys[rng.below(remarking_keys.size)]
    expect desk.press(keys).contains(remark)

    // Timers start from when the key was read, so the time that the watch was busy comes next.
    if rng.chance(0.3) { desk.advance(2s) }
    desk.look()
    shown_for = [0s, 5s, 9700ms, 9990ms, 10s][rng.below(5)]
    expect desk.wait(shown_for).contains(remark) == (shown_for < 10s)
  }
}

test "a question doesn't take away the last remark" {
  log_failed([sent("m1")])
  var desk = Desk([])
  _ = desk.press("\rh")
  io.remove_tree(outbox_folder)
  log_failed([sent("m2")])
  _ = desk.wait(1s)
  (keys, question) = each(("m", "Hand over m2"), ("br", "Release batch 1?"))
  screen = desk.press(keys)
  expect screen.contains(question) and screen.contains("Handed over batch 1")
}

test "a question doesn't give the last remark another ten seconds" {
  log_failed([sent("m1")])
  var desk = Desk([])
  _ = desk.press("\rs")
  desk.look()
  _ = desk.wait(9s)
  expect desk.press("m").contains("Saved 1 message")
  desk.look()
  expect not desk.wait(1s).contains("Saved 1 message")
}
