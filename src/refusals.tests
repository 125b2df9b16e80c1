// Which actions are refused while a log is missing, or the record of batches is damaged or locked.
import io
import system { FakeDisk }
import ./desk { Desk, escape, log_failed }
import ./samples { numbered }
import ./saved_files { batch_file, batch_path, batches_file }

with Fs, Disk, FileInfo, FileControl = FakeDisk.new()

// Leaves north open, with m1 worth resending, and m2 waiting in a batch that the gateway has taken.
fn with_one_waiting() -> Desk {
  log_failed([numbered(1), numbered(2)])
  var desk = Desk([])
  expect desk.press_and_agree("\rm").contains("Handed over batch 1: m2")
  io.remove(batch_path(1))
  desk
}

test "a missing log stops handovers and saves, but not a release" {
  var desk = with_one_waiting()
  io.remove("receipts")
  (key, refusal) = each(("h", "Not handed over"), ("m", "Not handed over"), ("s", "Not saved"))
  screen = desk.press(key)
  expect screen.contains("{refusal}: the logs haven't been read to their ends.")
  expect not screen.contains("Hand over m1")
  expect desk.press("bry").contains("Released batch 1.")
}

test "a damaged record stops m before it asks, and a release after, and is left alone" {
  var desk = with_one_waiting()
  good = io.read(batches_file)
  io.save(batches_file, "oops")
  screen = desk.press("m")
  expect screen.contains("Not handed over: batches.json is damaged")
  expect not screen.contains("Hand over m1")
  expect desk.press("br").contains("Release batch 1?")
  expect desk.press("y").contains("Not released: batches.json is damaged")
  expect io.read_text(batches_file) == "oops"

  io.save(batches_file, good)
  _ = desk.press(escape)
  expect desk.press_and_agree("m").contains("Handed over batch 2") and batch_file(2) == "m1"
}

// Returns the screen, once it has checked that the keys took just that long.
fn Desk.press_for(edit self, keys: Str, time: Duration) -> Text {
  began = Clock.monotonic()
  screen = @press(keys)
  expect time <= Clock.monotonic() - began < time + 100ms
  screen
}

test "a locked folder stops m and a release after 2 seconds, but not a save" {
  var desk = with_one_waiting()
  _lock = io.lock("data/")
  screen = desk.press_for("m", 2s)
  expect screen.contains("Not handed over: ") and screen.contains("busy")
  expect not screen.contains("Hand over m1")
  expect desk.press_for("s", 0s).contains("Saved 1 message ")
  expect desk.press_for("bry", 2s).contains("Not released: ")
  expect desk.screen().contains("│1 09:00:00 1 0 0 0 0 1 │")
}
