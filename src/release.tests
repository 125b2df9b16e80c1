// When a batch can be released, and what becomes of its messages.
import io
import system { FakeDisk }
import ./desk {
  Desk, after_handing_over, down, escape, log_failed, log_sent, log_status, page_down,
}
import ./samples { sent, start }
import ./saved_files { batch_file, batch_path, outbox_folder }

with Fs, Disk, FileInfo, FileControl = FakeDisk.new()

test "a stuck batch can be released once its file has gone, and its messages handed over again" {
  var desk = after_handing_over([sent("m1"), sent("m2")])
  n1 = sent("n1", 0s, replaces: "m1")
  log_sent([n1])
  log_status([n1], :delivered)
  _ = desk.press("b")
  expect not desk.wait(10m - 1s).contains("stuck")
  expect desk.wait(1s).contains("1 batch stuck")
  expect desk.press("ry").contains("Not released: batch-000001.jsonl is still in the outbox.")

  io.remove(batch_path(1))
  expect desk.press("r").contains("Release batch 1?")
  expect desk.press(escape).contains("│1 09:00:00 2 1 0 0 0 1 stuck")
  screen = desk.press("ry")
  expect screen.contains("Released batch 1.") and screen.contains("│1 09:00:00 2 1 0 0 1 0 │")
  expect not screen.contains("stuck") and desk.resend_count("north") == 1

  desk = Desk.open(desk.now)
  expect not desk.screen().contains("stuck") and desk.resend_count("north") == 1
  expect desk.press("\rhf").contains("m2 30m × failed, in batch 2") and batch_file(2) == "m2"
  expect desk.press("b").contains("│1 09:00:00 2 1 0 0 1 0 │")
}

test "a newer attempt isn't listed until the batch with the older one is released" {
  log_failed([sent("m2", each(30m, 20m), "north", "m1"), sent("m3", 20m, "south", "m1")])
  var desk = Desk([])
  expect desk.resend_count("north") == 0 and desk.resend_count("south") == 1
  _ = desk.open_route("south")
  _ = desk.press("hb")
  expect batch_file(1) == "m3"

  log_failed([sent("m4", 0s, "north", "m1")])
  _ = desk.wait(1s)
  expect desk.resend_count("north") == 0 and desk.resend_count("south") == 0

  io.remove(batch_path(1))
  _ = desk.press("ry{escape}")
  _ = desk.press(escape)
  _ = desk.open_route("north")
  expect desk.app.browser?.ids == ["m4"] and desk.resend_count("south") == 0
}

fn asking_to_release() -> Desk {
  var desk = after_handing_over([sent("m1")])
  io.remove(batch_path(1))
  expect desk.press("br").contains("Release batch 1?")
  desk
}

test "only y confirms a release" {
  var desk = asking_to_release()
  expect not desk.press(each("n", "Y", "\r", " ", "r", "q", "\t", down, page_down))
    .contains("Release batch")
  expect desk.press("y").contains("│1 09:00:00 1 0 0 0 0 1 │")
}

test "a y that's typed ahead does confirm a release, even just after m has asked" {
  var desk = after_handing_over([sent("m1")])
  io.remove(batch_path(1))
  log_failed([sent("m2")])
  expect desk.wait(1s).contains("Worth resending: 1")
  expect desk.press("mnbry").contains("Released batch 1.")
}

test "a key with Ctrl cancels a release too" {
  var desk = asking_to_release()
  desk.session.send_event(:key(:char(Char(u8(each(97..=122)))), :ctrl))
  expect not desk.screen().contains("Release batch")
  expect not desk.app.watch.batches.all[0].is_released
}

test "a release is refused if nothing is waiting, even if that began while the watch was asking" {
  var desk = asking_to_release()
  log_sent([sent("n1", 0s, replaces: "m1")])
  for key in ["y", "r"] {
    expect desk.press(key).contains("Not released: nothing is waiting")
  }

  expect not desk.app.watch.batches.all[0].is_released
}

test "a batch stays waiting if its file comes back, or the release can't be checked or saved" {
  var desk = asking_to_release()
  match each(0..3) {
    0 => io.save(batch_path(1), "")
    1 => Fs.denied = [batch_path(1).display()]
    else => Fs.free_bytes = 0
  }

  expect desk.press("y").contains("Not released: ") and desk.resend_count("north") == 0
  expect Desk.open(start).resend_count("north") == 0
}

test "r releases only the chosen batch" {
  var desk = after_handing_over([sent("m1")])
  log_failed([sent("m2")])
  _ = desk.press("hb")
  io.remove_tree(outbox_folder)
  expect desk.press("{down}ry").contains("│2 09:00:00 1 0 0 0 0 1 │\n│1 09:00:00 1 0 0 0 1 0 │")
}
