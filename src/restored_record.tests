// What a running watch does when an older batches.json is put back.
import io
import system { FakeDisk }
import ./desk { Desk, after_handing_over, escape, log_failed }
import ./samples { sent, start }
import ./saved_files { batch_file, batches_file, outbox_folder }

with Fs, Disk, FileInfo, FileControl = FakeDisk.new()

test "a running watch keeps its batches when an older record is put back, and saves them again" {
  log_failed([sent("m3"), sent("m2", 19m), sent("m1", 18m)])
  var desk = Desk([])
  expect desk.press_and_agree("\rm").contains("Handed over batch 1: m1")
  older = io.read(batches_file)
  expect desk.press_and_agree("m").contains("Handed over batch 2: m2")
  io.remove_tree(outbox_folder)
  io.save(batches_file, older)

  expect desk.press("h").contains("Handed over batch 3: 1 message") and batch_file(3) == "m3"
  rows = [3, 2, 1].map(number => "│{number} 09:00:00 1 0 0 0 0 1 │").join("\n")
  expect desk.press("b").contains(rows) and Desk.open(start).press("b").contains(rows)
}

test "it keeps its releases too, and a release saves the whole record again" {
  var desk = after_handing_over([sent("m1")])
  io.remove_tree(outbox_folder)
  expect desk.press("br").contains("Release batch 1?")
  older = io.read(batches_file)
  expect desk.press("y{escape}").contains("Released batch 1.")
  expect desk.press("hb").contains("Handed over batch 2")
  io.remove_tree(outbox_folder)
  io.save(batches_file, older)

  expect desk.press("ry").contains("Released batch 2.")
  rows = "│2 09:00:00 1 0 0 0 1 0 │\n│1 09:00:00 1 0 0 0 1 0 │"
  expect desk.screen().contains(rows) and Desk.open(start).press("b").contains(rows)
}
