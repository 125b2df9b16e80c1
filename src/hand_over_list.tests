// What an operator sees and the gateway gets when resends are handed over.
import io
import system { FakeDisk }
import tasks
import ./desk { Desk, escape, log_failed, log_sent, log_status, write_logs }
import ./records { Sending }
import ./samples { Burst, compressed_starts, sent, start }
import ./saved_files { batch_file, batch_path, batches_file, list_path, outbox_folder }

with Fs, Disk, FileInfo, FileControl = FakeDisk.new()

fn outbox_size() -> Int {
  Fs.files.count((path, _) => path.starts_with("data/outbox/"))
}

test "h hands the list over once, by expiry and then by id, and s hands nothing over" {
  log_failed([("m1", 3h), ("m2", 1h), ("m10", 1h)].map(((id, left)) => {
    Sending { ..sent(id), expires: start + left }
  }))

  var desk = Desk([])
  expect desk.press("\rs").contains("Saved 3 messages")
  expect desk.resend_count("north") == 3 and outbox_size() == 0
  saved = io.read_text(list_path("north"))

  screen = desk.press("h")
  expect screen.contains("Handed over batch 1: 3 messages") and screen.contains("resending: 0")
  expect batch_file(1) == "m10 m2 m1" and desk.resend_count("north") == 0
  first = io.read_text(batch_path(1))
  expect first.lines() == saved.lines().reversed()
  expect desk.press("s").contains("Saved 0 messages")
  expect desk.press("f").contains("m1 +4477 20m × failed, in batch 1 3h")
  expect desk.press("h").contains("Nothing to hand over") and outbox_size() == 1

  log_failed([sent("m4")])
  expect desk.press("h").contains("Handed over batch 2: 1 message") and batch_file(2) == "m4"
  expect io.read_text(batch_path(1)) == first
}

test "a batch and its number outlast a restart and its file" {
  log_failed([sent("m1")])
  var desk = Desk([])
  _ = desk.press("\rh")
  io.remove_tree(outbox_folder)
  desk = Desk.open(start)
  expect desk.resend_count("north") == 0

  io.make_folders(outbox_folder)
  io.save(batch_path(2), "theirs")
  log_failed([sent("m2")])
  expect desk.press("\rh").contains("Handed over batch 3") and batch_file(3) == "m2"
  expect io.read_text(batch_path(2)) == "theirs"
}

test "a text is still waiting after a restart, even if its lines have been rotated away" {
  log_failed([sent("m2", replaces: "m1"), sent("m3", replaces: "m2")])
  var desk = Desk([])
  _ = desk.press("\rh")
  for name in ["sent", "receipts"] { io.remove("./{name}") }

  log_failed([sent("m4", 0s, replaces: each("m1", "m2"))])
  expect Desk.open(start).press("\rh").contains("Nothing to hand over") and batch_file(1) == "m3"
}

test "H makes one batch from the troubled routes, and leaves their health and ticks alone" {
  log_failed([sent("m1", route: "east")])
  for route in ["north", "south"] {
    log_sent(List.filled_by(50, index => sent("{route}{index}", 2h, route)))
  }

  var desk = Desk([])
  _ = desk.press("\ra{escape}")
  screen = desk.press("H")
  expect screen.contains("Handed over batch 1: 100 messages")
  expect io.read_text(batch_path(1)).count(`"unconfirmed"`) == 100
  expect screen.contains("north silent ✓") and screen.contains("south silent ·")
  expect ["north", "south", "east"].map(name => desk.resend_count(name)) == [0, 0, 1]
}

test "H goes by the routes that are in trouble once it has read the logs" {
  var desk = Desk([Burst { route: "north", age: 1h, count: 50, confirmed: 50 }])
  expect desk.press("H").contains("Nothing to hand over")
  expect not Fs.files.any((path, _) => path.starts_with("data/"))

  write_logs([Burst { route: "north", age: 5m, count: 100, confirmed: 30 }])
  screen = desk.press("H")
  expect screen.contains("north degraded") and screen.contains("batch 1: 70 messages")
}

test "a receipt that the screen hasn't shown counts, and nothing goes while one may be unread" {
  log_failed([sent("m1"), sent("m2")])
  var desk = Desk([])
  expect desk.press("\r").contains("Worth resending: 2")
  log_status([sent("m1")], :delivered)
  _ = desk.press("h")
  expect batch_file(1) == "m2"

  log_sent([sent("m3")])
  key = each("h", "H")
  if key == "H" { _ = desk.press(escape) }
  if each(true, false) {
    io.remove("receipts")
  } else {
    io.save("receipts", "\n".repeat(3_000_000))
  }

  expect desk.press(key).contains("Not handed over: the logs") and outbox_size() == 1
}

test "nothing goes while a live log is compressed, but another skipped line doesn't stop it" {
  log_sent([sent("m1")])
  var desk = Desk([])
  io.save("receipts", compressed_starts[0])
  _ = desk.wait(1s)
  var screen = desk.press("\rh")
  expect screen.contains("Not handed over: the logs") and outbox_size() == 0
  expect screen.contains("Can't read receipts: it's compressed")

  io.save("receipts", "oops\n")
  _ = desk.wait(1s)
  screen = desk.press("h")
  expect screen.contains("Handed over batch 1") and screen.contains("skipped lines: 1")
}

test "a full disk gives a warning, and costs no number" {
  log_failed([sent("m1")])
  var desk = Desk([])
  Fs.free_bytes = 0
  expect desk.press("\rh").contains("Not handed over: ") and outbox_size() == 0
  Fs.free_bytes = 1_000_000
  expect desk.press("h").contains("Handed over batch 1: 1 message")
}

test "whichever write fails, the screen says whether the batch is waiting" {
  log_failed([sent("m1"), sent("m2")])
  var desk = Desk([])
  Fs.failing_changes = [each(0..30)]
  screen = desk.press("\rh")
  if screen.contains("Not handed over: ") {
    expect outbox_size() == 0 and desk.resend_count("north") == 2
  } else {
    expect screen.contains("Batch 1 is waiting, but may have no file: ")
      or (screen.contains("Handed over batch 1") and batch_file(1) == "m1 m2")
    expect desk.resend_count("north") == 0
  }

  expect Desk.open(start).resend_count("north") == desk.resend_count("north")
}

test "when several watches hand over at once, each text goes in just one batch" {
  log_failed([sent("m1"), sent("m2", route: "south")])
  simulate(only: [], () => {
    _ = tasks.map(["north", "north", "south"], route => {
      var desk = Desk.open(start)
      desk.app.hand_over(:route(route), start)
    })
  })

  // One may have given up waiting for its turn.
  var desk = Desk.open(start)
  for route in ["north", "south"] { desk.app.hand_over(:route(route), start) }
  expect outbox_size() == 2 and [batch_file(1), batch_file(2)].sorted() == ["m1", "m2"]
  expect desk.app.watch.batch_reports.map(batch => batch.waiting) == [1, 1]
}

test "a watch won't hand over what another has, or while the record is locked or damaged" {
  log_failed([sent("m1")])
  var desk = Desk([])
  expect Desk([]).press("\rh").contains("Handed over batch 1")
  expect desk.press("\rh").contains("Nothing to hand over") and desk.resend_count("north") == 0

  log_failed([sent("m2")])
  lock = io.lock("data/")
  expect desk.press("h").contains("Not handed over: ")
  _ = take lock
  io.save(batches_file, "oops")
  expect desk.press("h").contains("Not handed over: batches.json is damaged")

  // With no record on the disk, it goes by the one that it has.
  io.remove(batches_file)
  expect desk.press("h").contains("Handed over batch 2") and batch_file(2) == "m2"
}
