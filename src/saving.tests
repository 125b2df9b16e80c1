// What s saves, and when it refuses to.
import file_details
import system { FakeDisk }
import tasks
import ./desk { Desk, log_receipts, log_sent, receipt_lines }
import ./records { Receipt, Sending }
import ./samples { Burst, receipt, sending, south_is_silent, start }
import ./saved_files { list_path, saved_list }

with Fs, Disk, FileInfo, FileControl = FakeDisk.new()

fn saved_ids() -> List<Text> { saved_list("south").map(line => line.message) }

test "s saves the messages that are worth resending, whichever are shown" {
  var desk = Desk(south_is_silent())
  expect desk.press(each("\rs", "\rfs"))
    .contains("Saved 20 messages in data/resend-south.jsonl at 09:00:00")
  expect saved_ids() == List.filled_by(20, index => "south-{10m}-{index}")
}

// These confirm the first of south's overdue messages.
fn late_receipts() -> List<Receipt> {
  [1, 2].map(part => Receipt { ..receipt("south-{10m}-0/{part}", :delivered), route: "south" })
}

test "a receipt that the screen hasn't shown yet keeps its message off the list" {
  var desk = Desk(south_is_silent())
  _ = desk.press("\r")
  log_receipts(late_receipts())
  expect desk.press("s").contains("Saved 19 messages") and not saved_ids().has("south-{10m}-0")
}

test "so does one on the log's last line, with no newline after it" {
  var desk = Desk(south_is_silent())
  io.open_to_write("receipts").add(receipt_lines(late_receipts()).trim_suffix("\n"))
  expect desk.press("\rs").contains("Saved 19 messages") and not saved_ids().has("south-{10m}-0")
}

test "so does one that came first, from a carrier whose clock is a day behind" {
  var desk = Desk([])
  early = Receipt { ..receipt("m1/1", :delivered), at: start - 24h, route: "south" }
  log_receipts([early])
  _ = desk.wait(10m)  // This is long enough for old receipts to be tidied away.

  late = Sending { ..sending("m1"), at: desk.now, route: "south" }
  log_sent([late])
  _ = desk.wait(15m)
  expect desk.press("\rs").contains("Saved 0 messages") and saved_ids().is_empty()
}

test "so does an expiry, and the new list replaces the old" {
  var desk = Desk(south_is_silent())
  _ = desk.press("\rs")
  desk.now += 2h
  expect desk.press("s").contains("Saved 0 messages") and saved_ids().is_empty()
}

test "nothing is saved while receipts may be unread" {
  var desk = Desk(south_is_silent())
  _ = desk.press("\r")
  if each(true, false) {
    io.remove("receipts")
  } else {
    io.save("receipts", "\n".repeat(3_000_000))
  }

  expect desk.press("s").contains("Not saved: the logs") and not io.exists(list_path("south"))
}

test "nothing is saved once a pipe or a device has taken a log's place" {
  var desk = Desk(south_is_silent())
  io.remove("receipts")
  if each(true, false) {
    file_details.make_pipe("receipts", 0o600)
  } else {
    file_details.make_symlink("/dev/null", "receipts")
  }

  screen = desk.press("\rs")
  expect screen.contains("Not saved: the logs") and screen.contains("Can't read receipts")
  expect not io.exists(list_path("south"))
}

test "a save that fails says so, and leaves the last list whole" {
  var desk = Desk(south_is_silent())
  _ = desk.press("\rs")
  Fs.free_bytes = 0
  expect desk.press("s").contains("Not saved") and saved_ids().size == 20
}

// This is short, so that many more orders are tried than with two whole programs in scenes.tests.
test "when several watches save a route's list at once, each succeeds and one list is left whole" {
  entry = Resend { message: "m", route: "south", to: "+4477", expires: start, reason: :failed }
  counts = [1, 2, 3]
  simulate(only: [], () => {
    _ = tasks.map(counts, count => {
      _ = save_list("data", "south", List.filled(count, Resend { ..entry, message: "m{count}" }))
    })
  })

  expect counts.any(count => saved_ids() == List.filled(count, "m{count}"))
  expect io.list_names("data") == ["resend-south.jsonl"]
}

test "a route's name can't choose where its list goes" {
  var desk = Desk([Burst { route: "../a b", age: 20m, count: 1, confirmed: 0 }])
  expect desk.press("\rs").contains("Saved 1 message in data/resend-..%2Fa%20b.jsonl")
}
