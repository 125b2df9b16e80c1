import io
import system { FakeDisk }
import ./desk { Desk, after_handing_over, down, escape, log_failed, log_sent, log_status }
import ./records { Sending }
import ./samples { Burst, sent, start }
import ./saved_files { batch_file, outbox_folder }

with Fs, Disk, FileInfo, FileControl = FakeDisk.new()

test "b shows the batches from the newest, and Esc goes back to where it was pressed" {
  expect Desk([]).press("b").contains("No batches.")
  var desk = after_handing_over([sent("m1")])
  log_failed([sent("m2"), sent("m3")])
  _ = desk.wait(1m)
  expect desk.press("hb").contains("│2 09:01:00 2 0 0 0 0 2 │\n│1 09:00:00 1 0 0 0 0 1 │")
  expect desk.press(down).contains("Made 1m ago, as batch-000001.jsonl")
  expect desk.press(escape).contains("Worth resending")
  expect desk.press("b").contains("as batch-000002.jsonl")
}

test "a batch is shown after a restart, until 24 hours after its last expiry" {
  _ = after_handing_over([sent("m1")])
  io.remove_tree(outbox_folder)
  var desk = Desk.open(start)
  expect desk.press("b").contains("│1 09:00:00 1 0 0 0 0 1 │")
  expect desk.wait(27h + 40m - 1s).contains("│1 09:00:00 1 0 0 1 0 0 │")
  expect desk.wait(1s).contains("No batches.")
}

test "the counts follow the logs, and a resend that fails can be handed over in turn" {
  var desk = after_handing_over(
    ["m1", "m2", "m3", "m5"].map(id => sent(id)) + [Sending { ..sent("m4"), expires: start + 1m }]
  )
  (n2, n3) = (sent("n2", 0s, "south", "m2"), sent("n3", 0s, "south", "m3"))
  log_sent([n2])
  log_status([sent("m1"), n2], :delivered)
  log_failed([n3])
  _ = desk.press(escape)
  _ = desk.press("b")
  expect desk.wait(2m).contains("│1 09:00:00 5 2 1 1 0 1 │")
  expect desk.resend_count("north") == 0 and desk.resend_count("south") == 1

  _ = desk.press(escape)
  _ = desk.open_route("south")
  expect desk.press("h").contains("batch 2") and batch_file(2) == "n3"
}

test "every screen's heading counts the stuck batches" {
  var desk = after_handing_over([sent("m1")])
  _ = desk.press(each("", "b", "?", "f\r", escape))
  expect not desk.wait(10m - 1s).contains("stuck")
  expect desk.wait(1s).starts_with("Receipt Watch 1 batch stuck 09:10:00 UTC")
}

test "the title makes way when the heading is full" {
  var desk = Desk(["a", "b"].map(route => Burst { route, age: 90m, count: 50, confirmed: 0 }))
  for route in ["a", "b"] {
    _ = desk.open_route(route)
    _ = desk.press("ah{escape}")
  }

  expect desk.wait(10m)
    .starts_with("2 routes in trouble, all acknowledged 2 batches stuck 09:10:00 UTC")
  expect desk.press("b").contains("│1 09:00:00 50 0 0 0 0 50 stuck")
}

test "an open route has room for all of its keys" {
  var desk = Desk([Burst { route: "north", age: 90m, count: 50, confirmed: 0 }])
  screen = desk.press("\r")
  for key in [
    "parts", "acknowledge", "save list", "h hand over", "m hand over one", "f filter",
    "escape back", "b batches", "? help", "q quit",
  ] {
    expect screen.contains(key)
  }
}
