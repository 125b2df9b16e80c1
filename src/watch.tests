import system { FakeDisk }
import ./desk { Desk, write_logs }
import ./samples { Burst, start }

with Fs, Disk, FileInfo, FileControl = FakeDisk.new()

test "old messages are still forgotten after the clock has been set back" {
  _ = Desk([])
  var desk = Desk.open(start + 1000h)
  write_logs([Burst { route: "north", age: 25h, count: 1, confirmed: 1 }])
  _ = desk.app.refresh(start)
  expect desk.app.watch.feed.ledger.messages.is_empty()
}
