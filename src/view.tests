import io
import system { FakeDisk }
import ./desk { Desk, write_logs }
import ./samples { Burst, south_is_silent }

with Fs, Disk, FileInfo, FileControl = FakeDisk.new()

const down = "\x1b[B"

test "each route has a row, and the worst is explained" {
  var desk = Desk(south_is_silent())
  screen = desk.screen()
  expect screen.contains("1 route in trouble")
  expect screen.contains("south silent ··········▁· 20 0 18 5 20")
    and screen.contains("north healthy █··········█ 20 20 20 0 0")
  expect screen.contains("Silent for 10m")
}

test "the screen follows the logs, and the selection stays on its route" {
  var desk = Desk(south_is_silent())
  expect desk.press(down).contains("20 of 20 messages confirmed")
  write_logs([Burst { route: "north", age: 2m, count: 30, confirmed: 0 }])
  screen = desk.wait(1s)
  expect screen.contains("2 routes in trouble") and screen.contains("none of 30 messages")
  expect desk.app.selected_row() == 0
}

test "no route is judged until the logs have been read to their ends" {
  io.save("receipts", " ".repeat(1_500_000) + "\n")
  var desk = Desk(south_is_silent())
  expect desk.screen().contains("Reading the logs") and desk.app.routes.is_empty()
  expect desk.wait(1ms).contains("north healthy")
}

test "a log that can't be read is pointed out" {
  var desk = Desk([])
  io.remove("receipts")
  expect desk.wait(1s).contains("Verdicts may be wrong. Can't read receipts")
}

test "a remark goes away by itself" {
  var desk = Desk([])
  desk.app.warn("Oh dear.")
  expect desk.screen().contains("Oh dear.") and not desk.wait(remark_time).contains("Oh dear.")
}
