// Which verdict an operator sees while the logs are unread, or a route has little to go by.
import io
import system { FakeDisk }
import ./desk { Desk, escape, write_logs }
import ./samples { Burst, south_is_silent }

with Fs, Disk, FileInfo, FileControl = FakeDisk.new()

test "no route is judged until the logs have been read to their ends" {
  io.save("receipts", " ".repeat(1_500_000) + "\n")
  var desk = Desk(south_is_silent())
  expect desk.screen().contains("Reading the logs") and desk.app.watch.routes.is_empty()
  expect desk.wait(1ms).contains("north healthy")
}

fn north(age: Duration, count: Int, confirmed: Int) -> Burst {
  Burst { route: "north", age, count, confirmed }
}

test "a route with few messages is fresh, learning, idle or unsure, and the screen says why" {
  (verdict, bursts, finding): (Str, List<Burst>, Str) = each(
    ("fresh", [north(10s, 5, 0)], "All of its recent messages are too young to judge."),
    (
      "learning",
      [north(5m, 5, 5)],
      "5 of 5 messages confirmed in the last 15m. It's not yet known what's normal.",
    ),
    ("idle", [north(2h, 5, 5)], "No messages in the last 15m."),
    (
      "unsure",
      [north(2h, 200, 200), north(5m + 1s, 4, 0), north(5m, 1, 1)],
      "1 of 5 messages confirmed in the last 15m, where 5 would be normal. That could be chance.",
    ),
  )
  var desk = Desk(bursts)
  desk.session.resize((100, 24))
  screen = desk.screen()
  expect screen.contains("north {verdict} ") and screen.contains(finding)
  expect screen.contains("Learning takes 50 messages over 15m old. │") == (verdict != "unsure")
}

fn lone(age: Duration, count: Int, confirmed: Int) -> Burst {
  Burst { route: "lone", age, count, confirmed }
}

test "the only route stays silent once its last confirmation is over a day old" {
  var desk = Desk(List.filled_by(30 * 60, index => {
    lone(1m * index, 1, if index >= 25 * 60 { 1 } else { 0 })
  }))

  screen = desk.screen()
  expect screen.contains("lone silent ············ 15 0 ? 1 105")
  expect screen.contains("1 route in trouble")
  expect screen.contains("Silent for 23h 59m: none of 1,439 messages confirmed.")
  expect desk.press("\ra{escape}").contains("lone silent ✓")

  desk = Desk.open(desk.now + 59m)
  expect desk.screen().contains("lone silent ✓")
  expect not desk.wait(1m).contains("✓")
}

test "a route with no normal is silent once 50 unanswered messages are over an hour old" {
  var desk = Desk([lone(2h, 49, 0), lone(10m, 100, 0)])
  expect desk.screen().contains("lone learning")
  write_logs([lone(2h + 1s, 1, 0)])
  expect desk.wait(1s).contains("lone silent")
  write_logs([lone(9m, 1, 1)])
  expect desk.wait(1s).contains("lone learning")
}
