import io
import system { FakeDisk }
import ./desk { Desk, down, escape, log_failed, write_logs }
import ./samples { Burst, sent, south_is_silent }

with Fs, Disk, FileInfo, FileControl = FakeDisk.new()

test "each route has a row, and the worst is explained" {
  var desk = Desk(south_is_silent())
  screen = desk.screen()
  expect screen.contains("1 route in trouble")
  expect screen.contains("south silent ··········▁· 20 0 18 5 20")
    and screen.contains("north healthy █··········█ 20 20 20 0 0")
  expect screen.contains("Silent for 10m")
}

test "the screen follows the logs, and the selection stays on its route" {
  var desk = Desk(south_is_silent())
  expect desk.press(down).contains("20 of 20 messages confirmed")
  write_logs([Burst { route: "north", age: 2m, count: 30, confirmed: 0 }])
  screen = desk.wait(1s)
  expect screen.contains("2 routes in trouble") and screen.contains("none of 30 messages")
  expect desk.app.selected_row() == 0
}

test "a log that can't be read is pointed out" {
  var desk = Desk([])
  io.remove("receipts")
  expect desk.wait(1s).contains("Verdicts may be wrong. Can't read receipts")
}

test "? explains the screen" {
  var desk = Desk(south_is_silent())
  expect desk.press("?").contains("silent confirmations have stopped")
  expect not desk.press(escape).contains("confirmations have stopped")
}

test "the help says what counts as worse, and fits on the screen" {
  var desk = Desk(south_is_silent())
  screen = desk.press("?")
  expect screen.contains("Share Confirmed divided by Normal")
  expect screen.contains("Worse a silence with none of the acknowledged messages, or degraded")
  expect screen.contains("20 percentage points below the acknowledged one")
    and screen.contains("close")
}

test "the help gives the least normal, and leaves the heading in view" {
  screen = Desk(south_is_silent()).press("?")
  expect screen.contains("--least-normal, or 90% by default")
  expect screen.starts_with("Receipt Watch") and screen.contains("escape close │")
}

test "the help has a page on batches, which comes first on their screen" {
  var desk = Desk(south_is_silent())
  screen = desk.press(each("??", "b?"))
  expect screen.contains("h hand over the open route's") and screen.contains("messages waiting")
  expect screen.starts_with("Receipt Watch") and screen.contains("close")
  expect screen.contains("m hand over just the highlighted") and screen.contains("was rejected")
  expect screen.contains("It asks first, and any key but y cancels")
  expect screen.contains("A compressed live log stops") and screen.contains("older batches.json")
  expect desk.press("?")
    .contains("Batches h, H or m hands resends over, b follows them, r releases one")
}

test "skipped lines are counted, and l says why" {
  io.save("receipts", "oops\n")
  var desk = Desk(south_is_silent())
  expect desk.screen().contains("skipped lines: 1")
  expect desk.press("l").contains("receipts, line 1: ")
}

test "no keys, waits or screen size can break the view" (choices: List<u8>, columns: u8, rows: u8) {
  set_time_limit(120s)
  var desk = Desk([
    Burst { route: "north", age: 1h, count: 50, confirmed: 50 },
    Burst { route: "süd\x1b[2J", age: 5m, count: 12, confirmed: 0 },
  ])
  desk.session.resize((columns % 100, rows % 40))
  for choice in choices.first_items(30) {
    events = desk.session.active_events()
    if choice < 240 { desk.session.send_event(events[choice % events.size]) }
    screen = if choice < 240 { desk.screen() } else { desk.wait(2h * (choice - 240)) }
    expect not screen.contains("\x1b")
  }
}

test "q quits even on a screen with no room at all" {
  var desk = Desk([])
  desk.session.resize((0, 0))
  _ = desk.press("q")
  expect desk.session.has_quit()
}

test "a small screen still shows the names and the messages" {
  var desk = Desk(south_is_silent())
  desk.session.resize((56, 16))
  expect desk.screen().contains("south silent 0 18 20")
  expect desk.press("\r").contains("-19 10m ○○ overdue")
}

test "the details need 76 columns" {
  log_failed([sent("m1")])
  var desk = Desk([])
  (columns, of_routes, of_messages) = each(
    (76, "Status Trend Judged Confirmed Normal Fresh Resend", "To Age Parts Fate Expires in"),
    (75, "Status Confirmed Normal Resend", "Age Parts Fate"),
  )
  desk.session.resize((columns, 24))
  expect desk.screen().contains("│Route {of_routes} │")
  expect desk.press("\r").contains("│Message {of_messages} │")
}
