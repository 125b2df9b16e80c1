import system { FakeDisk }
import ./desk { Desk, down, end, escape, log_failed, log_sent, log_status, up, write_logs }
import ./records { Sending }
import ./samples { Burst, numbered, sending, sent, south_is_silent }

with Fs, Disk, FileInfo, FileControl = FakeDisk.new()

test "a route opens on the messages that are worth resending" {
  var desk = Desk(south_is_silent())
  screen = desk.press("\r")
  expect screen.contains("south: silent") and screen.contains("Worth resending: 20")
  expect screen.contains("-19 +4477 10m ○○ overdue 1h 50m")
  expect desk.press(escape).contains("Routes, last 15m")
}

test "f shows all of its messages, from the fresh to the expired" {
  var desk = Desk(south_is_silent())
  screen = desk.press("\rf")
  expect screen.contains("All messages: 75") and screen.contains("10s ○○ fresh")
  expect desk.press(down.repeat(25)).contains("3h ○○ expired -")
  expect desk.press(end).contains("3h ●● delivered -")
}

test "a message is waiting until it's overdue, and says so once it has been resent" {
  // With nothing learned, it's judged after a minute and overdue after a window.
  var desk = Desk([Burst { route: "north", age: 5m, count: 1, confirmed: 0 }])
  expect desk.press("\rf").contains("5m ○○ waiting")
  expect desk.wait(10m).contains("15m ○○ overdue 1h")

  again = Sending { ..sending("again"), route: "south", replaces: "north-{5m}-0" }
  log_sent([again])
  expect desk.wait(1s).contains("○○ overdue, resent")
  expect desk.press("f").contains("Worth resending: 0")
}

test "Enter shows what became of each part" {
  var desk = Desk(south_is_silent())
  screen = desk.press("{down}\r\rf\r")
  expect screen.contains("● 2 sent at 08:55:00 as north-")
  expect screen.contains("-19/2, delivered at 08:55:05")
  expect not desk.press(escape).contains("sent at") and desk.app.browser is not none
}

test "the selection stays on its message as others arrive" {
  var desk = Desk(south_is_silent())
  _ = desk.press("\r{down}")
  write_logs([Burst { route: "south", age: 3m, count: 4, confirmed: 0 }])
  expect desk.wait(1s).contains("Worth resending: 24") and desk.app.browser?.row == 5
}

test "a message's parts are put away when it leaves the list" {
  var desk = Desk(south_is_silent())
  expect desk.press("\r\r").contains("no receipt")
  screen = desk.wait(2h)
  expect screen.contains("Worth resending: 0") and not screen.contains("no receipt")
}

test "an open route shows the ages at which confirmations are missing" {
  var desk = Desk(south_is_silent())
  screen = desk.press("\r")
  expect screen.contains("fresh 5 0 5 too young to judge")
    and screen.contains("9m to 12m 20 0 18 ░")
}

test "a route is closed when all of its messages have been forgotten" {
  var desk = Desk(south_is_silent())
  _ = desk.press(each("\r", "\rf\r"))
  expect desk.wait(25h).contains("No messages yet.")
    and desk.app.watch.feed.ledger.messages.is_empty()
}

test "each part has its own mark and story" {
  parts = [1, 2, 3, 4].map(part => Sending { ..sent("m1"), id: "p{part}", part, parts: 5 })
  log_sent(parts)
  log_status([parts[0]], :delivered)
  log_status([parts[1]], :pending)
  log_status([parts[3]], :failed)
  var desk = Desk([])
  screen = desk.press("\r")
  expect screen.contains("Worth resending: 1") and screen.contains("m1 +4477 20m ●◐○×? failed 3h")

  stories = desk.press("\r")
  expect stories.contains("◐ 2 sent at 08:40:00 as p2, pending at 08:40:04")
  expect stories.contains("○ 3 sent at 08:40:00 as p3, no receipt")
  expect stories.contains("? 5 isn't in the sending log")
}

test "the top row passes to each new message, except while its parts are open" {
  log_failed([numbered(1), numbered(2)])
  var desk = Desk([])
  expect desk.press("\r\r").contains("m2 to +447700900102: failed")
  log_failed([numbered(3)])
  expect desk.wait(1s).contains("m2 to +447700900102: failed")
  _ = desk.press(escape)
  expect desk.press("m").contains("Hand over m2 ")

  _ = desk.press("n{up}")
  log_failed([numbered(4)])
  _ = desk.wait(1s)
  expect desk.press("m").contains("Hand over m4 ")
}
