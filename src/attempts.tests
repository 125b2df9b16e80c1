// What an operator sees and saves when a text has been sent more than once.
import system { FakeDisk }
import ./desk { Desk, down, end, escape, log_sent, log_status }
import ./records { Sending }
import ./samples { sent, start }
import ./saved_files { saved_list }

with Fs, Disk, FileInfo, FileControl = FakeDisk.new()

// Saves north's list, checks that the screen agrees with it, and returns it as "m1 failed".
fn Desk.listed(edit self) -> List<Text> {
  _ = @wait(1s)
  _ = @open_route("north")
  screen = @press("s")
  list = saved_list("north")
  expect screen.contains("Worth resending: {list.size} ") and screen.contains("Saved {list.size} ")
  expect @app.selected_route()?.resend_count == list.size
  _ = @press(escape)
  list.map(entry => "{entry.message} {entry.reason}").sorted()
}

test "a message that replaces itself is listed, and those that replace each other aren't" {
  var desk = Desk([])
  records = [
    sent("m9", 5m, replaces: "m9"),
    sent("m7", 5m, replaces: "m8"),
    sent("m8", 5m, replaces: "m7"),
  ]
  log_sent(records)
  log_status(records, :failed)
  expect desk.listed() == ["m9 failed"]
}

test "a message has been resent even if its resend was logged over a day before it" {
  log_sent([sent("m2", 25h, replaces: "m1")])
  var desk = Desk([])
  m1 = sent("m1", 20m)
  log_sent([m1])
  log_status([m1], :failed)
  expect desk.listed() == []
}

test "a resend leaves the list once its original turns out to be delivered" {
  (m1, m2) = (sent("m1", 40m, "south"), sent("m2", 20m, replaces: "m1"))
  log_sent([m1, m2])
  log_status([m2], :failed)
  var desk = Desk([])
  expect desk.listed() == ["m2 failed"]

  log_status([m1], :delivered)
  if each(false, true) { desk = Desk.open(desk.now) }
  expect desk.listed() == []
}

test "a delivery covers every attempt that's linked to it, even through one that isn't logged" {
  m1 = sent("m1", 20m)
  (m2, m3, m4) = (
    sent("m2", 20m, replaces: "m1"),
    sent("m3", 20m, replaces: "m2"),
    sent("m4", 20m, replaces: "m1"),
  )
  records: List<Sending> = [m1, m2, m3, m4]
  log_sent(each(records, records.reversed(), copy records[1..]))
  log_status([m1, m2, m3], :failed)
  var desk = Desk([])
  expect desk.listed() == ["m4 unconfirmed"]

  log_status([m4], :delivered)
  if each(false, true) { desk = Desk.open(desk.now) }
  expect desk.listed() == []
}

test "of two resends of one message only the newer is listed, and a tie goes to the greater id" {
  (age, expected) = each((20m - 1ms, "m10 failed"), (20m, "m9 failed"), (30m, "m9 failed"))
  records: List<Sending> = [sent("m9", 20m, replaces: "m1"), sent("m10", age, replaces: "m1")]
  log_sent(each(records, records.reversed()))
  log_status(records, :failed)
  var desk = Desk([])
  expect desk.listed() == [expected]
}

test "an older resend isn't listed in place of a newer one that's fresh, rejected or expired" {
  (m2, m3) = (sent("m2", 20m, replaces: "m1"), sent("m3", 10s, replaces: "m1"))
  log_sent([m2, m3])
  log_status([m2], :failed)
  log_status([m3], each(:pending, :rejected, :expired))
  var desk = Desk([])
  expect desk.listed() == []
}

test "a newer resend no longer counts once it's forgotten" {
  log_sent([
    Sending { ..sent("m2", 23h, replaces: "m1"), expires: start + 9h },
    sent("m3", 22h, replaces: "m1"),
  ])
  var desk = Desk([])
  expect desk.listed() == []
  _ = desk.wait(3h)
  expect desk.listed() == ["m2 unconfirmed"]
}

fn halves(whole: Sending) -> List<Sending> {
  [1, 2].map(part => Sending { ..whole, id: "{whole.message}/{part}", part, parts: 2 })
}

test "parts of different attempts never add up to a delivery" {
  (m1, m2) = (halves(sent("m1", 20m)), halves(sent("m2", 20m, replaces: "m1")))
  log_sent(m1 + m2)
  log_status([m1[0], m2[1]], :delivered)
  log_status([m1[1], m2[0]], :failed)
  var desk = Desk([])
  expect desk.listed() == ["m2 failed"]
}

test "a delivery counts after its message is forgotten, even if the resend comes only then" {
  (m1, m2) = (sent("m1", 30h), sent("m2", 20m, replaces: "m1"))
  log_sent([m1])
  log_status([m1], :delivered)
  log_status([m2], :failed)
  is_resent_first = each(true, false)
  if is_resent_first { log_sent([m2]) }
  var desk = Desk([])
  expect not desk.app.watch.feed.ledger.messages.has("m1")

  if not is_resent_first { log_sent([m2]) }
  expect desk.listed() == []
  _ = desk.wait(1h)
  expect desk.listed() == []
}

test "a delivery counts even if its last lines come after its message is forgotten" {
  (m1, m2) = (halves(sent("m1", 30h)), sent("m2", 20m, replaces: "m1"))
  logged_first = each(1, 2)
  log_sent(m1[..logged_first] + [m2])
  log_status([m1[0]], :delivered)
  log_status([m2], :failed)
  var desk = Desk([])
  expect not desk.app.watch.feed.ledger.messages.has("m1")

  log_sent(m1[logged_first..])
  expect desk.listed() == ["m2 failed"]
  log_status([m1[1]], :delivered)
  expect desk.listed() == []
}

test "an undelivered attempt keeps its fate, and names the one that was delivered" {
  (m1, m2) = (sent("m1", 40m, "south"), sent("m2", 10m, replaces: "m1"))
  log_sent([m1, m2])
  log_status([m1], :delivered)
  log_status([m2], :failed)
  var desk = Desk([])
  expect desk.screen().contains("north learning ············ 1 0 ? 0 0")
  _ = desk.open_route("north")
  expect desk.press("f").contains("m2 10m × failed, delivered as m1 ")
  screen = desk.press("\r")
  expect screen.contains("m2 to +4477: failed") and screen.contains("Its text was delivered as m1.")
}

test "the details make way for the id of a delivered attempt only when they have to" {
  other = "0f8fad5b-d9cb-469f-a165-70867728950e"
  (m1, m2) = (sent("m1", 40m), sent(other, 20m, replaces: "m1"))
  log_sent([m1, m2])
  log_status([m2], :delivered)
  var desk = Desk([])
  _ = desk.open_route("north")
  screen = desk.press("f")
  expect screen.contains("m1 40m ○ overdue, resent, delivered as 0f8fad5b-d9cb-4…")
  expect screen.contains("20m ● delivered │")
  expect desk.press("{down}\r").contains("Its text was delivered as {other}.")

  desk.session.resize((130, 24))
  expect desk.press("\r").contains("m1 +4477 40m ○ overdue, resent, delivered as {other} 3h 20m")
}

test "a delivered attempt is named far down a long list" {
  others = List.filled_by(100, index => sent("other{index}", 5m))
  (m1, m2) = (sent("m1", 40m), sent("m2", 20m, "south", "m1"))
  log_sent(others + [m1, m2])
  log_status([m2], :delivered)
  var desk = Desk([])
  _ = desk.open_route("north")
  expect desk.press("f").contains("Expires in")
  expect desk.press(end).contains("m1 40m ○ overdue, resent, delivered as m2")
}
