import system { FakeDisk }
import ./desk { Desk, down, escape, write_logs }
import ./health { Criteria }
import ./normal { one_message }
import ./samples { Burst, south_is_silent, start }

with Fs, Disk, FileInfo, FileControl = FakeDisk.new()

fn with_south_acknowledged() -> Desk {
  var desk = Desk(south_is_silent())
  expect desk.press("\ra").contains("south: silent, acknowledged at 09:00:00")
  expect desk.press(escape).contains("south silent ✓")
  desk
}

fn south(age: Duration, count: Int, confirmed: Int) -> Burst {
  Burst { route: "south", age, count, confirmed }
}

test "an acknowledgement lasts an hour" {
  var desk = with_south_acknowledged()
  expect desk.wait(59m).contains("1 route in trouble, all acknowledged")
  expect not desk.wait(1m).contains("acknowledged")
}

test "a tick is for its own route, wherever that moves to" {
  var desk = Desk(south_is_silent() + [Burst { route: "north", age: 2m, count: 30, confirmed: 0 }])
  var screen = desk.press("{down}\ra{escape}")
  expect screen.contains("south silent ✓") and not screen.contains("north silent ✓")
  expect screen.contains("2 routes in trouble, 1 acknowledged")

  write_logs([Burst { route: "north", age: 90s, count: 10, confirmed: 10 }])
  screen = desk.wait(1s)
  expect screen.contains("south silent ✓") and screen.contains("north degraded")
  expect not screen.contains("north degraded ✓")
}

test "a silence keeps its tick as more messages go unanswered" {
  var desk = with_south_acknowledged()
  write_logs([south(-28m, 20, 0)])
  expect desk.wait(30m).contains("south silent ✓")
}

test "an acknowledgement ends if the clock goes back to before it" {
  _ = with_south_acknowledged()
  var desk = Desk.open(start - 1s)
  expect desk.screen().contains("south silent") and not desk.screen().contains("✓")
}

test "a route that isn't in trouble can't be acknowledged" {
  var desk = Desk(south_is_silent())
  expect not desk.press("{down}\ra").contains("acknowledge")
}

test "trouble that comes back after a recovery isn't covered" {
  var desk = with_south_acknowledged()
  write_logs([south(-1m, 200, 200)])
  expect desk.wait(3m).contains("south healthy")
  write_logs([south(-2m, 400, 100)])
  expect desk.wait(1m).contains("south degraded") and not desk.screen().contains("✓")
}

test "a degraded route that falls silent isn't covered" {
  var desk = Desk([south(1h, 50, 50), south(5m, 100, 30)])
  expect desk.press("\ra{escape}").contains("south degraded ✓")
  write_logs([south(2m, 20, 0)])
  expect desk.wait(1s).contains("south silent") and not desk.screen().contains("✓")
}

test "an acknowledgement survives a restart" {
  _ = with_south_acknowledged()
  var desk = Desk([])
  expect desk.screen().contains("south silent ✓")
}

test "a new silence isn't covered, even if the recovery before it went unseen" {
  var desk = with_south_acknowledged()
  write_logs([south(-1m, 200, 200), south(-20m, 20, 0)])
  expect desk.wait(30m).contains("south silent") and not desk.screen().contains("✓")
}

// South's silence has 30 messages. In 9 seconds 15 more can be judged, and the `confirmed` ones
// that were sent just before those can be in 4.
fn before_a_second_wave(confirmed: Int) -> Desk {
  var desk = Desk([
    south(2h, 200, 200),
    south(10m, 30, 0),
    south(56s, confirmed, confirmed),
    south(51s, 15, 0),
  ])
  screen = desk.press("\ra{escape}")
  expect screen.contains("south silent ✓") and screen.contains("none of 30 messages")
  desk
}

test "a second silence doesn't keep the first one's tick, though its messages had been sent" {
  var desk = before_a_second_wave(confirmed: 1)
  if each(true, false) {
    expect is_degraded_with_tick(desk.wait(8s))
    _ = desk.wait(1s)
  } else {
    desk = Desk.open(start + 15s)
  }

  screen = desk.screen()
  expect screen.contains("south silent") and screen.contains("none of 15 messages")
  expect not screen.contains("✓") and not screen.contains("acknowledged")
}

test "with no confirmation between them, those messages join the silence, which keeps its tick" {
  var desk = before_a_second_wave(confirmed: 0)
  if each(true, false) { _ = desk.wait(15s) } else { desk = Desk.open(start + 15s) }
  expect desk.screen().contains("south silent ✓") and desk.screen().contains("none of 45 messages")
}

test "a silence keeps its tick until the last of the acknowledged messages has left it" {
  var desk = Desk([south(2h, 50, 50), south(10m, 20, 0), south(9m, 1, 0)])
  _ = desk.press("\ra{escape}")
  write_logs([south(9m + 1us, 1, 1), south(5m, 20, 0)])
  expect desk.wait(1s).contains("south silent ✓") and desk.screen().contains("none of 21 messages")
  write_logs([south(9m, 1, 1)])
  expect desk.wait(1s).contains("none of 20 messages") and not desk.screen().contains("✓")
}

test "an a that's pressed before a new silence is drawn doesn't acknowledge it" {
  var desk = Desk([south(2h, 200, 200), south(5m, 100, 50)])
  expect desk.press("\r").contains("south: degraded")
  write_logs([south(70s, 12, 0)])

  // The key is read either with the refresh, or in the frame after it.
  if each(true, false) { _ = desk.wait(1s) }
  desk.advance(1s)
  screen = desk.press("a")
  expect screen.contains("south: silent") and not screen.contains("acknowledged at")
  expect screen.contains("Not acknowledged: a new silence has just begun.")
  desk.look()
  expect desk.press("a").contains("south: silent, acknowledged")
}

test "one that can't be saved holds for this run, with a warning" {
  var desk = Desk(south_is_silent())
  Fs.free_bytes = 0
  screen = desk.press("\ra")
  expect screen.contains("acknowledged at") and screen.contains("Acknowledgements weren't saved")
}

// Adds to the logs, so that south has `confirmed` where `normal` would be normal. The lost messages
// are the older ones, so it's silent only if nothing is confirmed.
fn grow_logs(desk: Desk, confirmed: Int, normal: Int) {
  before = desk.app.watch.routes[0].health.judged
  added = confirmed - before.confirmed
  offset = 10ms * normal  // This gives the new messages ids of their own.
  write_logs([
    south(10m - offset, normal - before.sent - added, 0),
    south(5m - offset, added, added),
  ])
}

// Returns the screen once the watch has seen that.
fn Desk.go_to(edit self, confirmed: Int, normal: Int) -> Text {
  grow_logs(self, confirmed, normal)
  screen = @wait(1s)
  judged = @app.watch.routes[0].health.judged
  expect judged.confirmed == confirmed and judged.expected == normal * one_message
  screen
}

// South's history is all confirmed, so each message that's judged adds one to what's normal.
fn south_at(confirmed: Int, normal: Int) -> Desk {
  var desk = Desk([south(1h, 50, 50)])
  _ = desk.go_to(confirmed, normal)
  desk
}

fn acknowledged_at(confirmed: Int, normal: Int) -> Desk {
  var desk = south_at(confirmed, normal)
  desk.look()
  expect desk.press("\ra{escape}").contains("1 route in trouble, all acknowledged")
  desk
}

fn is_degraded_without_tick(screen: Str) -> Bool {
  screen.contains("south degraded")
    and screen.contains("1 route in trouble")
    and not screen.contains("✓")
    and not screen.contains("acknowledged")
}

test "a degraded route that gets far worse loses its tick" {
  var desk = acknowledged_at(140, 200)
  expect is_degraded_without_tick(desk.go_to(180, 600))
}

fn is_degraded_with_tick(screen: Str) -> Bool {
  screen.contains("south degraded ✓") and screen.contains("1 route in trouble, all acknowledged")
}

test "the tick goes at a fall of exactly 20 points" {
  var desk = acknowledged_at(140, 200)
  if each(true, false) {
    expect is_degraded_with_tick(desk.go_to(201, 400))
  } else {
    expect is_degraded_without_tick(desk.go_to(200, 400))
  }
}

test "small falls add up, and the tick doesn't come back when the share rises" {
  var desk = acknowledged_at(140, 200)
  expect is_degraded_with_tick(desk.go_to(180, 300))
  expect is_degraded_without_tick(desk.go_to(200, 400))
  expect is_degraded_without_tick(desk.go_to(390, 600))
  desk = Desk.open(desk.now)
  expect is_degraded_without_tick(desk.screen())
}

test "a fall isn't measured from a better share that came later" {
  var desk = acknowledged_at(140, 200)
  expect is_degraded_with_tick(desk.go_to(185, 250))
  expect is_degraded_with_tick(desk.go_to(260, 500))
}

test "acknowledging again starts from the present share, tick or no tick" {
  var desk = acknowledged_at(140, 200)
  _ = desk.go_to(each(200, 201), 400)
  expect is_degraded_with_tick(desk.press("\ra{escape}"))
  expect is_degraded_with_tick(desk.go_to(desk.app.watch.routes[0].health.judged.confirmed, 500))
  expect is_degraded_without_tick(desk.go_to(240, 800))
}

test "a fall while the watch was stopped is measured in the same way" {
  var desk = acknowledged_at(140, 200)
  confirmed = each(200, 201)
  grow_logs(desk, confirmed, 400)
  desk = Desk.open(desk.now + 1m)
  screen = desk.screen()
  expect if confirmed == 201 {
    is_degraded_with_tick(screen)
  } else {
    is_degraded_without_tick(screen)
  }
}

test "acknowledging a silence covers the route being degraded, at any share" {
  var desk = acknowledged_at(0, 200)
  expect desk.screen().contains("south silent ✓")
  expect is_degraded_with_tick(desk.go_to(400, 600))
  expect is_degraded_with_tick(desk.go_to(500, 2000))
}

test "acknowledging a degraded route replaces the acknowledgement of its silence" {
  var desk = acknowledged_at(0, 200)
  _ = desk.go_to(400, 600)
  expect is_degraded_with_tick(desk.press("\ra{escape}"))
  expect is_degraded_without_tick(desk.go_to(420, 900))
}

test "a share is taken before Normal is rounded" {
  // From 70 of 100.5 to 100 of 201 is 19.9 points. With Normal rounded down, it would be 20.2.
  write_logs([south(1h, 100, 75), south(5m, 134, 70)])
  var desk = Desk.open(start, Criteria { least_normal: 0 })
  expect is_degraded_with_tick(desk.press("\ra{escape}"))
  write_logs([south(4m, 134, 30)])
  expect is_degraded_with_tick(desk.wait(1s))

  // To 100 of 201.75 is 20.1 points. With Normal rounded as on the screen, it would be 19.8.
  write_logs([south(6m, 1, 0)])
  expect is_degraded_without_tick(desk.wait(1s))
}

test "a low share that could be chance doesn't end it" {
  var desk = acknowledged_at(140, 200)
  write_logs([south(-15m, 5, 1)])
  expect desk.wait(20m).contains("south unsure") and not desk.screen().contains("✓")
  expect not desk.press("\r").contains("acknowledged")
  _ = desk.press(escape)
  write_logs([south(-20m, 195, 139)])
  expect is_degraded_with_tick(desk.wait(2m))
}

test "a fall is measured exactly on a route with a billion messages" {
  share = Share { confirmed: 700_000_000, expected: 1_000_000_000 * one_message }
  judged = Tally { sent: 1_000_000_000, confirmed: 500_000_000, expected: share.expected }
  expect share.has_worsened_to(judged)
  expect not share.has_worsened_to(Tally { ..judged, confirmed: judged.confirmed + 1 })
}

test "the file has a share for a degraded route, and a period for a silent one" {
  var desk = Desk([south(2h, 200, 200), south(5m, 100, 50)])
  _ = desk.press("\ra")
  expect io.read_text("data/acknowledged.json")
    == `{"by_route":{"south":{"at":"2027-01-08T09:00:00.000Z","was_silent":false,`
      + `"share":{"confirmed":50,"expected":100000}}}}`

  write_logs(List.filled_by(12, index => south(70s + 1s * index, 1, 0)))
  screen = desk.wait(1s)
  expect screen.contains("south: silent") and not screen.contains("acknowledged")
  desk.look()
  _ = desk.press("a")
  expect io.read_text("data/acknowledged.json")
    == `{"by_route":{"south":{"at":"2027-01-08T09:00:01.000Z","was_silent":true,`
      + `"silence":{"first":"2027-01-08T08:58:39.000Z","last":"2027-01-08T08:58:50.000Z"}}}}`
}

test "one that was saved without a share holds for a silence, and ends for a degraded route" {
  was_silent = each(true, false)
  var desk = south_at(if was_silent { 0 } else { 140 }, 200)
  given = "\{\"at\":\"{desk.now - 30s}\",\"was_silent\":{was_silent}}"
  Fs.write_file("data/acknowledged.json", "\{\"by_route\":\{\"south\":{given}}}")
  desk = Desk.open(desk.now)
  screen = desk.screen()
  expect desk.app.remark is none
  expect if was_silent {
    screen.contains("south silent ✓")
  } else {
    is_degraded_without_tick(screen)
  }
}

test "one that an older version saved, without its silence's period, doesn't cover the next" {
  confirmed = each(0, 1)
  _ = before_a_second_wave(confirmed)
  given = "\{\"at\":\"{start}\",\"was_silent\":true,\"share\":null}"
  Fs.write_file("data/acknowledged.json", "\{\"by_route\":\{\"south\":{given}}}")
  screen = Desk.open(start + 15s).screen()
  expect screen.contains("south silent") and screen.contains("✓") == (confirmed == 0)
}

test "one that an older version saved is saved again in the same form" {
  given = "\{\"at\":\"{start}\",\"was_silent\":{each(true, false)}}"
  saved = "\{\"by_route\":\{\"south\":{given}}}"
  Fs.write_file("older/acknowledged.json", saved)
  Acknowledgements.load("older").save("data")
  expect io.read_text("data/acknowledged.json") == saved
}

test "one that ended while the disk was full stays ended after a restart" {
  var desk = acknowledged_at(140, 200)
  grow_logs(desk, 200, 400)
  room = replace(edit Fs.free_bytes, 0)
  screen = desk.wait(1s)
  expect not screen.contains("✓") and screen.contains("Acknowledgements weren't saved")
  desk.look()
  expect not desk.wait(1m).contains("weren't saved")  // The retries are quiet.

  Fs.free_bytes = room
  _ = desk.go_to(390, 600)
  desk = Desk.open(desk.now)
  expect is_degraded_without_tick(desk.screen())
}

test "no action hides the warning that the acknowledgements weren't saved" {
  var desk = acknowledged_at(140, 200)
  (keys, outcome) = each(
    ("s", "Saved 200 messages"),
    ("h", "Handed over batch 1"),
    ("m", "Hand over south"),
    ("fm", "was delivered."),
  )
  _ = desk.press("\r")
  grow_logs(desk, 200, 400)
  Fs.denied = ["data/acknowledged.json"]
  screen = desk.press(keys)
  expect screen.contains("Acknowledgements weren't saved") and screen.contains(outcome)
}

type DeskEvent = acknowledge | worsen | wait_half_an_hour
type Moves = List<(DeskEvent, Bool)> where it.size <= 6

test "whichever saves failed, the file has what the watch has once the disk has room" (
  moves: Moves,
) {
  set_time_limit(120s)
  var desk = Desk([south(1h, 50, 50), south(5m, 60, 36)])
  room = Fs.free_bytes
  for index, (event, is_disk_full) in moves {
    if event == :worsen { write_logs([south(6m + 1s * index, 30, 0)]) }
    if is_disk_full { Fs.free_bytes = 0 }
    _ = match event {
      :acknowledge => desk.press("\ra{escape}")
      :worsen => desk.wait(1s)
      :wait_half_an_hour => desk.wait(30m)
    }

    Fs.free_bytes = room
    _ = desk.wait(1s)
    expect Acknowledgements.load("data") == desk.app.watch.acknowledgements
  }
}
