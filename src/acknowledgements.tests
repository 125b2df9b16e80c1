import system { FakeDisk }
import ./desk { Desk, write_logs }
import ./normal { one_message }
import ./samples { Burst, south_is_silent }

with Fs, Disk, FileInfo, FileControl = FakeDisk.new()

fn with_south_acknowledged() -> Desk {
  var desk = Desk(south_is_silent())
  expect desk.press("\ra").contains("south: silent, acknowledged at 09:00:00")
  expect desk.press("\x1b").contains("south silent ✓")
  desk
}

fn south(age: Duration, count: Int, confirmed: Int) -> Burst {
  Burst { route: "south", age, count, confirmed }
}

test "an acknowledgement lasts an hour" {
  var desk = with_south_acknowledged()
  expect desk.wait(59m).contains("1 route in trouble, all acknowledged")
  expect not desk.wait(1m).contains("acknowledged")
}

test "a route that isn't in trouble can't be acknowledged" {
  var desk = Desk(south_is_silent())
  expect not desk.press("\x1b[B\ra").contains("acknowledge")
}

test "trouble that comes back after a recovery isn't covered" {
  var desk = with_south_acknowledged()
  write_logs([south(-1m, 200, 200)])
  expect desk.wait(3m).contains("south healthy")
  write_logs([south(-2m, 400, 100)])
  expect desk.wait(1m).contains("south degraded") and not desk.screen().contains("✓")
}

test "a degraded route that falls silent isn't covered" {
  var desk = Desk([south(1h, 50, 50), south(5m, 100, 30)])
  expect desk.press("\ra\x1b").contains("south degraded ✓")
  write_logs([south(2m, 20, 0)])
  expect desk.wait(1s).contains("south silent") and not desk.screen().contains("✓")
}

test "an acknowledgement survives a restart" {
  _ = with_south_acknowledged()
  var desk = Desk([])
  expect desk.screen().contains("south silent ✓")
}

test "a new silence isn't covered, even if the recovery before it went unseen" {
  var desk = with_south_acknowledged()
  write_logs([south(-1m, 200, 200), south(-20m, 20, 0)])
  expect desk.wait(30m).contains("south silent") and not desk.screen().contains("✓")
}

test "one that can't be saved holds for this run, with a warning" {
  var desk = Desk(south_is_silent())
  Fs.free_bytes = 0
  screen = desk.press("\ra")
  expect screen.contains("acknowledged at") and screen.contains("Acknowledgements weren't saved")
}

// Adds to the logs, so that south has `confirmed` where `normal` would be normal. The lost messages
// are the older ones, so it's silent only if nothing is confirmed.
fn grow_logs(desk: Desk, confirmed: Int, normal: Int) {
  before = desk.app.routes[0].health.judged
  added = confirmed - before.confirmed
  offset = 10ms * normal  // This gives the new messages ids of their own.
  write_logs([
    south(10m - offset, normal - before.sent - added, 0),
    south(5m - offset, added, added),
  ])
}

// Returns the screen once the watch has seen that.
fn Desk.go_to(edit self, confirmed: Int, normal: Int) -> Text {
  grow_logs(self, confirmed, normal)
  screen = @wait(1s)
  judged = @app.routes[0].health.judged
  expect judged.confirmed == confirmed and judged.expected == normal * one_message
  screen
}

// South's history is all confirmed, so each message that's judged adds one to what's normal.
fn south_at(confirmed: Int, normal: Int) -> Desk {
  var desk = Desk([south(1h, 50, 50)])
  _ = desk.go_to(confirmed, normal)
  desk
}

fn acknowledged_at(confirmed: Int, normal: Int) -> Desk {
  var desk = south_at(confirmed, normal)
  expect desk.press("\ra\x1b").contains("1 route in trouble, all acknowledged")
  desk
}

fn is_degraded_without_tick(screen: Str) -> Bool {
  screen.contains("south degraded")
    and screen.contains("1 route in trouble")
    and not screen.contains("✓")
    and not screen.contains("acknowledged")
}

test "a degraded route that gets far worse loses its tick" {
  var desk = acknowledged_at(140, 200)
  expect is_degraded_without_tick(desk.go_to(180, 600))
}
