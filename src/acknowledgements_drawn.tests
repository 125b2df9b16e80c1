// Draws hours at the desk, and compares the tick on the screen with what the operator accepted.
import random
import system { FakeDisk }
import ./desk { Desk, escape, log_sent, log_status, write_logs }
import ./health { Health, Tally }
import ./records { Sending }
import ./samples { Burst, sent, start }

with Fs, Disk, FileInfo, FileControl = FakeDisk.new()

// What was on the screen when the operator last pressed a.
data Accepted { at: Moment, health: Health, has_confirmed_since: Bool = false }

// The points are counted in whole numbers, over a common denominator.
fn has_fallen_20_points(from: Tally, to: Tally) -> Bool {
  before = 100_000 * from.confirmed * to.expected
  after = 100_000 * to.confirmed * from.expected
  after <= before - 20 * from.expected * to.expected
}

fn Accepted.is_over(self, health: Health, now: Moment) -> Bool {
  if now >= @at + 1h { return true }
  match (@health.verdict, health.verdict) {
    (_, :healthy) | (:degraded, :silent) => true
    (:silent, :silent) => @has_confirmed_since
    (:degraded, :degraded) => has_fallen_20_points(@health.judged, health.judged)
    else => false
  }
}

fn Desk.health(self) -> Health { @app.watch.routes[0].health }

// The steps come from a seed, since it takes a long run of them for a share to drift.
test "a route has its tick for just as long as its trouble is no worse than was accepted" (
  seed: u64,
) {
  set_time_limit(120s)
  var rng = random.new(seed), accepted: Accepted? = none
  var desk = Desk([
    Burst { route: "south", age: 1h, count: 50, confirmed: rng.between(45, 50) },
    Burst { route: "south", age: 5m, count: 40, confirmed: rng.between(0, 20) },
  ])

  for _ in 0..16 {
    if desk.health().verdict.is_trouble() and rng.chance(if accepted is none { 0.7 } else { 0.1 }) {
      desk.look()
      _ = desk.press("\ra{escape}")
      accepted = Accepted { at: desk.now, health: desk.health() }
    }

    confirmed = if rng.chance(0.1) { 0 } else { rng.between(1, 24) }
    write_logs([Burst { route: "south", age: start - desk.now - 1s, count: 30, confirmed }])
    if confirmed > 0 and edit accepted is some(given) { given.has_confirmed_since = true }

    pause = if rng.chance(0.1) { 1m * rng.between(10, 60) } else { 1m * rng.between(2, 9) }
    if rng.chance(0.25) { desk = Desk.open(desk.now + pause) } else { _ = desk.wait(pause) }
    if accepted is some(given) and given.is_over(desk.health(), desk.now) { accepted = none }

    has_tick = accepted is not none and desk.health().verdict.is_trouble()
    screen = desk.screen()
    expect screen.contains("✓") == has_tick and screen.contains("all acknowledged") == has_tick
  }
}

// South's messages since its history, which are judged from a minute old.
type Traffic { all: List<Sending> = [], confirmed: List<Sending> = [] }

// Some are logged late, with dates among those of earlier ones, and some share a microsecond.
fn Traffic.send(edit self, edit rng: random.Rng, now: Moment) {
  age = start - now + [0s, 55s, 1m, 5m][rng.below(4)]
  for _ in 0..rng.between(5, 14) {
    @all.push(sent("m{@all.size}", age + 1us * rng.below(3), "south"))
    log_sent(@all.last_items(1))
  }
}

fn Traffic.confirm_one(edit self, edit rng: random.Rng) {
  @confirmed.push(@all[rng.below(@all.size)])
  log_status(@confirmed.last_items(1), :delivered)
}

fn Traffic.silence(self, now: Moment) -> List<Sending> {
  @all.filter(record => {
    now - record.at >= 1m and @confirmed.all(other => now - other.at < 1m or other.at < record.at)
  })
}

fn overlap(a: [Sending], b: [Sending]) -> Bool { a.any(record => b.has(record)) }

test "a silence has a tick for just as long as it has a message that was in the acknowledged one" (
  seed: u64,
) {
  set_time_limit(120s)
  var rng = random.new(seed)
  var traffic = Traffic {}
  var accepted = List<Sending>()
  var seen = List<Sending>()
  var desk = Desk([Burst { route: "south", age: 2h, count: 50, confirmed: 50 }])
  for _ in 0..14 {
    traffic.send(edit rng, desk.now)
    if rng.chance(0.4) { traffic.confirm_one(edit rng) }
    pause = [1s, 5s, 30s][rng.below(3)]
    is_restart = rng.chance(0.25)
    if is_restart { desk = Desk.open(desk.now + pause) } else { _ = desk.wait(pause) }

    is_silent = desk.health().verdict == :silent
    silence: List<Sending> = if is_silent { traffic.silence(desk.now) } else { [] }
    if desk.health().verdict == :healthy or (is_silent and not overlap(silence, accepted)) {
      accepted = []
    }

    if is_silent and rng.chance(if accepted.is_empty() { 0.8 } else { 0.1 }) {
      // The operator may have pressed it during the refresh, for the silence before.
      has_looked = is_restart or rng.chance(0.7)
      if has_looked { desk.look() }
      _ = desk.press("\ra{escape}")
      if has_looked or overlap(silence, seen) { accepted = copy silence }
    }

    expect desk.screen().contains("south silent ✓") == (is_silent and not accepted.is_empty())
    desk.look()
    seen = silence
  }
}
