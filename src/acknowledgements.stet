// Which troubles an operator has said that they know about.
import io
import json { Json }
import ./health as judging { Health, Period, Tally }
import ./normal { one_message }

part acknowledgements/file

// Trouble that lasts this long asks for attention again.
pub const lifetime = 1h

// A degraded route is worse once its share has fallen by this many percentage points.
const worse_by_points = 20

// Confirmed divided by Normal, which is kept as a fraction so that no rounding can decide a tick.
// As in a Tally, `expected` is in thousandths.
data Share { confirmed: Int, expected: Int } where confirmed >= 0 and expected > 0

fn Share.has_worsened_to(self, judged: Tally) -> Bool {
  fall = i128(@confirmed) * judged.expected - i128(judged.confirmed) * @expected
  100 * one_message * fall >= worse_by_points * i128(@expected) * judged.expected
}

// The trouble that the operator accepted. Older versions didn't save its share or its period.
type Accepted = degraded(Share) | silent(Period) | degraded_without_share | silent_without_period

data Acknowledgement { at: Moment, accepted: Accepted }

// An acknowledgement is for one spell of trouble, at its worst when it was given.
fn Acknowledgement.still_holds(self, health: Health, now: Moment) -> Bool {
  if now < @at or now - @at >= lifetime or health.verdict == :healthy { return false }
  match @accepted {
    :degraded(_) if health.verdict == :silent => false
    :degraded(share) => health.verdict != :degraded or not share.has_worsened_to(health.judged)
    :silent(period) => period.overlaps(health.silent_period(now) else return true)
    :degraded_without_share => false  // Nobody knows what was accepted.
    :silent_without_period => health.verdict != :silent or had_silence_begun(health, now - @at)
  }
}

// Says that the silence's first message was already old enough to judge, this long ago.
fn had_silence_begun(health: Health, ago: Duration) -> Bool {
  health.silence is some(silence) and silence.age - ago >= health.judging_age
}

pub type Acknowledgements { by_route: Map<Text, Acknowledgement> = Map() }

pub fn Acknowledgements.time_of(self, route: Str) -> Moment? { @by_route.get(route)?.at }

pub fn Acknowledgements.add(edit self, route: Str, health: Health, now: Moment) {
  proved require health.verdict is :silent | :degraded

  // It starts afresh from the given health, and leaves the other routes alone.
  claim @by_route.get(route) is some(given)
    and given.at == now
    and if health.verdict == :silent {
      health.silence is some(silence)
        and given.accepted is :silent(period)
        and period.first == now - silence.age
        and period.last == now - silence.newest_age
    } else {
      given.accepted is :degraded(share)
        and share.confirmed == health.judged.confirmed
        and share.expected == health.judged.expected
    }

  claim every other: Text {
    other == route or @by_route.get(other) == (old @by_route).get(other)
  }

  claim @covers(route, health, now)

  accepted: Accepted = if health.silent_period(now) is some(period) {
    :silent(period)
  } else {
    :degraded(Share { confirmed: health.judged.confirmed, expected: health.judged.expected })
  }

  @by_route[route] = Acknowledgement { at: now, accepted }
}

// Says that the present share is over the accepted one less a fifth, with the fractions cleared.
spec fn is_within_20_points(accepted: Share, judged: Tally) -> Bool {
  5000 * judged.confirmed * accepted.expected
    > (5000 * accepted.confirmed - accepted.expected) * judged.expected
}

// Says that a silence was accepted, and that this one is neither wholly after it nor wholly before.
spec fn is_same_silence(given: Acknowledgement, health: Health, now: Moment) -> Bool {
  silence = health.silence else return false
  match given.accepted {
    :silent(period) =>
      not (now - silence.age > period.last or now - silence.newest_age < period.first)
    :silent_without_period => silence.age - (now - given.at) >= health.judging_age
    :degraded(_) | :degraded_without_share => false
  }
}

spec fn is_no_worse(given: Acknowledgement, health: Health, now: Moment) -> Bool {
  match health.verdict {
    :healthy => false  // This is a recovery.
    :silent => is_same_silence(given, health, now)
    :degraded if given.accepted is :degraded(share) => is_within_20_points(share, health.judged)
    else => given.accepted is not :degraded_without_share
  }
}

pub spec fn Acknowledgements.has(self, route: Str) -> Bool { @by_route.has(route) }

// Says that the route was acknowledged within the hour, and hasn't recovered or got worse.
pub spec fn Acknowledgements.covers(self, route: Str, health: Health, now: Moment) -> Bool {
  @by_route.get(route) is some(given)
    and 0s <= now - given.at < 1h
    and is_no_worse(given, health, now)
}

// Says that none has been added or changed.
pub spec fn Acknowledgements.are_among(self, earlier: Acknowledgements) -> Bool {
  every route, kept in @by_route { earlier.by_route.get(route) == kept }
}

// Drops those that no longer hold, and returns whether there were any.
pub fn Acknowledgements.review(edit self, healths: Map<Text, Health>, now: Moment) -> Bool {
  // Each that's left is for a route that's still there, and covers it.
  claim every route, _ in @by_route {
    healths.get(route) is some(health) and @covers(route, health, now)
  }

  // None comes back or is changed, so small falls can't move the share that was accepted.
  claim every route, kept in @by_route { (old @by_route).get(route) == kept }

  // Trouble that's no worse stays acknowledged for its hour.
  claim every route, given in old @by_route {
    if 0s <= now - given.at < 1h
        and healths.get(route) is some(health)
        and is_no_worse(given, health, now) {
      @by_route.has(route)
    }
  }

  // The result says whether there's anything to save.
  claim result or self == old self

  before = @by_route.size
  @by_route.retain(
    (route, given) => healths.get(route) is some(health) and given.still_holds(health, now)
  )
  @by_route.size < before
}
