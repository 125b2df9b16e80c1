// Which troubles an operator has said that they know about.
import io
import json { Json }
import ./health as judging { Health, Period, Tally }
import ./normal { one_message }

// Trouble that lasts this long asks for attention again.
pub const lifetime = 1h

// A degraded route is worse once its share has fallen by this many percentage points.
const worse_by_points = 20

// Confirmed divided by Normal, which is kept as a fraction so that no rounding can decide a tick.
// As in a Tally, `expected` is in thousandths.
data Share { confirmed: Int, expected: Int } where confirmed >= 0 and expected > 0

fn Share.has_worsened_to(self, judged: Tally) -> Bool {
  fall = i128(@confirmed) * judged.expected - i128(judged.confirmed) * @expected
  100 * one_message * fall >= worse_by_points * i128(@expected) * judged.expected
}

// `share` is that of a degraded route, and `silence` that of a silent one. Older versions didn't
// save them.
data Acknowledgement { at: Moment, was_silent: Bool, share: Share?, silence: Period? }

fn Acknowledgement.is_for_silence(self, health: Health, now: Moment) -> Bool {
  present = health.silent_period(now) else return false
  if @silence is some(accepted) { return accepted.overlaps(present) }

  // With no period to go by, its first message has to have been old enough to be in that silence.
  health.silence is some(silence) and silence.age - (now - @at) >= health.judging_age
}

// An acknowledgement is for one spell of trouble, at its worst when it was given.
fn Acknowledgement.still_holds(self, health: Health, now: Moment) -> Bool {
  if now < @at or now - @at >= lifetime { return false }
  if not @was_silent and @share is none { return false }  // Nobody knows what was accepted.
  match health.verdict {
    :healthy => false
    :silent => @was_silent and @is_for_silence(health, now)
    :degraded => @was_silent or (@share is some(share) and not share.has_worsened_to(health.judged))
    :unsure | :learning | :fresh | :idle => true
  }
}

pub type Acknowledgements { by_route: Map<Text, Acknowledgement> = Map() }

Acknowledgements is Json { is_saved = true }

pub fn Acknowledgements.time_of(self, route: Str) -> Moment? { @by_route.get(route)?.at }

pub fn Acknowledgements.add(edit self, route: Str, health: Health, now: Moment) {
  // It starts afresh from the given health, and leaves the other routes alone.
  claim @by_route.get(route) is some(given)
    and given.at == now
    and given.was_silent == (health.verdict == :silent)
    and (if health.verdict == :silent {
      health.silence is some(silence)
        and given.silence is some(accepted)
        and accepted.first == now - silence.age
        and accepted.last == now - silence.newest_age
    })
    and if health.verdict == :degraded {
      given.share is some(share)
        and share.confirmed == health.judged.confirmed
        and share.expected == health.judged.expected
    }

  claim every other: Text {
    other == route or @by_route.get(other) == (old @by_route).get(other)
  }

  claim if health.verdict is :silent | :degraded { @covers(route, health, now) }

  share = if health.verdict == :degraded {
    Share { confirmed: health.judged.confirmed, expected: health.judged.expected }
  } else {
    none
  }

  (was_silent, silence) = (health.verdict == :silent, health.silent_period(now))
  @by_route[route] = Acknowledgement { at: now, was_silent, share, silence }
}

// Says that the present share is over the accepted one less a fifth, with the fractions cleared.
spec fn is_within_20_points(accepted: Share, judged: Tally) -> Bool {
  5000 * judged.confirmed * accepted.expected
    > (5000 * accepted.confirmed - accepted.expected) * judged.expected
}

// Says that the silence is neither wholly after the one that was accepted, nor wholly before it.
spec fn is_same_silence(given: Acknowledgement, health: Health, now: Moment) -> Bool {
  silence = health.silence else return false
  accepted = given.silence else return silence.age - (now - given.at) >= health.judging_age
  not (now - silence.age > accepted.last or now - silence.newest_age < accepted.first)
}

spec fn is_no_worse(given: Acknowledgement, health: Health, now: Moment) -> Bool {
  match health.verdict {
    :healthy => false  // This is a recovery.
    :silent => given.was_silent and is_same_silence(given, health, now)
    _ if given.was_silent => true
    :degraded => given.share is some(share) and is_within_20_points(share, health.judged)
    else => given.share is not none
  }
}

pub spec fn Acknowledgements.has(self, route: Str) -> Bool { @by_route.has(route) }

// Says that the route was acknowledged within the hour, and hasn't recovered or got worse.
pub spec fn Acknowledgements.covers(self, route: Str, health: Health, now: Moment) -> Bool {
  @by_route.get(route) is some(given)
    and 0s <= now - given.at < 1h
    and is_no_worse(given, health, now)
}

// Says that none has been added or changed.
pub spec fn Acknowledgements.are_among(self, earlier: Acknowledgements) -> Bool {
  every route, kept in @by_route { earlier.by_route.get(route) == kept }
}

// Drops those that no longer hold, and returns whether there were any.
pub fn Acknowledgements.review(edit self, healths: Map<Text, Health>, now: Moment) -> Bool {
  // None survives a recovery or its hour, or covers a silence that the operator didn't see.
  claim every route, kept in @by_route {
    now - kept.at < 1h
      and healths.get(route) is some(health)
      and health.verdict != :healthy
      and if health.verdict == :silent { kept.was_silent and is_same_silence(kept, health, now) }
  }

  // None that was for a degraded route survives a fall of 20 points, or without a share to go by.
  claim every route, kept in @by_route {
    if not kept.was_silent {
      kept.share is some(share)
        and healths.get(route) is some(health)
        and if health.verdict == :degraded { is_within_20_points(share, health.judged) }
    }
  }

  // None comes back or is changed, so small falls can't move the share that was accepted.
  claim every route, kept in @by_route { (old @by_route).get(route) == kept }

  // Trouble that's no worse stays acknowledged for its hour.
  claim every route, given in old @by_route {
    if 0s <= now - given.at < 1h
        and healths.get(route) is some(health)
        and is_no_worse(given, health, now) {
      @by_route.has(route)
    }
  }

  // Each that's left covers its route, and the result says whether there's anything to save.
  claim every route, health in healths { @has(route) == @covers(route, health, now) }
  claim result or self == old self

  before = @by_route.size
  @by_route.retain(
    (route, given) => healths.get(route) is some(health) and given.still_holds(health, now)
  )
  @by_route.size < before
}

pub fn file_in(folder: Path) -> Path { "{folder}/acknowledged.json" }

pub fn Acknowledgements.load(folder: Path) -> Acknowledgements {
  saved = io.read(file_in(folder)) catch io.Error { reason: :missing, .. } {
    return Acknowledgements {}
  }

  json.decode<Acknowledgements>(saved)
}

pub fn Acknowledgements.save(self, folder: Path) {
  io.make_folders(folder)
  io.save(file_in(folder), json.encode(self))
}
