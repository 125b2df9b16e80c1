// Judges a route, by comparing its confirmations with what's normal for messages of the same ages.
import ./normal { Expectation, Normal, Percent, Sample, history, one_message }

// Messages up to `window` old are recent, and none is judged before `grace` has passed. No
// normal has under `least_normal` confirmed within a window.
pub data Criteria { window: Duration = 15m, grace: Duration = 1m, least_normal: Percent = 90 }
  where 0s <= grace < window < history

// The worst come first.
pub type Verdict =
  | silent    // Many confirmations are missing, with none in between.
  | degraded  // Some are coming, but far fewer than normal.
  | unsure    // Fewer than normal are coming, but that could be chance.
  | learning  // Nothing is known yet about what's normal.
  | fresh     // All of the recent messages are too young to judge.
  | healthy
  | idle  // There are no recent messages.

pub fn Verdict.is_trouble(self) -> Bool { self is :silent | :degraded }

// `expected` is how many would normally be confirmed by now, in thousandths.
pub data Tally { sent: Int, confirmed: Int, expected: Int }

// The messages that were sent after the newest one to be confirmed, of which the first is `age`
// old, and the last `newest_age`.
pub data Silence { tally: Tally, age: Duration, newest_age: Duration } where 0s <= newest_age <= age

// When a silence's first and last messages were sent. It has all of its route's messages between
// those, so two silences have one in common just if their periods overlap.
pub data Period { first: Moment, last: Moment }

pub fn Period.overlaps(self, other: Period) -> Bool {
  @first <= other.last and other.first <= @last
}

pub data Health {
  verdict: Verdict,
  judged: Tally,
  silence: Silence?,
  fresh_count: Int,
  judging_age: Duration,
} where verdict != :silent or silence is not none

// Returns none unless the route is silent. `now` is when it was judged.
pub fn Health.silent_period(self, now: Moment) -> Period? {
  if @verdict != :silent { return none }
  @silence.map(silence => Period { first: now - silence.age, last: now - silence.newest_age })
}

// No alarm rests on fewer expected confirmations. On a working route, the chance that all of them
// are missing is less than 1 in 20,000.
const enough_to_alarm = 10 * one_message

// With no normal to go by, it takes this many unanswered messages, each older than `long_wait`.
const enough_without_normal = 50
const long_wait = 1h

// Returns the age below which a message is too young to judge.
pub fn judging_age(normal: Normal?, criteria: Criteria) -> Duration {
  claim result >= criteria.grace

  // Only a recent message can be too young, so nothing is learned from one.
  claim result <= criteria.window
    or (normal is some(known) and not known.has_no_delay_over(criteria.window))

  known = normal else return criteria.grace
  max(criteria.grace, known.typical_delay())
}

pub fn expectation_from(normal: Normal?, criteria: Criteria) -> Expectation? {
  known = try normal
  Expectation { normal: known, least: criteria.least_normal }
}

pub fn tally(samples: [Sample], expectation: Expectation?) -> Tally {
  claim if expectation is some(known) {
    result.expected
      >= 10 * known.least * samples.count(sample => known.normal.has_no_delay_over(sample.age))
  }

  Tally {
    sent: samples.size,
    confirmed: samples.count(sample => sample.time_to_confirm is not none),
    expected: if expectation is some(known) {
      samples.sum(sample => known.chance_by(sample.age))
    } else {
      0
    },
  }
}

spec fn falls_far_short(judged: Tally) -> Bool {
  missing = judged.expected - 1000 * judged.confirmed
  judged.expected >= 10_000
    and 4 * missing > judged.expected
    and missing * missing >= 9000 * judged.expected
}

spec fn long_unanswered_count(samples: [Sample], window: Duration) -> Int {
  samples.count(
    sample => sample.age > 1h and sample.age > window and is_unanswered(sample, samples)
  )
}

pub fn judge(samples: [Sample], normal: Normal?, criteria: Criteria) -> Health {
  // Fresh traffic alone never puts a route in trouble, however much of it there is.
  claim if samples.all(sample => sample.age < criteria.grace) { not result.verdict.is_trouble() }

  // A route that has confirmed everything is never called silent.
  claim if samples.all(sample => sample.time_to_confirm is not none) { result.verdict != :silent }

  // The alarms go off just when README.md and NOTES.md say, given the numbers that come with them.
  claim (result.verdict == :silent)
    == if normal is none {
      long_unanswered_count(samples.filter(sample => sample.age >= criteria.grace), criteria.window)
        >= 50
    } else {
      result.silence is some(silence) and silence.tally.expected >= 10_000
    }

  claim (result.verdict == :degraded)
    == (result.verdict != :silent and falls_far_short(result.judged))

  // A route that's called healthy has at least three quarters of its normal confirmations.
  claim if result.verdict == :healthy {
    normal is not none and 4000 * result.judged.confirmed >= 3 * result.judged.expected
  }

  // Whatever was learned, at least the least normal is expected of the judged messages that have
  // had time for their confirmations.
  claim if normal is some(known) {
    result.judged.expected
      >= 10 * criteria.least_normal * samples.count(sample => {
        judging_age(normal, criteria) <= sample.age <= criteria.window
          and known.has_no_delay_over(sample.age)
      })
  }

  min_age = judging_age(normal, criteria)
  mature = samples.filter(sample => sample.age >= min_age)
  fresh_count = samples.size - mature.size
  expectation = expectation_from(normal, criteria)
  recent = mature.filter(sample => sample.age <= criteria.window)
  judged = tally(recent, expectation)
  silence = find_silence(mature, expectation)

  // These two steps only shorten the search for a proof.
  prove if normal is some(known) {
    judged.expected
      >= 10 * criteria.least_normal * recent.count(sample => known.has_no_delay_over(sample.age))
  }

  prove if normal is none and silence is some(found) {
    mature.count(sample => max(long_wait, criteria.window) < sample.age <= found.age)
      == long_unanswered_count(mature, criteria.window)
  }

  is_silent = silence is some(found) and is_alarming(found, mature, normal, criteria.window)
  verdict: Verdict = if is_silent {
    :silent
  } else if judged.sent == 0 {
    if fresh_count > 0 { :fresh } else { :idle }
  } else if normal is none {
    :learning
  } else {
    compare(judged)
  }

  Health { verdict, judged, silence, fresh_count, judging_age: min_age }
}

// Messages that are too young to judge can come, go or change without affecting the judgement.
pub proof fn young_messages_never_count(
  a: [Sample],
  b: [Sample],
  normal: Normal?,
  criteria: Criteria,
) {
  require a.filter(sample => sample.age >= judging_age(normal, criteria))
    == b.filter(sample => sample.age >= judging_age(normal, criteria))

  claim judge(a, normal, criteria).judged == judge(b, normal, criteria).judged
  claim judge(a, normal, criteria).silence == judge(b, normal, criteria).silence
  claim if judge(a, normal, criteria).verdict is not :fresh | :idle {
    judge(a, normal, criteria).verdict == judge(b, normal, criteria).verdict
  }
}

fn is_alarming(silence: Silence, samples: [Sample], normal: Normal?, window: Duration) -> Bool {
  if normal is not none { return silence.tally.expected >= enough_to_alarm }
  samples.count(sample => max(long_wait, window) < sample.age <= silence.age)
    >= enough_without_normal
}

// Says that a message is under a day old, and was sent after all of those that are confirmed.
spec fn is_unanswered(sample: Sample, samples: [Sample]) -> Bool {
  sample.age < 24h
    and every other in samples { other.time_to_confirm is none or sample.age < other.age }
}

// A silence may reach back beyond the recent messages. That catches a route with little traffic,
// and keeps the alarm on for one that the gateway has stopped using.
fn find_silence(samples: [Sample], expectation: Expectation?) -> Silence? {
  // Its ages say whether it's the silence that was acknowledged, so they have to be exact.
  claim (result is none) == every sample in samples { not is_unanswered(sample, samples) }
  claim if result is some(silence) {
    (any sample in samples { is_unanswered(sample, samples) and sample.age == silence.age })
      and every sample in samples {
        is_unanswered(sample, samples) == (sample.age <= silence.age)
      }
  }

  claim if result is some(silence) {
    (any sample in samples { sample.age == silence.newest_age })
      and every sample in samples { sample.age >= silence.newest_age }
  }

  confirmed = samples.filter(sample => sample.time_to_confirm is not none)
  limit = min(confirmed.map(sample => sample.age).min() else history, history)
  unanswered = samples.filter(sample => sample.age < limit)
  ages = unanswered.map(sample => sample.age)
  Silence { tally: tally(unanswered, expectation), age: try ages.max(), newest_age: try ages.min() }
}

// A route is degraded if over a quarter of its expected confirmations are missing, and that's at
// least three times the square root of their number, which is more than chance would explain.
fn compare(judged: Tally) -> Verdict {
  missing = judged.expected - judged.confirmed * one_message
  if 4 * missing <= judged.expected { return :healthy }
  if judged.expected < enough_to_alarm { return :unsure }
  is_beyond_chance = i128(missing) * missing >= 9 * i128(judged.expected) * one_message
  if is_beyond_chance { :degraded } else { :unsure }
}
