import random
import ./samples { traffic }

// Nine in ten are confirmed, after 5 s.
fn quick_history() -> List<Sample> { traffic(50, 45, 1h) }

fn health_of(samples: [Sample]) -> Health {
  judge(samples, Normal.learn(samples, 15m), Criteria {})
}

fn verdict_with(recent: [Sample]) -> Verdict { health_of(quick_history() + recent).verdict }

test "a route is healthy down to three quarters of its normal confirmations" {
  expect verdict_with(traffic(400, 270, 5m)) == :healthy
  expect verdict_with(traffic(400, 269, 5m)) == :degraded
}

test "a shortfall among a few messages could be chance" {
  expect verdict_with(traffic(10, 3, 5m)) == :unsure
  expect verdict_with(traffic(11, 0, 5m)) == :unsure
}

test "a shortfall is compared with three square roots before any rounding" {
  // Here 9.903 are missing, and three square roots of the normal number are 9.906.
  expect compare(Tally { sent: 12, confirmed: 1, expected: 10_903 }) == :unsure
  expect compare(Tally { sent: 36, confirmed: 18, expected: 36_000 }) == :degraded
}

test "silence is noticed before it has dented the recent total" {
  health = health_of(quick_history() + traffic(1000, 900, 10m) + traffic(12, 0, 2m))
  expect health.verdict == :silent
  expect health.silence == Silence {
    tally: Tally { sent: 12, confirmed: 0, expected: 10_800 },
    age: 2m,
    newest_age: 2m,
  }
}

test "a silent route stays silent when its traffic stops, until something is confirmed" {
  expect verdict_with(traffic(20, 0, 40m)) == :silent
  expect verdict_with(traffic(20, 0, 40m) + traffic(1, 1, 2m)) == :healthy
}

test "a burst isn't judged until the grace has passed" {
  expect verdict_with([]) == :idle
  expect verdict_with(traffic(1000, 0, each(-100_000h, 0s, 1m - 1ms))) == :fresh
  expect verdict_with(traffic(1000, 0, 1m)) == :silent
}

test "a slow route's messages are young for longer, and are compared with those of their age" {
  slow = traffic(50, 50, 1h, 3m) + traffic(50, 50, 2h, 3m) + traffic(50, 50, 3h, 10m)
  expect health_of(slow + traffic(300, 0, 2m)).verdict == :fresh

  health = health_of(slow + traffic(300, 200, 4m, 3m))
  expect health.verdict == :healthy and health.judged.expected == 199_800
  expect health_of(slow + traffic(300, 200, 11m, 3m)).verdict == :degraded
}

test "a route with nothing to compare it with isn't called healthy" {
  expect health_of(traffic(100, each(0, 100), 5m)).verdict == :learning
}

test "the alarm on a dead route never stops while it keeps sending" (seed: u64) {
  var rng = random.new(seed)
  interval = 1m * rng.between(2, 20)
  outage = 1h + interval * rng.between(51, 800)
  samples = List.filled_by(750, index => {
    age = interval * index
    Sample { age, time_to_confirm: if age > outage { 4s } else { none } }
  })

  expect health_of(samples).verdict == :silent
}

test "with no normal, a silence counts what's over an hour and a window old, and under a day" {
  (window, age, is_silent) = each(
    (15m, 1h, false),
    (15m, 1h + 1ms, true),
    (2h, 2h, false),
    (2h, 2h + 1ms, true),
    (15m, 24h - 1ms, true),
    (15m, 24h, false),
  )
  health = judge(traffic(49, 0, 3h) + traffic(1, 0, age), none, Criteria { window })
  expect (health.verdict == :silent) == is_silent
}

test "young messages change neither what's normal nor whether there's trouble" (
  confirmed: u8,
  young: List<(u16, Bool)>,
) {
  before = quick_history() + traffic(255, confirmed, 5m)
  var after = copy before
  for (age_ms, is_confirmed) in young {
    after += traffic(20, if is_confirmed { 20 } else { 0 }, 1ms * (age_ms % 60_000), delay: 0s)
  }

  expect Health { ..health_of(after), fresh_count: 0 } == health_of(before)
}

test "a steady route with random losses raises no alarm, if its share is allowed to be normal" {
  (share, least_normal) = each((0.4, 0), (0.7, 0), (0.95, 0), (0.4, 40), (0.7, 70), (0.95, 90))
  interval = each(2s, 30s, 5m)
  var rng = random.new(7)
  for _ in 0..20 {
    var samples = List<Sample>()
    for index in 0..1000 {
      (age, delay) = (interval * index, 1s * rng.between(1, 120))
      is_confirmed = rng.chance(share) and delay <= age
      samples.push(Sample { age, time_to_confirm: if is_confirmed { delay } else { none } })
    }

    health = judge(samples, Normal.learn(samples, 15m), Criteria { least_normal })
    expect not health.verdict.is_trouble()
  }
}
