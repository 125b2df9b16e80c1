import ./health { judge }
import ./samples { traffic }

test "the bands begin at the judging age, and the trend ends with the newest messages" {
  samples = traffic(50, 50, 58m, 4m) + traffic(7, 1, 5m) + traffic(3, 0, 2m)
  breakdown = break_down(samples, Normal.learn(samples, 15m), Criteria {})
  expect breakdown.fresh.sent == 3
  expect breakdown.bands.map(band => (band.from, band.up_to, band.tally.sent))
    == [(4m, 6m, 7), (6m, 9m, 0), (9m, 12m, 0), (12m, 15m, 0)]
  expect breakdown.trend.map(slice => slice.confirmed) == [50, 0, 0, 0, 0, 0, 0, 0, 0, 0, 0, 1]
}

test "the bands add up to the numbers behind the verdict" (groups: List<(u8, Bool)>, grace: u8) {
  var samples = traffic(50, 45, 1h, delay: 0s)
  for (half_minutes, is_confirmed) in groups {
    samples += traffic(1, if is_confirmed { 1 } else { 0 }, 30s * (half_minutes % 40))
  }

  (normal, criteria) = (Normal.learn(samples, 15m), Criteria { grace: 30s * (grace % 30) })
  breakdown = break_down(samples, normal, criteria)
  health = judge(samples, normal, criteria)
  expect breakdown.fresh.sent == health.fresh_count
  expect health.judged == Tally {
    sent: breakdown.bands.sum(band => band.tally.sent),
    confirmed: breakdown.bands.sum(band => band.tally.confirmed),
    expected: breakdown.bands.sum(band => band.tally.expected),
  }
}
