// Splits a route's messages up by age, to show where its confirmations stop.
import ./health { Tally, Criteria, expectation_from, judging_age, tally }
import ./normal { Expectation, Normal, Sample }

const band_count = 5
const trend_windows = 4
const trend_size = 12

// The messages that are older than those of the band before, and no older than `up_to`.
pub data Band { from: Duration, up_to: Duration, tally: Tally }

pub data Breakdown {
  fresh: Tally,
  bands: List<Band>,   // These cover the recent messages that were judged, from the youngest.
  trend: List<Tally>,  // These are equal slices of the last few windows, from the oldest.
}

pub fn break_down(samples: [Sample], normal: Normal?, criteria: Criteria) -> Breakdown {
  min_age = judging_age(normal, criteria)
  expectation = expectation_from(normal, criteria)
  trend_time = criteria.window * trend_windows
  mature = samples.filter(sample => min_age <= sample.age <= trend_time)
  Breakdown {
    fresh: tally(samples.filter(sample => sample.age < min_age), expectation),
    bands: bands(mature, expectation, min_age, criteria.window, band_count)
      .filter(band => band.up_to >= min_age),
    trend: bands(mature, expectation, min_age, trend_time, trend_size)
      .reversed()
      .map(band => band.tally),
  }
}

fn bands(
  samples: [Sample],
  expectation: Expectation?,
  min_age: Duration,
  span: Duration,
  count: Int,
) -> List<Band> {
  List.filled_by(count, index => {
    (from, up_to) = (span * index / count, span * (index + 1) / count)
    inside = samples.filter(sample => (index == 0 or sample.age > from) and sample.age <= up_to)
    Band { from: max(from, min_age), up_to, tally: tally(inside, expectation) }
  })
}
