// What a route's earlier messages say is normal: how many are confirmed, and how soon.

part proofs/normal

// How far back a route's messages are looked at.
pub const history = 24h

// History is learned in blocks of consecutive messages, so that an outage can be left out of it.
pub const block_size = 50

// A block with fewer confirmations is never normal, even on a route that has done no better.
const fewest_confirmed = block_size / 5

// Chances and expected counts are in thousandths of a message.
pub const one_message = 1000

pub type Percent = Int where 0 <= it <= 100, "has to be from 0 to 100"

// All that a route is judged by, of one message that it has accepted.
pub data Sample { age: Duration, time_to_confirm: Duration? }

// `delays` has the time that each confirmed message took, in order.
pub type Normal { pub readonly message_count: Int, delays: List<Duration> }
  where 0 < delays.size <= message_count

pub spec fn Normal.has_no_delay_over(self, limit: Duration) -> Bool {
  every delay in @delays { delay <= limit }
}

// Learns from the messages that are older than `window`, and counts only the confirmations that
// took no longer than that, which all of them have had time for. Returns none if there are too few.
pub fn Normal.learn(samples: [Sample], window: Duration) -> Normal? {
  claim if result is some(normal) { normal.has_no_delay_over(window) }
  claim if result is not none { samples.filter(sample => sample.age >= window).size > 0 }

  learn_from(samples.filter(sample => window < sample.age <= history), window)
}

fn learn_from(take earlier: List<Sample>, window: Duration) -> Normal? {
  claim if result is some(normal) { normal.has_no_delay_over(window) }
  claim if earlier.is_empty() { result is none }

  earlier.sort_by_int(sample => -sample.age.ms())

  var blocks = List<List<Duration>>()
  for block in earlier.chunks(block_size) {
    invariant every delays in blocks {
      every delay in delays { delay <= window }
    }

    if block.size == block_size { blocks.push(timely_delays(block, window)) }
  }

  // Otherwise a long silence would come to look normal, and its alarm would stop.
  best = try blocks.map(block => block.size).max()
  blocks.retain(block => block.size >= fewest_confirmed and 2 * block.size >= best)
  Normal.of(blocks.size * block_size, blocks.flat_map(delays => delays))
}

fn timely_delays(samples: [Sample], window: Duration) -> List<Duration> {
  claim every delay in result { delay <= window }

  samples.filter_map(sample => sample.time_to_confirm).filter(delay => delay <= window)
}

// Returns what's normal for several routes taken together.
pub fn Normal.pool(normals: [Normal]) -> Normal? {
  claim every limit: Duration {
    if result is some(pool) and every normal in normals { normal.has_no_delay_over(limit) } {
      pool.has_no_delay_over(limit)
    }
  }

  Normal.of(normals.sum(normal => normal.message_count), normals.flat_map(normal => normal.delays))
}

fn Normal.of(message_count: Int, take delays: List<Duration>) -> Normal? {
  if delays.is_empty() { return none }
  delays.sort_by_int(delay => delay.micros())
  Normal { message_count, delays }
}

// Half of the confirmations have come by this age.
pub fn Normal.typical_delay(self) -> Duration { @delays[@delays.size / 2] }

// Nineteen in twenty have come by this age.
pub fn Normal.slow_delay(self) -> Duration { @delays[@delays.size * 19 / 20] }

// What's expected of a route: the normal that was learned, but never under `least` within a window.
// Otherwise a lasting failure would come to look normal.
pub data Expectation { normal: read Normal, least: Percent }

// Returns the chance that a message of this age has been confirmed. A low normal is raised in
// proportion at every age.
pub fn Expectation.chance_by(self, age: Duration) -> Int {
  claim result >= 0
  claim if @normal.has_no_delay_over(age) { result >= 10 * @least }

  confirmed = @normal.delays.partition_point(delay => delay <= age) * one_message
  max(confirmed / @normal.message_count, confirmed * @least / (100 * @normal.delays.size))
}
