// Draws days of traffic, and compares each route's report with a slow reading of the rules in
// README.md and NOTES.md.
import random
import ./batches { Batches }
import ./health { Silence, Tally, Criteria, Verdict }
import ./ledger { Ledger }
import ./normal { Percent }
import ./records { Receipt, Sending }
import ./samples { sending, start }
import ./survey { RouteReport, survey }

// A message of one part, unless it's `unfinished`: then the first of its two parts is all there is.
data Sent { route: Text, age: Duration, delay: Duration?, unfinished: Bool = false }

const routes: List<Text> = ["east", "north", "south"]

// Ages and delays often fall on a limit, or a second to either side of it.
fn near(edit rng: random.Rng, limits: [Duration]) -> Duration {
  limits[rng.below(limits.size)] + 1s * rng.between(-1, 1)
}

fn draw_traffic(edit rng: random.Rng) -> List<Sent> {
  var traffic = List<Sent>()
  for _ in 0..rng.between(1, 14) {
    route = routes[rng.below(routes.size)]
    age = near(edit rng, [0s, 1m, 3m, 3m, 10m, 15m, 20m, 1h, 1h, 3h, 24h])
    count = [1, 5, 10, 20, 50, 50, 75][rng.below(7)]
    percent = [0, 0, 18, 20, 40, 50, 70, 80, 100, 100][rng.below(10)]
    for index in 0..count {
      delay = if rng.chance(0.8) { 5s } else { near(edit rng, [1m, 3m, 15m]) }
      traffic.push(Sent {
        route,
        age,
        delay: if 100 * index < percent * count { delay } else { none },
        unfinished: rng.chance(0.005),
      })
    }
  }

  traffic
}

fn ledger_with(traffic: [Sent]) -> Ledger {
  var ledger = Ledger.new()
  for index, sent in traffic {
    at = start - sent.age
    base = sending("m{index}", 1, if sent.unfinished { 2 } else { 1 })
    ledger.add_sending(Sending { ..base, at, route: sent.route, expires: at + 2h })
    if sent.delay is some(delay) {
      ledger.add_receipt(
        Receipt { at: at + delay, route: sent.route, id: base.id, status: :delivered },
        start,
      )
    }
  }

  ledger
}

// Returns the delay of each message that a route learns from, or none where it didn't come in time.
fn model_lessons(traffic: [Sent], route: Str) -> List<Duration?> {
  earlier = traffic
    .filter(sent => sent.route == route and not sent.unfinished and 15m < sent.age <= 24h)
    .sorted_by(sent => -sent.age.seconds())
    .map(sent => if sent.delay is some(delay) and delay <= 15m { sent.delay } else { none })
  blocks = List.filled_by(earlier.size / 50, index => copy earlier[50 * index..50 * index + 50])
  counts = blocks.map(block => block.count(delay => delay is not none))

  var lessons = List<Duration?>()
  for index, count in counts {
    is_outage = count < 10 or counts.any(other => 2 * count < other)
    if not is_outage { lessons.extend(blocks[index]) }
  }

  lessons
}

fn model_tally(messages: [Sent], lessons: [Duration?], least_normal: Percent) -> Tally {
  in_a_window = lessons.count(lesson => lesson is not none)
  var expected = 0
  for sent in messages {
    in_time = lessons.count(lesson => lesson is some(delay) and delay <= sent.age)
    if in_time == 0 { continue }

    // The share is in_time / lessons.size, and a low one is multiplied by what it takes.
    (times, over) = if 100 * in_a_window < least_normal * lessons.size {
      (least_normal * lessons.size, 100 * in_a_window)
    } else {
      (1, 1)
    }

    expected += 1000 * in_time * times / (lessons.size * over)
  }

  Tally { sent: messages.size, confirmed: messages.count(sent => sent.delay is not none), expected }
}

// These are the parts of a report that the first screen shows, or that decide what it does.
data Findings {
  verdict: Verdict,
  judged: Tally,
  silence: Silence?,
  fresh_count: Int,
  judging_age: Duration,
  overdue_age: Duration,
  resend_count: Int,
}

fn findings_in(report: RouteReport) -> Findings {
  Findings {
    verdict: report.health.verdict,
    judged: report.health.judged,
    silence: report.health.silence,
    fresh_count: report.health.fresh_count,
    judging_age: report.health.judging_age,
    overdue_age: report.overdue_age,
    resend_count: report.resend_count,
  }
}

fn model_findings(traffic: [Sent], route: Str, least_normal: Percent) -> Findings {
  own = model_lessons(traffic, route)
  lessons = if own.is_empty() {
    routes.flat_map(other => model_lessons(traffic, other))
  } else {
    own
  }

  delays = lessons.filter_map(lesson => lesson).sorted()
  judging_age = max(1m, delays.get(delays.size / 2) else 0s)
  overdue_age = max(judging_age, delays.get(delays.size * 95 / 100) else 15m)

  whole = traffic.filter(sent => sent.route == route and not sent.unfinished)
  mature = whole.filter(sent => sent.age >= judging_age)
  unanswered = mature.filter(sent => {
    sent.age < 24h and mature.all(other => other.delay is none or other.age > sent.age)
  })

  ages = unanswered.map(sent => sent.age).sorted()
  silence = ages.last().map(age => {
    Silence { tally: model_tally(unanswered, lessons, least_normal), age, newest_age: ages[0] }
  })

  judged = model_tally(mature.filter(sent => sent.age <= 15m), lessons, least_normal)
  missing = judged.expected - 1000 * judged.confirmed
  is_silent = if lessons.is_empty() {
    unanswered.count(sent => sent.age > 1h) >= 50
  } else {
    silence is some(found) and found.tally.expected >= 10_000
  }

  verdict: Verdict = if is_silent {
    :silent
  } else if judged.sent == 0 {
    if mature.size < whole.size { :fresh } else { :idle }
  } else if lessons.is_empty() {
    :learning
  } else if 4 * missing <= judged.expected {
    :healthy
  } else if judged.expected >= 10_000 and missing * missing >= 9000 * judged.expected {
    :degraded
  } else {
    :unsure
  }

  resend_count = traffic.count(sent => {
    sent.route == route and (sent.delay is none or sent.unfinished) and overdue_age <= sent.age < 2h
  })

  fresh_count = whole.size - mature.size
  Findings { verdict, judged, silence, fresh_count, judging_age, overdue_age, resend_count }
}

test "every route's report is what the notes give" (seed: u64) {
  set_time_limit(120s)
  var rng = random.new(seed)
  traffic = draw_traffic(edit rng)
  least_normal = [0, 90, 100, rng.between(0, 100)][rng.below(4)]
  reports = survey(ledger_with(traffic), Batches.new(), Criteria { least_normal }, start)
  expect reports.map(report => copy report.name).sorted()
    == routes.filter(route => traffic.any(sent => sent.route == route))
  expect reports.map(report => Int(report.health.verdict)).is_sorted()
  for report in reports {
    expect findings_in(report) == model_findings(traffic, report.name, least_normal)
  }
}

test "the drawn days reach every verdict" {
  set_time_limit(120s)
  var rng = random.new(1), verdicts = Set<Verdict>()
  for _ in 0..100 {
    for report in survey(ledger_with(draw_traffic(edit rng)), Batches.new(), Criteria {}, start) {
      verdicts.add(report.health.verdict)
    }
  }

  expect verdicts == Set.of(Verdict.all)
}

// No proof covers the charts.
test "young messages show up in a route's charts only as fresh" (seed: u64) {
  set_time_limit(120s)
  var rng = random.new(seed)
  traffic = draw_traffic(edit rng)
  reports = survey(ledger_with(traffic), Batches.new(), Criteria {}, start)
  old_enough = traffic.filter(sent => {
    reports.any(report => report.name == sent.route and sent.age >= report.health.judging_age)
  })

  for without in survey(ledger_with(old_enough), Batches.new(), Criteria {}, start) {
    report = reports.first_where(other => other.name == without.name) else panic("it has messages")
    expect report.breakdown.bands == without.breakdown.bands
    expect report.breakdown.trend == without.breakdown.trend
    expect report.baseline == without.baseline
    expect report.breakdown.fresh.sent == report.health.fresh_count
  }
}
