// Works out how every route stands at one moment.
import ./batches { Batches }
import ./breakdown { Breakdown, break_down }
import ./health { Health, Criteria, judge, judging_age, young_messages_never_count }
import ./ledger { Ledger }
import ./message { Message }
import ./normal { Normal, Sample, order_of_pool_is_ignored, recent_messages_teach_nothing }
import ./resend { Triage, deserving_ids, overdue_age, worth_resending }

part proofs/survey

// Whose earlier messages a route is compared with, and how many of them.
pub type Baseline = own(Int) | other_routes(Int) | missing

pub data RouteReport {
  name: Text,
  health: Health,
  breakdown: Breakdown,
  baseline: Baseline,
  overdue_age: Duration,
  resend_count: Int = 0,
}

// Returns a report for each route, with the worst first.
pub fn survey(
  ledger: Ledger,
  batches: Batches,
  criteria: Criteria,
  now: Moment,
) -> List<RouteReport> {
  // Each route is judged by its own normal, or else by that of all the routes that have one.
  claim every report in result {
    is_judged_from(report, samples_by_route(ledger, now), criteria)
  }

  // No message is judged before the grace has passed, or is too young once it's no longer recent.
  claim every report in result {
    criteria.grace <= report.health.judging_age <= criteria.window
  }

  // Every route that has a message has one report, which counts what its resend list would have.
  claim every _, message in ledger.messages {
    any report in result { report.name == message.route }
  }

  claim have_distinct_names(result)

  claim every report in result {
    report.resend_count
      == worth_resending(ledger, batches, report.name, report.overdue_age, now).size
  }

  var reports = worst_first(judge_routes(samples_by_route(ledger, now), criteria))
  count_resends(edit reports, ledger, batches, now)
  reports
}

pub spec fn have_distinct_names(reports: [RouteReport]) -> Bool {
  every j in 0..reports.size {
    every i in 0..j { reports[i].name != reports[j].name }
  }
}

pub fn overdue_ages(reports: [RouteReport]) -> Map<Text, Duration> {
  proved require have_distinct_names(reports)
  claim every report in reports { result.get(report.name) == report.overdue_age }
  claim every route, _ in result {
    any report in reports { report.name == route }
  }

  Map.of(reports, report => (report.name, report.overdue_age))
}

// This is all that batches change in a report.
pub fn count_resends(
  edit reports: List<RouteReport>,
  ledger: Ledger,
  batches: Batches,
  now: Moment,
) {
  proved require have_distinct_names(reports)
  claim reports.size == old reports.size
  claim every index, report in reports {
    report == RouteReport { ..(old reports)[index], resend_count: report.resend_count }
      and report.resend_count
        == worth_resending(ledger, batches, report.name, report.overdue_age, now).size
  }

  counts = resend_counts(ledger, batches, overdue_ages(reports), now)
  for edit report in reports { report.resend_count = counts.get(report.name) else 0 }
}

// Routes with nothing worth resending are left out.
fn resend_counts(
  ledger: Ledger,
  batches: Batches,
  ages: Map<Text, Duration>,
  now: Moment,
) -> Map<Text, Int> {
  claim every route, overdue in ages {
    (result.get(route) else 0) == worth_resending(ledger, batches, route, overdue, now).size
  }

  triage = Triage(ledger, batches, now)
  var counts = Map<Text, Int>()
  for _, message in ledger.messages {
    spec done = ledger.messages.entry_list()[..ledger.messages.size - _rest.size()]

    invariant every route, age in ages {
      (counts.get(route) else 0) == deserving_ids(done, ledger, batches, route, age, now).size
    }

    overdue = ages.get(message.route) else panic("every route has a report")
    if triage.reason_to_resend(message, overdue) is not none { counts.increment(message.route) }
  }

  counts
}

fn worst_first(reports: Map<Text, RouteReport>) -> List<RouteReport> {
  proved require every route, report in reports { report.name == route }
  claim every report in result { reports.get(report.name) == report }
  claim every route, _ in reports {
    any report in result { report.name == route }
  }

  claim have_distinct_names(result)

  reports.values().sorted_by(report => (Int(report.health.verdict), report.name[..]))
}

fn judge_routes(samples: Map<Text, List<Sample>>, criteria: Criteria) -> Map<Text, RouteReport> {
  claim every route: Text { result.has(route) == samples.has(route) }
  claim every route, report in result {
    report.name == route
      and report.resend_count == 0
      and criteria.grace <= report.health.judging_age <= criteria.window
  }

  claim every _, report in result { is_judged_from(report, samples, criteria) }

  normals = learn_each(samples, criteria.window)

  // A route that's new, or that has never worked, is held to what the others manage.
  needs_pool = samples.any((route, _) => not normals.has(route))
  pool = if needs_pool { Normal.pool(normals.values()) } else { none }

  var reports = Map<Text, RouteReport>()
  for route, own in samples {
    reports[route] = report_on(route, own, normals.get(route), pool, criteria)
  }

  reports
}

fn learn_each(samples: Map<Text, List<Sample>>, window: Duration) -> Map<Text, Normal> {
  claim every route, own in samples {
    Normal.learn(own, window) returns _ and result.get(route) == Normal.learn(own, window)
  }

  claim every route, normal in result { samples.has(route) and normal.has_no_delay_over(window) }

  var normals = Map<Text, Normal>()
  for route, own in samples {
    if Normal.learn(own, window) is some(normal) { normals[route] = normal }
  }

  normals
}

// A route isn't to blame for a message until it has been given all of the parts.
fn samples_by_route(ledger: Ledger, now: Moment) -> Map<Text, List<Sample>> {
  claim every route: Text {
    result.has(route) == any _, message in ledger.messages { message.route == route }
  }

  claim every route, own in result { own == samples_of(ledger.messages.entry_list(), route, now) }

  var samples = Map<Text, List<Sample>>()
  for _, message in ledger.messages {
    spec done = ledger.messages.entry_list()[..ledger.messages.size - _rest.size()]

    invariant every route: Text { (samples.get(route) else []) == samples_of(done, route, now) }

    edit own = samples.get_or_insert(message.route, [])
    if message.is_fully_sent() {
      own.push(Sample {
        age: now - message.last_sent_at,
        time_to_confirm: message.time_to_confirm(),
      })
    }
  }

  samples
}

fn report_on(
  name: Str,
  samples: [Sample],
  own: Normal?,
  pool: Normal?,
  criteria: Criteria,
) -> RouteReport {
  claim result.name == name and result.resend_count == 0
  claim is_judged_by(result, samples, if own is not none { own } else { pool }, criteria)

  normal = if own is not none { own } else { pool }
  baseline: Baseline = match normal {
    none => :missing
    some(known) if own is none => :other_routes(known.message_count)
    some(known) => :own(known.message_count)
  }

  RouteReport {
    name,
    health: judge(samples, normal, criteria),
    breakdown: break_down(samples, normal, criteria),
    baseline,
    overdue_age: overdue_age(normal, criteria),
  }
}
