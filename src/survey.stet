// Works out how every route stands at one moment.
import ./breakdown { Breakdown, break_down }
import ./health { Health, Timing, judge, judging_age }
import ./ledger { Ledger }
import ./normal { Normal, Sample }
import ./resend { overdue_age, reason_to_resend }

// Whose earlier messages a route is compared with, and how many of them.
pub type Baseline = own(Int) | other_routes(Int) | missing

pub data RouteReport {
  name: Text,
  health: Health,
  breakdown: Breakdown,
  baseline: Baseline,
  judging_age: Duration,
  overdue_age: Duration,
  resend_count: Int = 0,
}

// Returns a report for each route, with the worst first.
pub fn survey(ledger: Ledger, timing: Timing, now: Moment) -> List<RouteReport> {
  samples = samples_by_route(ledger, now)
  var normals = Map<Text, Normal>()
  for route, own in samples {
    if Normal.learn(own, timing.window) is some(normal) { normals[route] = normal }
  }

  // A route that's new, or that has never worked, is held to what the others manage.
  pool = if normals.size < samples.size { Normal.pool(normals.values()) } else { none }

  var reports = Map<Text, RouteReport>()
  for route, own in samples {
    reports[route] = report_on(route, own, normals.get(route), pool, timing)
  }

  for _, message in ledger.messages {
    edit report = reports.get(message.route) else panic("every route has a report")
    if reason_to_resend(ledger, message, report.overdue_age, now) is not none {
      report.resend_count += 1
    }
  }

  reports.values().sorted_by(report => (Int(report.health.verdict), report.name[..]))
}

// A route isn't to blame for a message until it has been given all of the parts.
fn samples_by_route(ledger: Ledger, now: Moment) -> Map<Text, List<Sample>> {
  var samples = Map<Text, List<Sample>>()
  for _, message in ledger.messages {
    edit own = samples.get_or_insert(message.route, [])
    if message.is_fully_sent() {
      own.push(Sample {
        age: now - message.last_sent_at,
        time_to_confirm: message.time_to_confirm(),
      })
    }
  }

  samples
}

fn report_on(
  name: Str,
  samples: [Sample],
  own: Normal?,
  pool: Normal?,
  timing: Timing,
) -> RouteReport {
  normal = if own is not none { own } else { pool }
  baseline: Baseline = match normal {
    none => :missing
    some(known) if own is none => :other_routes(known.message_count)
    some(known) => :own(known.message_count)
  }

  RouteReport {
    name,
    health: judge(samples, normal, timing),
    breakdown: break_down(samples, normal, timing),
    baseline,
    judging_age: judging_age(normal, timing),
    overdue_age: overdue_age(normal, timing),
  }
}
