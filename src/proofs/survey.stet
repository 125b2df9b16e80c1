// Follows the rule about young messages from the ledger to the reports, through what's learned.
part of survey

spec fn samples_of(messages: [MapEntry<Text, Message>], route: Str, now: Moment) -> [Sample] {
  messages
    .filter(entry => entry.value.route == route and entry.value.is_fully_sent())
    .map(entry => Sample {
      age: now - entry.value.last_sent_at,
      time_to_confirm: entry.value.time_to_confirm(),
    })
}

spec fn is_judged_from(
  report: RouteReport,
  samples: Map<Text, List<Sample>>,
  criteria: Criteria,
) -> Bool {
  samples.get(report.name) is some(own)
    and learn_each(samples, criteria.window) returns _
    and is_judged_among(report, own, learn_each(samples, criteria.window), criteria)
}

spec fn is_judged_among(
  report: RouteReport,
  own: [Sample],
  normals: Map<Text, Normal>,
  criteria: Criteria,
) -> Bool {
  if normals.get(report.name) is some(normal) { return is_judged_by(report, own, normal, criteria) }
  Normal.pool(normals.values()) returns _
    and is_judged_by(report, own, Normal.pool(normals.values()), criteria)
}

spec fn is_judged_by(
  report: RouteReport,
  own: [Sample],
  normal: Normal?,
  criteria: Criteria,
) -> Bool {
  judge(own, normal, criteria) returns _
    and report.health == judge(own, normal, criteria)
    and report.health.judging_age == judging_age(normal, criteria)
    and report.overdue_age == overdue_age(normal, criteria)
}

spec fn at_least(
  age: Duration,
  messages: [MapEntry<Text, Message>],
  now: Moment,
) -> [MapEntry<Text, Message>] {
  messages.filter(entry => now - entry.value.last_sent_at >= age)
}

// Messages that are too young to judge can come, go or change, on this route or any other, and the
// route is judged just as it was. The same goes for batches.
pub proof fn young_messages_never_affect_a_report(
  a: Ledger,
  b: Ledger,
  a_batches: Batches,
  b_batches: Batches,
  first: RouteReport,
  second: RouteReport,
  criteria: Criteria,
  now: Moment,
) {
  spec a_messages = a.messages.entry_list()
  spec b_messages = b.messages.entry_list()

  // Both surveys finish, and these are their reports on one route.
  require survey(a, a_batches, criteria, now) returns _
    and survey(b, b_batches, criteria, now) returns _
  require samples_by_route(a, now) returns _ and samples_by_route(b, now) returns _
  require survey(a, a_batches, criteria, now).has(first)
    and survey(b, b_batches, criteria, now).has(second)
  require first.name == second.name

  // The ledgers agree on what isn't recent, and on those of this route's that are old enough.
  require at_least(criteria.window, a_messages, now) == at_least(criteria.window, b_messages, now)
  require at_least(first.health.judging_age, a_messages, now)
      .filter(entry => entry.value.route == first.name)
    == at_least(first.health.judging_age, b_messages, now)
      .filter(entry => entry.value.route == first.name)

  claim first.health.judging_age == second.health.judging_age
    and first.overdue_age == second.overdue_age
  claim first.health.judged == second.health.judged
    and first.health.silence == second.health.silence
  claim first.health.verdict == second.health.verdict
    or (first.health.verdict is :fresh | :idle and second.health.verdict is :fresh | :idle)

  spec a_samples = samples_by_route(a, now)
  spec b_samples = samples_by_route(b, now)
  prove every route: Text {
    (a_samples.get(route) else []).filter(sample => sample.age >= criteria.window)
      == (b_samples.get(route) else []).filter(sample => sample.age >= criteria.window)
  } by {
    samples_at_least(criteria.window, a_messages, route, now)
    samples_at_least(criteria.window, b_messages, route, now)

    // A route may be missing from either ledger, which is like having no samples.
    samples_or_none(a, route, now)
    samples_or_none(b, route, now)
  }

  samples_at_least(first.health.judging_age, a_messages, first.name, now)
  samples_at_least(first.health.judging_age, b_messages, first.name, now)
  prove is_judged_from(first, a_samples, criteria) and is_judged_from(second, b_samples, criteria)
  same_normals(a_samples, b_samples, criteria.window)
  same_report(
    first,
    second,
    a_samples[first.name],
    b_samples[first.name],
    learn_each(a_samples, criteria.window),
    learn_each(b_samples, criteria.window),
    criteria,
  )
}

proof fn samples_or_none(ledger: Ledger, route: Text, now: Moment) {
  require samples_by_route(ledger, now) returns _

  claim (samples_by_route(ledger, now).get(route) else [])
    == samples_of(ledger.messages.entry_list(), route, now)
}

proof fn samples_at_least(
  age: Duration,
  messages: [MapEntry<Text, Message>],
  route: Str,
  now: Moment,
) {
  claim samples_of(messages, route, now).filter(sample => sample.age >= age)
    == samples_of(at_least(age, messages, now), route, now)
  claim samples_of(messages, route, now).filter(sample => sample.age >= age) == samples_of(
    at_least(age, messages, now).filter(entry => entry.value.route == route),
    route,
    now,
  )
}

proof fn same_normals(a: Map<Text, List<Sample>>, b: Map<Text, List<Sample>>, window: Duration) {
  require learn_each(a, window) returns _ and learn_each(b, window) returns _
  require every route: Text {
    (a.get(route) else []).filter(sample => sample.age >= window)
      == (b.get(route) else []).filter(sample => sample.age >= window)
  }

  claim learn_each(a, window) == learn_each(b, window)

  prove every route: Text {
    learn_each(a, window).get(route) == learn_each(b, window).get(route)
  } by {
    if a.has(route) and b.has(route) {
      recent_messages_teach_nothing(a[route], b[route], window, window)
    }
  }
}

proof fn same_report(
  first: RouteReport,
  second: RouteReport,
  a: [Sample],
  b: [Sample],
  a_normals: Map<Text, Normal>,
  b_normals: Map<Text, Normal>,
  criteria: Criteria,
) {
  require first.name == second.name and a_normals == b_normals
  require is_judged_among(first, a, a_normals, criteria)
    and is_judged_among(second, b, b_normals, criteria)
  require a.filter(sample => sample.age >= first.health.judging_age)
    == b.filter(sample => sample.age >= first.health.judging_age)

  claim first.health.judging_age == second.health.judging_age
    and first.overdue_age == second.overdue_age
  claim first.health.judged == second.health.judged
    and first.health.silence == second.health.silence
  claim first.health.verdict == second.health.verdict
    or (first.health.verdict is :fresh | :idle and second.health.verdict is :fresh | :idle)

  if a_normals.get(first.name) is some(normal) {
    young_messages_never_count(a, b, normal, criteria)
  } else {
    permutation_of_equal_maps(a_normals, b_normals)
    order_of_pool_is_ignored(a_normals.values(), b_normals.values())
    young_messages_never_count(a, b, Normal.pool(a_normals.values()), criteria)
  }
}
