// What has no effect on what's normal.
part of normal

// Recent messages can come, go or change without affecting what's learned.
pub proof fn recent_messages_teach_nothing(
  a: [Sample],
  b: [Sample],
  window: Duration,
  min_age: Duration,
) {
  require min_age <= window
  require a.filter(sample => sample.age >= min_age) == b.filter(sample => sample.age >= min_age)

  claim Normal.learn(a, window) == Normal.learn(b, window)

  filter_earlier(a, window, min_age)
  filter_earlier(b, window, min_age)
}

proof fn filter_earlier(samples: [Sample], window: Duration, min_age: Duration) {
  require min_age <= window

  claim samples
      .filter(sample => sample.age >= min_age)
      .filter(sample => window < sample.age <= history)
    == samples.filter(sample => window < sample.age <= history)
}

// A pool doesn't depend on the order of its routes, which a new message could change.
pub proof fn order_of_pool_is_ignored(a: [Normal], b: [Normal]) {
  require is_permutation(a, b)

  claim if Normal.pool(a) returns first and Normal.pool(b) returns second { first == second }

  prove every delay: Duration {
    a.flat_map(normal => normal.delays).count_of(delay)
      == b.flat_map(normal => normal.delays).count_of(delay)
  } by {
    // Each pool has a delay as often as its routes do together, and a sum ignores their order.
    count_in_pool(a, delay)
    count_in_pool(b, delay)
  }
}

proof fn count_in_pool(normals: [Normal], delay: Duration) {
  claim normals.flat_map(normal => normal.delays).count_of(delay)
    == normals.sum(normal => normal.delays.count_of(delay))
}
