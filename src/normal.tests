import ./samples { traffic }

fn learned(samples: [Sample]) -> Normal { Normal.learn(samples, 15m) else panic("it learned none") }

fn chance(normal: Normal, age: Duration, least: Percent = 0) -> Int {
  Expectation { normal, least }.chance_by(age)
}

test "the chance of a confirmation grows with age" {
  normal = learned(traffic(50, 50, 1h, 4s) + traffic(50, 30, 2h, 90s))
  expect chance(normal, 3s) == 0 and chance(normal, 4s) == 500 and chance(normal, 1h) == 800
  expect normal.typical_delay() == 4s and normal.slow_delay() == 90s
}

test "it takes a whole block of messages that are neither recent nor ancient" {
  expect Normal.learn([], 15m) is none
  expect Normal.learn(traffic(49, 49, 1h), 15m) is none
  expect Normal.learn(traffic(500, 500, each(-1h, 15m, 25h)), 15m) is none
}

test "an outage doesn't become normal, however much of the history it takes up" {
  outage = each(traffic(5000, 0, 1h), traffic(50, 20, 1h), traffic(5000, 5000, 3h, delay: 2h))
  normal = learned(outage + traffic(50, 45, 20h))
  expect normal.message_count == 50 and chance(normal, 1m) == 900
}

test "a trickle isn't normal, but a route that always confirms few is" {
  expect Normal.learn(traffic(50, 9, 1h), 15m) is none
  expect chance(learned(traffic(50, 15, 1h) + traffic(50, 25, 2h)), 1m) == 400
}

test "a pool weighs routes by their traffic" {
  normals = [learned(traffic(150, 150, 1h, 9s)), learned(traffic(50, 30, 1h, 2s))]
  pool = Normal.pool(normals) else panic("there are two")
  expect chance(pool, 2s) == 150 and chance(pool, 9s) == 900
  expect Normal.pool([]) is none
}

test "a low normal is raised in proportion, and one that's high enough is left alone" {
  normal = learned(traffic(50, 20, 1h, 4s) + traffic(50, 10, 2h, 90s))
  expect [3s, 4s, 1h].map(age => chance(normal, age, 90)) == [0, 600, 900]
  least = each(0, 29, 30)
  expect [3s, 4s, 1h].map(age => chance(normal, age, least)) == [0, 200, 300]
}
