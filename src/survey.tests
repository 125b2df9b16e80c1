import ./health { Tally }
import ./records { Sending }
import ./samples { Burst, ledger_of, sending, south_is_silent, start }

test "the troubled route comes first, and only its overdue messages are worth resending" {
  [south, north] =
    survey(ledger_of(south_is_silent()), Batches.new(), Criteria {}, start) else panic("two routes")
  expect south.name == "south" and south.health.verdict == :silent and south.baseline == :own(50)
  expect south.health.judged == Tally { sent: 20, confirmed: 0, expected: 18_000 }
  expect south.health.fresh_count == 5 and south.resend_count == 20
  expect north.health.verdict == :healthy and north.resend_count == 0
}

test "a route that has never delivered is compared with the others" {
  dead = Burst { route: "dead", age: each(5m, 20h), count: 200, confirmed: 0 }
  report = survey(ledger_of(south_is_silent() + [dead]), Batches.new(), Criteria {}, start)[0]
  expect report.name == "dead" and report.health.verdict == :silent
  expect report.baseline == :other_routes(100)
}

test "with no history anywhere, nothing is judged" {
  ledger = ledger_of([Burst { route: "new", age: 5m, count: 200, confirmed: 0 }])
  report = survey(ledger, Batches.new(), Criteria {}, start)[0]
  expect report.health.verdict == :learning and report.baseline == :missing
  expect report.resend_count == 0
}

test "messages that the gateway didn't finish, or dated in the future, don't count against a route" {
  var ledger = ledger_of([Burst { route: "north", age: 1h, count: 50, confirmed: 50 }])
  for index in 0..100 {
    ledger.add_sending(Sending { ..sending("half{index}", 1, 2), at: start - 5m })
    ledger.add_sending(Sending { ..sending("early{index}"), at: start + 24h })
  }

  health = survey(ledger, Batches.new(), Criteria {}, start)[0].health
  expect health.verdict == :fresh and health.judged.sent == 0
}
