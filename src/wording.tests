import ./batches { Batches }
import ./health { Criteria }
import ./samples { Burst, ledger_of, south_is_silent, start }
import ./survey { survey }

expect [0s, 59s, 1m, 245s, 90m, 49h, -61s].map(span)
  == ["0s", "59s", "1m", "4m 05s", "1h 30m", "2d 01h", "-1m 01s"]

expect clock(start + 65s) == "09:01:05"
expect messages(1) == "1 message" and messages(1200) == "1,200 messages"

test "each verdict is explained with its numbers" {
  weak = Burst { route: "weak", age: 5m, count: 100, confirmed: 40 }
  routes = survey(ledger_of(south_is_silent() + [weak]), Batches.new(), Criteria {}, start)
  expect routes.map(route => finding(route, 15m)) == [
    "Silent for 10m: none of 20 messages confirmed, where 18 would be normal.",
    "40 of 100 messages confirmed in the last 15m, where 95 would be normal.",
    "20 of 20 messages confirmed in the last 15m, where 20 would be normal.",
  ]
  expect basis(routes[1], 15m)
    == "Judged from 1m old. Normal is borrowed from 100 messages on other routes."
}
