import ./batches { Batch, Entry }
import ./records { Sending, Status }
import ./resend_lists { resend_list }
import ./samples { receipt, sending, start, traffic }

// Each message is named after the status of its second part. The first is confirmed.
fn one_of_each() -> Ledger {
  var ledger = Ledger.new()
  for status in Status.all {
    for part in 1..=2 { ledger.add_sending(sending(status.name, part, 2)) }
    ledger.add_receipt(receipt("{status.name}/1", :delivered), start)
    ledger.add_receipt(receipt("{status.name}/2", status), start)
  }

  ledger
}

fn listed(ledger: Ledger, age: Duration) -> List<Text> {
  resend_list(ledger, Batches.new(), "north", 2m, start + age).map(entry => entry.message)
}

test "a failed message is listed at once, and an unconfirmed one when it's overdue" {
  expect listed(one_of_each(), 2m - 1ms) == ["failed"]
  expect listed(one_of_each(), 2m) == ["pending", "failed"]
  expect resend_list(one_of_each(), Batches.new(), "south", 2m, start + 2m).is_empty()
}

test "a message leaves the list at the moment that it expires" {
  expect listed(one_of_each(), 1h - 1ms).size == 2
  expect listed(one_of_each(), 1h).is_empty()
}

test "a message leaves the list when its receipt turns up, or the gateway resends it" {
  var ledger = one_of_each()
  ledger.add_receipt(receipt("pending/2", :delivered), start)
  ledger.add_sending(Sending { ..sending("again"), route: "south", replaces: "failed" })
  expect listed(ledger, 5m).is_empty()
}

test "no attempt at a text is listed while one is waiting in a batch" {
  var ledger = one_of_each(), batches = Batches.new()
  is_released = each(false, true)
  messages =
    Map.of(["failed", "m2"], id => (copy id, Entry { expires: start + 30m, other_attempts: [] }))
  batches.add(Batch { number: 1, at: start, is_released, messages })
  ledger.add_sending(Sending { ..sending("m2"), route: "south", replaces: "m1" })
  ledger.add_sending(Sending { ..sending("m3"), replaces: "m1" })

  age = each(30m - 1ms, 30m)
  ids = resend_list(ledger, batches, "north", 2m, start + age).map(entry => entry.message)
  expect ids.join(" ") == if is_released or age == 30m { "pending failed m3" } else { "pending" }
}

test "a message that the gateway never finished sending is listed" {
  var ledger = Ledger.new()
  ledger.add_sending(sending("m1", 1, 2))
  ledger.add_receipt(receipt("m1/1", :delivered), start)
  expect listed(ledger, 5m) == ["m1"]
}

test "a message is overdue once nearly all of its route's receipts would have come" {
  normal = Normal.learn(traffic(40, 40, 1h, 5s) + traffic(10, 10, 1h, 4m), 15m)
  expect overdue_age(normal, Criteria {}) == 4m
  expect overdue_age(normal, Criteria { grace: 5m }) == 5m
  expect overdue_age(none, Criteria {}) == 15m
}

test "the list has a line of JSON for each message" {
  common = `"route":"north","to":"+4477","expires":"2027-01-08T10:00:00.000Z"`
  expect json_lines(resend_list(one_of_each(), Batches.new(), "north", 2m, start + 5m)).lines() == [
    "\{\"message\":\"pending\",{common},\"reason\":\"unconfirmed\"}",
    "\{\"message\":\"failed\",{common},\"reason\":\"failed\"}",
  ]
}

fn choose(ledger: Ledger, id: Text, age: Duration = 0s) -> Reason {
  message = ledger.messages.get(id) else panic("{id} was sent")
  Triage(ledger, Batches.new(), start + age).chosen_line(message).reason
}

test "a message can be chosen at once, unless it's delivered or expired" {
  ledger = one_of_each()
  expect choose(ledger, "pending") == :unconfirmed
  expect choose(ledger, "failed") == :failed and choose(ledger, "rejected") == :failed
  expect choose(ledger, "delivered") fails :delivered("delivered")
  expect choose(ledger, "expired") fails :expired
}

test "a message can't be chosen from the moment that it expires, even if it was rejected" {
  var ledger = one_of_each()
  id = each("pending", "failed", "rejected")
  _ = choose(ledger, id, 1h - 1ms)
  expect choose(ledger, id, 1h) fails :expired

  for part in 1..=2 { ledger.add_sending(sending("m1", part, 2)) }
  ledger.add_receipt(receipt("m1/1", :rejected), start)
  ledger.add_receipt(receipt("m1/2", :expired), start)
  expect choose(ledger, "m1") fails :expired
}

test "only a text's newest attempt can be chosen, until any is delivered" {
  var ledger = one_of_each()
  for id in ["m2", "m3"] {
    ledger.add_sending(Sending { ..sending(id), replaces: "failed" })
  }

  expect choose(ledger, "failed") fails :resent
  expect choose(ledger, "m2") fails :superseded("m3", "north")
  expect choose(ledger, "m3") == :unconfirmed

  ledger.add_receipt(receipt("failed/2", :delivered), start)
  expect choose(ledger, "m3") fails :delivered("failed")
}
