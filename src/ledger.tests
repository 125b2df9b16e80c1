import ./message { Fate }
import ./records { Status }
import ./samples { receipt, sending, start }

fn Ledger.fate_of(self, id: Str) -> Fate? { (try @messages.get(id)).fate(start) }

// A Ledger has no `==`, because of the field that only proofs see. This compares the others, apart
// from the links and what's left of forgotten messages, which attempts_drawn.tests has.
fn Ledger.is_same_as(self, other: Ledger) -> Bool {
  @messages == other.messages
    and @places == other.places
    and @early_notices == other.early_notices
    and @resent == other.resent
    and @attempts.delivered == other.attempts.delivered
}

test "a receipt waits for its sending record" {
  var ledger = Ledger.new()
  ledger.add_receipt(receipt("m1/1", :delivered), start)
  ledger.add_receipt(receipt("m1/1", :pending), start)
  expect ledger.unmatched_count() == 1 and ledger.messages.is_empty()

  ledger.add_sending(sending("m1"))
  expect ledger.unmatched_count() == 0 and ledger.fate_of("m1") == :delivered
}

test "two receipts for one part don't confirm the other" {
  var ledger = Ledger.new()
  for part in 1..=2 {
    ledger.add_sending(sending("m1", part, 2))
    ledger.add_receipt(receipt("m1/1", :delivered), start)
  }

  expect ledger.fate_of("m1") == :waiting
}

test "a message is as old as its newest part, and expires with its first" {
  var ledger = Ledger.new()
  ledger.add_sending(Sending { ..sending("m1", 2, 2), at: start + 9s, expires: start + 2h })
  ledger.add_sending(sending("m1", 1, 2))
  expect ledger.messages["m1"].last_sent_at == start + 9s
  expect ledger.messages["m1"].expires == start + 1h
}

test "a record that contradicts an earlier one is refused" {
  var ledger = Ledger.new()
  first = sending("m1", 1, 2)
  second = sending("m1", 2, 2)
  ledger.add_sending(first)
  expect ledger.add_sending(Sending { ..first, message: "m2" }) fails Conflict.id_in_use
  expect ledger.add_sending(Sending { ..first, id: "again" }) fails Conflict.part_repeated
  expect ledger.add_sending(Sending { ..second, route: "south" }) fails Conflict.other_message
  expect ledger.add_sending(Sending { ..second, to: "+1555" }) fails Conflict.other_message
  expect ledger.add_sending(sending("m1", 3, 3)) fails Conflict.other_message
}

test "a part that's logged again is refused if it has another recipient or count of parts" {
  var ledger = Ledger.new()
  first = sending("m1", 1, 2)
  ledger.add_sending(first)
  again = each(Sending { ..first, to: "+1555" }, Sending { ..first, parts: 1 })
  expect ledger.add_sending(again) fails Conflict.other_message
}

test "a part that's logged again keeps the times of its first record" {
  var ledger = Ledger.new()
  ledger.add_sending(sending("m1"))
  before = copy ledger
  ledger.add_sending(Sending { ..sending("m1"), at: start + 1m, expires: start + each(1m, 2h) })
  expect ledger.is_same_as(before)
}

// In the model, each of two routes carries one message of two parts. Both use the same part ids.
type Route = north | south
type Half = first | second
type Line = sent(Route, Half) | receipt(Route, Half, Status, u8)

fn Ledger.add_line(edit self, line: Line) {
  match line {
    :sent(route, half) => {
      @add_sending(Sending {
        ..sending(route.name, Int(half) + 1, 2),
        route: route.name,
        id: half.name,
      })
    }
    :receipt(route, half, status, seconds) => {
      @add_receipt(
        Receipt { at: start + 1s * seconds, route: route.name, id: half.name, status },
        start,
      )
    }
  }
}

// Searches the whole of the logs, and takes no notice of their order.
fn model_fate(lines: [Line], route: Route) -> Fate? {
  if not Half.all.any(half => lines.has(:sent(route, half))) { return none }
  var open = List<Status>(), confirmed = 0
  for half in Half.all {
    if not lines.has(:sent(route, half)) { continue }
    var said = List<Status>()
    for line in lines {
      if line is :receipt(r, h, status, _) and r == route and h == half { said.push(status) }
    }

    if said.has(:delivered) { confirmed += 1 } else { open.extend(said) }
  }

  if confirmed == 2 { return :delivered }
  if open.has(:rejected) { return :rejected }
  if open.has(:expired) { return :expired }
  if open.has(:failed) { :failed } else { :waiting }
}

test "after every line, each fate is what a search of the logs gives" (lines: List<Line>) {
  var ledger = Ledger.new()
  for index, line in lines {
    ledger.add_line(line)
    for route in Route.all {
      expect ledger.fate_of(route.name) == model_fate(lines[..index + 1], route)
    }
  }
}

test "reading the logs backward and twice gives the same ledger" (lines: List<Line>) {
  var forward = Ledger.new(), backward = Ledger.new()
  for line in lines { forward.add_line(line) }
  for line in reverse lines + lines { backward.add_line(line) }
  expect forward.is_same_as(backward)
}

test "a receipt waits from when its part was last heard of, whatever its date" {
  var ledger = Ledger.new()
  at = start + each(-72h, 0s, 72h)
  ledger.add_receipt(Receipt { ..receipt("m1/1", :delivered), at }, start)
  ledger.add_receipt(Receipt { ..receipt("m1/1", :pending), at }, start + 1h)

  ledger.forget_before(start + 1h, start + 25h)
  expect ledger.unmatched_count() == 1
  ledger.forget_before(start + 1h + 1ms, start + 25h + 1ms)
  expect ledger.unmatched_count() == 0
}

test "a message is forgotten once it's both old and expired, and its ids can be used again" {
  var ledger = Ledger.new()
  ledger.add_sending(sending("brief"))
  ledger.add_sending(Sending { ..sending("lasting"), expires: start + 72h })
  ledger.add_sending(Sending { ..sending("again"), replaces: "lasting" })
  ledger.add_receipt(receipt("stray", :delivered), start)

  ledger.forget_before(start, start + 24h)
  expect ledger.messages.size == 3 and ledger.unmatched_count() == 1

  ledger.forget_before(start + 1h, start + 25h)
  expect ledger.messages.keys() == ["lasting"] and ledger.unmatched_count() == 0
  expect ledger.resent.has("lasting")  // Otherwise it would be resent a second time.

  ledger.forget_before(start + 48h, start + 72h)
  expect ledger.is_same_as(Ledger { resent: Set.of(["lasting"]) })
  ledger.add_sending(Sending { ..sending("new"), id: "brief/1" })
}
