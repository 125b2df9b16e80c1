import ./samples { message_with, start }

test "a pending notice of any date leaves a final receipt standing" {
  final = Notice { status: each(Status.failed, :expired, :rejected, :delivered), at: start }
  pending = Notice { status: :pending, at: start + each(-1m, 0s, 1m, 100_000h) }
  expect standing_notice(final, pending) == final and standing_notice(pending, final) == final
}

test "a repeated receipt keeps the time of the first" {
  first = Notice { status: :delivered, at: start }
  expect standing_notice(Notice { ..first, at: start + 1m }, first) == first
}

test "a message's fate follows from its parts" {
  expect message_with([:delivered, :delivered]).fate(start) == :delivered
  expect message_with([:delivered, none]).fate(start) == :waiting
  expect message_with([:delivered, :pending]).fate(start) == :waiting
  expect message_with([:pending, :failed]).fate(start) == :failed
  expect message_with([:failed, :expired]).fate(start) == :expired
  expect message_with([:failed, :rejected]).fate(start) == :rejected
}

test "a part that has no sending record keeps a message from being delivered" {
  var message = message_with([:delivered, :delivered])
  message.parts[1] = none
  expect message.fate(start) == :waiting and not message.is_fully_sent()
  expect message.time_to_confirm() is none
}

test "a message expires at its time, unless it was delivered" {
  expect message_with([:failed]).fate(start + 1h - 1ms) == :failed
  expect message_with([:failed]).fate(start + 1h) == :expired
  expect message_with([:delivered]).fate(start + 2h) == :delivered
}

test "a message is confirmed when its slowest part is" {
  message = message_with([:delivered, :delivered, :delivered])
  expect message.time_to_confirm() == 15s
  expect Message { ..message, last_sent_at: start + 1m }.time_to_confirm() == 0s
}
