import system { FakeDisk }
import ./records { Sending }
import ./samples { receipt, sending, start }

with Fs, Disk, FileInfo, FileControl = FakeDisk.new()

// Returns a batch in which m1 expires an hour after `at`, and m2 two hours after it.
fn batch_of_two(number: BatchNumber, at: Moment = start) -> Batch {
  messages =
    Map.of([1, 2], hours => ("m{hours}", Entry { expires: at + 1h * hours, other_attempts: [] }))
  Batch { number, at, is_released: false, messages }
}

test "a message has the first state that applies" {
  var batch = batch_of_two(1), ledger = Ledger.new()
  entry = copy batch.messages["m1"]
  expect batch.state_of("m1", entry, ledger, start + 1h - 1ms) == :waiting
  batch.is_released = true
  expect batch.state_of("m1", entry, ledger, start + 1h - 1ms) == :released
  expect batch.state_of("m1", entry, ledger, start + 1h) == :expired
  ledger.add_sending(Sending { ..sending("n1"), replaces: "m1" })
  expect batch.state_of("m1", entry, ledger, start + 1h) == :resent
  ledger.add_receipt(receipt("n1/1", :delivered), start)
  expect batch.state_of("m1", entry, ledger, start + 1h) == :delivered
}

test "a batch is stuck from 10 minutes old, for as long as anything is waiting" {
  ages = [-1h, 10m - 1ms, 10m, 2h - 1ms, 2h]
  expect ages.filter(age => batch_of_two(1).report(Ledger.new(), start + age).is_stuck)
    == [10m, 2h - 1ms]
}

test "a batch is dropped 24 hours after its last expiry, and its number isn't used again" {
  var batches = Batches.new()
  batches.add(batch_of_two(1))
  batches.add(batch_of_two(3, start + 1m))
  expect batches.reports(Ledger.new(), start + 26h - 1ms).map(report => report.number) == [3, 1]
  expect batches.reports(Ledger.new(), start + 26h).map(report => report.number) == [3]

  batches.add(batch_of_two(batches.next_number, start + 27h))
  expect batches.all.map(batch => batch.number) == [4]
}

fn record_of(batches: [Batch]) -> Batches {
  var record = Batches.new()
  for batch in batches { record.add(batch) }
  record
}

test "two records merge into one that has every batch and release, whichever is the watch's" {
  (first, third) = (batch_of_two(1), batch_of_two(3))
  (a, b) = (
    record_of([Batch { ..first, is_released: true }, third, batch_of_two(4)]),
    record_of([first, batch_of_two(2), Batch { ..third, is_released: true }]),
  )
  is_swapped = each(true, false)
  var merged = if is_swapped { copy b } else { copy a }
  merged.merge(if is_swapped { a } else { b })
  expect merged.next_number == 5
  expect merged.all.map(batch => (batch.number, batch.is_released))
    == [(1, true), (2, false), (3, true), (4, false)]
}

test "two batches with one number count as one, which is released only if both were" {
  (is_ours_released, is_theirs_released) = (each(true, false), each(true, false))
  messages = Map.of(["m3"], id => (copy id, Entry { expires: start + 1h, other_attempts: [] }))
  var merged = record_of([Batch { ..batch_of_two(1), is_released: is_ours_released }])
  merged.merge(record_of([
    Batch { number: 1, at: start, is_released: is_theirs_released, messages },
  ]))
  [batch] = merged.all else panic("one batch")
  expect batch.messages.keys() == ["m1", "m2", "m3"]
  expect batch.is_released == (is_ours_released and is_theirs_released)
}

test "the record reads back as it was saved" (batch: Batch) {
  var batches = Batches.new()
  batches.add(Batch { ..batch, number: 7 })
  expect Batches.load(".") is none
  var saved = Batches.new()
  saved.commit(batches, ".")
  expect saved == batches and Batches.load(".") == batches
}

test "a record that's cut short, lacks a field or would reuse a number is damaged" {
  var batches = Batches.new()
  for number in 1..=2 { batches.add(batch_of_two(number)) }
  whole = json.encode(batches)
  io.save(
    "batches.json",
    each(
      "",
      "\{}",
      whole.trim_suffix("}"),
      whole.replace("is_released", "is_relaesed"),
      whole.replace(`"next_number":3`, `"next_number":2`),
      whole.replace(`"number":2`, `"number":1`),
    ),
  )
  expect Batches.load(".") fails DamagedRecord { .. }
}
