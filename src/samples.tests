// Values for other tests to start from.
import ./ledger { Ledger }
import ./message { Message, Notice, Part }
import ./normal { Sample }
import ./records { Receipt, Sending, Status }

// This is 2027-01-08T09:00:00Z.
pub const start = Moment.from_seconds(1_799_398_800)

// Returns a message that was sent at `start` and expires an hour later. Each part has a receipt
// with the given status, or none.
pub fn message_with(statuses: [Status?]) -> Message {
  var parts = List<Part?>()
  for index, status in statuses {
    notice = status.map(known => Notice { status: known, at: start + 5s * (index + 1) })
    parts.push(Part { id: "p{index}", sent_at: start, notice })
  }

  Message { id: "m1", route: "north", to: "+4477", expires: start + 1h, last_sent_at: start, parts }
}

// Returns the record of a part that went out at `start`. The carrier's id for it is like "m1/2".
pub fn sending(message: Str, part: Int = 1, parts: Int = 1) -> Sending {
  id = "{message}/{part}"
  Sending { at: start, route: "north", id, message, part, parts, to: "+4477", expires: start + 1h }
}

// Returns the record of a one-part message that's good for four hours.
pub fn sent(
  message: Str,
  age: Duration = 20m,
  route: Str = "north",
  take replaces: Text? = none,
) -> Sending {
  at = start - age
  Sending { ..sending(message), at, route, expires: at + 4h, replaces }
}

// Returns a message like m7, which is to +447700900107 and was sent just after m6.
pub fn numbered(number: Int) -> Sending {
  Sending { ..sent("m{number}", 20m - 1s * number), to: "+447700900{100 + number}" }
}

pub fn receipt(id: Str, status: Status) -> Receipt {
  Receipt { at: start + 5s, route: "north", id, status }
}

// The first bytes of a file from gzip, bzip2, xz, zstd and pzstd.
pub const compressed_starts: List<List<u8>> = [
  [0x1f, 0x8b, 0x08, 0x00],
  [0x42, 0x5a, 0x68, 0x39],
  [0xfd, 0x37, 0x7a, 0x58, 0x5a, 0x00],
  [0x28, 0xb5, 0x2f, 0xfd],
  [0x50, 0x2a, 0x4d, 0x18],
]

// Returns messages of one age, of which the first `confirmed` were confirmed after `delay`.
pub fn traffic(count: Int, confirmed: Int, age: Duration, delay: Duration = 5s) -> List<Sample> {
  List.filled_by(count, index => {
    Sample { age, time_to_confirm: if index < confirmed { delay } else { none } }
  })
}

// Messages of two parts that a route accepted together, `age` before `start`. They're good for two
// hours. The first `confirmed` were confirmed after 5 s, and the rest have no receipts.
pub data Burst { route: Text, age: Duration, count: Int, confirmed: Int }

pub fn Burst.records(self) -> (List<Sending>, List<Receipt>) {
  var sendings = List<Sending>(), receipts = List<Receipt>()
  at = start - @age
  for index in 0..@count {
    for part in 1..=2 {
      base = sending("{@route}-{@age}-{index}", part, 2)
      sendings.push(Sending { ..base, at, route: @route, expires: at + 2h })
      if index < @confirmed {
        receipts.push(Receipt { at: at + 5s, route: @route, id: base.id, status: :delivered })
      }
    }
  }

  (sendings, receipts)
}

pub fn ledger_of(bursts: [Burst]) -> Ledger {
  var ledger = Ledger.new()
  for burst in bursts {
    (sendings, receipts) = burst.records()
    for record in sendings { ledger.add_sending(record) }
    for record in receipts { ledger.add_receipt(record, start) }
  }

  ledger
}

// North is healthy. South has been silent for ten minutes, and has 5 messages that are still fresh.
pub fn south_is_silent() -> List<Burst> {
  [
    Burst { route: "north", age: 1h, count: 50, confirmed: 50 },
    Burst { route: "north", age: 5m, count: 20, confirmed: 20 },
    Burst { route: "south", age: 3h, count: 50, confirmed: 45 },
    Burst { route: "south", age: 10m, count: 20, confirmed: 0 },
    Burst { route: "south", age: 10s, count: 5, confirmed: 0 },
  ]
}
