// The record of what has been handed to the gateway, and how each message in it stands.
import io
import json { Json }
import ./ledger { Ledger }

// How long a batch is kept after its last expiry.
const retention = 24h

// A batch of this age is stuck if it has messages waiting.
const stuck_age = 10m

pub type BatchNumber = Int where it >= 1

pub type State = delivered | resent | expired | released | waiting

// What's kept of a message that was handed over. It names the other attempts at its text, since
// the lines that linked them may have been rotated away before a restart.
pub data Entry { expires: Moment, other_attempts: List<Text> }

pub data Batch { number: BatchNumber, at: Moment, is_released: Bool, messages: Map<Text, Entry> }

pub fn Batch.state_of(self, id: Text, entry: Entry, ledger: Ledger, now: Moment) -> State {
  spec is_delivered = any other in ledger.attempts.delivered {
    ledger.attempts.are_linked(id, other)
  }

  spec is_open = not is_delivered and not ledger.resent.has(id)
  claim (result == :delivered) == is_delivered
  claim (result == :resent) == (not is_delivered and ledger.resent.has(id))
  claim (result == :expired) == (is_open and entry.expires <= now)
  claim (result == :waiting) == (is_open and now < entry.expires and not @is_released)

  if ledger.attempts.delivered.has(id) or ledger.attempts.delivered_as(id) is not none {
    return :delivered
  }

  if ledger.resent.has(id) { return :resent }
  if now >= entry.expires { return :expired }
  if @is_released { :released } else { :waiting }
}

fn Batch.is_kept(self, now: Moment) -> Bool {
  @messages.any((_, entry) => now - entry.expires < retention)
}

// A watch that starts on an older record can use a number again. Two different batches then count
// as one, and a release of just one of them doesn't, since the other's texts may still be sent.
fn Batch.merge(edit self, other: Batch) {
  claim @number == old @number
  claim every id: Text {
    @messages.has(id) == ((old @messages).has(id) or other.messages.has(id))
  }

  if @at == other.at and @messages == other.messages {
    @is_released = @is_released or other.is_released
    return
  }

  @at = min(@at, other.at)
  @is_released = @is_released and other.is_released
  for id, entry in other.messages {
    if not @messages.has(id) { @messages[id] = entry }
  }
}

pub data BatchReport {
  number: BatchNumber,
  at: Moment,
  size: Size,
  delivered: Int = 0,
  resent: Int = 0,
  expired: Int = 0,
  released: Int = 0,
  waiting: Int = 0,
  is_stuck: Bool = false,
}

pub spec fn BatchReport.total(self) -> Int {
  @delivered + @resent + @expired + @released + @waiting
}

spec fn Batch.is_counted_in(
  self,
  report: BatchReport,
  messages: [MapEntry<Text, Entry>],
  ledger: Ledger,
  now: Moment,
) -> Bool {
  states = messages.map(message => @state_of(message.key, message.value, ledger, now))
  report.delivered == states.count(state => state == :delivered)
    and report.resent == states.count(state => state == :resent)
    and report.expired == states.count(state => state == :expired)
    and report.released == states.count(state => state == :released)
    and report.waiting == states.count(state => state == :waiting)
}

fn Batch.report(self, ledger: Ledger, now: Moment) -> BatchReport {
  claim result.number == @number and result.at == @at and result.size == @messages.size
  claim result.total() == result.size
  claim @is_counted_in(result, @messages.entry_list(), ledger, now)
  claim result.is_stuck == (result.waiting > 0 and now - @at >= 10m)

  var report = BatchReport { number: @number, at: @at, size: @messages.size }
  for id, entry in @messages {
    spec done = @messages.entry_list()[..@messages.size - _rest.size()]

    invariant @is_counted_in(report, done, ledger, now)
    invariant report.total() == done.size

    match @state_of(id, entry, ledger, now) {
      :delivered => report.delivered += 1
      :resent => report.resent += 1
      :expired => report.expired += 1
      :released => report.released += 1
      :waiting => report.waiting += 1
    }
  }

  report.is_stuck = report.waiting > 0 and now - @at >= stuck_age
  report
}

// No field has a default, so that a record that lacks one is seen to be damaged.
pub type Batches {
  pub readonly next_number: BatchNumber,
  pub readonly all: List<Batch>,  // The oldest comes first.
}
  claim every batch in @all { batch.number < @next_number }
  claim every i in 1..@all.size { @all[i - 1].number < @all[i].number }

Batches is Json { is_saved = true }

pub fn Batches.new() -> Batches { Batches { next_number: 1, all: [] } }

// Says that some attempt at the message's text is waiting in a batch.
pub spec fn Batches.has_waiting_attempt(self, id: Text, ledger: Ledger, now: Moment) -> Bool {
  any batch in @all {
    any other, entry in batch.messages {
      ledger.attempts.are_linked(id, other)
        and batch.state_of(other, entry, ledger, now) == :waiting
    }
  }
}

pub fn Batches.waiting_ids(self, ledger: Ledger, now: Moment) -> Set<Str> {
  claim every batch in @all {
    every id, entry in batch.messages {
      if batch.state_of(id, entry, ledger, now) == :waiting { result.has(id) }
    }
  }

  claim every id in result {
    any batch in @all {
      batch.messages.get(id) is some(entry) and batch.state_of(id, entry, ledger, now) == :waiting
    }
  }

  var ids = Set<Str>()
  for batch in @all {
    for id, entry in batch.messages {
      if batch.state_of(id, entry, ledger, now) == :waiting { ids.add(id) }
    }
  }

  ids
}

// Returns the batch that this very message is waiting in.
pub fn Batches.waiting_in(self, id: Text, ledger: Ledger, now: Moment) -> BatchNumber? {
  @all.first_where(batch => {
    batch.messages.get(id) is some(entry) and batch.state_of(id, entry, ledger, now) == :waiting
  })?.number
}

// Returns a report on each batch that hasn't been dropped, with the newest first.
pub fn Batches.reports(self, ledger: Ledger, now: Moment) -> List<BatchReport> {
  claim every report in result { report.total() == report.size }

  var reports = List<BatchReport>()
  for batch in reverse @all {
    if batch.is_kept(now) { reports.push(batch.report(ledger, now)) }
  }

  reports
}

// Dropped batches leave the record only here, so a clock that's briefly ahead doesn't lose any.
pub fn Batches.add(edit self, take batch: Batch) {
  proved require batch.number >= @next_number
  claim @next_number == batch.number + 1 and @all.last() == batch

  // No batch is lost until 24 hours after its last expiry.
  claim every earlier in old @all {
    @all.has(earlier) or every _, entry in earlier.messages { batch.at - entry.expires >= 24h }
  }

  @all.retain(earlier => earlier.is_kept(batch.at))
  @next_number = batch.number + 1
  @all.push(batch)
}

// Says that each of the batch's messages is on record under its number.
spec fn Batches.has_messages_of(self, batch: Batch) -> Bool {
  any kept in @all {
    kept.number == batch.number and every id, _ in batch.messages { kept.messages.has(id) }
  }
}

// Takes in the batches and releases of another record, which may be older or newer than this one.
pub fn Batches.merge(edit self, other: Batches) {
  claim @next_number == max(old @next_number, other.next_number)
  claim every batch in old @all { @has_messages_of(batch) }
  claim every batch in other.all { @has_messages_of(batch) }

  @next_number = max(@next_number, other.next_number)
  for batch in other.all { @merge_batch(batch) }
}

fn Batches.merge_batch(edit self, batch: Batch) {
  proved require batch.number < @next_number
  claim @next_number == old @next_number and @has_messages_of(batch)
  claim every any_batch: Batch {
    if (old self).has_messages_of(any_batch) { @has_messages_of(any_batch) }
  }

  index = @all.find_where(known => known.number >= batch.number) else @all.size
  if index < @all.size and @all[index].number == batch.number {
    @all[index].merge(batch)
  } else {
    @all.insert(index, batch)
  }
}

pub fn Batches.has_waiting(self, number: BatchNumber, ledger: Ledger, now: Moment) -> Bool {
  @all.any(batch => batch.number == number and batch.report(ledger, now).waiting > 0)
}

pub fn Batches.release(edit self, number: BatchNumber) {
  claim @next_number == old @next_number and @all.size == old @all.size
  claim every index, was in old @all {
    @all[index] == Batch { ..was, is_released: was.is_released or was.number == number }
  }

  for edit batch in @all {
    if batch.number == number { batch.is_released = true }
  }
}

pub fn file_in(folder: Path) -> Path { "{folder}/batches.json" }

// Watches that share a folder take turns to change its record.
pub fn lock_record(folder: Path) -> io.Lock {
  io.make_folders(folder)
  io.lock("{folder}/", 2s)
}

pub data DamagedRecord { problem: json.Error }

pub DamagedRecord is Shown {
  fn text(self) -> LogLine { "batches.json is damaged: {@problem}" }
}

// Returns none if the folder has no record.
pub fn Batches.load(folder: Path) -> Batches? {
  saved = io.read(file_in(folder)) catch io.Error { reason: :missing, .. } { return none }
  json.decode<Batches>(saved) catch problem { fail DamagedRecord { problem } }
}

// Saves a changed record, which takes this one's place only if it reaches the file.
pub fn Batches.commit(edit self, take changed: Batches, folder: Path) {
  claim before io.save(path, contents, is_durable) {
    path == file_in(folder) and contents == json.encode(changed).bytes and is_durable
  }

  claim if succeeds {
    io.save returned _ and self == changed
  } else {
    self == changed or self == old self
  }

  io.save(file_in(folder), json.encode(changed)) catch e {
    // A save can fail after it has replaced the file.
    if (Batches.load(folder) catch _ { none }) == changed { self = changed }
    fail e
  }

  self = changed
}
