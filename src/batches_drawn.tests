// Draws outages, with handovers, releases, failed writes, restores and restarts, and compares the
// batches with a search of everything that has happened.
import io
import random
import system { FakeDisk }
import ./desk { Desk, down, escape, log_failed, log_status }
import ./logs_model { Logs }
import ./records { Receipt, Sending }
import ./samples { receipt, sent, start }
import ./saved_files { batch_file, batch_path, batches_file }

with Fs, Disk, FileInfo, FileControl = FakeDisk.new()

data Handed { at: Moment, messages: List<Sending>, is_released: Bool = false }

// Every message has one part, which has failed unless `logs` has a receipt for it. The first batch
// is number 1.
type Model {
  logs: Logs = Logs {},
  batches: List<Handed> = [],
  backups: List<List<u8>> = [],  // These are copies of the record, from any time so far.
  is_record_behind: Bool = false,
}

const routes: List<Text> = ["north", "south"]
const states: List<Text> = ["delivered", "resent", "expired", "released", "waiting"]

fn Model.state(self, batch: Handed, record: Sending, now: Moment) -> Text {
  applies = [
    not @logs.deliveries(record.message).is_empty(),
    @logs.is_resent(record.message),
    record.expires <= now,
    batch.is_released,
    true,
  ]
  states[applies.find(true) else panic("the last applies")]
}

fn Model.count(self, batch: Handed, state: Str, now: Moment) -> Int {
  batch.messages.count(record => @state(batch, record, now) == state)
}

fn Model.list(self, route: Str, now: Moment) -> List<Sending> {
  waiting = @batches.flat_map(batch => {
    batch.messages.filter(record => @state(batch, record, now) == "waiting")
  })

  listed = @logs.sent.filter(record => {
    attempts = @logs.attempts(record.message)
    record.route == route
      and now < record.expires
      and @logs.deliveries(record.message).is_empty()
      and @logs.newest_attempt(record.message, _ => true) == record.message
      and not waiting.any(other => attempts.has(other.message))
  })

  listed.sorted_by(record => (record.expires, record.message[..]))
}

// A message may replace an earlier one, itself, or one that comes later or never.
fn Model.log_traffic(edit self, edit rng: random.Rng, now: Moment) {
  for _ in 0..rng.between(1, 3) {
    count = @logs.sent.size
    replaces: Text? = if rng.chance(0.5) { "m{rng.below(count + 2)}" } else { none }
    record = sent("m{count}", start - now + 1m * rng.below(2), routes[rng.below(2)], replaces)
    @logs.sent.push(Sending { ..record, expires: now + [10m, 4h, 4h][rng.below(3)] })
    log_failed(@logs.sent.last_items(1))
  }

  if rng.chance(0.3) {
    lucky = @logs.sent[rng.below(@logs.sent.size)]
    log_status([lucky], :delivered)
    @logs.receipts.push(Receipt { ..receipt(lucky.id, :delivered), route: lucky.route })
  }
}

fn Model.hand_over(edit self, edit desk: Desk, edit rng: random.Rng) {
  route = routes[rng.below(2)]
  @expect_batch(@list(route, desk.now), edit desk, edit rng, (edit acting) => {
    acting.app.hand_over(:route(route), acting.now)
  })
}

// More is logged before the m and before the y, and a refresh may get to it first. Since every
// message has failed, those that can be chosen are those on the list.
fn Model.hand_over_one(edit self, edit desk: Desk, edit rng: random.Rng) {
  route = @logs.sent[rng.below(@logs.sent.size)].route
  _ = desk.open_route(route)
  _ = desk.press("f" + down.repeat(rng.below(3)))
  chosen = desk.highlighted_message()
  if rng.chance(0.5) { @log_traffic(edit rng, desk.now) }
  is_asking = desk.press("m").contains("Hand over {chosen} to ")
  expect is_asking == @list(route, desk.now).any(record => record.message == chosen)
  if is_asking {
    desk.look()
    @log_traffic(edit rng, desk.now)
    if rng.chance(0.5) { _ = desk.wait(1s) }
  }

  messages = @list(route, desk.now).filter(record => record.message == chosen)
  if messages.is_empty() {
    expect desk.press("y").contains("Not handed over: ")
    expect not io.exists(batch_path(@batches.size + 1))
  } else {
    @expect_batch(messages, edit desk, edit rng, (edit acting) => { _ = acting.press("y") })
  }

  _ = desk.press(escape)
  _ = desk.wait(1s)
}

fn Model.expect_batch(
  edit self,
  messages: [Sending],
  edit desk: Desk,
  edit rng: random.Rng,
  hand_over: fn(edit Desk),
) {
  number = @batches.size + 1
  may_fail = rng.chance(0.3)
  if may_fail { Fs.failing_changes = [rng.below(25)] }
  hand_over(edit desk)
  Fs.failing_changes = []

  has_file = io.exists(batch_path(number))
  has_warning = desk.app.remark?.is_warning == true
  expect if has_warning { may_fail } else { has_file == not messages.is_empty() }
  if has_file {
    expect batch_file(number) == messages.map(record => record.message).join(" ")
  }

  if has_file or desk.screen().contains("Batch {number} is waiting") {
    @batches.push(Handed { at: desk.now, messages })
    @is_record_behind = false
  }
}

fn Model.release(edit self, edit desk: Desk, edit rng: random.Rng) {
  index = rng.below(@batches.size)
  if rng.chance(0.7) { io.remove(batch_path(index + 1)) }
  _ = desk.press("b" + down.repeat(@batches.size - 1 - index) + "ry{escape}")
  if not io.exists(batch_path(index + 1)) and @count(@batches[index], "waiting", desk.now) > 0 {
    @batches[index].is_released = true
    @is_record_behind = false
  }
}

// This changes nothing that the watch knows, and its next handover or release mends the record.
fn Model.back_up_or_restore(edit self, edit rng: random.Rng) {
  if io.exists(batches_file) { @backups.push(io.read(batches_file)) }
  if @backups.is_empty() or rng.chance(0.6) { return }
  io.save(batches_file, @backups[rng.below(@backups.size)])
  @is_record_behind = true
}

fn Model.compare(self, edit desk: Desk) {
  for route in desk.app.watch.routes {
    expect route.resend_count == @list(route.name, desk.now).size
  }

  expect desk.app.watch.batch_reports.size == @batches.size
  screen = desk.press("b")
  for index, batch in @batches {
    counts = states.map(state => @count(batch, state, desk.now))
    mark = if counts[4] > 0 and desk.now >= batch.at + 10m { "stuck │" } else { "│" }
    row = screen.lines().first_where(line => line.starts_with("│{index + 1} ")) else panic("a row")
    expect row.ends_with(" {batch.messages.size} {counts.map(count => "{count} ").join("")}{mark}")
  }

  _ = desk.press(escape)
}

test "the batches, their counts and the Resend counts are what a search gives" (seed: u64) {
  set_time_limit(120s)
  var rng = random.new(seed), model = Model {}, desk = Desk([])
  (uses_m, uses_backups) = (rng.chance(0.5), rng.chance(0.5))
  for _ in 0..10 {
    model.log_traffic(edit rng, desk.now)
    if rng.chance(0.8) { model.hand_over(edit desk, edit rng) }

    pause = [1s, 1m, 10m - 1s, 10m][rng.below(4)]
    is_restart = rng.chance(0.3) and not model.is_record_behind
    if is_restart { desk = Desk.open(desk.now + pause) } else { _ = desk.wait(pause) }
    if uses_backups { model.back_up_or_restore(edit rng) }
    if not model.batches.is_empty() and rng.chance(0.4) { model.release(edit desk, edit rng) }
    model.compare(edit desk)

    if uses_m and rng.chance(0.5) {
      model.hand_over_one(edit desk, edit rng)
      model.compare(edit desk)
    }
  }
}
