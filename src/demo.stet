// A made-up gateway, whose logs have every kind of disorder and trouble that the screen is for.
import io
import json
import random
import ./feed { LogKind }
import ./outbox { outbox_in }
import ./records { Receipt, Sending, Status }
import ./resend { Resend }

// The logs begin this long before the demo does.
const backlog = 2h

table Carrier | route: Str    | prefix: Str  | per_minute: Int | usual_delay: Duration {
  aurora      | "aurora-uk"   | "+447700900" | 40              | 6s
  borealis    | "borealis-de" | "+491710000" | 24              | 10s
  cobalt      | "cobalt-in"   | "+919900000" | 30              | 150s
  delta       | "delta-br"    | "+551190000" | 20              | 20s
  ember       | "ember-us"    | "+120255501" | 50              | 4s
  fjord       | "fjord-no"    | "+474000000" | 1               | 8s
}

// Returns the chance that a message gets through, at this long after the start of the demo.
fn Carrier.success_rate(self, elapsed: Duration) -> F64 {
  match self {
    :borealis if elapsed > -9m => 0.0
    :delta if elapsed > -25m => 0.45
    :ember if -45s < elapsed < 90s => 0.0
    else => 0.95
  }
}

data Line { due: Moment, kind: LogKind, text: Text }

pub type Gateway {
  folder: Path,
  started: Moment,
  next_second: Moment,
  rng: random.Rng = random.new(2027),
  message_count: Int = 0,
  unwritten: List<Line> = [],
}

// Starts new logs and an empty outbox in the folder, in place of those of any earlier demo.
pub fn Gateway.start(folder: Path, now: Moment) -> Gateway {
  var gateway = Gateway { folder, started: now, next_second: now - backlog }
  io.make_folders(folder)
  io.remove_tree(outbox_in(folder))
  for kind in LogKind.all { io.save(gateway.log_path(kind), "", durable: false) }
  gateway.write_until(now)
  gateway
}

pub fn Gateway.log_path(self, kind: LogKind) -> Path {
  match kind {
    :sendings => "{@folder}/sent.jsonl"
    :receipts => "{@folder}/receipts.jsonl"
  }
}

pub fn Gateway.write_until(edit self, now: Moment) {
  @take_batches(now)
  while @next_second <= now {
    for carrier in Carrier.all {
      if @rng.below(60) < carrier.per_minute { @send_message(carrier, @next_second) }
    }

    @next_second += 1s
  }

  due = @unwritten.filter(line => line.due <= now).sorted_by(line => line.due)
  @unwritten.retain(line => line.due > now)
  for kind in LogKind.all {
    lines = due.filter(line => line.kind == kind).map(line => line.text + "\n")
    io.open_to_write(@log_path(kind)).add(lines.join(""))
  }
}

// It resends on a route that never has trouble.
fn Gateway.take_batches(edit self, now: Moment) {
  outbox = outbox_in(@folder)
  if not io.exists(outbox) { return }
  for name in io.list_names(outbox).filter(name => name.starts_with("batch-")) {
    lines = io.read_text("{outbox}/{name}")
    io.remove("{outbox}/{name}")
    for original in lines.lines().filter_map(line => json.try_decode<Resend>(line)) {
      if now < original.expires { @send_message(:aurora, now, original) }
    }
  }
}

fn Gateway.send_message(edit self, carrier: Carrier, at: Moment, original: Resend? = none) {
  @message_count += 1
  parts = @rng.between(1, 4)
  to = original?.to else "{carrier.prefix}{@rng.below(100).zero_pad(2)}"
  lifetime = if @rng.chance(0.25) { 5m } else { 1h }  // A sign-in code doesn't last long.
  expires = original?.expires else (at + lifetime)
  replaces = original?.message
  message = "m{@message_count}"
  success_rate = carrier.success_rate(at - @started)
  lost_part = if @rng.chance(success_rate) { none } else { @rng.between(1, parts) }

  for part in 1..=parts {
    id = (@message_count * 16 + part).hex(6)
    sending = Sending { at, route: carrier.route, id, message, part, parts, to, expires, replaces }
    due = at + 1s * @rng.below(4)  // Its first receipts may well be logged before this.
    @unwritten.push(Line { due, kind: :sendings, text: json.encode(sending) })

    if @rng.chance(0.3) {
      @queue_receipt(sending, :pending, at + 1s, 1s * @rng.below(30))
    }

    if success_rate == 0.0 { continue }

    status: Status = if part == lost_part { @loss() else continue } else { :delivered }
    answered_at = at + carrier.usual_delay * @rng.between(30, 150) / 100
    @queue_receipt(sending, status, answered_at, 0s)
    if @rng.chance(0.05) { @queue_receipt(sending, status, answered_at, 20s) }
  }
}

// Returns what the carrier says about a lost part, which is often nothing.
fn Gateway.loss(edit self) -> Status? {
  match @rng.below(10) {
    0..=2 => :failed
    3 => :rejected
    else => none
  }
}

fn Gateway.queue_receipt(
  edit self,
  sending: Sending,
  status: Status,
  at: Moment,
  lateness: Duration,
) {
  receipt = Receipt { at, route: sending.route, id: sending.id, status }
  @unwritten.push(Line { due: at + lateness, kind: :receipts, text: json.encode(receipt) })
}
