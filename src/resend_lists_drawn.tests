// Draws days at the desk, and compares the resend list, on the screen and in its file, with a
// search of everything that was logged.
import random
import system { FakeDisk }
import ./desk { Desk, down, escape, home, log_receipts, log_sent }
import ./logs_model { Logs }
import ./records { Receipt, Sending, Status }
import ./resend { Resend }
import ./saved_files { saved_list }

with Fs, Disk, FileInfo, FileControl = FakeDisk.new()

// A gateway whose messages have two parts each. Both of its routes use the same ids for them.
type Gateway {
  unsent: List<Sending> = [],
  sent: List<Sending> = [],
  receipts: List<Receipt> = [],
  message_count: Int = 0,
}

const routes: List<Text> = ["north", "south"]

fn Gateway.accept_message(edit self, edit rng: random.Rng, now: Moment) {
  number = @message_count
  @message_count += 1

  // It may replace an earlier message, itself, or one that comes later or never.
  replaces: Text? = if rng.chance(0.4) { "m{rng.below(number + 3)}" } else { none }
  for part in 1..=2 {
    @unsent.push(Sending {
      at: now,
      route: routes[number % 2],
      id: "{number / 2}/{part}",
      message: "m{number}",
      part,
      parts: 2,
      to: "+44{number}",
      expires: now + [30m, 2h, 72h, 72h][rng.below(4)],
      replaces,
    })
  }
}

// Receipts come for any part, whether or not its sending record has been logged, and with any date.
fn Gateway.log_a_line(edit self, edit rng: random.Rng, now: Moment) {
  if not @unsent.is_empty() and rng.chance(0.5) {
    record = Sending { ..@unsent.remove(rng.below(@unsent.size)), at: now }
    log_sent([record])
    @sent.push(record)
  } else {
    parts = @sent.last_items(4) + @unsent
    part = parts[rng.below(parts.size)]
    status = if rng.chance(0.6) { Status.delivered } else { Status.all[rng.below(Status.all.size)] }
    clock_error = [0s, 0s, -1h, 1h, -25h, 25h, -500_000h][rng.below(7)]
    receipt = Receipt { at: now + clock_error, route: part.route, id: part.id, status }
    log_receipts([receipt])
    @receipts.push(receipt)
  }
}

fn Gateway.is_kept(self, message: Str, now: Moment) -> Bool {
  parts = @sent.filter(record => record.message == message)
  parts.any(part => now - part.at <= 24h) or parts.all(part => now < part.expires)
}

// With so few messages nothing is learned, so one is overdue after a window.
fn Gateway.model_entry(self, message: Text, now: Moment) -> Resend? {
  parts = @sent.filter(record => record.message == message)
  expires = try parts.map(part => part.expires).min()
  var confirmed = 0, open = List<Status>()
  for part in parts {
    said = @receipts
      .filter(receipt => receipt.route == part.route and receipt.id == part.id)
      .map(receipt => receipt.status)
    if said.has(:delivered) { confirmed += 1 } else { open.extend(said) }
  }

  if confirmed == 2 or now >= expires or open.has(:expired) or open.has(:rejected) { return none }
  logs = Logs { sent: @sent, receipts: @receipts }
  if logs.newest_attempt(message, attempt => @is_kept(attempt, now)) != message { return none }
  if not logs.deliveries(message).is_empty() { return none }
  if not open.has(:failed) and parts.any(part => now - part.at < 15m) { return none }
  Resend {
    message,
    route: parts[0].route,
    to: parts[0].to,
    expires,
    reason: if open.has(:failed) { :failed } else { :unconfirmed },
  }
}

fn Gateway.model_list(self, route: Str, now: Moment) -> List<Resend> {
  List
    .filled_by(@message_count, number => @model_entry("m{number}", now))
    .filter_map(entry => entry)
    .filter(entry => entry.route == route)
    .sorted_by(entry => entry.message[..])
}

// Returns the words of each line on the screen that starts with this one.
fn rows_of(screen: Str, first_word: Str) -> List<Text> {
  screen.lines().filter(line => line.starts_with("│{first_word} ")).map(line => copy line)
}

test "the count, the messages shown and the saved file are what a search of the logs gives" (
  seed: u64,
) {
  set_time_limit(120s)
  var rng = random.new(seed), gateway = Gateway {}, desk = Desk([])
  for _ in 0..6 {
    for _ in 0..2 { gateway.accept_message(edit rng, desk.now) }
    for _ in 0..rng.between(4, 12) { gateway.log_a_line(edit rng, desk.now) }

    // Before a pause that's long enough for forgetting, the sending log catches up.
    pause = [1s, 1s, 15m - 1s, 15m, 30m, 25h][rng.below(6)]
    while pause > 1h and not gateway.unsent.is_empty() { gateway.log_a_line(edit rng, desk.now) }
    if rng.chance(0.2) { desk = Desk.open(desk.now + pause) } else { _ = desk.wait(pause) }

    for row, route in desk.app.watch.routes.map(report => copy report.name) {
      expected = gateway.model_list(route, desk.now)
      [counts] = rows_of(desk.press(home + down.repeat(row)), route) else panic("one row")
      expect counts.ends_with(" {expected.size} │")

      screen = desk.press("\rs")
      expect screen.contains("Worth resending: {expected.size} ")
      expect screen.contains("Saved {expected.size} message")
      expect saved_list(route).sorted_by(entry => entry.message[..]) == expected
      expect desk.app.browser?.ids.sorted() == expected.map(entry => copy entry.message)
      _ = desk.press(escape)
    }
  }
}
