// Runs the built program, PROGRAM, on a terminal of its own, through a busy day's logs: it finds
// the silent route, saves its list after the old logs have gone, hands it over, releases it, hands
// over one message, and sees the route recover after the receipt log has been rotated.
import exec
import io
import net
import settings
import tasks
import extra/tui

const message_count = 250_000
const route_count = 20
const spacing = 300ms

// The last 200 messages on route-7 have no receipts.
fn is_lost(index: Int) -> Bool { index % route_count == 7 and index >= message_count - 4000 }

// The newest message is two minutes old, so that all of them are old enough to judge.
fn sent_at(index: Int, now: Moment) -> Moment { now - 2m - spacing * (message_count - index) }

// Returns a line for each of a message's two parts, with these fields after the shared ones.
fn part_lines(index: Int, at: Moment, fields: fn(Int) -> Text) -> Text {
  [1, 2]
    .map(part => {
      "\{\"at\":\"{at}\",\"route\":\"route-{index % route_count}\",\"id\":\"{index}.{part}\",{fields(part)}}\n"
    })
    .join("")
}

fn write_sendings(now: Moment) {
  io.save_with(
    "sent",
    durable: false,
    add => for index in 0..message_count {
      at = sent_at(index, now)
      add(part_lines(index, at, part => {
        "\"message\":\"m{index}\",\"part\":{part},\"parts\":2,\"to\":\"+4477\",\"expires\":\"{at + 2h}\""
      }))
    },
  )
}

fn write_receipts(now: Moment, for_lost: Bool) {
  io.save_with(
    "receipts",
    durable: false,
    add => for index in 0..message_count {
      if is_lost(index) == for_lost {
        add(part_lines(index, sent_at(index, now) + 5s, _ => `"status":"delivered"`))
      }
    },
  )
}

// Plays the program's output on `screen`, which is a terminal emulator, until that shows `text`.
fn wait_for(terminal: net.Conn, edit screen: tui.Pane, text: Str) {
  deadline = Clock.monotonic() + 40s  // The clock on the screen keeps output coming for ever.
  while not screen.frame(0).text().contains(text) {
    output = tasks.limit_waits(10s, () => terminal.next()) catch _ { none }
    in_time = if Clock.monotonic() < deadline { output } else { none }
    _ = screen.push(in_time else panic("it didn't show {text}, but {screen.frame(0).text()}"))
  }
}

fn main() {
  now = Clock.now()
  write_sendings(now)
  write_receipts(now, for_lost: false)
  io.save("sent.0", "")
  io.save("receipts.0", "")

  // A command can have options only if its program is named in the same string.
  io.copy_file(settings.path("PROGRAM") else panic("PROGRAM isn't set"), "./receipt-watch")
  options = exec.Start {
    input: :terminal,
    output: :terminal,
    rows: 24,
    columns: 80,
    input_permit: exec.any_input(),
  }

  :started(child) = exec.start(
    "./receipt-watch --sent sent --receipts receipts --old-sent sent.0 --old-receipts receipts.0",
    options,
  ) else panic("it didn't start")
  terminal = Exec.stream(child, :input) else panic("it has no terminal")
  var screen = tui.Pane.new(80, 24, 0)
  wait_for(terminal, edit screen, "1 route in trouble")
  io.remove("sent.0")
  io.remove("receipts.0")
  terminal.add("\ras".bytes)
  wait_for(terminal, edit screen, "route-7: silent, acknowledged")
  wait_for(terminal, edit screen, "Saved 200 messages")
  if io.read_text("watch-data/resend-route-7.jsonl").count("\n") != 200 {
    panic("the list is wrong")
  }

  terminal.add("h".bytes)
  wait_for(terminal, edit screen, "Handed over batch 1: 200 messages")
  io.rename("watch-data/outbox/batch-000001.jsonl", "taken")
  if io.read("taken") != io.read("watch-data/resend-route-7.jsonl") { panic("the batch is wrong") }
  terminal.add("bry".bytes)
  wait_for(terminal, edit screen, "Released batch 1")
  terminal.add("\x1b".bytes)
  wait_for(terminal, edit screen, "Worth resending: 200")

  terminal.add("m".bytes)
  wait_for(terminal, edit screen, "Hand over m249987 to +4477?")
  _ = tasks.sleep(2s)  // A key that came at once would be taken for one that was typed ahead.
  terminal.add("y".bytes)
  wait_for(terminal, edit screen, "Handed over batch 2: m249987")
  wait_for(terminal, edit screen, "Worth resending: 199")

  io.rename("receipts", "receipts.1")
  write_receipts(now, for_lost: true)
  wait_for(terminal, edit screen, "route-7: healthy")
  wait_for(terminal, edit screen, "Worth resending: 0")
  terminal.add("q".bytes)

  // Read to the end, since it can't end while the terminal's buffer is full.
  while tasks.limit_waits(10s, () => terminal.next()) is not none {}
  if not exec.wait_for_end(child) is :exited(0) { panic("it didn't end cleanly") }
}
