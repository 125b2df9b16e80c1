// An operator's desk for tests: two logs on a fake disk, and the view with no terminal.
import io
import json
import extra/term_ui as ui
import extra/tui
import ./app { App }
import ./feed { Feed }
import ./health { Criteria }
import ./records { Receipt, Sending, Status }
import ./samples { Burst, receipt, start }
import ./view
import ./watch { Watch }

// What a terminal sends for these keys.
pub const up = "\x1b[A"
pub const down = "\x1b[B"
pub const home = "\x1b[H"
pub const end = "\x1b[F"
pub const page_down = "\x1b[6~"
pub const escape = "\x1b"

pub type Desk { pub app: App, pub session: ui.Session, pub now: Moment }

pub fn sent_lines(records: [Sending]) -> Text {
  records.map(record => json.encode(record) + "\n").join("")
}

pub fn receipt_lines(records: [Receipt]) -> Text {
  records.map(record => json.encode(record) + "\n").join("")
}

// Returns the lines that the bursts put in the sending log and in the receipt log.
pub fn log_lines(bursts: [Burst]) -> (Text, Text) {
  records = bursts.map(burst => burst.records())
  (sent_lines(records.flat_map(pair => pair.0)), receipt_lines(records.flat_map(pair => pair.1)))
}

// Adds the bursts to the logs.
pub fn write_logs(bursts: [Burst]) {
  (sent, received) = log_lines(bursts)
  io.open_to_write("sent").add(sent)
  io.open_to_write("receipts").add(received)
}

pub fn Desk.new(bursts: [Burst]) -> Desk {
  write_logs(bursts)
  Desk.open(start)
}

// Starts a watch on whatever is on the disk.
pub fn Desk.open(now: Moment, criteria: Criteria = Criteria {}) -> Desk {
  var feed = Feed.new()
  feed.follow(:sendings, "sent")
  feed.follow(:receipts, "receipts")
  var desk = Desk {
    app: App(Watch(feed, criteria, "data")),
    session: ui.Session.new((80, 24)),
    now,
  }

  _ = desk.app.refresh(now)
  _ = desk.screen()
  desk
}

fn Desk.frame(edit self) -> tui.Frame {
  @session.render((edit provider) => with ui.View = edit provider { view.show(edit @app, @now) })
}

pub fn Desk.highlighted_message(edit self) -> Text { ui.highlighted_text(@frame()).cut(' ').0 }

// Returns the text on the screen, with single spaces between its words.
pub fn Desk.screen(edit self) -> Text {
  @frame().text().lines().map(line => line.words().list().join(" ")).join("\n")
}

pub fn Desk.press(edit self, keys: Str) -> Text {
  @session.send_keys(keys)
  @screen()
}

// Timers that fall due are handled along with the next keys.
pub fn Desk.advance(edit self, time: Duration) {
  @now += time
  @session.advance(time)
}

pub fn Desk.wait(edit self, time: Duration) -> Text {
  @advance(time)
  @screen()
}

// Gives the operator a moment to see the screen, so that the next keys weren't typed ahead of it.
// That's too short to count towards any message's age.
pub fn Desk.look(edit self) {
  for _ in 0..2 {
    @session.advance(1ms)
    _ = @frame()
  }
}

// Presses keys that end with m, and agrees to the question once it has been seen.
pub fn Desk.press_and_agree(edit self, keys: Str) -> Text {
  expect @press(keys).contains("Hand over ")
  @look()
  @press("y")
}

pub fn log_sent(records: [Sending]) { io.append_lines("sent", sent_lines(records)) }

pub fn log_receipts(records: [Receipt]) { io.append_lines("receipts", receipt_lines(records)) }

pub fn log_status(records: [Sending], status: Status) {
  log_receipts(records.map(record => {
    Receipt { ..receipt(record.id, status), at: record.at + 4s, route: record.route }
  }))
}

// Starts from the first screen, and leaves the route open.
pub fn Desk.open_route(edit self, name: Str) -> Text {
  row = @app.watch.routes.find_where(route => route.name == name) else panic("{name} has messages")
  @press(home + down.repeat(row) + "\r")
}

pub fn log_failed(records: [Sending]) {
  log_sent(records)
  log_status(records, :failed)
}

pub fn Desk.resend_count(self, name: Str) -> Int? {
  @app.watch.routes.first_where(route => route.name == name)?.resend_count
}

// Starts a watch that has handed these messages over as batch 1, and leaves north open.
pub fn after_handing_over(records: [Sending]) -> Desk {
  log_failed(records)
  var desk = Desk([])
  expect desk.press("\rh").contains("Handed over batch 1")
  desk
}
