// An operator's desk for tests: two logs on a fake disk, and the view with no terminal.
import io
import json
import extra/term_ui as ui
import ./app { App }
import ./feed { Feed }
import ./health { Timing }
import ./samples { Burst, start }
import ./view

pub type Desk { pub app: App, pub session: ui.Session, pub now: Moment }

// Returns the lines that the bursts put in the sending log and in the receipt log.
pub fn log_lines(bursts: [Burst]) -> (Text, Text) {
  var sent = "", received = ""
  for burst in bursts {
    (sendings, receipts) = burst.records()
    for record in sendings { sent.add(json.encode(record) + "\n") }
    for record in receipts { received.add(json.encode(record) + "\n") }
  }

  (sent, received)
}

// Adds the bursts to the logs.
pub fn write_logs(bursts: [Burst]) {
  (sent, received) = log_lines(bursts)
  io.open_to_write("sent").add(sent)
  io.open_to_write("receipts").add(received)
}

pub fn Desk.new(bursts: [Burst]) -> Desk {
  write_logs(bursts)
  Desk.open(start)
}

// Starts a watch on whatever is on the disk.
pub fn Desk.open(now: Moment) -> Desk {
  var feed = Feed.new()
  feed.follow(:sendings, "sent")
  feed.follow(:receipts, "receipts")
  var desk = Desk { app: App.new(feed, Timing {}, "data"), session: ui.Session.new((80, 24)), now }
  desk.app.refresh(now)
  _ = desk.screen()
  desk
}

// Returns the text on the screen, with single spaces between its words.
pub fn Desk.screen(edit self) -> Text {
  frame =
    @session.render((edit provider) => with ui.View = edit provider { view.show(edit @app, @now) })
  frame.text().lines().map(line => line.words().list().join(" ")).join("\n")
}

pub fn Desk.press(edit self, keys: Str) -> Text {
  @session.send_keys(keys)
  @screen()
}

pub fn Desk.wait(edit self, time: Duration) -> Text {
  @now += time
  @session.advance(time)
  @screen()
}
