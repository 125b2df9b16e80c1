// receipt-watch --sent FILE --receipts FILE
//
// Follows a text gateway's logs, and shows which carrier routes have stopped delivering.
import cli
import io
import json
import screen_io { ScreenIo }
import terminal
import extra/term_ui as ui
import ./acknowledgements
import ./app { App }
import ./batches { DamagedRecord }
import ./demo { Gateway }
import ./feed { Feed, LogKind }
import ./follower { CompressedLog }
import ./health { Criteria }
import ./normal { Percent, history }
import ./outbox
import ./saving
import ./view
import ./watch { Watch }

// This keeps a later change from saving a list without first reading the logs again.
claim never uses saving.save_list except [App.save_resend_list]

// This does the same for a batch.
claim never uses outbox.write_batch except [App.change_batches]

// Only the operator acknowledges a route.
claim never uses Watch.acknowledge except [App.acknowledge]

// Shows which carrier routes accept texts but have stopped delivering them.
data Options {
  sent: List<cli.File>,  // a log of the parts that were sent
  receipts: List<cli.File>,  // a log of receipts
  old_sent: List<cli.File>,  // a rotated log of the parts that were sent, which may go away
  old_receipts: List<cli.File>,  // a rotated log of receipts, which may go away
  window: Duration = 15m,  // how old a message can be and still count as recent
  grace: Duration = 1m,  // how old a message has to be before it's judged
  least_normal: Percent = 90,  // the least percentage confirmed within a window that can be normal
  out: cli.File?,  // the folder to save in, in place of ./watch-data
  demo: Bool,  // watch a made-up gateway, in a folder named demo inside that one
}
  where sent.is_empty() == demo and receipts.is_empty() == demo,
    "give both --sent and --receipts, or else --demo",
    not demo or (old_sent.is_empty() and old_receipts.is_empty()), "--demo takes no logs",
    0s <= grace < window < history, "--window has to be longer than --grace, and under 24h"

Options is cli.Cli {
  sent as "--sent FILE",
  receipts as "--receipts FILE",
  old_sent as "--old-sent FILE",
  old_receipts as "--old-receipts FILE",
  least_normal as "--least-normal PERCENT",
  out as "--out FOLDER"
}

// How long the program has to finish after a signal such as SIGTERM.
const time_to_stop = 5s

// The demo has a folder of its own, so that its files are never taken for real ones.
fn Options.folder(self) -> Path {
  folder: Path = if @out is some(chosen) { chosen.path() } else { "watch-data" }
  if @demo { "{folder}/demo" } else { folder }
}

// `gateway` is there only in the demo.
type State { app: App, gateway: Gateway? }

fn State.open(options: Options) -> State {
  gateway = if options.demo { Gateway.start(options.folder(), Clock.now()) } else { none }
  if options.demo {
    io.remove(acknowledgements.file_in(options.folder()))
    io.remove(batches.file_in(options.folder()))
  }

  var feed = Feed.new()
  if gateway is some(started) {
    for kind in LogKind.all { feed.follow(kind, started.log_path(kind)) }
  }

  for file in options.old_sent { feed.follow_old(:sendings, file.path()) }
  for file in options.sent { feed.follow(:sendings, file.path()) }
  for file in options.old_receipts { feed.follow_old(:receipts, file.path()) }
  for file in options.receipts { feed.follow(:receipts, file.path()) }
  criteria = Criteria {
    window: options.window,
    grace: options.grace,
    least_normal: options.least_normal,
  }

  State { app: App(Watch(feed, criteria, options.folder())), gateway }
}

fn State.show(edit self) {
  if edit @gateway is some(gateway) and ui.every("demo", 1s) {
    gateway.write_until(Clock.now()) catch e { @app.warn("The demo can't write: {e}") }
  }

  view.show(edit @app, Clock.now())
}

// Takes over the terminal, runs the view until it ends, and then puts the terminal back.
fn run_on_screen(edit state: State) -> ui.Ending {
  (ending, received) = terminal.full_screen(time_to_stop, screen => with ScreenIo = screen.io() {
    // `ui.run` would copy the whole ledger for every key.
    ui.run_without_undo((edit provider) => with ui.View = edit provider { state.show() })
  })

  // If a signal stopped the program, it exits by that signal once main has returned.
  if received is some(signal) { Signals.exit_with_signal(signal) }
  ending
}

pub fn main() -> u8 {
  options = cli.read<Options>("receipt-watch") catch e { return cli.report(e) }
  var state = State.open(options) catch e {
    return match e {
      io.Error(problem) => io.report(1, "receipt-watch: {problem}")
      CompressedLog(log) => io.report(1, "receipt-watch: {log.name} is compressed: unpack it first")
      json.Error(problem) => io.report(1, "receipt-watch: acknowledged.json is damaged: {problem}")
      DamagedRecord(problem) => io.report(1, "receipt-watch: {problem}")
    }
  }

  ending = run_on_screen(edit state) catch e {
    return io.report(1, "receipt-watch: can't use the terminal: {e}")
  }

  match ending {
    :quit => 0
    :interrupted => 130  // as a shell reports Ctrl-C
  }
}
