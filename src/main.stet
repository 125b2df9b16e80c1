// receipt-watch --sent FILE --receipts FILE
//
// Follows a text gateway's logs, and shows which carrier routes have stopped delivering.
import cli
import io
import screen_io { ScreenIo }
import terminal
import extra/term_ui as ui
import ./app { App }
import ./feed { Feed }
import ./health { Timing }
import ./normal { history }
import ./view

// Shows which carrier routes accept texts but have stopped delivering them.
data Options {
  sent: List<cli.File>,      // a log of the parts that were sent; may be repeated
  receipts: List<cli.File>,  // a log of receipts; may be repeated
  window: Duration = 15m,    // how old a message can be and still count as recent
  grace: Duration = 1m,      // how old a message has to be before it's judged
}
  where not sent.is_empty() and not receipts.is_empty(), "give both --sent and --receipts",
    0s <= grace < window < history, "--window has to be longer than --grace, and under 24h"

Options is cli.Cli { sent as "--sent FILE", receipts as "--receipts FILE" }

// How long the program has to finish after a signal such as SIGTERM.
const time_to_stop = 5s

fn open_app(options: Options) -> App {
  var feed = Feed.new()
  for file in options.sent { feed.follow(:sendings, file.path()) }
  for file in options.receipts { feed.follow(:receipts, file.path()) }
  App.new(feed, Timing { window: options.window, grace: options.grace })
}

// Takes over the terminal, runs the view until it ends, and then puts the terminal back.
fn run_on_screen(edit app: App) -> ui.Ending {
  (ending, received) = terminal.full_screen(time_to_stop, screen => with ScreenIo = screen.io() {
    // `ui.run` would copy the whole ledger for every key.
    ui.run_without_undo((edit provider) => with ui.View = edit provider {
      view.show(edit app, Clock.now())
    })
  })

  // If a signal stopped the program, it exits by that signal once main has returned.
  if received is some(signal) { Signals.exit_with_signal(signal) }
  ending
}

fn main() -> u8 {
  options = cli.read<Options>("receipt-watch") catch e { return cli.report(e) }
  var app = open_app(options) catch e { return io.report(1, "receipt-watch: {e}") }
  ending = run_on_screen(edit app) catch e {
    return io.report(1, "receipt-watch: can't use the terminal: {e}")
  }

  match ending {
    :quit => 0
    :interrupted => 130  // as a shell reports Ctrl-C
  }
}
