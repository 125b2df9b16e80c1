// The program's state, and what an operator can do to it. This knows nothing about drawing.
import ./feed { Feed }
import ./health { Timing }
import ./survey { RouteReport, survey }

// The outcome of an action, which is shown for a while.
pub data Remark { text: Text, is_warning: Bool }

pub type App {
  pub readonly feed: Feed,
  pub readonly timing: Timing,
  pub readonly routes: List<RouteReport> = [],
  pub remark: Remark? = none,
  // The selection goes by name, so that it stays on its route when the order changes.
  selected_name: Text? = none,
}

pub fn App.new(take feed: Feed, timing: Timing) -> App { App { feed, timing } }

// Reads more of the logs, and judges the routes again. That waits for the end of the logs, since a
// route looks silent while its receipts are still unread.
pub fn App.refresh(edit self, now: Moment) {
  @feed.poll()
  if @feed.state == :catching_up { return }
  @routes = survey(@feed.ledger, @timing, now)
}

pub fn App.selected_row(self) -> Size {
  @routes.find_where(route => route.name == @selected_name) else 0
}

pub fn App.selected_route(self) -> read RouteReport? { @routes.get(@selected_row()) }

pub fn App.select_row(edit self, row: Size) { @selected_name = @routes.get(row)?.name }

pub fn App.warn(edit self, text: Str) { @remark = Remark { text, is_warning: true } }
