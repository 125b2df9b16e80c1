// The program's state, and what an operator can do to it. This knows nothing about drawing.
import ./acknowledgements { Acknowledgements }
import ./browser { Browser }
import ./feed { Feed }
import ./health { Timing }
import ./resend { resend_list, save_list }
import ./survey { RouteReport, survey }
import ./wording

const tidy_interval = 10m

// The outcome of an action, which is shown for a while.
pub data Remark { text: Text, is_warning: Bool }

pub table Dialog | title: Str {
  help           | "What the screen means"
  skipped_lines  | "Skipped lines, from the newest"
}

pub type App {
  pub readonly feed: Feed,
  pub readonly timing: Timing,
  folder: Path,
  pub readonly acknowledgements: Acknowledgements,
  has_unsaved_acknowledgements: Bool = false,
  pub readonly routes: List<RouteReport> = [],
  pub readonly surveyed_at: Moment = Moment.epoch(),
  tidied_at: Moment = Moment.epoch(),
  pub browser: Browser? = none,  // This is there while the selected route is open.
  pub dialog: Dialog? = none,
  pub remark: Remark? = none,
  // The selection goes by name, so that it stays on its route when the order changes.
  selected_name: Text? = none,
}
  claim every j in 0..@routes.size {
    every i in 0..j { @routes[i].name != @routes[j].name }
  }

  // Whatever has happened, each acknowledgement covers the health that's shown beside it.
  claim every route in @routes {
    if @acknowledgements.has(route.name) {
      @acknowledgements.covers(route.name, route.health, @surveyed_at)
    }
  }

  // Nothing takes one away while it covers its route.
  claim every method {
    every route in @routes {
      if (old @acknowledgements).covers(route.name, route.health, @surveyed_at) {
        @acknowledgements.has(route.name)
      }
    }
  }

  // Only the operator adds or changes one.
  claim every method except [acknowledge] { @acknowledgements.are_among(old @acknowledgements) }

// Everything is saved in `folder`, which is made when it's first needed.
pub fn App.new(take feed: Feed, timing: Timing, folder: Path) -> App {
  App { feed, timing, folder, acknowledgements: Acknowledgements.load(folder) }
}

// Reads more of the logs, and judges the routes again. That waits for the end of the logs, since a
// route looks silent while its receipts are still unread.
pub fn App.refresh(edit self, now: Moment) {
  claim @feed.state == :catching_up
    or (@surveyed_at == now and @routes == survey(@feed.ledger, @timing, now))

  @feed.poll()
  if @feed.state == :catching_up { return }
  if (now - @tidied_at).ms().abs() >= tidy_interval.ms() {
    @feed.forget_old_messages(now)
    @tidied_at = now
  }

  @routes = survey(@feed.ledger, @timing, now)
  @surveyed_at = now
  healths = Map.of(@routes, route => (route.name, route.health))
  has_any_ended = @acknowledgements.review(healths, now)
  @reload_browser()

  if has_any_ended {
    @save_acknowledgements()
  } else if @has_unsaved_acknowledgements {
    @retry_saving_acknowledgements()
  }
}

fn App.reload_browser(edit self) {
  route =
    @routes.first_where(each_route => each_route.name == @selected_name) else return @close_route()
  if edit @browser is some(browser) { browser.reload(@feed.ledger, route, @surveyed_at) }
}

pub fn App.selected_row(self) -> Size {
  @routes.find_where(route => route.name == @selected_name) else 0
}

pub fn App.selected_route(self) -> RouteReport? { @routes.get(@selected_row()) }

pub fn App.select_row(edit self, row: Size) { @selected_name = @routes.get(row)?.name }

pub fn App.open_route(edit self) {
  @browser = Browser.new()
  @reload_browser()
}

pub fn App.close_route(edit self) { @browser = none }

pub fn App.toggle_filter(edit self) {
  if edit @browser is some(browser) { browser.shows_all = not browser.shows_all }
  @reload_browser()
}

pub fn App.is_acknowledged(self, route: RouteReport) -> Bool {
  proved require @routes.has(route)
  claim result
    == (route.health.verdict is :silent | :degraded
      and @acknowledgements.covers(route.name, route.health, @surveyed_at))

  route.health.verdict.is_trouble() and @acknowledgements.time_of(route.name) is not none
}

// This is for the trouble that's on the screen, and not any that has begun since.
pub fn App.acknowledge(edit self, route: RouteReport) {
  proved require @routes.has(route) and route.health.verdict is :silent | :degraded
  claim before Acknowledgements.add(_, name, health, at) {
    name == route.name and health == route.health and at == old @surveyed_at
  }

  claim @acknowledgements.covers(route.name, route.health, @surveyed_at)

  @acknowledgements.add(route.name, route.health, @surveyed_at)
  @save_acknowledgements()
}

fn App.save_acknowledgements(edit self) {
  @has_unsaved_acknowledgements = true
  @acknowledgements.save(@folder) catch e { return @warn("Acknowledgements weren't saved: {e}") }
  @has_unsaved_acknowledgements = false
}

// Otherwise a restart could bring back one that has ended. The operator has been warned already,
// and a warning every second would hide all other remarks.
fn App.retry_saving_acknowledgements(edit self) {
  @acknowledgements.save(@folder) catch _ { return }
  @has_unsaved_acknowledgements = false
}

// The screen may be a second old, so this reads the logs again. A receipt that went unread could
// put a delivered message on the list.
pub fn App.save_resend_list(edit self, name: Str, now: Moment) {
  @refresh(now)
  if @feed.state != :current {
    return @warn("Not saved: the logs haven't been read to their ends.")
  }

  route = @routes.first_where(each_route => each_route.name == name)
    else return @warn("Not saved: {name} has no messages left.")

  list = resend_list(@feed.ledger, name, route.overdue_age, now)
  path = save_list(@folder, name, list) catch e { return @warn("Not saved: {e}") }
  text = "Saved {wording.messages(list.size)} in {path.display()} at {wording.clock(now)}"
  @remark = Remark { text, is_warning: false }
}

pub fn App.warn(edit self, text: Str) { @remark = Remark { text, is_warning: true } }
