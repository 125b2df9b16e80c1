// Which route, message and batch the operator has chosen.
part of app

// Closes the browser if its route has gone. This isn't a method, since the App's claims don't hold
// until it has run.
fn reload(edit browser: Browser?, name: Text?, watch: Watch) {
  route = watch.routes.first_where(each_route => each_route.name == name) else {
    browser = none
    return
  }

  if edit browser is some(open) {
    open.reload(watch.feed.ledger, watch.batches, route, watch.surveyed_at)
  }
}

pub fn App.selected_row(self) -> Size {
  @watch.routes.find_where(route => route.name == @selected_name) else 0
}

pub fn App.selected_route(self) -> RouteReport? {
  // An open route's messages are shown under its own heading.
  claim if @watch.feed.state != :catching_up and @browser is some(browser) {
    result is some(route)
      and browser.agrees_with(@watch.feed.ledger, @watch.batches, route, @watch.surveyed_at)
  }

  @watch.routes.get(@selected_row())
}

pub fn App.select_row(edit self, row: Size) {
  @close_route()
  @selected_name = @watch.routes.get(row)?.name
}

pub fn App.open_route(edit self) {
  @browser = Browser.new()
  reload(edit @browser, @selected_name, @watch)
}

pub fn App.close_route(edit self) { @browser = none }

pub fn App.toggle_filter(edit self) {
  if edit @browser is some(browser) { browser.shows_all = not browser.shows_all }
  reload(edit @browser, @selected_name, @watch)
}

pub fn App.select_message(edit self, row: Size) {
  if edit @browser is some(browser) { browser.select(row) }
}

pub fn App.set_inspecting(edit self, is_inspecting: Bool) {
  if edit @browser is some(browser) { browser.is_inspecting = is_inspecting }
}

pub fn App.open_batches(edit self) { (@shows_batches, @selected_batch) = (true, none) }

pub fn App.close_batches(edit self) { @shows_batches = false }

pub fn App.selected_batch_row(self) -> Size {
  @watch.batch_reports.find_where(batch => batch.number == @selected_batch) else 0
}

pub fn App.select_batch(edit self, row: Size) {
  @selected_batch = @watch.batch_reports.get(row)?.number
}
