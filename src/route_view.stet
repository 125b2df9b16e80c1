// The screen for a route that has been opened.
import extra/term_ui as ui
import extra/tui { Run, Style }
import ./app { App }
import ./batches { Batches }
import ./browser { Browser }
import ./charts
import ./ledger { Ledger }
import ./message { Message, Part }
import ./routes_view { explanation }
import ./styles
import ./survey { RouteReport }
import ./wording

// The Fate column grows from this width when it has to name another attempt or a batch.
const least_fate_width = 18

// This is about what the To and Expires columns take.
const details_width = 24

// `spare_columns` is what's left once every column is shown, and is negative on a narrow screen.
pub data Room { spare_columns: Int, rows: Int }

table Column | title: Str   | width: ui.Length         | align: ui.Align {
  message    | "Message"    | :fill                    | :left
  to         | "To"         | :at_most(16)             | :left
  age        | "Age"        | :fixed(8)                | :right
  parts      | "Parts"      | :at_most(10)             | :left
  fate       | "Fate"       | :fixed(least_fate_width) | :left
  expires    | "Expires in" | :fit                     | :right
}

pub fn show(edit app: App, now: Moment, room: Room, is_tall: Bool) {
  route = app.selected_route() else panic("a route is closed when it's gone")
  heading = route_heading(app, route)
  ui.panel(heading, () => {
    explanation(route, app.watch.criteria.window)
    if is_tall {
      charts.age_table(route.breakdown, route.baseline != :missing)
    }
  })

  app.select_message(message_panel(open_browser(app), scene_of(app, route), room))
  if not open_browser(app).ids.is_empty() and ui.is_pressed(:enter, help: "parts") {
    app.set_inspecting(true)
  }

  if open_browser(app).is_inspecting {
    app.set_inspecting(parts_dialog(open_browser(app), scene_of(app, route)))
  }

  if route.health.verdict.is_trouble() and ui.is_pressed(:char('a'), help: "acknowledge") {
    app.acknowledge(route)
  }

  if ui.is_pressed(:char('s'), help: "save list") { app.save_resend_list(route.name, now) }
  if ui.is_pressed(:char('h'), help: "hand over") { app.hand_over(:route(route.name), now) }
  if ui.is_pressed(:char('m'), help: "hand over one") { app.ask_to_hand_over(now) }
  if ui.is_pressed(:char('f'), help: "filter") { app.toggle_filter() }
  if ui.is_pressed(:escape, help: "back") { app.close_route() }
}

fn route_heading(app: App, route: RouteReport) -> Text {
  proved require app.watch.routes.has(route)

  heading = "{route.name}: {route.health.verdict}"
  if app.watch.is_acknowledged(route)
      and app.watch.acknowledgements.time_of(route.name) is some(at) {
    return "{heading}, acknowledged at {wording.clock(at)}"
  }

  heading
}

// What a message is shown against.
type Scene { route: read RouteReport, ledger: read Ledger, batches: read Batches, now: Moment }

fn scene_of(app: App, route: RouteReport) -> Scene {
  Scene {
    route,
    ledger: app.watch.feed.ledger,
    batches: app.watch.batches,
    now: app.watch.surveyed_at,
  }
}

fn open_browser(app: App) -> read Browser {
  app.browser else panic("this screen is for an open route")
}

// Returns the row that's selected.
fn message_panel(browser: Browser, scene: Scene, room: Room) -> Size {
  var row = browser.row
  title = if browser.shows_all { "All messages" } else { "Worth resending" }
  ui.panel("{title}: {browser.ids.size.with_commas()}", height: :fill, () => {
    if browser.ids.is_empty() {
      ui.label("None.")
    } else {
      row = message_table(browser, scene, room)
    }
  })

  row
}

fn message_table(browser: Browser, scene: Scene, room: Room) -> Size {
  growth = fate_growth(browser, scene, room)
  shown = Column.all.filter(column => growth <= room.spare_columns or column is not :to | :expires)
  columns = shown.map(column => {
    width: ui.Length = if column == :fate {
      :fixed(least_fate_width + growth)
    } else {
      column.width
    }

    ui.TableColumn { title: column.title, width, align: column.align }
  })

  ui.table_list("messages", columns, browser.ids.size, browser.row, (row, column) => {
    cell(scene.ledger.messages[browser.ids[row]], shown[column], scene)
  })
}

// Returns how much wider the Fate column has to be, for the rows that could be on the screen. It
// may take the room of the details, but not that of the messages' own ids.
fn fate_growth(browser: Browser, scene: Scene, room: Room) -> Size {
  nearby = browser.ids[max(browser.row - room.rows, 0)..].first_items(2 * room.rows)
  widest =
    nearby.map(id => tui.display_width(full_fate(scene.ledger.messages[id], scene))).max() else 0
  max(min(widest - least_fate_width, room.spare_columns + details_width), 0)
}

fn cell(message: Message, column: Column, scene: Scene) {
  match column {
    :message => ui.label(message.id)
    :to => ui.label(message.to)
    :age => ui.label(wording.span(scene.now - message.last_sent_at), align: :right)
    :parts => ui.styled_text(message.parts.map(part_mark), wraps: false)
    :fate => ui.label(full_fate(message, scene), style: describe_fate(message, scene).1)
    :expires => {
      left = message.expires - scene.now
      ui.label(if left > 0s { wording.span(left) } else { "-" }, align: :right)
    }
  }
}

// Returns a message's own fate, and then what else has been done about its text.
fn full_fate(message: Message, scene: Scene) -> Text {
  var text = describe_fate(message, scene).0
  if scene.ledger.resent.has(message.id) { text.add(", resent") }
  if delivered_instead(message, scene) is some(other) { text.add(", delivered as {other}") }
  if scene.batches.waiting_in(message.id, scene.ledger, scene.now) is some(number) {
    text.add(", in batch {number}")
  }

  text
}

fn delivered_instead(message: Message, scene: Scene) -> Text? {
  if message.is_delivered() { none } else { scene.ledger.attempts.delivered_as(message.id) }
}

fn describe_fate(message: Message, scene: Scene) -> (Text, Style) {
  age = scene.now - message.last_sent_at
  match message.fate(scene.now) {
    :delivered => ("delivered", styles.good)
    :failed => ("failed", styles.bad)
    :rejected => ("rejected", styles.muted)
    :expired => ("expired", styles.muted)
    :waiting if age < scene.route.health.judging_age => ("fresh", styles.muted)
    :waiting if age < scene.route.overdue_age => ("waiting", styles.plain)
    :waiting => ("overdue", styles.warning)
  }
}

fn part_mark(part: Part?) -> Run {
  sent = part else return Run { text: "?", style: styles.warning }
  notice = sent.notice else return Run { text: "○" }
  match notice.status {
    :pending => Run { text: "◐" }
    :delivered => Run { text: "●", style: styles.good }
    :failed | :expired | :rejected => Run { text: "×", style: styles.bad }
  }
}

// Returns whether it's still open.
fn parts_dialog(browser: Browser, scene: Scene) -> Bool {
  var is_open = true
  message = scene.ledger.messages[browser.ids[browser.row]]
  title = "{message.id} to {message.to}: {describe_fate(message, scene).0}"
  ui.dialog("parts", title, width: :fixed(72), () => {
    if delivered_instead(message, scene) is some(other) {
      ui.text("Its text was delivered as {other}.", style: styles.good)
    }

    for index, part in message.parts {
      ui.styled_text([part_mark(part), Run { text: " {index + 1}  {wording.part_story(part)}" }])
    }

    if ui.is_pressed(:escape, help: "close") or ui.is_pressed(:enter) { is_open = false }
    ui.key_help()
  })

  is_open
}
