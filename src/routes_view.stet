// The first screen, which has a row for each route.
import extra/term_ui as ui
import ./app { App }
import ./charts
import ./styles
import ./survey { RouteReport }
import ./wording

table Column | title: Str  | width: ui.Length | align: ui.Align {
  route      | "Route"     | :fill            | :left
  status     | "Status"    | :fixed(10)       | :left
  trend      | "Trend"     | :fit             | :left
  judged     | "Judged"    | :fit             | :right
  confirmed  | "Confirmed" | :fit             | :right
  normal     | "Normal"    | :fit             | :right
  fresh      | "Fresh"     | :fit             | :right
  resend     | "Resend"    | :fit             | :right
}

pub fn show(edit app: App, now: Moment, is_wide: Bool) {
  ui.panel("Routes, last {wording.span(app.watch.criteria.window)}", height: :fill, () => {
    if app.watch.routes.is_empty() {
      ui.label("No messages yet.")
    } else {
      route_table(edit app, is_wide)
    }
  })

  if app.selected_route() is some(route) {
    ui.panel(route.name, () => explanation(route, app.watch.criteria.window))
    if ui.is_pressed(:enter, help: "open") { app.open_route() }
  }

  if ui.is_pressed(:char('H'), help: "hand over troubled routes") {
    app.hand_over(:troubled_routes, now)
  }
}

fn route_table(edit app: App, is_wide: Bool) {
  shown = Column.all.filter(column => is_wide or column is not :trend | :judged | :fresh)
  columns = shown.map(column => {
    ui.TableColumn { title: column.title, width: column.width, align: column.align }
  })

  selected = ui.table_list(
    "routes",
    columns,
    app.watch.routes.size,
    app.selected_row(),
    (row, column) => { cell(app, row, shown[column]) },
  )
  app.select_row(selected)
}

fn cell(app: App, row: Size, column: Column) {
  route = app.watch.routes[row]
  health = route.health
  text = match column {
    :route => return ui.label(route.name)
    :status if app.watch.is_acknowledged(route) => return ui.label("{health.verdict} ✓")
    :status => return ui.label(health.verdict.name, style: styles.of_verdict(health.verdict))
    :trend => return ui.styled_text(charts.trend_marks(route.breakdown.trend), wraps: false)
    :judged => health.judged.sent.with_commas()
    :confirmed => health.judged.confirmed.with_commas()
    :normal => if route.baseline == :missing { "?" } else { wording.normal_count(health.judged) }
    :fresh => health.fresh_count.with_commas()
    :resend => route.resend_count.with_commas()
  }

  ui.label(text, align: column.align)
}

pub fn explanation(route: RouteReport, window: Duration) {
  ui.text(wording.finding(route, window), style: styles.of_verdict(route.health.verdict))
  ui.text(wording.basis(route, window), style: styles.muted)
}
