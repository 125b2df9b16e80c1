// What every screen shares: the timer that refreshes it, its heading and its last lines.
import extra/term_ui as ui
import extra/tui { Run }
import ./app { App }
import ./batches_view
import ./dialogs
import ./question_view
import ./route_view { Room }
import ./routes_view
import ./styles
import ./wording

const refresh_interval = 1s
const remark_time = 10s

// With less room than this, details make way for the names and the list of messages.
const wide_columns = 76
const tall_rows = 17

// This runs again after every key or timer, so it changes the state only inside a handler.
pub fn show(edit app: App, now: Moment) {
  // This has to come before the refresh, whose news isn't drawn until the end of this frame.
  if not app.unseen.is_empty() and ui.every("frame", 1ms) { app.begin_frame() }

  is_catching_up = app.watch.feed.state == :catching_up
  if ui.every("refresh", if is_catching_up { 1ms } else { refresh_interval }) {
    _ = app.refresh(now)
  }

  if not app.shows_batches and ui.is_pressed(:char('b'), help: "batches") { app.open_batches() }

  ui.with_size((columns, rows) => {
    page(edit app, now)
    question_view.show(edit app, now, columns, rows)
  })
}

fn page(edit app: App, now: Moment) {
  ui.with_size(height: :fixed(1), (columns, _) => heading(app, now, columns))
  ui.with_size((columns, rows) => {
    spare_columns = columns - wide_columns
    if app.shows_batches {
      batches_view.show(edit app)
    } else if app.browser is none {
      routes_view.show(edit app, now, is_wide: spare_columns >= 0)
    } else {
      route_view.show(edit app, now, Room { spare_columns, rows }, is_tall: rows >= tall_rows)
    }
  })

  show_remark(edit app)
  log_status(app)
  dialogs.show(edit app)
  if ui.is_pressed(:char('q'), help: "quit") { ui.quit() }
  ui.key_help()
}

// The title is left out when the rest needs its room.
fn heading(app: App, now: Moment, columns: Size) {
  (title, time, gap) = ("Receipt Watch", "{wording.clock(now)} UTC", 2)
  summaries = [trouble_summary(app), stuck_summary(app)].filter_map(summary => summary)
  width = title.size + summaries.sum(summary => gap + summary.text.size) + 2 * gap + time.size
  ui.row(gap: gap, () => {
    if width <= columns { ui.label(title, style: styles.strong) }
    for summary in summaries { ui.label(summary.text, style: summary.style) }
    ui.spacer()
    ui.label(time, style: styles.muted)
  })
}

fn trouble_summary(app: App) -> Run? {
  troubled = app.watch.routes.count(route => route.health.verdict.is_trouble())
  if troubled == 0 { return none }
  summary = "{troubled.with_noun("route", "routes")} in trouble"
  match app.watch.routes.count(route => app.watch.is_acknowledged(route)) {
    0 => Run { text: summary, style: styles.bad }
    count if count < troubled => Run { text: "{summary}, {count} acknowledged", style: styles.bad }
    else => Run { text: "{summary}, all acknowledged", style: styles.warning }
  }
}

fn stuck_summary(app: App) -> Run? {
  stuck = app.watch.batch_reports.count(batch => batch.is_stuck)
  if stuck == 0 { return none }
  Run { text: "{stuck.with_noun("batch", "batches")} stuck", style: styles.bad }
}

fn show_remark(edit app: App) {
  remark = app.remark else return
  ui.text(remark.text, style: if remark.is_warning { styles.bad } else { styles.good })

  // A new remark stops the timer, which starts again once that has been drawn.
  if not app.unseen.has(:remark) and ui.after("remark", remark_time) { app.clear_remark() }
}

fn log_status(app: App) {
  feed = app.watch.feed
  message_count = wording.messages(feed.ledger.messages.size)
  match feed.state {
    :catching_up => ui.label("Reading the logs: {message_count} so far", style: styles.warning)
    :unreadable(reason) => ui.text("Verdicts may be wrong. Can't read {reason}", style: styles.bad)
    :current => ui.row(gap: 3, () => {
      ui.label(message_count, style: styles.muted)
      ui.label(
        "unmatched receipts: {feed.ledger.unmatched_count().with_commas()}",
        style: styles.muted,
      )
      if feed.skipped_count > 0 {
        ui.label(
          "skipped lines: {feed.skipped_count.with_commas()} (press l)",
          style: styles.warning,
        )
      }
    })
  }
}
