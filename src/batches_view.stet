// The screen that has a row for each batch.
import extra/term_ui as ui
import ./app { App }
import ./batches { BatchReport }
import ./outbox
import ./styles
import ./wording

table Column | title: Str  | width: ui.Length | align: ui.Align {
  number     | "Batch"     | :fit             | :left
  time       | "Time"      | :fit             | :left
  size       | "Size"      | :fit             | :right
  delivered  | "Delivered" | :fit             | :right
  resent     | "Resent"    | :fit             | :right
  expired    | "Expired"   | :fit             | :right
  released   | "Released"  | :fit             | :right
  waiting    | "Waiting"   | :fit             | :right
  mark       | ""          | :fill            | :left
}

pub fn show(edit app: App) {
  ui.panel("Batches", height: :fill, () => {
    if not app.watch.batch_reports.is_empty() {
      batch_table(edit app)
    } else if app.watch.feed.state == :catching_up {
      ui.label("They're counted once the logs have been read.")
    } else {
      ui.label("No batches.")
    }
  })

  if app.watch.batch_reports.get(app.selected_batch_row()) is some(batch) {
    age = wording.span(app.watch.surveyed_at - batch.at)
    ui.label("Made {age} ago, as {outbox.file_name(batch.number)}", style: styles.muted)
    if ui.is_pressed(:char('r'), help: "release") { app.ask_to_release(batch.number) }
  }

  if ui.is_pressed(:escape, help: "back") { app.close_batches() }
}

fn batch_table(edit app: App) {
  columns = Column.all.map(column => {
    ui.TableColumn { title: column.title, width: column.width, align: column.align }
  })

  selected = ui.table_list(
    "batches",
    columns,
    app.watch.batch_reports.size,
    app.selected_batch_row(),
    (row, column) => { cell(app.watch.batch_reports[row], Column.all[column]) },
  )
  app.select_batch(selected)
}

fn cell(batch: BatchReport, column: Column) {
  text = match column {
    :number => "{batch.number}"
    :time => wording.clock(batch.at)
    :size => batch.size.with_commas()
    :delivered => batch.delivered.with_commas()
    :resent => batch.resent.with_commas()
    :expired => batch.expired.with_commas()
    :released => batch.released.with_commas()
    :waiting => batch.waiting.with_commas()
    :mark => return ui.label(if batch.is_stuck { "stuck" } else { "" }, style: styles.bad)
  }

  ui.label(text, align: column.align)
}
