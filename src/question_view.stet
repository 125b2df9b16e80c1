// The dialog for whichever question the watch is asking.
import extra/term_ui as ui
import extra/tui { Run }
import ./app { App }
import ./question { Choice }

// This is what a dialog's border and padding take.
const border_columns = 4
const border_rows = 2

data Layout { title: Text, width: Size, lines: List<Text> = [] }

pub fn show(edit app: App, now: Moment, columns: Size, rows: Size) {
  asked = app.question else return
  layout = match asked {
    :hand_over(chosen) =>
      hand_over_layout(chosen, columns, rows) else return app.refuse_unshown_question()
    :release(number) => Layout { title: "Release batch {number}?", width: 60 }
  }

  ui.dialog("question", layout.title, width: :fixed(layout.width), () => {
    for line in layout.lines { ui.label(line) }
    if asked is :release(_) { explain_release(edit app, now) }
    ui.on_event(event => {
      :key(key, mods) = event else return false
      app.answer(key == :char('y') and mods == :plain, now)
      not (mods.has_ctrl and asked.key_rules().passes_ctrl_on)
    })
  })
}

fn explain_release(edit app: App, now: Moment) {
  ui.text(
    "Its waiting messages can then be handed over again. If the gateway still sends this batch, those people will get their texts twice."
  )

  // Only a key that has a handler of its own is listed.
  if ui.is_pressed(:char('y'), help: "release") { app.answer(true, now) }
  if ui.is_pressed(:escape, help: "cancel") { app.answer(false, now) }
  ui.key_help()
}

// Returns none if the screen is too small for the whole question.
fn hand_over_layout(chosen: Choice, columns: Size, rows: Size) -> Layout? {
  title = "y hands it over, and any other key cancels"
  text = "Hand over {chosen.id} to {chosen.to}?"
  width = min(max(tui.display_width(text), title.size) + 2 * border_columns, columns)
  Layout { title, width, lines: try wrap_whole(text, width - border_columns, rows - border_rows) }
}

// Returns none if any of the text would be cut off.
fn wrap_whole(text: Str, columns: Int, rows: Int) -> List<Text>? {
  if columns < 1 { return none }
  lines = tui.wrap([Run { text }], columns)
    .map(row => copy row.map(run => run.text[..]).join("").trim_end())
  if lines.size > rows or lines.any(line => tui.display_width(line) > columns) { return none }
  lines
}
