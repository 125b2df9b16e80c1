// The question that's asked before one message is handed over.
import extra/term_ui as ui
import extra/tui { Run }
import ./app { App }

const title = "y hands it over, and any other key cancels"

// This is what a dialog's border and padding take.
const border_columns = 4
const border_rows = 2

// The question is withdrawn whenever the screen is too small for the whole of it.
pub fn show(edit app: App, now: Moment, columns: Size, rows: Size) {
  chosen = app.message_to_hand_over else return
  question = "Hand over {chosen.id} to {chosen.to}?"
  width = min(max(tui.display_width(question), title.size) + 2 * border_columns, columns)
  lines = wrap_whole(question, width - border_columns, rows - border_rows)
    else return app.refuse_unshown_question()

  ui.dialog("hand over", title, width: :fixed(width), () => {
    for line in lines { ui.label(line) }
    ui.intercept_keys(event => {
      if event is :key(key, mods) {
        app.answer_hand_over(key == :char('y') and mods == :plain, now)
      }

      event is :key(_, _)
    })
  })
}

// Returns none if any of the text would be cut off.
fn wrap_whole(text: Str, columns: Int, rows: Int) -> List<Text>? {
  if columns < 1 { return none }
  lines = tui.wrap([Run { text }], columns)
    .map(row => copy row.map(run => run.text[..]).join("").trim_end())
  if lines.size > rows or lines.any(line => tui.display_width(line) > columns) { return none }
  lines
}
