// The pages that can be opened over any screen.
import extra/term_ui as ui
import ./app { App, Dialog }
import ./health { Verdict }
import ./styles

table meaning(verdict: Verdict) -> Str {
  :silent   => "confirmations have stopped"
  :degraded => "far fewer are confirmed than normal"
  :unsure   => "fewer than normal, but that could be chance"
  :learning => "too little history to know what's normal"
  :fresh    => "its messages are all too young to judge"
  :healthy  => "at least three quarters of normal are confirmed"
  :idle     => "no recent messages"
}

const glossary: [(Str, Str); 10] = [
  ("Trend", "confirmations against normal, with the newest on the right"),
  ("Judged", "recent messages that are old enough to judge"),
  (
    "Normal",
    "how many of those would normally be confirmed by now. Within a window that's at least --least-normal, or 90% by default",
  ),
  ("Share", "Confirmed divided by Normal"),
  ("Fresh", "messages that are too young to judge"),
  ("Resend", "failed or overdue, and not expired or waiting in a batch"),
  ("Parts", "● delivered  ◐ pending  ○ no receipt  × lost  ? not logged"),
  ("✓", "acknowledged, for an hour or until it recovers or gets worse"),
  (
    "Worse",
    "a silence with none of the acknowledged messages, or degraded with a share 20 percentage points below the acknowledged one",
  ),
  ("Batches", "h, H or m hands resends over, b follows them, r releases one"),
]

const batch_keys: [(Str, Str); 6] = [
  ("h", "hand over the open route's resend list, as a batch"),
  ("H", "on the table of routes, make one batch from all that are silent or degraded"),
  (
    "m",
    "hand over just the highlighted message, even if it's fresh or was rejected. It asks first, and any key but y cancels",
  ),
  ("s", "save the open route's list, and hand nothing over"),
  ("b", "show the batches, until 24 hours after their last expiry"),
  ("r", "release the chosen batch, once its file has left the outbox"),
]

const batch_states: [(Str, Str); 6] = [
  ("Delivered", "some attempt at its text is delivered"),
  ("Resent", "another message replaces it"),
  ("Expired", "its expiry has come"),
  ("Released", "you released its batch, so it can be listed again"),
  ("Waiting", "meanwhile no attempt at its text is worth resending"),
  ("stuck", "a batch that's 10 minutes old or more, with messages waiting"),
]

pub fn show(edit app: App) {
  has_skipped = app.watch.feed.skipped_count > 0
  if has_skipped and ui.is_pressed(:char('l')) { app.dialog = :skipped_lines }
  if ui.is_pressed(:char('?'), help: "help") {
    app.dialog = if app.shows_batches { :batch_help } else { :help }
  }

  dialog: Dialog = app.dialog else return
  ui.dialog(dialog.name, dialog.title, width: :percent(95), () => {
    match dialog {
      :help => {
        help()
        if ui.is_pressed(:char('?'), help: "more on batches") { app.dialog = :batch_help }
      }
      :batch_help => {
        batch_help()
        if ui.is_pressed(:char('?'), help: "more on routes") { app.dialog = :help }
      }
      :skipped_lines => for reason in app.watch.feed.skip_reasons { ui.text(reason) }
    }

    if ui.is_pressed(:escape, help: "close") { app.dialog = none }
    ui.key_help()
  })
}

fn help() {
  for verdict in Verdict.all {
    ui.row(() => {
      ui.label(verdict.name, style: styles.of_verdict(verdict), width: :fixed(10))
      ui.text(meaning(verdict), width: :fill)
    })
  }

  define(glossary)
}

fn batch_help() {
  define(batch_keys)
  ui.separator()
  ui.text("Each message in a batch has the first of these states that applies.")
  define(batch_states)
  ui.separator()
  ui.text("A compressed live log stops handovers, and other skipped lines don't.")
  ui.text("A running watch keeps its batches if an older batches.json is put back.")
}

fn define(terms: [(Str, Str)]) {
  for (term, definition) in terms {
    ui.row(() => {
      ui.label(term, style: styles.strong, width: :fixed(10))
      ui.text(definition, width: :fill)
    })
  }
}
