// Small pictures of confirmations against what's normal.
import extra/term_ui as ui
import extra/tui { Run, Style }
import ./breakdown { Breakdown }
import ./health { Tally }
import ./normal { one_message }
import ./styles
import ./wording

const levels: [Str; 8] = ["▁", "▂", "▃", "▄", "▅", "▆", "▇", "█"]
const bar_width = 24

// Returns a mark for each slice, which is at its full height if the slice is normal or better.
pub fn trend_marks(trend: [Tally]) -> List<Run> {
  trend.map(slice => {
    if slice.expected == 0 { return Run { text: "·", style: styles.muted } }
    level = min((slice.confirmed * one_message * 7 + slice.expected / 2) / slice.expected, 7)
    style = match level {
      0..=1 => styles.bad
      2..=5 => styles.warning
      else => styles.good
    }

    Run { text: levels[level], style }
  })
}

// The whole bar stands for the messages that were sent. The confirmed ones are solid, and those
// that would normally be confirmed as well are shaded.
fn bar(tally: Tally) -> List<Run> {
  if tally.sent == 0 { return [] }
  solid = tally.confirmed * bar_width / tally.sent
  shaded = max(tally.expected * bar_width / (tally.sent * one_message) - solid, 0)
  [
    Run { text: "█".repeat(solid), style: styles.good },
    Run { text: "░".repeat(shaded), style: styles.bad },
    Run { text: "·".repeat(bar_width - solid - shaded), style: styles.muted },
  ]
}

pub fn age_table(breakdown: Breakdown, has_normal: Bool) {
  legend = Run { text: "█ confirmed  ░ missing", style: styles.muted }
  age_row("Age", ["Sent", "Confirmed", "Normal"], [legend], styles.strong)
  note = Run { text: "too young to judge", style: styles.muted }
  age_row("fresh", counts(breakdown.fresh, has_normal), [note], styles.muted)
  for band in breakdown.bands {
    ages = "{wording.span(band.from)} to {wording.span(band.up_to)}"
    age_row(ages, counts(band.tally, has_normal), bar(band.tally), styles.plain)
  }
}

fn counts(tally: Tally, has_normal: Bool) -> List<Text> {
  normal = if has_normal { wording.normal_count(tally) } else { "?" }
  [tally.sent.with_commas(), tally.confirmed.with_commas(), normal]
}

fn age_row(ages: Str, numbers: [Text], take picture: List<Run>, style: Style) {
  text = ages.pad_end(18) + numbers.map(number => number.pad_start(10)).join("") + "  "
  ui.styled_text([Run { text, style }] + picture, wraps: false)
}
