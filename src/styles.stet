// The colors. Whatever one of them says is also said in words or by a mark.
import extra/tui { Style }
import ./health { Verdict }

pub const plain = Style {}
pub const muted = Style { dim: true }
pub const strong = Style { bold: true }
pub const good = Style { color: :green }
pub const warning = Style { color: :yellow }
pub const bad = Style { color: :red, bold: true }

pub table of_verdict(verdict: Verdict) -> Style {
  :silent              => bad
  :degraded            => warning
  :healthy             => good
  :unsure or :learning => plain
  :fresh or :idle      => muted
}
