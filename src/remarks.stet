// What the operator is told about an action.

pub data Remark { text: Text, is_warning: Bool }

pub fn note(text: Str) -> Remark { Remark { text, is_warning: false } }

pub fn warning(text: Str) -> Remark { Remark { text, is_warning: true } }

// An action reads the logs again first, and its outcome mustn't hide a warning that comes of that.
pub fn Remark.after(take self, earlier: Remark?) -> Remark {
  claim if earlier is some(first) { result.is_warning and result.text.starts_with(first.text) }

  if earlier is some(first) { warning("{first.text}. {@text}") } else { self }
}

pub table Action | not_done: Str {
  acknowledge    | "Not acknowledged"
  save           | "Not saved"
  hand_over      | "Not handed over"
  release        | "Not released"
}

pub fn refusal(action: Action, reason: Str) -> Remark { warning("{action.not_done}: {reason}") }

pub const unread_logs = "the logs haven't been read to their ends."

pub const nothing_to_hand_over = note("Nothing to hand over.")
