// What the watch asks before it acts. A y agrees, and any other key cancels.
import ./batches { BatchNumber }

// The message that the operator is asked about, as the question shows it.
pub data Choice { id: Text, to: Text }

pub type Question = hand_over(Choice) | release(BatchNumber)

// The ways in which one question takes its keys differently from the other.
pub data KeyRules {
  ignores_early_yes: Bool,  // A y that was typed before it was drawn is no answer, and it stays.
  passes_ctrl_on: Bool,     // A key with Ctrl does its usual job too, so Ctrl-C still quits.
}

pub fn Question.key_rules(self) -> KeyRules {
  match self {
    :hand_over(_) => KeyRules { ignores_early_yes: true, passes_ctrl_on: false }
    :release(_) => KeyRules { ignores_early_yes: false, passes_ctrl_on: true }
  }
}
