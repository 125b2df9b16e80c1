// Draws attempts at a few texts, and reads their lines in any order, with forgetting in between.
import random
import ./batches { Batches }
import ./ledger { Ledger }
import ./logs_model { Logs }
import ./records { Receipt, Sending }
import ./resend_lists { resend_list }
import ./samples { receipt, sending, start }

type Line = sent(Sending) | answered(Receipt)

// Some messages are left out, and some are old enough to forget. Some lines come twice.
fn draw_lines(edit rng: random.Rng) -> List<Line> {
  var lines = List<Line>()
  count = rng.between(2, 10)
  for number in 0..count {
    if rng.chance(0.15) { continue }
    at = start - if rng.chance(0.5) { 30h } else { 20m }
    replaces: Text? = if rng.chance(0.8) { "m{rng.below(count)}" } else { none }
    parts = rng.between(1, 2)
    for part in 1..=parts {
      record = Sending { ..sending("m{number}", part, parts), at, expires: at + 4h, replaces }
      lines.push(:sent(record))
      if rng.chance(0.4) { lines.push(:answered(receipt(record.id, :delivered))) }
      if rng.chance(0.4) { lines.push(:answered(receipt(record.id, :failed))) }
    }
  }

  lines += lines.filter(_ => rng.chance(0.2))
  rng.shuffle(edit lines)
  lines
}

// Every message that's unexpired here is also overdue, and newer than any that can be forgotten.
fn Logs.model_list(self) -> Set<Text> {
  unexpired = @sent.filter(record => start < record.expires).map(record => copy record.message)
  Set.of(unexpired.filter(message => {
    @deliveries(message).is_empty() and @newest_attempt(message, _ => true) == message
  }))
}

test "after every line, the list has the last attempts at just the texts that are undelivered" (
  seed: u64,
) {
  var rng = random.new(seed), ledger = Ledger.new(), logs = Logs {}
  for line in draw_lines(edit rng) {
    match line {
      :sent(record) => {
        ledger.add_sending(record)
        logs.sent.push(record)
      }
      :answered(answer) => {
        ledger.add_receipt(answer, start)
        logs.receipts.push(answer)
      }
    }

    if rng.chance(0.3) { ledger.forget_before(start - 24h, start) }
    listed =
      resend_list(ledger, Batches.new(), "north", 15m, start).map(entry => copy entry.message)
    expect Set.of(listed) == logs.model_list()
  }
}
