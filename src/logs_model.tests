// A slow model of which messages are attempts at one text, which the drawn tests share.
import ./records { Receipt, Sending, Status }

// Everything that has been logged, which the model searches afresh each time.
pub data Logs { sent: List<Sending> = [], receipts: List<Receipt> = [] }

fn Logs.is_delivered(self, message: Str) -> Bool {
  confirmed = @sent.filter(record => {
    record.message == message and @receipts.any(answer => {
      answer.route == record.route and answer.id == record.id and answer.status == Status.delivered
    })
  })

  confirmed.first() is some(first)
    and Set.of(confirmed.map(record => record.part)).size == first.parts
}

// Returns the attempts at a message's text, including the message itself.
pub fn Logs.attempts(self, message: Str) -> List<Text> {
  var attempts: List<Text> = [message]
  loop {
    known = attempts.size
    for record in @sent {
      if record.replaces is some(original)
          and (attempts.has(original) or attempts.has(record.message)) {
        attempts.push_unique(original)
        attempts.push_unique(record.message)
      }
    }

    if attempts.size == known { return attempts }
  }
}

pub fn Logs.deliveries(self, message: Str) -> List<Text> {
  @attempts(message).filter(attempt => @is_delivered(attempt))
}

pub fn Logs.is_resent(self, message: Str) -> Bool {
  @sent.any(record => record.replaces == message and record.message != message)
}

// Returns the newest attempt at a message's text, of those that are kept and haven't been resent.
pub fn Logs.newest_attempt(self, message: Str, is_kept: fn(Str) -> Bool) -> Text? {
  open = @attempts(message).filter(attempt => is_kept(attempt) and not @is_resent(attempt))
  records = @sent.filter(record => open.has(record.message))
  records.max_by(record => (record.at, record.message[..]))?.message
}
