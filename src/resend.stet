// Which messages are still worth resending, and which of them an operator may choose to hand over.
import json { Json }
import ./batches { Batches }
import ./health { Criteria, judging_age }
import ./ledger { Ledger }
import ./message { Message, is_confirmed, status_of }
import ./normal { Normal }

pub type Reason = failed | unconfirmed

// A line of a resend list or a batch.
pub data Resend { message: Text, route: Text, to: Text, expires: Moment, reason: Reason }

pub Resend is Json

pub fn Resend.new(message: Message, reason: Reason) -> Resend {
  Resend {
    message: message.id,
    route: message.route,
    to: message.to,
    expires: message.expires,
    reason,
  }
}

pub spec fn is_line_for(line: Resend, message: Message) -> Bool {
  line.message == message.id
    and line.route == message.route
    and line.to == message.to
    and line.expires == message.expires
    and (line.reason == :failed)
      == any part in message.parts { status_of(part) == :failed or status_of(part) == :rejected }
}

pub fn json_lines(list: [Resend]) -> Text { list.map(entry => json.encode(entry) + "\n").join("") }

// Returns the age at which a message's receipts are no longer likely to be on their way.
pub fn overdue_age(normal: Normal?, criteria: Criteria) -> Duration {
  claim result >= judging_age(normal, criteria)

  known = normal else return criteria.window
  max(judging_age(normal, criteria), known.slow_delay())
}

// Decides what's worth resending at one moment. It looks at each text once, so that no message has
// to search the other attempts at its own.
pub type Triage {
  pub readonly ledger: read Ledger,
  pub readonly batches: read Batches,
  pub readonly now: Moment,
  newest: Map<Size, read Message>,
  waiting_ids: Set<Str>,
  waiting_groups: Set<Size>,
}
  claim are_the_newest(@newest, @ledger)
  claim every id: Text {
    @batches.has_waiting_attempt(id, @ledger, @now)
      == if @ledger.attempts.group_of.get(id) is some(group) {
        @waiting_groups.has(group)
      } else {
        @waiting_ids.has(id)
      }
  }

pub fn Triage.new(ledger: Ledger, batches: Batches, now: Moment) -> Triage {
  waiting_ids = batches.waiting_ids(ledger, now)
  waiting_groups = ledger.attempts.groups_of(waiting_ids)
  Triage { ledger, batches, now, newest: newest_attempts(ledger), waiting_ids, waiting_groups }
}

spec fn are_the_newest(newest: Map<Size, read Message>, ledger: Ledger) -> Bool {
  (every group, message in newest {
    ledger.messages.get(message.id) == message
      and ledger.attempts.group_of.get(message.id) == group
      and not ledger.resent.has(message.id)
  })
    and every id, group in ledger.attempts.group_of {
      if ledger.messages.get(id) is some(message) and not ledger.resent.has(id) {
        newest.get(group) is some(found) and not is_newer(message, found)
      }
    }
}

// Returns the newest message that hasn't been resent, for each group of attempts that has one.
fn newest_attempts(ledger: Ledger) -> Map<Size, read Message> {
  claim are_the_newest(result, ledger)

  var newest = Map<Size, read Message>()
  for id, group in ledger.attempts.group_of {
    if ledger.resent.has(id) { continue }
    message = ledger.messages.get(id) else continue
    if newest.get(group) is some(other) and is_newer(other, message) { continue }
    newest[group] = message
  }

  newest
}

fn is_newer(a: Message, b: Message) -> Bool {
  if a.last_sent_at == b.last_sent_at { a.id > b.id } else { a.last_sent_at > b.last_sent_at }
}

fn Triage.newer_attempt(self, message: Message) -> read Message? {
  newest = try @newest.get(try @ledger.attempts.group_of.get(message.id))
  if is_newer(newest, message) { newest } else { none }
}

fn Triage.is_waiting(self, message: Message) -> Bool {
  group = @ledger.attempts.group_of.get(message.id) else return @waiting_ids.has(message.id)
  @waiting_groups.has(group)
}

// Returns why a message should be sent again, or none if it shouldn't.
pub fn Triage.reason_to_resend(self, message: Message, overdue: Duration) -> Reason? {
  proved require @ledger.messages.get(message.id) == message
  claim (result is not none) == deserves_resending(@ledger, @batches, message, overdue, @now)
  claim if result is some(reason) {
    (reason == :failed) == any part in message.parts { status_of(part) == :failed }
  }

  reason: Reason = match message.fate(@now) {
    :failed => :failed
    :waiting if @now - message.last_sent_at >= overdue => :unconfirmed
    :waiting | :expired | :rejected | :delivered => return none
  }

  if @ledger.resent.has(message.id) or @newer_attempt(message) is not none or @is_waiting(message) {
    return none
  }

  if @ledger.attempts.delivered_as(message.id) is none { reason } else { none }
}

spec fn has_newer_attempt(ledger: Ledger, message: Message) -> Bool {
  any id, other in ledger.messages {
    id != message.id
      and ledger.attempts.are_linked(message.id, id)
      and not ledger.resent.has(id)
      and (other.last_sent_at > message.last_sent_at
        or (other.last_sent_at == message.last_sent_at and id > message.id))
  }
}

// This is the rule again from the recipient's side, in terms of the receipts themselves.
pub spec fn deserves_resending(
  ledger: Ledger,
  batches: Batches,
  message: Message,
  overdue: Duration,
  now: Moment,
) -> Bool {
  now < message.expires
    and not ledger.resent.has(message.id)
    and not ledger.attempts.has_delivered_attempt(message.id)
    and not has_newer_attempt(ledger, message)
    and not batches.has_waiting_attempt(message.id, ledger, now)
    and (any part in message.parts { not is_confirmed(part) })
    and (every part in message.parts {
      status_of(part) != :expired and status_of(part) != :rejected
    })
    and (now - message.last_sent_at >= overdue
      or any part in message.parts { status_of(part) == :failed })
}

pub spec fn deserving_ids(
  messages: [MapEntry<Text, Message>],
  ledger: Ledger,
  batches: Batches,
  route: Str,
  overdue: Duration,
  now: Moment,
) -> [Text] {
  messages
    .filter(
      entry => entry.value.route == route
        and deserves_resending(ledger, batches, entry.value, overdue, now)
    )
    .map(entry => entry.key)
}

// The count, the messages on the screen and the saved list are each proved to agree with this.
pub spec fn worth_resending(
  ledger: Ledger,
  batches: Batches,
  route: Str,
  overdue: Duration,
  now: Moment,
) -> [Text] {
  deserving_ids(ledger.messages.entry_list(), ledger, batches, route, overdue, now)
}

// Why a message that the operator chose can't be handed over.
pub type Refusal =
  | resent
  | superseded(newest: Text, route: Text)
  | delivered(attempt: Text)
  | expired
  | waiting

// Says that the operator may choose this message, however young it is, and even if it was rejected.
pub spec fn may_be_chosen(ledger: Ledger, batches: Batches, message: Message, now: Moment) -> Bool {
  now < message.expires
    and (every part in message.parts { status_of(part) != :expired })
    and not ledger.resent.has(message.id)
    and not has_newer_attempt(ledger, message)
    and (every id in ledger.attempts.delivered { not ledger.attempts.are_linked(message.id, id) })
    and not batches.has_waiting_attempt(message.id, ledger, now)
}

// Returns the line for a message that the operator chose, or fails with a Refusal.
pub fn Triage.chosen_line(self, message: Message) -> Resend {
  proved require @ledger.messages.get(message.id) == message
  claim succeeds == may_be_chosen(@ledger, @batches, message, @now)
  claim if succeeds { is_line_for(result, message) }

  // Nobody is sent a text again that has reached them, by this attempt or any other.
  claim if succeeds {
    every id, attempt in @ledger.messages {
      if @ledger.attempts.are_linked(message.id, id) {
        any part in attempt.parts { not is_confirmed(part) }
      }
    }
  }

  if @ledger.resent.has(message.id) { fail Refusal.resent }
  if @newer_attempt(message) is some(newest) { fail Refusal.superseded(newest.id, newest.route) }
  if @ledger.attempts.delivered.has(message.id) { fail Refusal.delivered(message.id) }
  if @ledger.attempts.delivered_as(message.id) is some(other) { fail Refusal.delivered(other) }
  if message.has_expired(@now) { fail Refusal.expired }
  if @is_waiting(message) { fail Refusal.waiting }
  Resend(message, if message.fate(@now) is :failed | :rejected { :failed } else { :unconfirmed })
}
