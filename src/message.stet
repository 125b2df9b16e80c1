// One text: what's known about each of its parts, and the fate that they add up to.
import ./records { Status }

// What a receipt says about a part.
pub data Notice { status: Status, at: Moment }

// When receipts for a part disagree, the one with the highest rank stands.
table rank(status: Status) -> Int {
  :pending   => 0
  :failed    => 1
  :expired   => 2
  :rejected  => 3
  :delivered => 4
}

// Says that `a` stands when `b` has come too, before or after it.
pub spec fn prevails(a: Notice, b: Notice) -> Bool {
  if a.status == b.status { return a.at <= b.at }
  match a.status {
    :delivered => true
    :rejected => b.status != :delivered
    :expired => b.status is :failed | :pending
    :failed => b.status == :pending
    :pending => false
  }
}

// Returns the notice that stands once `new` has arrived. Of two that agree, that's the earlier, so
// a repeated receipt doesn't make a route look slow.
pub fn standing_notice(known: Notice?, new: Notice) -> Notice {
  claim result == new or known == result
  claim prevails(result, new) and if known is some(other) { prevails(result, other) }

  // A pending notice never undoes a final receipt, and never keeps one out.
  claim if known is some(final) and final.status != :pending and new.status == :pending {
    result == final
  }

  claim if new.status != :pending { result.status != :pending }

  // Nothing undoes a confirmation.
  claim (result.status == :delivered) == (new.status == :delivered or known?.status == :delivered)

  earlier = known else return new
  if earlier.status == new.status {
    return if new.at < earlier.at { new } else { earlier }
  }

  if rank(new.status) > rank(earlier.status) { new } else { earlier }
}

pub proof fn order_of_receipts_is_ignored(known: Notice?, a: Notice, b: Notice) {
  claim standing_notice(standing_notice(known, a), b)
    == standing_notice(standing_notice(known, b), a)
}

pub proof fn repeated_receipt_is_ignored(known: Notice?, new: Notice) {
  claim standing_notice(standing_notice(known, new), new) == standing_notice(known, new)
}

// A part that the route has accepted. `id` is the carrier's name for it.
pub data Part { id: Text, sent_at: Moment, notice: Notice? = none }

// Two carriers may use the same id, so it takes the route as well to name a part.
pub data PartKey { route: Text, id: Text }
pub data Place { message: Text, index: Size }

pub data Message {
  id: Text,
  route: Text,
  to: Text,
  expires: Moment,
  last_sent_at: Moment,  // A message is only as old as its newest part.
  parts: List<Part?>,    // A part is none until its sending record has been read.
} where parts.size > 0

pub type Fate = waiting | failed | expired | rejected | delivered

// Returns what the carrier has said about a part, if anything.
pub fn status_of(part: Part?) -> Status? {
  claim if part is some(sent) and sent.notice is some(notice) {
    result == notice.status
  } else {
    result is none
  }

  (try (try part).notice).status
}

fn Message.has_part_that_is(self, status: Status) -> Bool {
  @parts.any(part => status_of(part) == status)
}

pub spec fn is_confirmed(part: Part?) -> Bool {
  part is some(sent) and sent.notice is some(notice) and notice.status == :delivered
}

pub fn Message.is_delivered(self) -> Bool { @parts.all(part => status_of(part) == :delivered) }

pub fn Message.has_expired(self, now: Moment) -> Bool {
  now >= @expires or @has_part_that_is(:expired)
}

pub fn Message.fate(self, now: Moment) -> Fate {
  claim (result == :delivered) == every part in @parts { is_confirmed(part) }
  claim if result is :waiting | :failed { now < @expires }

  // A message that isn't delivered is rejected if any part was, even once it has expired.
  claim (result == :rejected) == any part in @parts { status_of(part) == :rejected }

  if @is_delivered() { return :delivered }
  if @has_part_that_is(:rejected) { return :rejected }
  if @has_expired(now) { return :expired }
  if @has_part_that_is(:failed) { :failed } else { :waiting }
}

// Returns whether the sending log has every part.
pub fn Message.is_fully_sent(self) -> Bool { @parts.all(part => part is not none) }

// Returns how long the last confirmation took, or none if the message isn't delivered. It's never
// negative, though a carrier whose clock is behind may date a receipt before the sending.
pub fn Message.time_to_confirm(self) -> Duration? {
  claim (result is not none) == every part in @parts { is_confirmed(part) }
  claim if result is some(delay) {
    delay >= 0s
      and (every part in @parts {
        part?.notice is some(notice) and notice.at - @last_sent_at <= delay
      })
      and (delay == 0s or any part in @parts {
        part?.notice is some(notice) and notice.at - @last_sent_at == delay
      })
  }

  var confirmed_at = @last_sent_at
  for part in @parts {
    notice = try (try part).notice
    if notice.status != :delivered { return none }
    confirmed_at = max(confirmed_at, notice.at)
  }

  confirmed_at - @last_sent_at
}
