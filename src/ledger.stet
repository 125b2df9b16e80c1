// Joins receipts to the parts of messages, in whatever order the two logs give them.
import ./message { Message, Notice, Part, standing_notice, status_of }
import ./records { Receipt, Sending, Status }

// Two carriers may use the same id, so it takes the route as well to name a part.
data PartKey { route: Text, id: Text }
data Place { message: Text, index: Size }

pub type Ledger {
  pub readonly messages: Map<Text, Message> = Map(),
  places: Map<PartKey, Place> = Map(),
  early_notices: Map<PartKey, Notice> = Map(),  // These are waiting for their sending records.
  pub readonly resent_at: Map<Text, Moment> = Map(),  // The messages that another has replaced.
}

// Why a sending record can't be true, given the earlier ones.
pub table Conflict | text: Str {
  id_in_use        | "another part on this route has the same id"
  part_repeated    | "this part was already sent with another id"
  other_message    | "the message's other parts have another route, recipient or count of parts"
}

pub fn Ledger.new() -> Ledger { Ledger {} }

// Fails with a Conflict if the record contradicts an earlier one. A repeated record is ignored.
pub fn Ledger.add_sending(edit self, sending: Sending) {
  claim if fails { identical(self, old self) }

  key = PartKey { route: sending.route, id: sending.id }
  place = Place { message: sending.message, index: sending.part - 1 }
  if @places.get(key) is some(known) {
    if known == place { return }
    fail Conflict.id_in_use
  }

  if @messages.get(sending.message) is some(known) { check_is_new_part(known, sending) }

  edit message = @messages.get_or_insert_by(sending.message, () => without_parts(sending))
  notice = @early_notices.swap_remove(key)
  message.parts[place.index] = Part { id: sending.id, sent_at: sending.at, notice }
  message.last_sent_at = max(message.last_sent_at, sending.at)
  message.expires = min(message.expires, sending.expires)
  @places[key] = place
  if sending.replaces is some(original) { @resent_at[original] = sending.at }
}

fn check_is_new_part(message: Message, sending: Sending) {
  is_same_message = message.route == sending.route
    and message.to == sending.to
    and message.parts.size == sending.parts
  if not is_same_message { fail Conflict.other_message }
  if message.parts[sending.part - 1] is not none { fail Conflict.part_repeated }
}

fn without_parts(sending: Sending) -> Message {
  Message {
    id: sending.message,
    route: sending.route,
    to: sending.to,
    expires: sending.expires,
    last_sent_at: sending.at,
    parts: List.filled(sending.parts, none),
  }
}

// Returns what has been said so far about the part at this index.
spec fn Ledger.status(self, id: Text, index: Int) -> Status? {
  status_of(try (try @messages.get(id)).parts.get(index))
}

pub fn Ledger.add_receipt(edit self, receipt: Receipt) {
  // A pending notice leaves every final status as it was, and only a confirmation confirms.
  claim every id: Text, index: Int {
    if (old self).status(id, index) is some(was)
        and was != :pending
        and receipt.status == :pending {
      @status(id, index) == was
    }
  }

  claim every id: Text, index: Int {
    if receipt.status != :delivered {
      (@status(id, index) == :delivered) == ((old self).status(id, index) == :delivered)
    }
  }

  key = PartKey { route: receipt.route, id: receipt.id }
  notice = Notice { status: receipt.status, at: receipt.at }
  place = @places.get(key) else {
    @early_notices[key] = standing_notice(@early_notices.get(key), notice)
    return
  }

  edit message = @messages.get(place.message) else panic("each place is in a known message")
  edit part = message.parts[place.index] else panic("each place holds a part")
  part.notice = standing_notice(part.notice, notice)
}

// Drops what's older than `cutoff`, apart from any message that could still be resent.
pub fn Ledger.forget_before(edit self, cutoff: Moment, now: Moment) {
  claim every id, message in old @messages {
    if now < message.expires { @messages.get(id) == message }
  }

  before = @messages.size
  @messages.retain((_, message) => message.last_sent_at >= cutoff or now < message.expires)
  if @messages.size < before { @places.retain((_, place) => @messages.has(place.message)) }
  @early_notices.retain((_, notice) => notice.at >= cutoff)
  @resent_at.retain((original, at) => at >= cutoff or @messages.has(original))
}

// Returns the number of parts that have a receipt and no sending record.
pub fn Ledger.unmatched_count(self) -> Size { @early_notices.size }
