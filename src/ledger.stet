// Joins receipts to the parts of messages, in whatever order the two logs give them.
import ./attempts { Attempts }
import ./forgotten { Forgotten }
import ./message {
  Message, Notice, Part, PartKey, Place, is_confirmed, prevails, standing_notice, status_of,
}
import ./records { Receipt, Sending, Status }

// `read_at` is when the part's latest receipt was read. The carrier's own date could be days out.
data EarlyNotice { notice: Notice, read_at: Moment }

pub type Ledger {
  pub readonly messages: Map<Text, Message> = Map(),
  places: Map<PartKey, Place> = Map(),
  early_notices: Map<PartKey, EarlyNotice> = Map(),  // These are waiting for their sending records.
  pub readonly resent: Set<Text> = Set(),            // The messages that another has replaced.
  pub readonly attempts: Attempts = Attempts.new(),
  forgotten: Forgotten = Forgotten.new(),
  // Every receipt that has been read, until its part is forgotten. This is never stored.
  pub readonly receipts: ProofOnly<List<Receipt>> = proof_only([]),
}
  claim every id, message in @messages { message.id == id }

  // A key leads to the part that has its route and id, and every part can be found that way.
  claim every key, place in @places {
    @messages.get(place.message) is some(message)
      and message.route == key.route
      and place.index < message.parts.size
      and message.parts[place.index] is some(part)
      and part.id == key.id
  }
  claim every id, message in @messages {
    every index, slot in message.parts {
      if slot is some(part) {
        @places.get(PartKey { route: message.route, id: part.id }) is some(place)
          and place.message == id
          and place.index == index
      }
    }
  }

  // Whichever line completed it, a delivered message is among the delivered attempts.
  claim every id, message in @messages {
    if every part in message.parts { is_confirmed(part) } { @attempts.delivered.has(id) }
  }

  // No receipt is left waiting for a sending record that has come.
  claim every key, _ in @early_notices { not @places.has(key) }

  // Each part has the notice that stands among its own receipts, whenever they came.
  claim every _, message in @messages {
    every slot in message.parts {
      if slot is some(part) { stands_among(part.notice, @receipts, message.route, part.id) }
    }
  }

  // So does each part whose sending record has yet to come.
  claim every key: PartKey {
    if not @places.has(key) {
      stands_among(@early_notices.get(key)?.notice, @receipts, key.route, key.id)
    }
  }

spec fn is_for(receipt: Receipt, route: Str, id: Str) -> Bool {
  receipt.route == route and receipt.id == id
}

spec fn notice_in(receipt: Receipt) -> Notice { Notice { status: receipt.status, at: receipt.at } }

// Says that `notice` comes from one of this part's receipts and prevails over the rest of them, or
// is none because the part has no receipts.
spec fn stands_among(notice: Notice?, receipts: [Receipt], route: Str, id: Str) -> Bool {
  standing = notice else return every receipt in receipts { not is_for(receipt, route, id) }
  (any receipt in receipts {
    is_for(receipt, route, id) and notice_in(receipt) == standing
  })
    and every receipt in receipts {
      if is_for(receipt, route, id) { prevails(standing, notice_in(receipt)) }
    }
}

// A part is confirmed just when a receipt with its own route and id says that it was delivered.
pub proof fn only_its_own_receipt_confirms_a_part(ledger: Ledger, id: Text, index: Size) {
  claim if ledger.messages.get(id) is some(message)
      and index < message.parts.size
      and message.parts[index] is some(part) {
    is_confirmed(part) == any receipt in ledger.receipts {
      receipt.route == message.route and receipt.id == part.id and receipt.status == :delivered
    }
  }
}

// Says that two messages are the same, apart from what receipts have said about them.
spec fn were_sent_alike(a: Message, b: Message) -> Bool {
  Message { ..a, parts: b.parts } == b
    and a.parts.size == b.parts.size
    and every index in 0..a.parts.size {
      a.parts[index]?.id == b.parts[index]?.id
        and a.parts[index]?.sent_at == b.parts[index]?.sent_at
    }
}

// It only matters which receipts have been read, and not when, in what order or how often.
pub proof fn same_receipts_give_the_same_fate(a: Ledger, b: Ledger, id: Text, now: Moment) {
  require every receipt in a.receipts { b.receipts.has(receipt) }
  require every receipt in b.receipts { a.receipts.has(receipt) }

  claim if a.messages.get(id) is some(first)
      and b.messages.get(id) is some(second)
      and were_sent_alike(first, second) {
    first == second and first.fate(now) == second.fate(now)
  }
}

// Why a sending record can't be true, given the earlier ones.
pub table Conflict | text: Str {
  id_in_use        | "another part on this route has the same id"
  part_repeated    | "this part was already sent with another id"
  other_message    | "the message's other parts have another route, recipient or count of parts"
}

pub fn Ledger.new() -> Ledger { Ledger {} }

// Returns the part that the sending log has put at this index, if it has.
spec fn Ledger.part(self, id: Text, index: Int) -> Part? {
  message = try @messages.get(id)
  if 0 <= index < message.parts.size { message.parts[index] } else { none }
}

spec fn Ledger.is_contradicted_by(self, sending: Sending) -> Bool {
  (any id, message in @messages {
    any index, slot in message.parts {
      message.route == sending.route
        and slot?.id == sending.id
        and (id != sending.message or index != sending.part - 1)
    }
  })
    or (@part(sending.message, sending.part - 1) is some(part) and part.id != sending.id)
    or (@messages.get(sending.message) is some(known)
      and (known.route != sending.route
        or known.to != sending.to
        or known.parts.size != sending.parts))
}

// Says that no delivery has been lost, and that any new one is of a message whose own parts are all
// confirmed, or of one that was forgotten before it was delivered.
spec fn Ledger.keeps_deliveries_of(self, earlier: Ledger) -> Bool {
  (every id in earlier.attempts.delivered { @attempts.delivered.has(id) })
    and every id in @attempts.delivered {
      earlier.attempts.delivered.has(id)
        or earlier.forgotten.has(id)
        or (@messages.get(id) is some(message)
          and every part in message.parts { is_confirmed(part) })
    }
}

// Fails with a Conflict if the record contradicts an earlier one. A repeated record is ignored.
pub fn Ledger.add_sending(edit self, sending: Sending) {
  spec is_new = (old self).part(sending.message, sending.part - 1) is none

  // No receipt has a say in whether it's taken, and none is lost.
  claim fails == (old self).is_contradicted_by(sending)
  claim if fails or not is_new { identical(self, old self) }
  claim @receipts == old @receipts

  // The part takes its place, and all others stay as they were.
  claim if succeeds and is_new {
    @part(sending.message, sending.part - 1) is some(part)
      and part.id == sending.id
      and part.sent_at == sending.at
  }

  claim every id: Text, index: Int {
    (id == sending.message and index == sending.part - 1)
      or @part(id, index) == (old self).part(id, index)
  }

  claim every id: Text {
    id == sending.message or @messages.get(id) == (old @messages).get(id)
  }

  // A message is as old as its newest part, and expires with its first.
  claim if succeeds and is_new {
    @messages.get(sending.message) is some(message)
      and message.route == sending.route
      and message.to == sending.to
      and message.parts.size == sending.parts
      and if (old @messages).get(sending.message) is some(was) {
        message.last_sent_at == max(was.last_sent_at, sending.at)
          and message.expires == min(was.expires, sending.expires)
      } else {
        message.last_sent_at == sending.at and message.expires == sending.expires
      }
  }

  // Only the message that it replaces is marked as resent, and never its own.
  claim every id: Text {
    @resent.has(id)
      == ((old @resent).has(id)
        or (succeeds and is_new and sending.replaces == id and id != sending.message))
  }

  // Its text becomes one with that of the message that it replaces, and no others do.
  claim if succeeds and is_new and sending.replaces is some(original) {
    @attempts.has_joined(old @attempts, original, sending.message)
  } else {
    @attempts.has_links_of(old @attempts)
  }

  claim @keeps_deliveries_of(old self)

  key = PartKey { route: sending.route, id: sending.id }
  place = Place { message: sending.message, index: sending.part - 1 }
  known_place = @places.get(key)
  if known_place is not none and known_place != place { fail Conflict.id_in_use }

  if @messages.get(sending.message) is some(known) {
    if not is_same_message(known, sending) { fail Conflict.other_message }
    if known_place is not none { return }
    if known.parts[place.index] is not none { fail Conflict.part_repeated }
  }

  edit message = @messages.get_or_insert_by(sending.message, () => without_parts(sending))
  notice = @early_notices.swap_remove(key)?.notice
  message.parts[place.index] = Part { id: sending.id, sent_at: sending.at, notice }
  message.last_sent_at = max(message.last_sent_at, sending.at)
  message.expires = min(message.expires, sending.expires)
  if message.is_delivered() { @attempts.mark_delivered(message.id) }
  @forgotten.add_part(key, place)
  if notice?.status == :delivered and @forgotten.confirm(key) is some(completed) {
    @attempts.mark_delivered(completed)
  }

  @places[key] = place
  if sending.replaces is some(original) and original != sending.message {
    @resent.add(original)
    @attempts.link(original, sending.message)
  }
}

// This is for a link that an earlier run read in the logs.
pub fn Ledger.restore_link(edit self, a: Text, b: Text) {
  claim @attempts.has_joined(old @attempts, a, b)

  @attempts.link(a, b)
}

fn is_same_message(message: Message, sending: Sending) -> Bool {
  message.route == sending.route
    and message.to == sending.to
    and message.parts.size == sending.parts
}

fn without_parts(sending: Sending) -> Message {
  Message {
    id: sending.message,
    route: sending.route,
    to: sending.to,
    expires: sending.expires,
    last_sent_at: sending.at,
    parts: List.filled(sending.parts, none),
  }
}

// Returns what has been said so far about the part at this index.
spec fn Ledger.status(self, id: Text, index: Int) -> Status? { status_of(@part(id, index)) }

pub fn Ledger.add_receipt(edit self, receipt: Receipt, now: Moment) {
  // A pending notice leaves every final status as it was, and only a confirmation confirms.
  claim every id: Text, index: Int {
    if (old self).status(id, index) is some(was)
        and was != :pending
        and receipt.status == :pending {
      @status(id, index) == was
    }
  }

  claim every id: Text, index: Int {
    if receipt.status != :delivered {
      (@status(id, index) == :delivered) == ((old self).status(id, index) == :delivered)
    }
  }

  // The receipt is kept, and changes nothing that the sending log said.
  claim @receipts == old @receipts + [receipt]
  claim identical(@resent, old @resent)
  claim @attempts.has_links_of(old @attempts) and @keeps_deliveries_of(old self)
  claim every id: Text { @messages.has(id) == (old @messages).has(id) }
  claim every id, was in old @messages {
    @messages.get(id) is some(message) and were_sent_alike(was, message)
  }

  // If it has to wait for its sending record, the wait starts now, and no other part's changes.
  claim every waiting, early in @early_notices {
    if is_for(receipt, waiting.route, waiting.id) {
      early.read_at == now
    } else {
      (old @early_notices).get(waiting) == early
    }
  }

  @receipts = proof_only(@receipts + [receipt])
  key = PartKey { route: receipt.route, id: receipt.id }
  if receipt.status == :delivered and @forgotten.confirm(key) is some(completed) {
    @attempts.mark_delivered(completed)
  }

  notice = Notice { status: receipt.status, at: receipt.at }
  place = @places.get(key) else {
    standing = standing_notice(@early_notices.get(key)?.notice, notice)
    @early_notices[key] = EarlyNotice { notice: standing, read_at: now }
    return
  }

  edit message = @messages.get(place.message) else panic("each place is in a known message")
  edit part = message.parts[place.index] else panic("each place holds a part")
  part.notice = standing_notice(part.notice, notice)
  if message.is_delivered() { @attempts.mark_delivered(message.id) }
}

// Drops what's older than `cutoff`, apart from any message that could still be resent.
pub fn Ledger.forget_before(edit self, cutoff: Moment, now: Moment) {
  claim every id, message in old @messages {
    if now < message.expires or message.last_sent_at >= cutoff {
      @messages.get(id) == message
    } else {
      not @messages.has(id)
    }
  }

  // A message that's kept doesn't change, and none becomes worth resending a second time.
  claim every id, message in @messages { (old @messages).get(id) == message }
  claim identical(@resent, old @resent) and identical(@attempts, old @attempts)

  // A receipt that's waiting for its sending record is kept, unless it was read long ago.
  claim every key, early in old @early_notices {
    @early_notices.get(key) == if early.read_at >= cutoff { early } else { none }
  }

  for _, message in @messages {
    if not is_kept(message, cutoff, now) and not message.is_delivered() { @forgotten.add(message) }
  }

  before = @messages.size
  @messages.retain((_, message) => is_kept(message, cutoff, now))
  if @messages.size < before { @places.retain((_, place) => @messages.has(place.message)) }
  @early_notices.retain((_, early) => early.read_at >= cutoff)

  // So the receipts of each part that's kept are kept too.
  prove every _, message in @messages {
    every slot in message.parts {
      if slot is some(part) {
        @places.has(PartKey { route: message.route, id: part.id })
          and stands_among(part.notice, @receipts, message.route, part.id)
      }
    }
  }

  @receipts = proof_only(
    @receipts.filter(receipt => {
      key = PartKey { route: receipt.route, id: receipt.id }
      @places.has(key) or @early_notices.has(key)
    })
  )
}

fn is_kept(message: Message, cutoff: Moment, now: Moment) -> Bool {
  message.last_sent_at >= cutoff or now < message.expires
}

// Returns the number of parts that have a receipt and no sending record.
pub fn Ledger.unmatched_count(self) -> Size { @early_notices.size }
