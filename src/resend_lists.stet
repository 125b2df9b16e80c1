// Gathers the messages that are worth resending into a route's list, or a batch's.
import ./batches { Batches }
import ./ledger { Ledger }
import ./message { is_confirmed, status_of }
import ./resend { Resend, Triage, deserves_resending, deserving_ids, worth_resending }

pub fn resend_list(
  ledger: Ledger,
  batches: Batches,
  route: Str,
  overdue: Duration,
  now: Moment,
) -> List<Resend> {
  // Nothing expired is listed.
  claim every entry in result { now < entry.expires }

  // Nobody is sent a text again that has reached them, by this attempt or any other.
  claim every entry in result {
    every id, message in ledger.messages {
      if ledger.attempts.are_linked(entry.message, id) {
        any part in message.parts { not is_confirmed(part) }
      }
    }
  }

  // That goes for attempts that have been forgotten too.
  claim every entry in result {
    every id in ledger.attempts.delivered {
      id == entry.message or not ledger.attempts.are_linked(entry.message, id)
    }
  }

  // The list has just those of the route's messages that deserve it.
  claim every entry in result {
    any _, message in ledger.messages {
      message.id == entry.message
        and message.to == entry.to
        and message.route == route
        and deserves_resending(ledger, batches, message, overdue, now)
    }
  }

  claim every _, message in ledger.messages {
    if message.route == route and deserves_resending(ledger, batches, message, overdue, now) {
      any entry in result { entry.message == message.id }
    }
  }

  // It has each of them once, with the details that the sending log gave.
  claim result.map(entry => entry.message) == worth_resending(ledger, batches, route, overdue, now)
  claim every entry in result {
    ledger.messages.get(entry.message) is some(message)
      and entry.route == message.route
      and entry.to == message.to
      and entry.expires == message.expires
      and (entry.reason == :failed) == any part in message.parts { status_of(part) == :failed }
  }

  triage = Triage(ledger, batches, now)
  var list = List<Resend>()
  for _, message in ledger.messages {
    spec done = ledger.messages.entry_list()[..ledger.messages.size - _rest.size()]

    invariant list.map(entry => entry.message)
      == deserving_ids(done, ledger, batches, route, overdue, now)

    if message.route != route { continue }
    reason = triage.reason_to_resend(message, overdue) else continue
    list.push(Resend(message, reason))
  }

  list
}

// Says that the list has just the messages that deserve resending on these routes.
pub spec fn is_batch_of(
  list: [Resend],
  ledger: Ledger,
  batches: Batches,
  overdue_ages: Map<Text, Duration>,
  now: Moment,
) -> Bool {
  (every line in list {
    ledger.messages.get(line.message) is some(message)
      and overdue_ages.get(message.route) is some(overdue)
      and deserves_resending(ledger, batches, message, overdue, now)
      and line.route == message.route
      and line.to == message.to
      and line.expires == message.expires
      and (line.reason == :failed) == any part in message.parts { status_of(part) == :failed }
  })
    and every id, message in ledger.messages {
      if overdue_ages.get(message.route) is some(overdue)
          and deserves_resending(ledger, batches, message, overdue, now) {
        any line in list { line.message == id }
      }
    }
}

// Says that no two lines are attempts at one text, and that none is for a text that's waiting.
pub spec fn sends_nothing_twice(
  list: [Resend],
  ledger: Ledger,
  batches: Batches,
  now: Moment,
) -> Bool {
  (every line in list { not batches.has_waiting_attempt(line.message, ledger, now) })
    and every j in 0..list.size {
      every i in 0..j {
        not ledger.attempts.are_linked(list[i].message, list[j].message)
      }
    }
}

// Returns the lines of one batch, for the routes that have an overdue age here.
pub fn batch_list(
  ledger: Ledger,
  batches: Batches,
  overdue_ages: Map<Text, Duration>,
  now: Moment,
) -> List<Resend> {
  claim is_batch_of(result, ledger, batches, overdue_ages, now)
  claim sends_nothing_twice(result, ledger, batches, now)
  claim every i in 1..result.size {
    result[i - 1].expires < result[i].expires
      or (result[i - 1].expires == result[i].expires and result[i - 1].message <= result[i].message)
  }

  unsorted_lines(ledger, batches, overdue_ages, now)
    .sorted_by(line => (line.expires, line.message[..]))
}

fn unsorted_lines(
  ledger: Ledger,
  batches: Batches,
  overdue_ages: Map<Text, Duration>,
  now: Moment,
) -> List<Resend> {
  claim is_batch_of(result, ledger, batches, overdue_ages, now)
  claim every j in 0..result.size {
    every i in 0..j { result[i].message != result[j].message }
  }

  triage = Triage(ledger, batches, now)
  var list = List<Resend>()
  for _, message in ledger.messages {
    invariant every line in list { not _rest.has(line.message) }

    overdue = overdue_ages.get(message.route) else continue
    reason = triage.reason_to_resend(message, overdue) else continue
    list.push(Resend(message, reason))
  }

  list
}
