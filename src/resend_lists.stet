// Gathers the messages that are worth resending into a route's list, or a batch's.
import ./batches { Batches }
import ./ledger { Ledger }
import ./message { is_confirmed }
import ./resend { Resend, Triage, deserves_resending, deserving_ids, is_line_for, worth_resending }

pub fn resend_list(
  ledger: Ledger,
  batches: Batches,
  route: Str,
  overdue: Duration,
  now: Moment,
) -> List<Resend> {
  // Nothing expired is listed.
  claim every entry in result { now < entry.expires }

  // Nobody is sent a text again that has reached them, by this attempt or any other.
  claim every entry in result {
    every id, message in ledger.messages {
      if ledger.attempts.are_linked(entry.message, id) {
        any part in message.parts { not is_confirmed(part) }
      }
    }
  }

  // That goes for attempts that have been forgotten too.
  claim every entry in result {
    every id in ledger.attempts.delivered {
      id == entry.message or not ledger.attempts.are_linked(entry.message, id)
    }
  }

  // The list has each of the route's messages that deserve it, once, as the sending log gave it.
  claim result.map(entry => entry.message) == worth_resending(ledger, batches, route, overdue, now)
  claim every entry in result {
    ledger.messages.get(entry.message) is some(message) and is_line_for(entry, message)
  }

  deserving_lines(ledger, batches, Map.of_pairs([(copy route, overdue)]), now)
}

// Says that the line is for a message that deserves resending, on one of these routes.
spec fn is_deserved(
  line: Resend,
  ledger: Ledger,
  batches: Batches,
  overdue_ages: Map<Text, Duration>,
  now: Moment,
) -> Bool {
  ledger.messages.get(line.message) is some(message)
    and overdue_ages.get(message.route) is some(overdue)
    and deserves_resending(ledger, batches, message, overdue, now)
    and is_line_for(line, message)
}

// Says that the list has just the messages that deserve resending on these routes.
pub spec fn is_batch_of(
  list: [Resend],
  ledger: Ledger,
  batches: Batches,
  overdue_ages: Map<Text, Duration>,
  now: Moment,
) -> Bool {
  (every line in list { is_deserved(line, ledger, batches, overdue_ages, now) })
    and every id, message in ledger.messages {
      if overdue_ages.get(message.route) is some(overdue)
          and deserves_resending(ledger, batches, message, overdue, now) {
        any line in list { line.message == id }
      }
    }
}

// Says that no two lines are attempts at one text, and that none is for a text that's waiting.
pub spec fn sends_nothing_twice(
  list: [Resend],
  ledger: Ledger,
  batches: Batches,
  now: Moment,
) -> Bool {
  (every line in list { not batches.has_waiting_attempt(line.message, ledger, now) })
    and every j in 0..list.size {
      every i in 0..j {
        not ledger.attempts.are_linked(list[i].message, list[j].message)
      }
    }
}

// Returns the lines of one batch, for the routes that have an overdue age here.
pub fn batch_list(
  ledger: Ledger,
  batches: Batches,
  overdue_ages: Map<Text, Duration>,
  now: Moment,
) -> List<Resend> {
  claim is_batch_of(result, ledger, batches, overdue_ages, now)
  claim sends_nothing_twice(result, ledger, batches, now)
  claim every i in 1..result.size {
    result[i - 1].expires < result[i].expires
      or (result[i - 1].expires == result[i].expires and result[i - 1].message <= result[i].message)
  }

  deserving_lines(ledger, batches, overdue_ages, now)
    .sorted_by(line => (line.expires, line.message[..]))
}

spec fn ids_on(route: Str, list: [Resend]) -> [Text] {
  list.filter(line => line.route == route).map(line => line.message)
}

// Returns the lines for the routes that have an overdue age here, in the order of the ledger.
fn deserving_lines(
  ledger: Ledger,
  batches: Batches,
  overdue_ages: Map<Text, Duration>,
  now: Moment,
) -> List<Resend> {
  claim is_batch_of(result, ledger, batches, overdue_ages, now)
  claim every j in 0..result.size {
    every i in 0..j { result[i].message != result[j].message }
  }

  claim every route, overdue in overdue_ages {
    ids_on(route, result) == worth_resending(ledger, batches, route, overdue, now)
  }

  triage = Triage(ledger, batches, now)
  var list = List<Resend>()
  for _, message in ledger.messages {
    spec done = ledger.messages.entry_list()[..ledger.messages.size - _rest.size()]

    invariant every line in list {
      not _rest.has(line.message) and is_deserved(line, ledger, batches, overdue_ages, now)
    }

    invariant every route, age in overdue_ages {
      ids_on(route, list) == deserving_ids(done, ledger, batches, route, age, now)
    }

    overdue = overdue_ages.get(message.route) else continue
    reason = triage.reason_to_resend(message, overdue) else continue
    list.push(Resend(message, reason))
  }

  list
}
