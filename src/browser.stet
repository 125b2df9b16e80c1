// The list of one route's messages that an operator is looking through.
import ./batches { Batches }
import ./ledger { Ledger }
import ./resend { Triage, deserving_ids, worth_resending }
import ./survey { RouteReport }

// A key that's pressed while the watch is busy is read in the frame after the one that shows the
// result. So keys go by a changed list only from the second frame after it's drawn.
const frames_until_seen = 2

// An operator who types ahead expects the changes that their own keys make, but not any news.
pub type Cause = operator | news

pub type Browser {
  pub readonly ids: List<Text> = [],  // The newest comes first.
  pub shows_all: Bool = false,        // Otherwise it shows those that are worth resending.
  pub readonly row: Size = 0,
  pub is_inspecting: Bool = false,
  // After news, this has what was highlighted when the keys of each coming frame were pressed,
  // starting with the present frame.
  earlier_highlights: Deque<Text?> = Deque(),
}
  claim @row < @ids.size or @row == 0

pub fn Browser.new() -> Browser { Browser {} }

// Returns the message that was highlighted when the key that's being handled was pressed.
pub fn Browser.highlighted(self) -> Text? {
  if @has_unseen_news() { @earlier_highlights[0] } else { @ids.get(@row) }
}

pub fn Browser.has_unseen_news(self) -> Bool { not @earlier_highlights.is_empty() }

pub fn Browser.begin_frame(edit self) { _ = @earlier_highlights.pop_front() }

pub fn Browser.select(edit self, row: Size) {
  require row < @ids.size or row == 0

  if row != @row { @note_change(:operator) }
  @row = row
}

fn Browser.note_change(edit self, cause: Cause) {
  claim if cause == :news {
    @highlighted() == (old self).highlighted() and @has_unseen_news()
  }

  match cause {
    :news => while @earlier_highlights.size < frames_until_seen {
      @earlier_highlights.push_back(@ids.get(@row))
    }
    // A move through a list that the operator hasn't seen could end on any message.
    :operator => for index in 0..@earlier_highlights.size { @earlier_highlights[index] = none }
  }
}

// Says that it has each message of the route's resend list once and no other, unless it shows all.
pub spec fn Browser.agrees_with(
  self,
  ledger: Ledger,
  batches: Batches,
  route: RouteReport,
  now: Moment,
) -> Bool {
  @shows_all
    or is_permutation(@ids, worth_resending(ledger, batches, route.name, route.overdue_age, now))
}

// The selection stays on its message, except that an idle one at the top stays at the top.
pub fn Browser.reload(
  edit self,
  ledger: Ledger,
  batches: Batches,
  route: RouteReport,
  now: Moment,
  cause: Cause,
) {
  claim @shows_all == old @shows_all
  claim @agrees_with(ledger, batches, route, now)

  // News never changes which message a key that has already been pressed is for.
  claim if cause == :news { @highlighted() == (old self).highlighted() }

  triage = Triage(ledger, batches, now)
  var found = List<(Moment, Str)>()
  for id, message in ledger.messages {
    spec done = ledger.messages.entry_list()[..ledger.messages.size - _rest.size()]

    invariant @shows_all
      or found.map(pair => pair.1)
        == deserving_ids(done, ledger, batches, route.name, route.overdue_age, now)

    if message.route != route.name { continue }
    if @shows_all or triage.reason_to_resend(message, route.overdue_age) is not none {
      found.push((message.last_sent_at, id))
    }
  }

  spec unsorted = found
  found.sort_by_int(((sent_at, _)) => sent_at.ms())
  found.reverse()

  selected: Text? = if @row > 0 or @is_inspecting { @ids.get(@row) } else { none }
  ids = found.map(((_, id)) => copy id)
  if ids != @ids { @note_change(cause) }
  @ids = ids
  prove is_permutation(@ids, unsorted.map(pair => pair.1))
  prove @agrees_with(ledger, batches, route, now)
  if @ids.find_where(id => id == selected) is some(row) {
    @row = row
  } else {
    @row = min(@row, max(@ids.size - 1, 0))
    @is_inspecting = false
  }
}
