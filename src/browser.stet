// The list of one route's messages that an operator is looking through.
import ./batches { Batches }
import ./ledger { Ledger }
import ./resend { Triage, deserving_ids, worth_resending }
import ./survey { RouteReport }

pub type Browser {
  pub readonly ids: List<Text> = [],  // The newest comes first.
  pub shows_all: Bool = false,        // Otherwise it shows those that are worth resending.
  pub readonly row: Size = 0,
  pub is_inspecting: Bool = false,
}
  claim @row < @ids.size or @row == 0

pub fn Browser.new() -> Browser { Browser {} }

pub fn Browser.highlighted(self) -> Text? { @ids.get(@row) }

pub fn Browser.select(edit self, row: Size) {
  require row < @ids.size or row == 0

  @row = row
}

// Says that it has each message of the route's resend list once and no other, unless it shows all.
pub spec fn Browser.agrees_with(
  self,
  ledger: Ledger,
  batches: Batches,
  route: RouteReport,
  now: Moment,
) -> Bool {
  @shows_all
    or is_permutation(@ids, worth_resending(ledger, batches, route.name, route.overdue_age, now))
}

// The selection stays on its message, except that an idle one at the top stays at the top.
pub fn Browser.reload(
  edit self,
  ledger: Ledger,
  batches: Batches,
  route: RouteReport,
  now: Moment,
) {
  claim @shows_all == old @shows_all
  claim @agrees_with(ledger, batches, route, now)

  triage = Triage(ledger, batches, now)
  var found = List<(Moment, Str)>()
  for id, message in ledger.messages {
    spec done = ledger.messages.entry_list()[..ledger.messages.size - _rest.size()]

    invariant @shows_all
      or found.map(pair => pair.1)
        == deserving_ids(done, ledger, batches, route.name, route.overdue_age, now)

    if message.route != route.name { continue }
    if @shows_all or triage.reason_to_resend(message, route.overdue_age) is not none {
      found.push((message.last_sent_at, id))
    }
  }

  spec unsorted = found
  found.sort_by_int(((sent_at, _)) => sent_at.ms())
  found.reverse()

  selected: Text? = if @row > 0 or @is_inspecting { @ids.get(@row) } else { none }
  @ids = found.map(((_, id)) => copy id)
  prove is_permutation(@ids, unsorted.map(pair => pair.1))
  prove @agrees_with(ledger, batches, route, now)
  if @ids.find_where(id => id == selected) is some(row) {
    @row = row
  } else {
    @row = min(@row, max(@ids.size - 1, 0))
    @is_inspecting = false
  }
}
