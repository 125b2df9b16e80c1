// Handing messages over and releasing batches, by what the watch knew when it last read the logs.
import ./batches { BatchNumber, Batches }
import ./outbox
import ./question { Choice }
import ./remarks { Action, Remark, note, nothing_to_hand_over, refusal, unread_logs, warning }
import ./resend { Resend, Triage, is_line_for, may_be_chosen }
import ./resend_lists { batch_list, is_batch_of, sends_nothing_twice }
import ./survey { RouteReport, overdue_ages }
import ./watch { Watch }
import ./wording

// The routes that a batch is made from.
pub type Scope = route(Text) | troubled_routes

fn Scope.covers(self, route: RouteReport) -> Bool {
  match self {
    :route(name) => route.name == name
    :troubled_routes => route.health.verdict.is_trouble()
  }
}

pub type Change = hand_over(Scope) | hand_over_one(Choice) | release(BatchNumber)

pub fn Change.action(self) -> Action {
  if self is :release(_) { :release } else { :hand_over }
}

// `batches` starts as a copy of the watch's, and ends as what's on record.
pub fn Change.make(self, watch: Watch, edit batches: Batches) -> Remark {
  match self {
    :hand_over(scope) => hand_over_routes(watch, scope, edit batches)
    :hand_over_one(chosen) => hand_over_one(watch, chosen, edit batches)
    :release(number) => release(watch, number, edit batches)
  }
}

fn hand_over_routes(watch: Watch, scope: Scope, edit batches: Batches) -> Remark {
  // The batch has what's worth resending on its routes, by logs that were read to their ends.
  claim before outbox.write_batch(_, _, list, _, _) {
    ages = overdue_ages(watch.routes.filter(route => scope.covers(route)))
    watch.feed.state == :current
      and is_batch_of(list, watch.feed.ledger, watch.batches, ages, watch.surveyed_at)
      and sends_nothing_twice(list, watch.feed.ledger, watch.batches, watch.surveyed_at)
      and not list.is_empty()
  }

  claim result.is_warning or outbox.write_batch never failed

  if watch.feed.state != :current { return refusal(:hand_over, unread_logs) }

  routes = watch.routes.filter(route => scope.covers(route))
  list = batch_list(watch.feed.ledger, watch.batches, overdue_ages(routes), watch.surveyed_at)
  if list.is_empty() { return nothing_to_hand_over }
  publish(watch, list, wording.messages(list.size), edit batches)
}

fn hand_over_one(watch: Watch, chosen: Choice, edit batches: Batches) -> Remark {
  // The batch has that message alone, by logs that were read to their ends.
  claim before outbox.write_batch(_, _, list, _, _) {
    watch.feed.state == :current
      and watch.feed.ledger.messages.get(chosen.id) is some(message)
      and message.to == chosen.to
      and may_be_chosen(watch.feed.ledger, watch.batches, message, watch.surveyed_at)
      and list.size == 1
      and is_line_for(list[0], message)
      and sends_nothing_twice(list, watch.feed.ledger, watch.batches, watch.surveyed_at)
  }

  // A message that can be handed over is, and anything else gives a warning.
  claim if watch.feed.state == :current
      and watch.feed.ledger.messages.get(chosen.id) is some(message)
      and message.to == chosen.to
      and may_be_chosen(watch.feed.ledger, watch.batches, message, watch.surveyed_at) {
    outbox.write_batch called
  }

  claim result.is_warning or outbox.write_batch returned _

  line = checked_line(watch, chosen.id) catch refused { return refused }

  // Its id may have been used again for someone else's message, while the watch was asking.
  if line.to != chosen.to { return forgotten(chosen.id) }
  publish(watch, [line], chosen.id, edit batches)
}

// Returns the line for a message that the operator chose, or fails with the remark that refuses it.
pub fn checked_line(watch: Watch, id: Text) -> Resend {
  if watch.feed.state != :current { fail refusal(:hand_over, unread_logs) }

  message = watch.feed.ledger.messages.get(id) else fail forgotten(id)
  Triage(watch.feed.ledger, watch.batches, watch.surveyed_at).chosen_line(message) catch reason {
    fail refusal(:hand_over, "{wording.refusal(id, reason)}.")
  }
}

fn forgotten(id: Str) -> Remark { refusal(:hand_over, "{id} has expired and been forgotten.") }

// `contents` is what the remark calls the list.
fn publish(watch: Watch, list: [Resend], contents: Str, edit batches: Batches) -> Remark {
  attempts = watch.feed.ledger.attempts
  number = outbox.write_batch(
    watch.folder,
    edit batches,
    list,
    attempts,
    watch.surveyed_at,
  ) catch e {
    if batches.next_number == watch.batches.next_number { return refusal(:hand_over, "{e}") }
    return warning("Batch {batches.next_number - 1} is waiting, but may have no file: {e}")
  }

  note("Handed over batch {number}: {contents}")
}

pub fn release_refusal(watch: Watch, number: BatchNumber) -> Remark? {
  if not watch.batches.has_waiting(number, watch.feed.ledger, watch.surveyed_at) {
    return refusal(:release, "nothing is waiting in batch {number}.")
  }

  has_file = outbox.has_file(watch.folder, number) catch e { return refusal(:release, "{e}") }
  if not has_file { return none }
  refusal(:release, "{outbox.file_name(number)} is still in the outbox.")
}

fn release(watch: Watch, number: BatchNumber, edit batches: Batches) -> Remark {
  claim before Batches.release(_, released) {
    released == number
      and watch.batches.has_waiting(number, watch.feed.ledger, watch.surveyed_at)
      and outbox.has_file(watch.folder, number) returned false
  }

  if release_refusal(watch, number) is some(refused) { return refused }
  var changed = copy batches
  changed.release(number)
  batches.commit(changed, watch.folder) catch e {
    if batches == watch.batches { return refusal(:release, "{e}") }
    return warning("Released batch {number}, but that may not outlast a restart: {e}")
  }

  note("Released batch {number}.")
}
