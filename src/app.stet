// The program's state, and what an operator can do to it. This knows nothing about drawing.
import io
import ./batches { BatchNumber, Batches, lock_record }
import ./browser { Browser }
import ./outbox
import ./question { Choice, Question }
import ./remarks { Action, Remark, note, nothing_to_hand_over, refusal, unread_logs, warning }
import ./resend {
  Resend, Triage, batch_list, is_batch_of, is_line_for, may_be_chosen, resend_list, save_list,
  sends_nothing_twice, worth_resending,
}
import ./survey { RouteReport, overdue_ages }
import ./unseen { Unseen }
import ./watch { Watch }
import ./wording

pub table Dialog | title: Str {
  help           | "What the screen means"
  batch_help     | "Handing resends to the gateway"
  skipped_lines  | "Skipped lines, from the newest"
}

// The routes that a batch is made from.
pub type Scope = route(Text) | troubled_routes

fn Scope.covers(self, route: RouteReport) -> Bool {
  match self {
    :route(name) => route.name == name
    :troubled_routes => route.health.verdict.is_trouble()
  }
}

type Change = hand_over(Scope) | hand_over_one(Choice) | release(BatchNumber)

pub type App {
  pub readonly watch: Watch,
  pub readonly browser: Browser? = none,  // This is there while the selected route is open.
  pub readonly shows_batches: Bool = false,
  pub readonly question: Question? = none,  // This is there while the watch is asking.
  pub readonly unseen: Unseen = Unseen.new(),
  pub dialog: Dialog? = none,
  pub readonly remark: Remark? = none,
  // The selection goes by name, so that it stays on its route when the order changes.
  selected_name: Text? = none,
  selected_batch: BatchNumber? = none,
}
  // Once the logs are caught up with, the open route shows its resend list, unless it shows all.
  claim if @watch.feed.state != :catching_up and @browser is some(browser) {
    any route in @watch.routes {
      route.name == @selected_name
        and browser.agrees_with(@watch.feed.ledger, @watch.batches, route, @watch.surveyed_at)
    }
  }

  // Whatever first leaves the acknowledgements unsaved ends with a warning that says so.
  claim every method {
    if @watch.has_unsaved_acknowledgements and not old @watch.has_unsaved_acknowledgements {
      @remark is some(remark)
        and remark.is_warning
        and remark.text.starts_with("Acknowledgements weren't saved")
    }
  }

pub fn App.new(take watch: Watch) -> App { App { watch } }

// Reads more of the logs, and judges the routes again. Returns any warning that it gave.
pub fn App.refresh(edit self, now: Moment) -> Remark? {
  findings = @watch.refresh(now)
  for name in findings.new_silences { @unseen.add(:silence(name)) }
  if @watch.feed.state != :catching_up { reload(edit @browser, @selected_name, @watch) }
  if findings.warning is some(given) { @say(given) }
  findings.warning
}

// Closes the browser if its route has gone. This isn't a method, since the App's claims don't hold
// until it has run.
fn reload(edit browser: Browser?, name: Text?, watch: Watch) {
  route = watch.routes.first_where(each_route => each_route.name == name) else {
    browser = none
    return
  }

  if edit browser is some(open) {
    open.reload(watch.feed.ledger, watch.batches, route, watch.surveyed_at)
  }
}

pub fn App.selected_row(self) -> Size {
  @watch.routes.find_where(route => route.name == @selected_name) else 0
}

pub fn App.selected_route(self) -> RouteReport? {
  // An open route's messages are shown under its own heading.
  claim if @watch.feed.state != :catching_up and @browser is some(browser) {
    result is some(route)
      and browser.agrees_with(@watch.feed.ledger, @watch.batches, route, @watch.surveyed_at)
  }

  @watch.routes.get(@selected_row())
}

pub fn App.select_row(edit self, row: Size) {
  @close_route()
  @selected_name = @watch.routes.get(row)?.name
}

pub fn App.open_route(edit self) {
  @browser = Browser.new()
  reload(edit @browser, @selected_name, @watch)
}

pub fn App.close_route(edit self) { @browser = none }

pub fn App.toggle_filter(edit self) {
  if edit @browser is some(browser) { browser.shows_all = not browser.shows_all }
  reload(edit @browser, @selected_name, @watch)
}

pub fn App.select_message(edit self, row: Size) {
  if edit @browser is some(browser) { browser.select(row) }
}

pub fn App.begin_frame(edit self) { @unseen.begin_frame() }

pub fn App.set_inspecting(edit self, is_inspecting: Bool) {
  if edit @browser is some(browser) { browser.is_inspecting = is_inspecting }
}

pub fn App.open_batches(edit self) { (@shows_batches, @selected_batch) = (true, none) }

pub fn App.close_batches(edit self) { @shows_batches = false }

pub fn App.selected_batch_row(self) -> Size {
  @watch.batch_reports.find_where(batch => batch.number == @selected_batch) else 0
}

pub fn App.select_batch(edit self, row: Size) {
  @selected_batch = @watch.batch_reports.get(row)?.number
}

// This is for the trouble that's on the screen, and not any that has begun since.
pub fn App.acknowledge(edit self, route: RouteReport) {
  proved require @watch.routes.has(route) and route.health.verdict is :silent | :degraded
  claim before Watch.acknowledge(_, acknowledged) {
    acknowledged == route and not (old @unseen).has(:silence(route.name))
  }

  claim (old @unseen).has(:silence(route.name))
    or @watch.acknowledgements.covers(route.name, route.health, @watch.surveyed_at)

  if @unseen.has(:silence(route.name)) {
    return @say(refusal(:acknowledge, "a new silence has just begun."))
  }

  if @watch.acknowledge(route) is some(unsaved) { @say(unsaved) }
}

// The screen may be a second old, so this reads the logs again. A receipt that went unread could
// put a delivered message on the list.
pub fn App.save_resend_list(edit self, name: Str, now: Moment) {
  claim before App.save_as_surveyed(app, route) {
    route == name
      and App.refresh called
      and (app.watch.feed.state == :catching_up or app.watch.surveyed_at == now)
  }

  claim App.save_as_surveyed called

  earlier = @refresh(now)
  @say(@save_as_surveyed(name).after(earlier))
}

fn App.save_as_surveyed(self, name: Str) -> Remark {
  // The list is the one that the screen counts, from logs that were read to their ends.
  claim before save_list(_, saved_name, list) {
    saved_name == name and @watch.feed.state == :current and any route in @watch.routes {
      route.name == name
        and list == resend_list(
          @watch.feed.ledger, @watch.batches, name, route.overdue_age, @watch.surveyed_at,
        )
        and list.size == route.resend_count
    }
  }

  // A list that can be saved is, and anything else gives a warning.
  claim if @watch.feed.state == :current and any route in @watch.routes { route.name == name } {
    save_list called
  }

  claim result.is_warning or save_list returned _

  if @watch.feed.state != :current { return refusal(:save, unread_logs) }

  route = @watch.routes.first_where(each_route => each_route.name == name)
    else return refusal(:save, "{name} has no messages left.")

  list =
    resend_list(@watch.feed.ledger, @watch.batches, name, route.overdue_age, @watch.surveyed_at)
  path = save_list(@watch.folder, name, list) catch e { return refusal(:save, "{e}") }
  note(
    "Saved {wording.messages(list.size)} in {path.display()} at {wording.clock(@watch.surveyed_at)}"
  )
}

pub fn App.hand_over(edit self, scope: Scope, now: Moment) {
  @change_batches(:hand_over(scope), now)
}

// The message is chosen before the logs are read again, since that can move the highlight.
pub fn App.ask_to_hand_over(edit self, now: Moment) {
  claim outbox.write_batch never called

  id = @browser?.highlighted() else return @say(nothing_to_hand_over)
  (_, earlier) = @read_again(now) catch e { return @say(refusal(:hand_over, "{e}")) }
  line = @checked_line(id) catch refused { return @say(refused.after(earlier)) }
  @ask(:hand_over(Choice { id, to: line.to }))
}

pub fn App.ask_to_release(edit self, number: BatchNumber) {
  if @release_refusal(number) is some(refused) { return @say(refused) }
  @ask(:release(number))
}

fn App.ask(edit self, take question: Question) {
  @question = question
  @unseen.add(:question)
}

pub fn App.refuse_unshown_question(edit self) {
  @question = none
  @say(refusal(:hand_over, "the question doesn't fit on the screen."))
}

pub fn App.answer(edit self, is_yes: Bool, now: Moment) {
  claim before outbox.write_batch(_, _, list, _, _) {
    is_yes
      and not (old @unseen).has(:question)
      and (old @question) is some(:hand_over(asked))
      and list.size == 1
      and list[0].message == asked.id
      and list[0].to == asked.to
  }

  asked = @question else return
  if is_yes and asked.key_rules().ignores_early_yes and @unseen.has(:question) { return }
  @question = none
  if not is_yes { return }
  match asked {
    :hand_over(chosen) => @change_batches(:hand_over_one(chosen), now)
    :release(number) => @change_batches(:release(number), now)
  }
}

// Like a save, a change to the batches reads the logs again first. It reads the record again too,
// in case another watch has been using the same folder. Returns the lock on that, and any warning.
fn App.read_again(edit self, now: Moment) -> (io.Lock, Remark?) {
  lock = lock_record(@watch.folder)
  if Batches.load(@watch.folder) is some(found) and found != @watch.batches {
    var merged = copy @watch.batches
    merged.merge(found)
    @set_batches(merged)
  }

  (lock, @refresh(now))
}

fn App.change_batches(edit self, change: Change, now: Moment) {
  claim before App.hand_over_as_surveyed(app, _, batches) {
    App.refresh called
      and (app.watch.feed.state == :catching_up or app.watch.surveyed_at == now)
      and batches == app.watch.batches
  }

  claim before App.hand_over_one_as_surveyed(app, _, batches) {
    App.refresh called
      and (app.watch.feed.state == :catching_up or app.watch.surveyed_at == now)
      and batches == app.watch.batches
  }

  action: Action = if change is :release(_) { :release } else { :hand_over }
  (_lock, earlier) = @read_again(now) catch e { return @say(refusal(action, "{e}")) }
  var batches = copy @watch.batches
  outcome = match change {
    :hand_over(scope) => @hand_over_as_surveyed(scope, edit batches)
    :hand_over_one(chosen) => @hand_over_one_as_surveyed(chosen, edit batches)
    :release(number) => @release_as_surveyed(number, edit batches)
  }

  @set_batches(batches)
  @say(outcome.after(earlier))
}

fn App.set_batches(edit self, take batches: Batches) {
  proved require batches.next_number >= @watch.batches.next_number

  @watch.set_batches(batches)
  if @watch.feed.state != :catching_up { reload(edit @browser, @selected_name, @watch) }
}

fn App.hand_over_as_surveyed(self, scope: Scope, edit batches: Batches) -> Remark {
  // The batch has what's worth resending on its routes, by logs that were read to their ends.
  claim before outbox.write_batch(_, _, list, _, _) {
    ages = overdue_ages(@watch.routes.filter(route => scope.covers(route)))
    @watch.feed.state == :current
      and is_batch_of(list, @watch.feed.ledger, @watch.batches, ages, @watch.surveyed_at)
      and sends_nothing_twice(list, @watch.feed.ledger, @watch.batches, @watch.surveyed_at)
      and not list.is_empty()
  }

  claim result.is_warning or outbox.write_batch never failed

  if @watch.feed.state != :current { return refusal(:hand_over, unread_logs) }

  routes = @watch.routes.filter(route => scope.covers(route))
  list = batch_list(@watch.feed.ledger, @watch.batches, overdue_ages(routes), @watch.surveyed_at)
  if list.is_empty() { return nothing_to_hand_over }
  @publish(list, wording.messages(list.size), edit batches)
}

fn App.hand_over_one_as_surveyed(self, chosen: Choice, edit batches: Batches) -> Remark {
  // The batch has that message alone, by logs that were read to their ends.
  claim before outbox.write_batch(_, _, list, _, _) {
    @watch.feed.state == :current
      and @watch.feed.ledger.messages.get(chosen.id) is some(message)
      and message.to == chosen.to
      and may_be_chosen(@watch.feed.ledger, @watch.batches, message, @watch.surveyed_at)
      and list.size == 1
      and is_line_for(list[0], message)
      and sends_nothing_twice(list, @watch.feed.ledger, @watch.batches, @watch.surveyed_at)
  }

  // A message that can be handed over is, and anything else gives a warning.
  claim if @watch.feed.state == :current
      and @watch.feed.ledger.messages.get(chosen.id) is some(message)
      and message.to == chosen.to
      and may_be_chosen(@watch.feed.ledger, @watch.batches, message, @watch.surveyed_at) {
    outbox.write_batch called
  }

  claim result.is_warning or outbox.write_batch returned _

  line = @checked_line(chosen.id) catch refused { return refused }

  // Its id may have been used again for someone else's message, while the watch was asking.
  if line.to != chosen.to { return forgotten(chosen.id) }
  @publish([line], chosen.id, edit batches)
}

// Returns the line for a message that the operator chose, or fails with the remark that refuses it.
fn App.checked_line(self, id: Text) -> Resend {
  if @watch.feed.state != :current { fail refusal(:hand_over, unread_logs) }

  message = @watch.feed.ledger.messages.get(id) else fail forgotten(id)
  Triage(@watch.feed.ledger, @watch.batches, @watch.surveyed_at).chosen_line(message) catch reason {
    fail refusal(:hand_over, "{wording.refusal(id, reason)}.")
  }
}

fn forgotten(id: Str) -> Remark { refusal(:hand_over, "{id} has expired and been forgotten.") }

// `contents` is what the remark calls the list.
fn App.publish(self, list: [Resend], contents: Str, edit batches: Batches) -> Remark {
  attempts = @watch.feed.ledger.attempts
  number = outbox.write_batch(
    @watch.folder,
    edit batches,
    list,
    attempts,
    @watch.surveyed_at,
  ) catch e {
    if batches.next_number == @watch.batches.next_number { return refusal(:hand_over, "{e}") }
    return warning("Batch {batches.next_number - 1} is waiting, but may have no file: {e}")
  }

  note("Handed over batch {number}: {contents}")
}

fn App.release_refusal(self, number: BatchNumber) -> Remark? {
  if not @watch.batches.has_waiting(number, @watch.feed.ledger, @watch.surveyed_at) {
    return refusal(:release, "nothing is waiting in batch {number}.")
  }

  has_file = outbox.has_file(@watch.folder, number) catch e { return refusal(:release, "{e}") }
  if not has_file { return none }
  refusal(:release, "{outbox.file_name(number)} is still in the outbox.")
}

fn App.release_as_surveyed(self, number: BatchNumber, edit batches: Batches) -> Remark {
  claim before Batches.release(_, released) {
    released == number
      and @watch.batches.has_waiting(number, @watch.feed.ledger, @watch.surveyed_at)
      and outbox.has_file(@watch.folder, number) returned false
  }

  if @release_refusal(number) is some(refused) { return refused }
  var changed = copy batches
  changed.release(number)
  batches.commit(changed, @watch.folder) catch e {
    if batches == @watch.batches { return refusal(:release, "{e}") }
    return warning("Released batch {number}, but that may not outlast a restart: {e}")
  }

  note("Released batch {number}.")
}

fn App.say(edit self, take remark: Remark) {
  @remark = remark
  @unseen.add(:remark)
}

pub fn App.warn(edit self, text: Str) { @say(warning(text)) }

pub fn App.clear_remark(edit self) { @remark = none }
