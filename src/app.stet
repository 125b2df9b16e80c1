// The program's state, and what an operator can do to it. This knows nothing about drawing.
import io
import ./acknowledgements { Acknowledgements }
import ./batches { BatchNumber, BatchReport, Batches, lock_record }
import ./browser { Browser }
import ./feed { Feed }
import ./health { Criteria, Period }
import ./outbox
import ./question { Choice, Question }
import ./remarks { Action, Remark, note, nothing_to_hand_over, refusal, unread_logs, warning }
import ./resend {
  Resend, Triage, batch_list, is_batch_of, is_line_for, may_be_chosen, resend_list, save_list,
  sends_nothing_twice, worth_resending,
}
import ./survey { RouteReport, count_resends, overdue_ages, survey }
import ./unseen { Unseen }
import ./wording
import ./ledger { Ledger }

const tidy_interval = 10m

pub table Dialog | title: Str {
  help           | "What the screen means"
  batch_help     | "Handing resends to the gateway"
  skipped_lines  | "Skipped lines, from the newest"
}

// The routes that a batch is made from.
pub type Scope = route(Text) | troubled_routes

fn Scope.covers(self, route: RouteReport) -> Bool {
  match self {
    :route(name) => route.name == name
    :troubled_routes => route.health.verdict.is_trouble()
  }
}

type Change = hand_over(Scope) | hand_over_one(Choice) | release(BatchNumber)

pub type App {
  pub readonly feed: Feed,
  pub readonly criteria: Criteria,
  folder: Path,
  pub readonly acknowledgements: Acknowledgements,
  has_unsaved_acknowledgements: Bool = false,
  pub readonly batches: Batches,
  pub readonly routes: List<RouteReport> = [],
  pub readonly batch_reports: List<BatchReport> = [],
  pub readonly surveyed_at: Moment = Moment.epoch(),
  tidied_at: Moment = Moment.epoch(),
  pub readonly browser: Browser? = none,  // This is there while the selected route is open.
  pub readonly shows_batches: Bool = false,
  pub readonly question: Question? = none,  // This is there while the watch is asking.
  pub readonly unseen: Unseen = Unseen.new(),
  pub dialog: Dialog? = none,
  pub readonly remark: Remark? = none,
  // The selection goes by name, so that it stays on its route when the order changes.
  selected_name: Text? = none,
  selected_batch: BatchNumber? = none,
}
  claim every j in 0..@routes.size {
    every i in 0..j { @routes[i].name != @routes[j].name }
  }

  // Whatever has happened, each acknowledgement covers the health that's shown beside it.
  claim every route in @routes {
    if @acknowledgements.has(route.name) {
      @acknowledgements.covers(route.name, route.health, @surveyed_at)
    }
  }

  // Once the logs have been caught up with, each count is that of the route's resend list.
  claim @feed.state == :catching_up or every route in @routes {
    route.resend_count
      == worth_resending(@feed.ledger, @batches, route.name, route.overdue_age, @surveyed_at).size
  }

  // The batches are counted at the same moment, and their counts always add up.
  claim @feed.state == :catching_up
    or @batch_reports == @batches.reports(@feed.ledger, @surveyed_at)
  claim every report in @batch_reports { report.total() == report.size }

  // The open route then shows the messages of that list, unless it shows all.
  claim if @feed.state != :catching_up and @browser is some(browser) {
    any route in @routes {
      route.name == @selected_name
        and browser.agrees_with(@feed.ledger, @batches, route, @surveyed_at)
    }
  }

  // Whatever is found in the folder, no batch's number comes up for use again.
  claim every method { @batches.next_number >= old @batches.next_number }

  // Nothing takes an acknowledgement away while it covers its route.
  claim every method {
    every route in @routes {
      if (old @acknowledgements).covers(route.name, route.health, @surveyed_at) {
        @acknowledgements.has(route.name)
      }
    }
  }

  // Only the operator adds or changes one.
  claim every method except [acknowledge] { @acknowledgements.are_among(old @acknowledgements) }

  // Whatever first leaves the acknowledgements unsaved ends with a warning that says so.
  claim every method {
    if @has_unsaved_acknowledgements and not old @has_unsaved_acknowledgements {
      @remark is some(remark)
        and remark.is_warning
        and remark.text.starts_with("Acknowledgements weren't saved")
    }
  }

// Everything is saved in `folder`, which is made when it's first needed.
pub fn App.new(take feed: Feed, criteria: Criteria, folder: Path) -> App {
  proved require feed.state == :catching_up

  batches = Batches.load(folder) else Batches.new()
  feed.restore_links(batches)
  App { feed, criteria, folder, acknowledgements: Acknowledgements.load(folder), batches }
}

// Reads more of the logs, and judges the routes again. That waits for the end of the logs, since a
// route looks silent while its receipts are still unread. Returns any warning that it gave.
pub fn App.refresh(edit self, now: Moment) -> Remark? {
  claim @feed.state == :catching_up
    or (@surveyed_at == now and @routes == survey(@feed.ledger, @batches, @criteria, now))

  claim before survey(_, _, _, _) { Feed.poll called }
  claim before Feed.poll(_, at) { at == now }

  // The file is brought up to date whenever an acknowledgement ends, or its last save failed.
  claim after Acknowledgements.review returned true { Acknowledgements.save called }
  claim if old @has_unsaved_acknowledgements and @feed.state != :catching_up {
    Acknowledgements.save called
  }

  @feed.poll(now)
  if @feed.state == :catching_up { return none }
  if (now - @tidied_at).ms().abs() >= tidy_interval.ms() {
    @feed.forget_old_messages(now)
    @tidied_at = now
  }

  earlier = Map.of(@routes, route => (route.name, route.health.silent_period(@surveyed_at)))
  @routes = survey(@feed.ledger, @batches, @criteria, now)
  note_new_silences(edit @unseen, earlier, @routes, now)
  @batch_reports = @batches.reports(@feed.ledger, now)
  @surveyed_at = now
  healths = Map.of(@routes, route => (route.name, route.health))
  has_any_ended = @acknowledgements.review(healths, now)
  reload(edit @browser, @routes, @selected_name, @feed.ledger, @batches, now)

  if has_any_ended { return @save_acknowledgements() }
  if @has_unsaved_acknowledgements { @retry_saving_acknowledgements() }
  none
}

// `earlier` has each route that was on the screen, with its period if it was silent.
fn note_new_silences(
  edit unseen: Unseen,
  earlier: Map<Text, Period?>,
  routes: [RouteReport],
  now: Moment,
) {
  for route in routes {
    period = route.health.silent_period(now) else continue
    shown = earlier.get(route.name) else continue
    is_same = shown is some(other) and other.overlaps(period)
    if not is_same { unseen.add(:silence(route.name)) }
  }
}

// Closes the browser if its route has gone. This isn't a method, since the App's claims don't hold
// until it has run.
fn reload(
  edit browser: Browser?,
  routes: [RouteReport],
  name: Text?,
  ledger: Ledger,
  batches: Batches,
  now: Moment,
) {
  route = routes.first_where(each_route => each_route.name == name) else {
    browser = none
    return
  }

  if edit browser is some(open) { open.reload(ledger, batches, route, now) }
}

pub fn App.selected_row(self) -> Size {
  @routes.find_where(route => route.name == @selected_name) else 0
}

pub fn App.selected_route(self) -> RouteReport? {
  // An open route's messages are shown under its own heading.
  claim if @feed.state != :catching_up and @browser is some(browser) {
    result is some(route) and browser.agrees_with(@feed.ledger, @batches, route, @surveyed_at)
  }

  @routes.get(@selected_row())
}

pub fn App.select_row(edit self, row: Size) {
  @close_route()
  @selected_name = @routes.get(row)?.name
}

pub fn App.open_route(edit self) {
  @browser = Browser.new()
  reload(edit @browser, @routes, @selected_name, @feed.ledger, @batches, @surveyed_at)
}

pub fn App.close_route(edit self) { @browser = none }

pub fn App.toggle_filter(edit self) {
  if edit @browser is some(browser) { browser.shows_all = not browser.shows_all }
  reload(edit @browser, @routes, @selected_name, @feed.ledger, @batches, @surveyed_at)
}

pub fn App.select_message(edit self, row: Size) {
  if edit @browser is some(browser) { browser.select(row) }
}

pub fn App.begin_frame(edit self) { @unseen.begin_frame() }

pub fn App.set_inspecting(edit self, is_inspecting: Bool) {
  if edit @browser is some(browser) { browser.is_inspecting = is_inspecting }
}

pub fn App.open_batches(edit self) { (@shows_batches, @selected_batch) = (true, none) }

pub fn App.close_batches(edit self) { @shows_batches = false }

pub fn App.selected_batch_row(self) -> Size {
  @batch_reports.find_where(batch => batch.number == @selected_batch) else 0
}

pub fn App.select_batch(edit self, row: Size) { @selected_batch = @batch_reports.get(row)?.number }

pub fn App.is_acknowledged(self, route: RouteReport) -> Bool {
  proved require @routes.has(route)
  claim result
    == (route.health.verdict is :silent | :degraded
      and @acknowledgements.covers(route.name, route.health, @surveyed_at))

  route.health.verdict.is_trouble() and @acknowledgements.time_of(route.name) is not none
}

// This is for the trouble that's on the screen, and not any that has begun since.
pub fn App.acknowledge(edit self, route: RouteReport) {
  proved require @routes.has(route) and route.health.verdict is :silent | :degraded
  claim before Acknowledgements.add(_, name, health, at) {
    not (old @unseen).has(:silence(route.name))
      and name == route.name
      and health == route.health
      and at == old @surveyed_at
  }

  claim (old @unseen).has(:silence(route.name))
    or @acknowledgements.covers(route.name, route.health, @surveyed_at)

  if @unseen.has(:silence(route.name)) {
    return @say(refusal(:acknowledge, "a new silence has just begun."))
  }

  @acknowledgements.add(route.name, route.health, @surveyed_at)
  _ = @save_acknowledgements()
}

// Returns the warning that it gave, if they weren't saved.
fn App.save_acknowledgements(edit self) -> Remark? {
  @has_unsaved_acknowledgements = true
  @acknowledgements.save(@folder) catch e {
    @warn("Acknowledgements weren't saved: {e}")
    return @remark
  }

  @has_unsaved_acknowledgements = false
  none
}

// Otherwise a restart could bring back one that has ended. The operator has been warned already,
// and a warning every second would hide all other remarks.
fn App.retry_saving_acknowledgements(edit self) {
  @acknowledgements.save(@folder) catch _ { return }
  @has_unsaved_acknowledgements = false
}

// The screen may be a second old, so this reads the logs again. A receipt that went unread could
// put a delivered message on the list.
pub fn App.save_resend_list(edit self, name: Str, now: Moment) {
  claim before App.save_as_surveyed(app, route) {
    route == name
      and App.refresh called
      and (app.feed.state == :catching_up or app.surveyed_at == now)
  }

  claim App.save_as_surveyed called

  earlier = @refresh(now)
  @say(@save_as_surveyed(name).after(earlier))
}

fn App.save_as_surveyed(self, name: Str) -> Remark {
  // The list is the one that the screen counts, from logs that were read to their ends.
  claim before save_list(_, saved_name, list) {
    saved_name == name and @feed.state == :current and any route in @routes {
      route.name == name
        and list == resend_list(@feed.ledger, @batches, name, route.overdue_age, @surveyed_at)
        and list.size == route.resend_count
    }
  }

  // A list that can be saved is, and anything else gives a warning.
  claim if @feed.state == :current and any route in @routes { route.name == name } {
    save_list called
  }

  claim result.is_warning or save_list returned _

  if @feed.state != :current { return refusal(:save, unread_logs) }

  route = @routes.first_where(each_route => each_route.name == name)
    else return refusal(:save, "{name} has no messages left.")

  list = resend_list(@feed.ledger, @batches, name, route.overdue_age, @surveyed_at)
  path = save_list(@folder, name, list) catch e { return refusal(:save, "{e}") }
  note("Saved {wording.messages(list.size)} in {path.display()} at {wording.clock(@surveyed_at)}")
}

pub fn App.hand_over(edit self, scope: Scope, now: Moment) {
  @change_batches(:hand_over(scope), now)
}

// The message is chosen before the logs are read again, since that can move the highlight.
pub fn App.ask_to_hand_over(edit self, now: Moment) {
  claim outbox.write_batch never called

  id = @browser?.highlighted() else return @say(nothing_to_hand_over)
  (_, earlier) = @read_again(now) catch e { return @say(refusal(:hand_over, "{e}")) }
  line = @checked_line(id) catch refused { return @say(refused.after(earlier)) }
  @ask(:hand_over(Choice { id, to: line.to }))
}

pub fn App.ask_to_release(edit self, number: BatchNumber) {
  if @release_refusal(number) is some(refused) { return @say(refused) }
  @ask(:release(number))
}

fn App.ask(edit self, take question: Question) {
  @question = question
  @unseen.add(:question)
}

pub fn App.refuse_unshown_question(edit self) {
  @question = none
  @say(refusal(:hand_over, "the question doesn't fit on the screen."))
}

pub fn App.answer(edit self, is_yes: Bool, now: Moment) {
  claim before outbox.write_batch(_, _, list, _, _) {
    is_yes
      and not (old @unseen).has(:question)
      and (old @question) is some(:hand_over(asked))
      and list.size == 1
      and list[0].message == asked.id
      and list[0].to == asked.to
  }

  asked = @question else return
  if is_yes and asked.key_rules().ignores_early_yes and @unseen.has(:question) { return }
  @question = none
  if not is_yes { return }
  match asked {
    :hand_over(chosen) => @change_batches(:hand_over_one(chosen), now)
    :release(number) => @change_batches(:release(number), now)
  }
}

// Like a save, a change to the batches reads the logs again first. It reads the record again too,
// in case another watch has been using the same folder. Returns the lock on that, and any warning.
fn App.read_again(edit self, now: Moment) -> (io.Lock, Remark?) {
  lock = lock_record(@folder)
  if Batches.load(@folder) is some(found) and found != @batches {
    var merged = copy @batches
    merged.merge(found)
    @set_batches(merged)
  }

  (lock, @refresh(now))
}

fn App.change_batches(edit self, change: Change, now: Moment) {
  claim before App.hand_over_as_surveyed(app, _, batches) {
    App.refresh called
      and (app.feed.state == :catching_up or app.surveyed_at == now)
      and batches == app.batches
  }

  claim before App.hand_over_one_as_surveyed(app, _, batches) {
    App.refresh called
      and (app.feed.state == :catching_up or app.surveyed_at == now)
      and batches == app.batches
  }

  action: Action = if change is :release(_) { :release } else { :hand_over }
  (_lock, earlier) = @read_again(now) catch e { return @say(refusal(action, "{e}")) }
  var batches = copy @batches
  outcome = match change {
    :hand_over(scope) => @hand_over_as_surveyed(scope, edit batches)
    :hand_over_one(chosen) => @hand_over_one_as_surveyed(chosen, edit batches)
    :release(number) => @release_as_surveyed(number, edit batches)
  }

  @set_batches(batches)
  @say(outcome.after(earlier))
}

// This counts again without judging again, so it can't affect health or acknowledgements.
fn App.set_batches(edit self, take batches: Batches) {
  proved require batches.next_number >= @batches.next_number

  @feed.restore_links(batches)
  @batches = batches
  if @feed.state == :catching_up { return }
  count_resends(edit @routes, @feed.ledger, @batches, @surveyed_at)
  @batch_reports = @batches.reports(@feed.ledger, @surveyed_at)
  reload(edit @browser, @routes, @selected_name, @feed.ledger, @batches, @surveyed_at)
}

fn App.hand_over_as_surveyed(self, scope: Scope, edit batches: Batches) -> Remark {
  // The batch has what's worth resending on its routes, by logs that were read to their ends.
  claim before outbox.write_batch(_, _, list, _, _) {
    ages = overdue_ages(@routes.filter(route => scope.covers(route)))
    @feed.state == :current
      and is_batch_of(list, @feed.ledger, @batches, ages, @surveyed_at)
      and sends_nothing_twice(list, @feed.ledger, @batches, @surveyed_at)
      and not list.is_empty()
  }

  claim result.is_warning or outbox.write_batch never failed

  if @feed.state != :current { return refusal(:hand_over, unread_logs) }

  routes = @routes.filter(route => scope.covers(route))
  list = batch_list(@feed.ledger, @batches, overdue_ages(routes), @surveyed_at)
  if list.is_empty() { return nothing_to_hand_over }
  @publish(list, wording.messages(list.size), edit batches)
}

fn App.hand_over_one_as_surveyed(self, chosen: Choice, edit batches: Batches) -> Remark {
  // The batch has that message alone, by logs that were read to their ends.
  claim before outbox.write_batch(_, _, list, _, _) {
    @feed.state == :current
      and @feed.ledger.messages.get(chosen.id) is some(message)
      and message.to == chosen.to
      and may_be_chosen(@feed.ledger, @batches, message, @surveyed_at)
      and list.size == 1
      and is_line_for(list[0], message)
      and sends_nothing_twice(list, @feed.ledger, @batches, @surveyed_at)
  }

  // A message that can be handed over is, and anything else gives a warning.
  claim if @feed.state == :current
      and @feed.ledger.messages.get(chosen.id) is some(message)
      and message.to == chosen.to
      and may_be_chosen(@feed.ledger, @batches, message, @surveyed_at) {
    outbox.write_batch called
  }

  claim result.is_warning or outbox.write_batch returned _

  line = @checked_line(chosen.id) catch refused { return refused }

  // Its id may have been used again for someone else's message, while the watch was asking.
  if line.to != chosen.to { return forgotten(chosen.id) }
  @publish([line], chosen.id, edit batches)
}

// Returns the line for a message that the operator chose, or fails with the remark that refuses it.
fn App.checked_line(self, id: Text) -> Resend {
  if @feed.state != :current { fail refusal(:hand_over, unread_logs) }

  message = @feed.ledger.messages.get(id) else fail forgotten(id)
  Triage(@feed.ledger, @batches, @surveyed_at).chosen_line(message) catch reason {
    fail refusal(:hand_over, "{wording.refusal(id, reason)}.")
  }
}

fn forgotten(id: Str) -> Remark { refusal(:hand_over, "{id} has expired and been forgotten.") }

// `contents` is what the remark calls the list.
fn App.publish(self, list: [Resend], contents: Str, edit batches: Batches) -> Remark {
  attempts = @feed.ledger.attempts
  number = outbox.write_batch(@folder, edit batches, list, attempts, @surveyed_at) catch e {
    if batches.next_number == @batches.next_number { return refusal(:hand_over, "{e}") }
    return warning("Batch {batches.next_number - 1} is waiting, but may have no file: {e}")
  }

  note("Handed over batch {number}: {contents}")
}

fn App.release_refusal(self, number: BatchNumber) -> Remark? {
  if not @batches.has_waiting(number, @feed.ledger, @surveyed_at) {
    return refusal(:release, "nothing is waiting in batch {number}.")
  }

  has_file = outbox.has_file(@folder, number) catch e { return refusal(:release, "{e}") }
  if not has_file { return none }
  refusal(:release, "{outbox.file_name(number)} is still in the outbox.")
}

fn App.release_as_surveyed(self, number: BatchNumber, edit batches: Batches) -> Remark {
  claim before Batches.release(_, released) {
    released == number
      and @batches.has_waiting(number, @feed.ledger, @surveyed_at)
      and outbox.has_file(@folder, number) returned false
  }

  if @release_refusal(number) is some(refused) { return refused }
  var changed = copy batches
  changed.release(number)
  batches.commit(changed, @folder) catch e {
    if batches == @batches { return refusal(:release, "{e}") }
    return warning("Released batch {number}, but that may not outlast a restart: {e}")
  }

  note("Released batch {number}.")
}

fn App.say(edit self, take remark: Remark) {
  @remark = remark
  @unseen.add(:remark)
}

pub fn App.warn(edit self, text: Str) { @say(warning(text)) }

pub fn App.clear_remark(edit self) { @remark = none }
