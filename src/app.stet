// What the operator is looking at and has been told, and the actions that the keys stand for. This
// knows nothing about drawing.
import io
import ./batch_changes { Change, Scope, checked_line, release_refusal }
import ./batches { BatchNumber, Batches, lock_record }
import ./browser { Browser }
import ./outbox
import ./question { Choice, Question }
import ./remarks { Remark, nothing_to_hand_over, refusal, warning }
import ./saving { save_route }
import ./survey { RouteReport }
import ./unseen { Unseen }
import ./watch { Watch, warns_of_unsaved }

part app/asking, app/selecting

pub table Dialog | title: Str {
  help           | "What the screen means"
  batch_help     | "Handing resends to the gateway"
  skipped_lines  | "Skipped lines, from the newest"
}

pub type App {
  pub readonly watch: Watch,
  pub readonly browser: Browser? = none,  // This is there while the selected route is open.
  pub readonly shows_batches: Bool = false,
  pub readonly question: Question? = none,  // This is there while the watch is asking.
  pub readonly unseen: Unseen = Unseen.new(),
  pub dialog: Dialog? = none,
  pub readonly remark: Remark? = none,
  // The selection goes by name, so that it stays on its route when the order changes.
  selected_name: Text? = none,
  selected_batch: BatchNumber? = none,
}
  // Once the logs are caught up with, the open route shows its resend list, unless it shows all.
  claim if @watch.feed.state != :catching_up and @browser is some(browser) {
    any route in @watch.routes {
      route.name == @selected_name
        and browser.agrees_with(@watch.feed.ledger, @watch.batches, route, @watch.surveyed_at)
    }
  }

  // Whatever first leaves the acknowledgements unsaved ends with a warning that says so.
  claim every method {
    if @watch.has_unsaved_acknowledgements and not old @watch.has_unsaved_acknowledgements {
      warns_of_unsaved(@remark)
    }
  }

pub fn App.new(take watch: Watch) -> App { App { watch } }

// Reads more of the logs, and judges the routes again. Returns any warning that it gave.
pub fn App.refresh(edit self, now: Moment) -> Remark? {
  claim if @watch.has_unsaved_acknowledgements and not old @watch.has_unsaved_acknowledgements {
    warns_of_unsaved(result)
  }

  findings = @watch.refresh(now)
  for name in findings.new_silences { @unseen.add(:silence(name)) }
  if @watch.feed.state != :catching_up { reload(edit @browser, @selected_name, @watch) }
  if findings.warning is some(given) { @say(given) }
  findings.warning
}

pub fn App.begin_frame(edit self) { @unseen.begin_frame() }

// This is for the trouble that's on the screen, and not any that has begun since.
pub fn App.acknowledge(edit self, route: RouteReport) {
  proved require @watch.routes.has(route) and route.health.verdict is :silent | :degraded
  claim before Watch.acknowledge(_, acknowledged) {
    acknowledged == route and not (old @unseen).has(:silence(route.name))
  }

  claim (old @unseen).has(:silence(route.name))
    or @watch.acknowledgements.covers(route.name, route.health, @watch.surveyed_at)

  if @unseen.has(:silence(route.name)) {
    return @say(refusal(:acknowledge, "a new silence has just begun."))
  }

  if @watch.acknowledge(route) is some(unsaved) { @say(unsaved) }
}

// The screen may be a second old, so this reads the logs again. A receipt that went unread could
// put a delivered message on the list.
pub fn App.save_resend_list(edit self, name: Str, now: Moment) {
  claim before save_route(watch, route) {
    route == name
      and Watch.refresh called
      and (watch.feed.state == :catching_up or watch.surveyed_at == now)
  }

  claim save_route called

  earlier = @refresh(now)
  @say(save_route(@watch, name).after(earlier))
}

pub fn App.hand_over(edit self, scope: Scope, now: Moment) {
  @change_batches(:hand_over(scope), now)
}

// Like a save, a change to the batches reads the logs again first. It reads the record again too,
// in case another watch has been using the same folder. Returns the lock on that, and any warning.
fn App.read_again(edit self, now: Moment) -> (io.Lock, Remark?) {
  claim if @watch.has_unsaved_acknowledgements and not old @watch.has_unsaved_acknowledgements {
    succeeds and warns_of_unsaved(result.1)
  }

  lock = lock_record(@watch.folder)
  if Batches.load(@watch.folder) is some(found) and found != @watch.batches {
    var merged = copy @watch.batches
    merged.merge(found)
    @set_batches(merged)
  }

  (lock, @refresh(now))
}

fn App.change_batches(edit self, change: Change, now: Moment) {
  claim before Change.make(_, watch, batches) {
    Watch.refresh called
      and (watch.feed.state == :catching_up or watch.surveyed_at == now)
      and batches == watch.batches
  }

  (_lock, earlier) = @read_again(now) catch e { return @say(refusal(change.action(), "{e}")) }
  var batches = copy @watch.batches
  outcome = change.make(@watch, edit batches)
  @set_batches(batches)
  @say(outcome.after(earlier))
}

fn App.set_batches(edit self, take batches: Batches) {
  proved require batches.next_number >= @watch.batches.next_number

  @watch.set_batches(batches)
  if @watch.feed.state != :catching_up { reload(edit @browser, @selected_name, @watch) }
}

fn App.say(edit self, take remark: Remark) {
  @remark = remark
  @unseen.add(:remark)
}

pub fn App.warn(edit self, text: Str) { @say(warning(text)) }

pub fn App.clear_remark(edit self) { @remark = none }
