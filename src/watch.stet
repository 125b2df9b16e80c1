// What the watch knows: the logs, the batches, and how each route stood when it was last judged.
import ./acknowledgements { Acknowledgements }
import ./batches { BatchReport, Batches }
import ./feed { Feed }
import ./health { Criteria, Period }
import ./remarks { Remark, warning }
import ./resend { worth_resending }
import ./survey { RouteReport, count_resends, have_distinct_names, survey }

part watch/acknowledging

const tidy_interval = 10m

pub type Watch {
  pub readonly feed: Feed,
  pub readonly criteria: Criteria,
  pub readonly folder: Path,
  pub readonly acknowledgements: Acknowledgements,
  pub readonly has_unsaved_acknowledgements: Bool = false,
  pub readonly batches: Batches,
  pub readonly routes: List<RouteReport> = [],
  pub readonly batch_reports: List<BatchReport> = [],
  pub readonly surveyed_at: Moment = Moment.epoch(),
  tidied_at: Moment = Moment.epoch(),
}
  claim have_distinct_names(@routes)

  // Whatever has happened, each acknowledgement covers the health that's shown beside it.
  claim every route in @routes {
    if @acknowledgements.has(route.name) {
      @acknowledgements.covers(route.name, route.health, @surveyed_at)
    }
  }

  // Once the logs have been caught up with, each count is that of the route's resend list.
  claim @feed.state == :catching_up or every route in @routes {
    route.resend_count
      == worth_resending(@feed.ledger, @batches, route.name, route.overdue_age, @surveyed_at).size
  }

  // The batches are counted at the same moment, and their counts always add up.
  claim @feed.state == :catching_up
    or @batch_reports == @batches.reports(@feed.ledger, @surveyed_at)
  claim every report in @batch_reports { report.total() == report.size }

  // Whatever is found in the folder, no batch's number comes up for use again.
  claim every method { @batches.next_number >= old @batches.next_number }

  // Nothing takes an acknowledgement away while it covers its route.
  claim every method {
    every route in @routes {
      if (old @acknowledgements).covers(route.name, route.health, @surveyed_at) {
        @acknowledgements.has(route.name)
      }
    }
  }

  // Only acknowledging adds or changes one.
  claim every method except [acknowledge] { @acknowledgements.are_among(old @acknowledgements) }

// Everything is saved in `folder`, which is made when it's first needed.
pub fn Watch.new(take feed: Feed, criteria: Criteria, folder: Path) -> Watch {
  proved require feed.state == :catching_up

  batches = Batches.load(folder) else Batches.new()
  feed.restore_links(batches)
  Watch { feed, criteria, folder, acknowledgements: Acknowledgements.load(folder), batches }
}

// What a refresh found that the operator has yet to see. `new_silences` names routes.
pub data Findings { new_silences: List<Text> = [], warning: Remark? = none }

// Reads more of the logs, and judges the routes again. That waits for the end of the logs, since a
// route looks silent while its receipts are still unread.
pub fn Watch.refresh(edit self, now: Moment) -> Findings {
  claim @feed.state == :catching_up
    or (@surveyed_at == now and @routes == survey(@feed.ledger, @batches, @criteria, now))

  claim before survey(_, _, _, _) { Feed.poll called }
  claim before Feed.poll(_, at) { at == now }

  // The file is brought up to date whenever an acknowledgement ends, or its last save failed.
  claim after Acknowledgements.review returned true { Acknowledgements.save called }
  claim if old @has_unsaved_acknowledgements and @feed.state != :catching_up {
    Acknowledgements.save called
  }

  claim if @has_unsaved_acknowledgements and not old @has_unsaved_acknowledgements {
    warns_of_unsaved(result.warning)
  }

  @feed.poll(now)
  if @feed.state == :catching_up { return Findings {} }
  if (now - @tidied_at).ms().abs() >= tidy_interval.ms() {
    @feed.forget_old_messages(now)
    @tidied_at = now
  }

  earlier = Map.of(@routes, route => (route.name, route.health.silent_period(@surveyed_at)))
  @routes = survey(@feed.ledger, @batches, @criteria, now)
  @batch_reports = @batches.reports(@feed.ledger, now)
  @surveyed_at = now
  healths = Map.of(@routes, route => (route.name, route.health))
  has_any_ended = @acknowledgements.review(healths, now)
  Findings {
    new_silences: new_silences(earlier, @routes, now),
    warning: @save_after_review(has_any_ended),
  }
}

// `earlier` has each route that was on the screen, with its period if it was silent.
fn new_silences(earlier: Map<Text, Period?>, routes: [RouteReport], now: Moment) -> List<Text> {
  var names = List<Text>()
  for route in routes {
    period = route.health.silent_period(now) else continue
    shown = earlier.get(route.name) else continue
    is_same = shown is some(other) and other.overlaps(period)
    if not is_same { names.push(route.name) }
  }

  names
}

// This counts again without judging again, so it can't affect health or acknowledgements.
pub fn Watch.set_batches(edit self, take batches: Batches) {
  proved require batches.next_number >= @batches.next_number

  @feed.restore_links(batches)
  @batches = batches
  if @feed.state == :catching_up { return }
  count_resends(edit @routes, @feed.ledger, @batches, @surveyed_at)
  @batch_reports = @batches.reports(@feed.ledger, @surveyed_at)
}
