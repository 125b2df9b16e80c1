import system { FakeDisk }
import ./batches { Batches }
import ./feed { Feed }
import ./health { Criteria }
import ./outbox { write_batch }
import ./resend_lists { resend_list }
import ./samples { start }
import ./survey { survey }

with Fs, Disk, FileInfo, FileControl = FakeDisk.new()

fn troubles_at(edit gateway: Gateway, edit feed: Feed, now: Moment) -> List<Text> {
  gateway.write_until(now)
  feed.poll(now)
  while feed.state == :catching_up { feed.poll(now) }
  troubled = survey(feed.ledger, Batches.new(), Criteria {}, now)
    .filter(route => route.health.verdict.is_trouble())
  troubled.map(route => "{route.name} {route.health.verdict}")
}

test "the troubles that are planted in the demo are found, and no others" {
  set_time_limit(120s)
  var gateway = Gateway.start("demo", start), feed = Feed.new()
  for kind in LogKind.all { feed.follow(kind, gateway.log_path(kind)) }

  lasting: List<Text> = ["borealis-de silent", "delta-br degraded"]
  expect troubles_at(edit gateway, edit feed, start) == lasting
  expect troubles_at(edit gateway, edit feed, start + 45s)
    == ["borealis-de silent", "ember-us silent", "delta-br degraded"]
  expect troubles_at(edit gateway, edit feed, start + 3m) == lasting
  expect feed.skipped_count == 0
}

test "the gateway takes a batch, and resends each of its messages once" {
  set_time_limit(120s)
  var gateway = Gateway.start("demo", start), feed = Feed.new(), batches = Batches.new()
  for kind in LogKind.all { feed.follow(kind, gateway.log_path(kind)) }
  _ = troubles_at(edit gateway, edit feed, start)
  list = resend_list(feed.ledger, batches, "borealis-de", 1m, start)
  _ = write_batch("demo", edit batches, list, feed.ledger.attempts, start)

  for elapsed in [0s, 1s, 1m] { _ = troubles_at(edit gateway, edit feed, start + elapsed) }
  report = batches.reports(feed.ledger, start + 1m)[0]
  expect report.delivered > 100 and report.delivered + report.resent == list.size
  for line in list {
    [id] = feed.ledger.attempts.others(line.message) else panic("one resend")
    expect feed.ledger.messages[id].to == line.to
      and feed.ledger.messages[id].expires == line.expires
  }

  expect io.list_names("demo/outbox").is_empty() and feed.skipped_count == 0
}
