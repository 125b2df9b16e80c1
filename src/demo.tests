import system { FakeDisk }
import ./batches { Batches }
import ./feed { Feed }
import ./health { Timing }
import ./samples { start }
import ./survey { survey }

with Fs, Disk, FileInfo, FileControl = FakeDisk.new()

fn troubles_at(edit gateway: Gateway, edit feed: Feed, now: Moment) -> List<Text> {
  gateway.write_until(now)
  feed.poll(now)
  while feed.state == :catching_up { feed.poll(now) }
  troubled = survey(feed.ledger, Batches.new(), Timing {}, now)
    .filter(route => route.health.verdict.is_trouble())
  troubled.map(route => "{route.name} {route.health.verdict}")
}

test "the troubles that are planted in the demo are found, and no others" {
  set_time_limit(120s)
  var gateway = Gateway.start("demo", start), feed = Feed.new()
  for kind in LogKind.all { feed.follow(kind, gateway.log_path(kind)) }

  lasting: List<Text> = ["borealis-de silent", "delta-br degraded"]
  expect troubles_at(edit gateway, edit feed, start) == lasting
  expect troubles_at(edit gateway, edit feed, start + 45s)
    == ["borealis-de silent", "ember-us silent", "delta-br degraded"]
  expect troubles_at(edit gateway, edit feed, start + 3m) == lasting
  expect feed.skipped_count == 0
}
