import file_details
import io
import random
import system { FakeDisk }
import ./samples { compressed_starts, receipt, sending, start }

with Fs, Disk, FileInfo, FileControl = FakeDisk.new()

fn feed_of(sent: [Text], receipts: [Text]) -> Feed {
  io.save("sent", sent.map(line => line + "\n").join(""))
  io.save("receipts", receipts.map(line => line + "\r\n").join(""))
  var feed = Feed.new()
  feed.follow(:sendings, "sent")
  feed.follow(:receipts, "receipts")
  feed.poll(start)
  feed
}

test "both logs go into the ledger" {
  feed = feed_of([json.encode(sending("m1"))], ["", json.encode(receipt("m1/1", :delivered))])
  expect feed.state == :current and feed.skipped_count == 0
  expect feed.ledger.messages["m1"].fate(start) == :delivered
}

test "a bad line is skipped with its reason, and the rest are read" {
  clash = Sending { ..sending("m1"), message: "m2" }
  feed = feed_of(["oops", json.encode(sending("m1")), json.encode(clash)], [])
  expect feed.ledger.messages.keys() == ["m1"] and feed.skipped_count == 2
  expect feed.skip_reasons[0] == "sent, line 3: another part on this route has the same id"
  expect feed.skip_reasons[1].starts_with("sent, line 1: ")
}

test "every skipped line is counted, though only the newest reasons are kept" {
  feed = feed_of([], List.filled(300, "oops"))
  expect feed.skipped_count == 300 and feed.skip_reasons.size == 200
  expect feed.skip_reasons[0].starts_with("receipts, line 300: ")
}

test "the feed isn't current until it has read every log to its end" {
  var feed = feed_of([], [" ".repeat(1_500_000)])
  expect feed.state == :catching_up
  feed.poll(start)
  expect feed.state == :current

  io.remove("receipts")
  feed.poll(start)
  expect feed.state == :unreadable("receipts: no such file or folder")

  io.save("receipts", "")
  feed.poll(start)
  expect feed.state == :current
}

test "either log keeps the feed from being current, and one that's behind comes first" {
  (lost, other) = each(("sent", "receipts"), ("receipts", "sent"))
  var feed = feed_of([], [])
  io.remove("./{lost}")
  io.append_lines("./{other}", "\n".repeat(1_500_000))
  feed.poll(start)
  expect feed.state == :catching_up
  feed.poll(start)
  expect feed.state is :unreadable(reason) and reason.contains(lost)
}

test "an old receipt isn't forgotten while its sending record may be unread" {
  var feed = feed_of([], [json.encode(receipt("m1/1", :delivered))])
  io.remove("sent")
  feed.poll(start)
  feed.forget_old_messages(start + 25h)

  io.save("sent", json.encode(Sending { ..sending("m1"), expires: start + 72h }) + "\n")
  for _ in 0..2 { feed.poll(start + 25h) }  // The first only finds the new file.
  expect feed.ledger.messages["m1"].fate(start + 25h) == :delivered
}

test "any bytes are either read or skipped" (kind: LogKind, line: List<u8>) {
  var ledger = Ledger.new()
  expect (add_line(edit ledger, kind, line, start) is none) == line.trim().is_empty()
}

// The ids have braces and quotes in them, so that half a line can look like a whole one.
fn record_for(kind: LogKind, id: Str) -> Text {
  match kind {
    :sendings => json.encode(sending("\"}{id}"))
    :receipts => json.encode(receipt("\"}{id}", :delivered))
  }
}

fn Feed.record_count(self) -> Int { @ledger.messages.size + @ledger.unmatched_count() }

test "wherever a log stops, each whole line has been read or reported, and no half of one" {
  (kind, path) = each((LogKind.sendings, "sent"), (LogKind.receipts, "receipts"))
  newline = each("\n", "\r\n")
  first = "\u{feff}" + record_for(kind, "a")
  second = first + newline + `{"unknown":{"inner":1}}`
  third = second + newline + record_for(kind, "b")
  log = third + newline + "oops" + newline

  // The gateway writes a byte at a time, and a second watch starts after each.
  var following = feed_of([], [])
  for index, byte in log.bytes {
    io.open_to_write("./{path}").add([byte])
    var restarted = Feed.new()
    restarted.follow(kind, "./{path}")
    following.poll(start)
    restarted.poll(start)

    records = [first.size, third.size].count(end => end <= index + 1)
    bad_lines = [second.size, log.size].count(end => end <= index + 1)
    expect following.state == :current and restarted.state == :current
    expect (following.record_count(), following.skipped_count) == (records, bad_lines)
    expect (restarted.record_count(), restarted.skipped_count) == (records, bad_lines)
  }

  expect following.skip_reasons[1].starts_with("{path}, line 2: ")
  expect following.skip_reasons[0].starts_with("{path}, line 4: ")
}

type Departure =
  | removed
  | renamed
  | replaced
  | emptied
  | folder
  | pipe
  | device
  | dead_link
  | loop_of_links

// Makes the name "old" lead to something other than the file that's there.
fn take_name_away(departure: Departure, kind: LogKind) {
  if departure == :renamed { io.rename("old", "older") } else { io.remove("old") }
  match departure {
    :removed | :renamed => {}
    :replaced => io.save("old", record_for(kind, "stranger") + "\n")
    :emptied => io.save("old", "")
    :folder => io.make_folders("old")
    :pipe => file_details.make_pipe("old", 0o600)
    :device => file_details.make_symlink("/dev/null", "old")
    :dead_link => file_details.make_symlink("nowhere", "old")
    :loop_of_links => file_details.make_symlink("old", "old")
  }
}

test "however and whenever an old log goes, the feed is current once it has all that the log said" (
  kind: LogKind,
  departure: Departure,
  seed: u64,
) {
  set_time_limit(120s)
  var rng = random.new(seed), feed = feed_of([], []), written = 0
  writer = io.open_to_write("old")
  feed.follow_old(kind, "old")

  // It grows, sometimes by more than a poll reads, and the watch may or may not keep up.
  for _ in 0..rng.between(0, 4) {
    if rng.chance(0.1) { writer.add(" ".repeat(1_100_000)) }
    writer.add(record_for(kind, "{written}") + "\n")
    written += 1
    if rng.chance(0.5) {
      feed.poll(start)
      expect feed.state == if feed.record_count() == written { :current } else { :catching_up }
    }
  }

  // Its last line may have no newline, or be cut short for good.
  last = record_for(kind, "last")
  is_cut = rng.chance(0.3)
  writer.add(if is_cut { last[..10] } else { last })
  take_name_away(departure, kind)
  feed.poll(start)
  while feed.state == :catching_up { feed.poll(start) }
  expected = if is_cut { (written, 1) } else { (written + 1, 0) }
  expect feed.state == :current and (feed.record_count(), feed.skipped_count) == expected

  // Nothing more is read, from the file or under its name, even if the two are joined again.
  writer.add("\n" + record_for(kind, "late") + "\n")
  if departure == :renamed { io.rename("older", "old") }
  for _ in 0..2 { feed.poll(start) }
  expect feed.state == :current and (feed.record_count(), feed.skipped_count) == expected
}

type Arrival = rotated | truncated | overwritten

// Returns the log's file, for new contents to be written from its start.
fn make_way(path: Path, arrival: Arrival) -> io.File {
  if arrival == :rotated { io.rename(path, "rotated") }
  file = io.open_to_write(path)
  if arrival == :truncated { file.resize(0) }
  file
}

test "however a live log comes to be compressed, it's unreadable for just as long as it is" (
  kind: LogKind,
  seed: u64,
) {
  var rng = random.new(seed), feed = feed_of([], []), written = 0
  name = if kind == :sendings { "sent" } else { "receipts" }
  for _ in 0..6 {
    is_compressed = rng.chance(0.5)
    signature = compressed_starts[rng.below(compressed_starts.size)]
    record = record_for(kind, "{written}")

    // A signature means nothing anywhere but at the start.
    contents = if is_compressed {
      concat([signature, "\n".repeat(rng.below(2))])
    } else {
      concat([record, "\n", signature, "\n"])
    }

    // The watch may look when only some of it has been written.
    file = make_way("./{name}", Arrival.all[rng.below(if is_compressed { 3 } else { 2 })])
    cut = rng.below(contents.size)
    file.write_at(0, contents[..cut])
    if rng.chance(0.5) { feed.poll(start) }
    file.write_at(cut, contents[cut..])
    if not is_compressed { written += 1 }

    feed.poll(start)
    while feed.state == :catching_up { feed.poll(start) }
    expect feed.state
      == if is_compressed { :unreadable("{name}: it's compressed") } else { :current }
    expect feed.record_count() == written
  }
}
