// Keeps a ledger up to date with the gateway's logs.
import io
import json
import ./batches { Batches }
import ./follower { CompressedLog, Follower }
import ./ledger { Conflict, Ledger }
import ./normal { history }
import ./records { Receipt, Sending }

// Only the newest reasons are kept, so that a wrong file can't fill the memory with them.
const kept_reasons = 200

pub type LogKind = sendings | receipts

type Log { kind: LogKind, follower: Follower, is_finished: Bool = false }

// Unless the feed is `current`, the ledger may lack receipts that are in the logs.
pub type FeedState = catching_up | current | unreadable(Text)

pub type Feed {
  logs: List<Log> = [],
  pub readonly ledger: Ledger = Ledger.new(),
  pub readonly state: FeedState = :catching_up,
  pub readonly skipped_count: Int = 0,
  pub readonly skip_reasons: Deque<Text> = Deque(),  // The newest comes first.
}
  claim every log in @logs { not log.is_finished }

pub fn Feed.new() -> Feed { Feed {} }

pub fn Feed.follow(edit self, kind: LogKind, path: Path) {
  @logs.push(Log { kind, follower: Follower.open(path) })
}

// This is for a log that has been rotated already, and so is allowed to go.
pub fn Feed.follow_old(edit self, kind: LogKind, path: Path) {
  @logs.push(Log { kind, follower: Follower.open(path, :old_log) })
}

// Links the attempts that the batches name, whether or not they're still in the logs.
pub fn Feed.restore_links(edit self, batches: Batches) {
  for batch in batches.all {
    for id, entry in batch.messages {
      for other in entry.other_attempts { @ledger.restore_link(id, other) }
    }
  }
}

// Reads the next piece of each log.
pub fn Feed.poll(edit self, now: Moment) {
  // It's current only if every log was read to its end, and no route is judged if any is behind.
  claim Follower.poll.calls.size == old @logs.size
  claim (@state == :catching_up) == (Follower.poll returned :behind)
  claim (@state == :current) == (not Follower.poll returned :behind and Follower.poll never failed)

  // A log is let go only once it's finished.
  claim Follower.poll returned :finished or @logs.size == old @logs.size

  claim before Ledger.add_receipt(_, _, read_at) { read_at == now }

  var is_behind = false, failure: Text? = none
  for edit log in @logs {
    (kind, name) = (log.kind, copy log.follower.name())
    progress = log.follower.poll((number, line) => {
      reason = add_line(edit @ledger, kind, line, now) else return
      @skipped_count += 1
      @skip_reasons.push_front("{name}, line {number}: {reason}")
      if @skip_reasons.size > kept_reasons { @skip_reasons.pop_back() }
    }) catch e {
      failure = match e {
        io.Error(problem) => problem.unquoted()
        CompressedLog(_) => "{name}: it's compressed"
      }

      continue
    }

    if progress == :behind { is_behind = true }
    if progress == :finished { log.is_finished = true }
  }

  // This closes their files, so that the space of one that was removed is freed.
  @logs.retain(log => not log.is_finished)

  @state = match failure {
    _ if is_behind => :catching_up
    some(reason) => :unreadable(reason)
    none => :current
  }
}

// This keeps a watch that runs for weeks from filling the memory.
pub fn Feed.forget_old_messages(edit self, now: Moment) {
  // Otherwise an old receipt might be waiting for a sending record that has yet to be read.
  claim before Ledger.forget_before(_, cutoff, at) {
    old @state == :current and at == now and cutoff == now - 24h
  }

  if @state == :current { @ledger.forget_before(now - history, now) }
}

// Returns why the line was skipped, if it was.
fn add_line(edit ledger: Ledger, kind: LogKind, line: [u8], now: Moment) -> Text? {
  if line.trim().is_empty() { return none }
  match kind {
    :sendings => ledger.add_sending(Sending.parse(line))
    :receipts => ledger.add_receipt(Receipt.parse(line), now)
  } catch e {
    return match e {
      json.Error(problem) => "{problem}"
      Conflict(conflict) => conflict.text
    }
  }

  none
}
