// Puts verdicts and numbers into words.
import time
import ./health { Tally }
import ./message { Part }
import ./normal { block_size, one_message }
import ./resend { Refusal }
import ./survey { RouteReport }

// Returns a length of time to its two largest units, such as "4m 05s".
pub fn span(duration: Duration) -> Text {
  seconds = duration.ms().abs() / 1000
  sign = if duration <= -1s { "-" } else { "" }
  (large, unit, small, small_unit) = match seconds {
    0..=59 => return "{sign}{seconds}s"
    60..=3599 => (seconds / 60, "m", seconds % 60, "s")
    3600..=86_399 => (seconds / 3600, "h", seconds / 60 % 60, "m")
    else => (seconds / 86_400, "d", seconds / 3600 % 24, "h")
  }

  if small == 0 {
    "{sign}{large}{unit}"
  } else {
    "{sign}{large}{unit} {small.zero_pad(2)}{small_unit}"
  }
}

pub fn clock(moment: Moment) -> Text {
  of_day = time.time_of_day(moment)
  [of_day.hour, of_day.minute, of_day.second].map(field => field.zero_pad(2)).join(":")
}

pub fn messages(count: Int) -> Text {
  "{count.with_commas()} message{if count == 1 { "" } else { "s" }}"
}

// Returns how many would normally be confirmed, to the nearest message.
pub fn normal_count(tally: Tally) -> Text {
  ((tally.expected + one_message / 2) / one_message).with_commas()
}

// Says why a route got its verdict.
pub fn finding(route: RouteReport, window: Duration) -> Text {
  judged = route.health.judged
  counts = "{judged.confirmed.with_commas()} of {messages(judged.sent)} confirmed in the last {span(window)}"
  comparison = "{counts}, where {normal_count(judged)} would be normal."
  match route.health.verdict {
    :silent => {
      silence = route.health.silence else panic("a silent route has a silence")
      summary = "Silent for {span(silence.age)}: none of {messages(silence.tally.sent)} confirmed"
      if route.baseline == :missing { return "{summary}." }
      "{summary}, where {normal_count(silence.tally)} would be normal."
    }
    :degraded | :healthy => comparison
    :unsure => "{comparison} That could be chance."
    :learning => "{counts}. It's not yet known what's normal."
    :fresh => "All of its recent messages are too young to judge."
    :idle => "No messages in the last {span(window)}."
  }
}

// Says what a route was judged by.
pub fn basis(route: RouteReport, window: Duration) -> Text {
  baseline = match route.baseline {
    :own(count) => "Normal is learned from {messages(count)} on this route."
    :other_routes(count) => "Normal is borrowed from {messages(count)} on other routes."
    :missing => "Learning takes {block_size} messages over {span(window)} old."
  }

  "Judged from {span(route.health.judging_age)} old. {baseline}"
}

pub fn part_story(part: Part?) -> Text {
  sent = part else return "isn't in the sending log"
  outcome = match sent.notice {
    some(notice) => "{notice.status} at {clock(notice.at)}"
    none => "no receipt"
  }

  "sent at {clock(sent.sent_at)} as {sent.id}, {outcome}"
}

// Says why this message wasn't handed over.
pub fn refusal(id: Str, reason: Refusal) -> Text {
  match reason {
    :resent => "{id} has been resent"
    :superseded(newest, route) => "{id} has a newer attempt, {newest} on {route}"
    :delivered(attempt) if attempt == id => "{id} was delivered"
    :delivered(attempt) => "{id} was delivered as {attempt}"
    :expired => "{id} has expired"
    :waiting => "the text of {id} is already waiting in a batch"
  }
}
