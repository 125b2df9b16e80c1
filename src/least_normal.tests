// What an operator sees of a route that has been failing for long enough to be learned from.
import system { FakeDisk }
import ./desk { Desk, log_receipts, log_sent }
import ./health { Criteria }
import ./records { Receipt, Sending }
import ./samples { Burst, receipt, sent, start }

with Fs, Disk, FileInfo, FileControl = FakeDisk.new()

// Logs messages that were sent evenly between two ages. `delay` is given each one's index, from
// the newest, and says how long its confirmation took, if it has one.
fn log_traffic(count: Int, newest: Duration, oldest: Duration, delay: fn(Int) -> Duration?) {
  var sendings = List<Sending>(), receipts = List<Receipt>()
  for index in 0..count {
    record = sent("{newest}-{index}", newest + (oldest - newest) * index / (count - 1))
    sendings.push(record)
    taken = delay(index) else continue
    receipts.push(Receipt { ..receipt(record.id, :delivered), at: record.at + taken })
  }

  log_sent(sendings)
  log_receipts(receipts)
}

fn first_of_every(period: Int, confirmed: Int, index: Int) -> Duration? {
  if index % period < confirmed { 5s } else { none }
}

// Returns north's row without its trend: its status, Judged, Confirmed, Normal, Fresh and Resend.
fn Desk.row(edit self) -> Text {
  row = @screen().lines().first_where(line => line.starts_with("│north ")) else panic("a row")
  [_, status, _, judged, confirmed, normal, fresh, resend, _] =
    row.words().list() else panic("{row}")
  [status, judged, confirmed, normal, fresh, resend].join(" ")
}

test "a new route that delivers one in four stays degraded" {
  log_traffic(100, 20m, 30m, index => first_of_every(4, 1, index))
  log_traffic(100, 2m, 10m, index => first_of_every(4, 1, index))
  expect Desk([]).row() == "degraded 100 25 90 0 150"
  expect Desk.open(start, Criteria { least_normal: 0 }).row() == "healthy 100 25 25 0 150"
}

test "a steady route is compared with what it has done, or with 90% if that's more" {
  (confirmed, expected) =
    each((19, "healthy 100 95 95 "), (16, "healthy 100 80 90 "), (12, "degraded 100 60 90 "))
  log_traffic(200, 2h, 2h, index => first_of_every(20, confirmed, index))
  log_traffic(100, 2m, 8m, index => first_of_every(20, confirmed, index))
  expect Desk([]).row().starts_with(expected)
}

test "a low normal is raised in proportion at every age" {
  log_traffic(200, 2h, 2h, index => match index % 20 {
    0..=5 => 5s
    6..=8 => 10m
    else => none
  })

  log_traffic(100, 2m, 8m, index => first_of_every(20, 12, index))
  expect Desk([]).row().starts_with("healthy 100 60 60 ")
}

test "a route that falls from 100% to 60% stays degraded once its good days are forgotten" {
  hours = 1h * each(1, 16, 30)
  log_traffic(100, hours, hours + 1h, _ => 5s)
  log_traffic(1000, 20m, hours, index => first_of_every(5, 3, index))
  log_traffic(200, 2m, 14m, index => first_of_every(5, 3, index))
  expect Desk([]).row().starts_with("degraded 200 120 180 ")
}

test "a borrowed normal is raised too, and so are the trend and the age bands" {
  log_traffic(100, 2m, 2m, index => first_of_every(2, 1, index))
  var desk = Desk([Burst { route: "south", age: 2h, count: 50, confirmed: 25 }])
  expect desk.screen().contains("north degraded ···········▅ 100 50 90 ")
  expect desk.press("\r").contains("1m to 3m 100 50 90 ")
}
