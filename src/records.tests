const nine_o_clock = Moment.from_seconds(1_799_398_800)

fn sending_line(more_fields: Str) -> Text {
  start = `{"at":"2027-01-08T09:00:00Z","route":"north","id":"7f","message":"m1","to":"+4477",`
  start + `"expires":"2027-01-08T11:00:00+01:00"` + more_fields + "}"
}

test "a sending record is read, and fields of the gateway's own are skipped" {
  expect Sending.parse(sending_line(`,"part":2,"parts":3,"cost":4`)) == Sending {
    at: nine_o_clock,
    route: "north",
    id: "7f",
    message: "m1",
    part: 2,
    parts: 3,
    to: "+4477",
    expires: nine_o_clock + 1h,
  }
}

test "a short text needs no part numbers" {
  expect Sending.parse(sending_line("")) is Sending { part: 1, parts: 1, .. }
}

test "impossible part numbers are refused" {
  numbers = each(`,"part":0`, `,"part":3,"parts":2`, `,"parts":0`, `,"parts":256`)
  expect Sending.parse(sending_line(numbers)) fails json.Error { .. }
}

test "a receipt is read" {
  line = `{"at":"2027-01-08T09:00:00.250Z","route":"north","id":"7f","status":"delivered"}`
  expect Receipt.parse(line)
    == Receipt { at: nine_o_clock + 250ms, route: "north", id: "7f", status: :delivered }
}

test "a receipt that's damaged, or has an unknown status, is refused" {
  line = each(
    `{"at":"2027-01-08T09:00:00Z","route":"north","id":"7f","status":"lost"}`,
    `{"at":"2027-01-08T09:00:00Z","route":"north","id":"","status":"delivered"}`,
    `{"at":"yesterday","route":"north","id":"7f","status":"delivered"}`,
    `{"at":"2027-01-08T09:00:00Z","route":"nor`,
  )
  expect Receipt.parse(line) fails json.Error { .. }
}
