fn drawn(runs: [Run]) -> Text { runs.map(run => run.text).join("") }

fn of_24(confirmed: Int, normal: Int) -> Tally {
  Tally { sent: 24, confirmed, expected: normal * one_message }
}

expect drawn(trend_marks([of_24(0, 0), of_24(24, 20), of_24(10, 20), of_24(0, 20)])) == "·█▅▁"
expect drawn(bar(of_24(4, 22))) == "████░░░░░░░░░░░░░░░░░░··"
expect drawn(bar(of_24(23, 2))) == "███████████████████████·"
