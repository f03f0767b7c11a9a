fn date(text: Str) -> Date { Date.parse(text) else panic("not a date") }

// One reading a day, each with a high and a low that are equal.
fn daily(first: Str, means: [Temperature]) -> List<Reading> {
  List.filled_by(means.size, i => Reading {
    day: date(first).plus_days(i) else panic("too late"),
    high: means[i],
    low: means[i],
  })
}

fn sums(readings: [Reading]) -> Text {
  tally(readings).map(day => "{day.freezing_index}/{day.thawing_index}").join(" ")
}

expect winter_of(date("2026-07-01")) == 2027 and winter_of(date("2027-06-30")) == 2027
expect winter_of(date("2027-07-01")) == 2028

expect sums([]) == ""

expect sums(daily("2027-02-01", [-10.1, 0, 2.5, -0.2]))
  == "10.10/0.00 10.10/0.00 10.10/2.50 10.30/2.50"

test "half a tenth isn't lost" {
  expect sums([
    Reading { day: date("2027-02-01"), high: 0.1, low: -0.2 },
    Reading { day: date("2027-02-02"), high: 0.2, low: 0.1 },
  ]) == "0.05/0.00 0.05/0.15"
}

test "thawing counts from 1 January" {
  expect sums(daily("2026-12-30", [-1, 5, 5])) == "1.00/0.00 1.00/0.00 1.00/5.00"
}

test "thawing doesn't count before anything has frozen" {
  expect sums(daily("2027-01-01", [5, -1, 2])) == "0.00/0.00 1.00/0.00 1.00/2.00"
}
