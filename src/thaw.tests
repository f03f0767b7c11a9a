fn date(text: Str) -> Date { Date.parse(text) else panic("not a date") }

// One reading a day, each with a high and a low that are equal.
fn daily(first: Str, means: [Temperature]) -> List<Reading> {
  List.filled_by(means.size, i => Reading {
    day: date(first).plus_days(i) else panic("too late"),
    high: means[i],
    low: means[i],
  })
}

fn sums(readings: [Reading]) -> Text {
  running_sums(readings).map(day => "{day.freezing_index}/{day.thawing_index}").join(" ")
}

expect winter_of(date("2026-07-01")) == 2027 and winter_of(date("2027-06-30")) == 2027
expect winter_of(date("2027-07-01")) == 2028

expect sums([]) == ""

expect sums(daily("2027-02-01", [-10.1, 0, 2.5, -0.2]))
  == "10.10/0.00 10.10/0.00 10.10/2.50 10.30/2.50"

test "half a tenth isn't lost" {
  expect sums([
    Reading { day: date("2027-02-01"), high: 0.1, low: -0.2 },
    Reading { day: date("2027-02-02"), high: 0.2, low: 0.1 },
  ]) == "0.05/0.00 0.05/0.15"
}

test "thawing counts from 1 January" {
  expect sums(daily("2026-12-30", [-1, 5, 5])) == "1.00/0.00 1.00/0.00 1.00/5.00"
}

test "thawing doesn't count before anything has frozen" {
  expect sums(daily("2027-01-01", [5, -1, 2])) == "0.00/0.00 1.00/0.00 1.00/2.00"
}

// Under this rule, 10 degree-days of freezing take 3 of thawing.
fn periods(first: Str, means: [Temperature]) -> Text {
  restrictions(daily(first, means), Rule { thaw_fraction: 0.3, recovery_days: 3 })
    .map(found => "{found.starts_on}..{found.lifts_on}")
    .join(" ")
}

test "a restriction starts when the fraction is reached exactly, and not a tenth sooner" {
  expect periods("2027-03-01", [-10, 2.9]) == ""
  expect periods("2027-03-01", [-10, 2.9, 0.1, 8, 8, 8, 8]) == "2027-03-03..2027-03-06"
}

test "nothing is restricted without a winter" {
  expect periods("2027-03-01", []) == ""
  expect periods("2027-03-01", [0, 5, 9]) == ""
  expect periods("2026-10-01", [-1, 12, 12]) == ""
}

test "a restriction's days count 29 February" {
  expect periods("2028-02-27", [-10, 3]) == "2028-02-28..2028-03-02"
}

test "a cold snap during a restriction doesn't move it, unless the fraction is reached again" {
  expect periods("2027-03-01", [-10, 3, -10, 2.9]) == "2027-03-02..2027-03-05"
  expect periods("2027-03-01", [-10, 3, -10, 3, 5, 5]) == "2027-03-02..2027-03-07"
}

test "a restriction can be extended again and again" {
  expect periods("2027-03-01", [-10, 3, -10, 3, -10, 3, -10, 3]) == "2027-03-02..2027-03-11"
}

test "a frost that leaves the thawing index at the fraction extends nothing" {
  expect periods("2027-03-01", [-10, 6, -10, 1]) == "2027-03-02..2027-03-05"
}

test "an early thaw doesn't leave the real one unrestricted" {
  expect periods("2027-01-01", [-10, 3, -20, -20, 12])
    == "2027-01-02..2027-01-05 2027-01-05..2027-01-08"
}

test "no restriction starts on a day that's at or below freezing" (means: List<Temperature>) {
  readings = daily("2026-12-28", means)
  for found in restrictions(readings, Rule { thaw_fraction: 0.3, recovery_days: 3 }) {
    expect readings.any(reading => reading.day == found.starts_on and reading.high > 0)
  }
}

fn march(starts: Int, lifts: Int) -> Restriction {
  Restriction { starts_on: date("2027-03-0{starts}"), lifts_on: date("2027-03-0{lifts}") }
}

test "a day only changes if it's restricted or freed, whichever restriction covers it" {
  expect changed_days([march(2, 5)], [march(1, 4)]).map(each => each.day).sorted() == [1, 4]
  expect changed_days([march(1, 3), march(3, 6)], [march(1, 6)]) == []
  expect changed_days([march(1, 6), march(2, 4)], [march(1, 6)]) == []
}
