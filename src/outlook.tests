fn march(day: Int) -> Date { Date.of(2027, 3, day) else panic("not a date") }

fn period(starts: Int, lifts: Int) -> Restriction {
  Restriction { starts_on: march(starts), lifts_on: march(lifts) }
}

fn mean_on(day: Int, mean: thaw.Temperature) -> Reading {
  Reading { day: march(day), high: mean, low: mean }
}

test "a forecast day takes its place among the readings" {
  rule = Rule { thaw_fraction: 0.3, recovery_days: 3 }
  expect would_restrict([mean_on(1, -10), mean_on(5, 1)], [mean_on(3, 2)], rule) == [period(5, 8)]
}

test "declared days are left out of the runs, even from the middle of one" {
  expect expected_runs([period(2, 9)], [period(2, 6)]) == [period(6, 9)]
  expect expected_runs([period(2, 9)], [period(4, 5)]) == [period(2, 4), period(5, 9)]
  expect expected_runs([period(2, 9)], [period(1, 10)]) == []
  expect expected_runs([], [period(1, 10)]) == []
}

test "restrictions that touch or overlap make one run, in whatever order they come" {
  expect expected_runs([period(11, 12), period(5, 8), period(2, 5), period(6, 10)], [])
    == [period(2, 10), period(11, 12)]
}
