// A zone's forecast temperatures, and the days that they're expected to restrict. Both are kept
// apart from its readings and restrictions, so nothing that's declared depends on them.
import error
import json { Json }
import time { Date }
import server/db { Tx }
import server/http { Staff }
import server/verbs { Verbs }
import ./calendar
import ./outlook
import ./thaw { Reading, Restriction, Rule }
import ./winters
import ./zones

pub fn add_routes(edit router: http.Router<Text>) {
  router.change("PUT /zones/:zone_id/forecast", replace_forecast)
  router.query("GET /zones/:zone_id/forecast", show_forecast)
}

const days_ahead = 7

data NewForecast is Json { days: List<Reading> }

fn replace_forecast(_: Staff<Text>, edit tx: Tx, zone_id: Int, new: NewForecast) {
  zones.lock(edit tx, zone_id)
  today = calendar.today(edit tx)
  for each in new.days {
    error.check(each.low <= each.high, "a low is above its high")
    error.check(
      0 <= time.days_between(today, each.day) <= days_ahead,
      "a day isn't from today to {days_ahead} days ahead",
    )
  }

  error.check(Set.of(new.days.map(each => each.day)).size == new.days.size, "a day is repeated")

  // An afternoon's forecast may begin with tomorrow, which doesn't call off a thaw today.
  keeps_today = not new.days.is_empty() and new.days.all(each => each.day != today)
  tx.execute("""
    delete from forecast
    where zone_id = {zone_id} and (day > {today} or day = {today} and not {keeps_today})
    """)
  for each in new.days {
    tx.execute("""
      insert into forecast (zone_id, winter, day, high, low)
      values ({zone_id}, {thaw.winter_of(each.day)}, {each.day}, {each.high}, {each.low})
      """)
  }
}

// Readings can be late after a weekend, so a forecast stands in for one until it's over 7 days
// past.
pub fn oldest_day(edit tx: Tx) -> Date {
  calendar.today(edit tx).plus_days(-7) else panic("today is after the year 1")
}

fn days_that_count(edit tx: Tx, zone_id: Int) -> List<Reading> {
  oldest = oldest_day(edit tx)
  tx.all<Reading>("""
    select day, high, low from forecast
    where zone_id = {zone_id} and day >= {oldest}
      and not exists (
        select 1 from reading
        where (reading.zone_id, reading.winter, reading.day)
          = (forecast.zone_id, forecast.winter, forecast.day))
    order by day
    """)
}

fn expected_runs_of(edit tx: Tx, zone_id: Int) -> List<Restriction> {
  tx.all<Restriction>(
    "select starts_on, lifts_on from expected_run where zone_id = {zone_id} order by starts_on"
  )
}

// A tally calls this with all of the zone's declared restrictions. It returns the days that
// have become expected, or no longer are.
pub fn update_expected(
  edit tx: Tx,
  zone_id: Int,
  rule: Rule,
  declared: [Restriction],
) -> List<Date> {
  var foreseen = List<Restriction>()
  for year, days in days_that_count(edit tx, zone_id).group_by(each => thaw.winter_of(each.day)) {
    foreseen.append(outlook.would_restrict(winters.readings_of(edit tx, zone_id, year), days, rule))
  }

  (before, after) = (expected_runs_of(edit tx, zone_id), outlook.expected_runs(foreseen, declared))
  if before == after { return [] }
  tx.execute("delete from expected_run where zone_id = {zone_id}")
  for run in after {
    tx.execute("""
      insert into expected_run (zone_id, starts_on, lifts_on)
      values ({zone_id}, {run.starts_on}, {run.lifts_on})
      """)
  }

  thaw.changed_days(before, after)
}

// `days` is as of now, and `expected` is what the last tally worked out.
data Forecast is Json { days: List<Reading>, expected: List<Restriction> }

fn show_forecast(_: Staff<Text>, edit tx: Tx, zone_id: Int) -> Forecast {
  zones.require_zone(edit tx, zone_id)
  Forecast { days: days_that_count(edit tx, zone_id), expected: expected_runs_of(edit tx, zone_id) }
}
