// A zone's forecast temperatures. They're kept apart from its readings, so nothing that's declared
// depends on them.
import error
import json { Json }
import time { Date }
import server/db { Tx }
import server/http { Staff }
import server/verbs { Verbs }
import ./calendar
import ./thaw { Reading }
import ./zones

pub fn add_routes(edit router: http.Router<Text>) {
  router.change("PUT /zones/:zone_id/forecast", replace_forecast)
  router.query("GET /zones/:zone_id/forecast", show_forecast)
}

const days_ahead = 7

// Readings can be late after a weekend, so a forecast stands in for one until it's this far past.
const days_behind = 7

data NewForecast is Json { days: List<Reading> }

fn replace_forecast(_: Staff<Text>, edit tx: Tx, zone_id: Int, new: NewForecast) {
  zones.lock(edit tx, zone_id)
  today = calendar.today(edit tx)
  for each in new.days {
    error.check(each.low <= each.high, "a low is above its high")
    error.check(
      0 <= time.days_between(today, each.day) <= days_ahead,
      "a day isn't from today to {days_ahead} days ahead",
    )
  }

  error.check(Set.of(new.days.map(each => each.day)).size == new.days.size, "a day is repeated")
  tx.execute("delete from forecast where zone_id = {zone_id} and day >= {today}")
  for each in new.days {
    tx.execute("""
      insert into forecast (zone_id, winter, day, high, low)
      values ({zone_id}, {thaw.winter_of(each.day)}, {each.day}, {each.high}, {each.low})
      """)
  }
}

fn days_that_count(edit tx: Tx, zone_id: Int) -> List<Reading> {
  today = calendar.today(edit tx)
  tx.all<Reading>("""
    select day, high, low from forecast
    where zone_id = {zone_id} and day >= {today}::date - {days_behind}::int
      and not exists (
        select 1 from reading
        where (reading.zone_id, reading.winter, reading.day)
          = (forecast.zone_id, forecast.winter, forecast.day))
    order by day
    """)
}

data Forecast is Json { days: List<Reading> }

fn show_forecast(_: Staff<Text>, edit tx: Tx, zone_id: Int) -> Forecast {
  zones.require_zone(edit tx, zone_id)
  Forecast { days: days_that_count(edit tx, zone_id) }
}
