// A zone's daily temperatures, and what they add up to each winter.
import error
import json { Json }
import time { Date }
import server/db { Tx }
import server/http { Staff }
import server/verbs { Verbs }
import ./calendar
import ./thaw { DaySums, Reading, Restriction, Rule, Temperature }
import ./zones

pub fn add_routes(edit router: http.Router<Text>) {
  router.change("PUT /zones/:zone_id/readings/:day", enter_reading)
  router.query("GET /zones/:zone_id/winters/:year", show_winter)
}

data Temperatures is Json { high: Temperature, low: Temperature }

// Entering a day again corrects it.
fn enter_reading(_: Staff<Text>, edit tx: Tx, zone_id: Int, day: Date, new: Temperatures) {
  zones.lock(edit tx, zone_id)
  error.check(new.low <= new.high, "the low is above the high")
  error.check(day <= calendar.today(edit tx), "that day hasn't come yet")
  tx.execute("""
    insert into reading (zone_id, winter, day, high, low)
    values ({zone_id}, {thaw.winter_of(day)}, {day}, {new.high}, {new.low})
    on conflict (zone_id, winter, day) do update set high = excluded.high, low = excluded.low
    """)
  zones.await_tally(edit tx, zone_id, thaw.winter_of(day))
}

pub fn readings_of(edit tx: Tx, zone_id: Int, year: Int) -> List<Reading> {
  tx.all<Reading>(
    "select day, high, low from reading where zone_id = {zone_id} and winter = {year} order by day"
  )
}

pub fn restrictions_of(edit tx: Tx, zone_id: Int, year: Int) -> List<Restriction> {
  tx.all<Restriction>("""
    select starts_on, lifts_on from restriction
    where zone_id = {zone_id} and winter = {year} order by starts_on
    """)
}

// Returns the winters that the zone's next tally takes up, for a reading or for its saved rule.
// That's worked out from the present rule, so one that was replaced in time reaches nothing more.
pub fn awaiting_tally(edit tx: Tx, zone_id: Int, rule: Rule) -> List<Int> {
  var years = tx.all<Int>("select year from untallied_winter where zone_id = {zone_id}")
  for day in tx.all<Date?>("select saved_on from untallied_rule where zone_id = {zone_id}") {
    saved_on = day else calendar.today(edit tx)
    for year in thaw.winters_reaching(saved_on) {
      if is_reached(edit tx, zone_id, year, rule, saved_on) { years.push_unique(year) }
    }
  }

  years
}

// A rule reaches the winter in which it's saved. It reaches an earlier one that has a restriction
// in force that day, either as declared or as the rule would give it.
fn is_reached(edit tx: Tx, zone_id: Int, year: Int, rule: Rule, saved_on: Date) -> Bool {
  if year == thaw.winter_of(saved_on) { return true }
  declared = restrictions_of(edit tx, zone_id, year)
  called_for = thaw.restrictions(readings_of(edit tx, zone_id, year), rule)
  (declared + called_for).any(restriction => restriction.covers(saved_on))
}

// `days` has every reading so far, and `restrictions` is what the last tally declared.
data WinterReport is Json {
  restrictions: List<Restriction>,
  awaits_tally: Bool,
  missing_days: List<Date>,
  days: List<DaySums>,
}

fn show_winter(_: Staff<Text>, edit tx: Tx, zone_id: Int, year: time.Year) -> WinterReport {
  rule = zones.require_zone(edit tx, zone_id)
  readings = readings_of(edit tx, zone_id, year)
  WinterReport {
    restrictions: restrictions_of(edit tx, zone_id, year),
    awaits_tally: awaiting_tally(edit tx, zone_id, rule).has(year),
    missing_days: missing_days(readings),
    days: thaw.running_sums(readings),
  }
}

// Returns the days between the first reading and the last that have none.
fn missing_days(readings: [Reading]) -> List<Date> {
  first = readings.first() else return []
  last = readings.last() else return []
  entered = Set.of(readings.map(reading => reading.day))
  first.day.through(last.day).filter(day => not entered.has(day))
}
