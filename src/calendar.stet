// What day it is for the agency. The database's clock decides, so every copy of the server agrees.
import settings
import time { Date }
import tzdata
import zone
import server/db { Tx }
import server/row

pub data Calendar { time_zone: zone.Zone, tally_hour: time.Hour }

pub fn from_settings() -> Calendar {
  Calendar {
    time_zone: settings.parsed("TIME_ZONE", tzdata.load, "a name such as America/Chicago")
      else zone.Zone.new_utc(),
    tally_hour: settings.int("TALLY_HOUR", 0, 23) else 10,
  }
}

pub fn get() -> Calendar { settings.Given<Calendar>.get() }

pub fn today(edit tx: Tx) -> Date { day_at(row.required(tx.one<Moment>("select now()"))) }

// `today` is the day on which the transaction began, but a wait for a lock can pass midnight.
pub fn today_after_wait(edit tx: Tx) -> Date {
  day_at(row.required(tx.one<Moment>("select clock_timestamp()")))
}

pub fn day_at(moment: Moment) -> Date { get().time_zone.to_local(moment).date }
