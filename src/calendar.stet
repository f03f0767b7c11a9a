// What day it is for the agency. The database's clock decides, so every copy of the server agrees.
import settings
import time { Date }
import tzdata
import zone
import server/db { Tx }
import server/row

pub data Calendar { time_zone: zone.Zone }

pub fn from_settings() -> Calendar {
  Calendar {
    time_zone: settings.parsed("TIME_ZONE", tzdata.load, "a name such as America/Winnipeg")
      else zone.Zone.new_utc(),
  }
}

pub fn today(edit tx: Tx) -> Date {
  now = row.required(tx.one<Moment>("select now()"))
  settings.Given<Calendar>.get().time_zone.to_local(now).date
}
