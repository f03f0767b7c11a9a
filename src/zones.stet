// Climate zones, each with its own rule for when restrictions start and lift.
import error
import json { Json }
import sql { Row }
import server/db { Page, Tx }
import server/http { Created, Staff }
import server/verbs { Verbs }
import ./api { Added, Name, Paging }
import ./calendar
import ./thaw { Fraction, RecoveryDays, Rule }

pub fn add_routes(edit router: http.Router<Text>) {
  router.read("GET /zones", list_zones)
  router.change("POST /zones", add_zone)
  router.change("PUT /zones/:id", change_zone)
}

data Zone is Json, Row { id: Int, name: Text, thaw_fraction: Fraction, recovery_days: RecoveryDays }

fn list_zones(_: Staff<Text>, paging: Paging) -> Page<Zone> {
  zones: sql.Rows<Zone> = "select * from zone"
  db.page<Zone>(zones, "id", paging.page())
}

// Returns the zone's rule, or fails with 404 if there's no such zone.
pub fn require_zone(edit tx: Tx, id: Int) -> ignorable Rule {
  tx.one<Rule>("select thaw_fraction, recovery_days from zone where id = {id}")
    else fail error.not_found("there's no such zone")
}

// Whatever changes a zone's readings, forecast, rule or restrictions calls this first, so that a
// tally can't miss a change. It returns the zone's rule, or fails with 404.
pub fn lock(edit tx: Tx, id: Int) -> ignorable Rule {
  tx.one<Rule>("select thaw_fraction, recovery_days from zone where id = {id} for no key update")
    else fail error.not_found("there's no such zone")
}

data NewZone is Json { name: Name, thaw_fraction: Fraction, recovery_days: RecoveryDays }

fn add_zone(_: Staff<Text>, edit tx: Tx, new: NewZone) -> Created<Added> {
  Created(
    tx.execute_one<Added>("""
      insert into zone (name, thaw_fraction, recovery_days)
      values ({new.name}, {new.thaw_fraction}, {new.recovery_days})
      on conflict (name) do nothing returning id
      """)
      else fail error.conflict("another zone has that name", code: "name_taken")
  )
}

fn change_zone(_: Staff<Text>, edit tx: Tx, id: Int, new: NewZone) {
  lock(edit tx, id)
  tx.must_change("""
    update zone
    set name = {new.name}, thaw_fraction = {new.thaw_fraction}, recovery_days = {new.recovery_days}
    where id = {id}
    """)
  await_tally_of_rule(edit tx, id)
}

// Has the next tally apply the zone's rule. `winters.awaiting_tally` says which winters it reaches.
pub fn await_tally_of_rule(edit tx: Tx, zone_id: Int) {
  today = calendar.today(edit tx)
  tx.execute("""
    insert into untallied_rule (zone_id, saved_on) values ({zone_id}, {today}) on conflict do nothing
    """)
}

// Has the next tally take up this winter.
pub fn await_tally(edit tx: Tx, zone_id: Int, year: Int) {
  tx.execute(
    "insert into untallied_winter (zone_id, year) values ({zone_id}, {year}) on conflict do nothing"
  )
}
