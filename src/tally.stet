// The daily tally, which turns readings into declared restrictions. It sums a winter from its first
// day each time, so a late or corrected reading counts as if it had been right all along.
import sql
import server/db { Tx }
import server/http { Staff }
import server/jobs_sql
import server/row
import server/verbs { Verbs }
import ./access
import ./calendar
import ./reissues
import ./thaw { Restriction, Rule }
import ./winters
import ./zones

pub fn add_routes(edit router: http.Router<Text>) {
  router.change("POST /zones/:zone_id/tally", tally_now)
  router.background(begin_each_day)
  router.background(tally_when_due)
}

// This only makes the winters due. Each then has a transaction of its own, so one that fails
// doesn't hold up the other zones.
fn begin_each_day() {
  local = calendar.get()
  jobs_sql.daily("tally", local.time_zone, hour: local.tally_hour, tx => {
    tx.execute("update untallied_winter set tally_at = now()")
  })
}

fn tally_when_due() { access.tally_times().when_due(tally_due) }

data Winter is sql.Row { zone_id: Int, year: Int }

fn tally_due(_: Text, edit tx: Tx, id: Str) {
  tally(
    edit tx,
    row.required(
      tx.execute_one<Winter>(
        "delete from untallied_winter where id = {id}::int8 returning zone_id, year"
      )
    ),
  )
}

fn tally_now(_: Staff<Text>, edit tx: Tx, zone_id: Int) {
  zones.require_zone(edit tx, zone_id)
  untallied = tx.execute_all<Winter>(
    "delete from untallied_winter where zone_id = {zone_id} returning zone_id, year"
  )
  for winter in untallied { tally(edit tx, winter) }
}

fn tally(edit tx: Tx, winter: Winter) {
  Winter { zone_id, year } = winter
  rule =
    row.required(tx.one<Rule>("select thaw_fraction, recovery_days from zone where id = {zone_id}"))
  declared = winters.restrictions_of(edit tx, zone_id, year)
  called_for = thaw.restrictions(winters.readings_of(edit tx, zone_id, year), rule)

  for restriction in declared {
    if not called_for.has(restriction) { withdraw(edit tx, winter, restriction) }
  }

  for restriction in called_for {
    if not declared.has(restriction) { declare(edit tx, winter, restriction) }
  }
}

fn declare(edit tx: Tx, winter: Winter, restriction: Restriction) {
  tx.execute("""
    insert into restriction (zone_id, winter, starts_on, lifts_on)
    values ({winter.zone_id}, {winter.year}, {restriction.starts_on}, {restriction.lifts_on})
    """)
  reissues.review_covered_permits(edit tx, winter.zone_id, restriction)
  tx.log_after_commit("zone {winter.zone_id} is restricted from {restriction.starts_on}")
}

fn withdraw(edit tx: Tx, winter: Winter, restriction: Restriction) {
  tx.must_change("""
    delete from restriction
    where zone_id = {winter.zone_id} and starts_on = {restriction.starts_on}
    """)
  reissues.review_covered_permits(edit tx, winter.zone_id, restriction)
  tx.log_after_commit(
    "zone {winter.zone_id}'s restriction from {restriction.starts_on} is withdrawn"
  )
}
