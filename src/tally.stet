// The daily tally, which turns readings into declared restrictions, and forecasts into expected
// days. It sums a winter from its first day each time, so a late or corrected reading counts as if
// it had been right all along.
import server/db { Tx }
import server/http { Staff }
import server/jobs
import server/jobs_sql
import server/verbs { Verbs }
import ./calendar
import ./forecasts
import ./reissues
import ./thaw { Restriction, Rule }
import ./winters
import ./zones

pub fn add_routes(edit router: http.Router<Text>) {
  router.change("POST /zones/:zone_id/tally", tally_now)
  router.background(queue_each_day)
  router.background(run_queued)
}

// Each zone has a job of its own, so one that fails doesn't hold up the others.
data Tallies {}

Tallies is jobs_sql.Queue<Text> {
  name = "tallies"
  Value = Int
}

fn queue_each_day() {
  local = calendar.get()
  jobs_sql.daily("tally", local.time_zone, hour: local.tally_hour, tx => {
    // A forecast day stops counting as time passes, so expected days can change with nothing
    // entered.
    due = tx.all<Int>("""
      select zone_id from untallied_winter union select zone_id from untallied_rule
      union select zone_id from forecast where day >= {forecasts.oldest_day(edit tx)}
      union select zone_id from expected_run
      """)
    for zone_id in due { Tallies {}.add(edit tx, "{zone_id}", zone_id) }
  })
}

// Tallies take turns to mark permits, so more at once would only tie up connections.
fn run_queued() {
  Tallies {}.run_calls(
    :exact,
    (_: Text, job: jobs.Job<Int>) => db.transaction(tx => tally_zone(edit tx, job.value)),
    jobs.Options { max_concurrent: 1 },
  )
}

fn tally_now(_: Staff<Text>, edit tx: Tx, zone_id: Int) { tally_zone(edit tx, zone_id) }

data Winter { zone_id: Int, year: Int }

fn tally_zone(edit tx: Tx, zone_id: Int) {
  rule = zones.lock(edit tx, zone_id)
  years = winters.awaiting_tally(edit tx, zone_id, rule)
  tx.execute("delete from untallied_winter where zone_id = {zone_id}")
  tx.execute("delete from untallied_rule where zone_id = {zone_id}")

  // Two winters' restrictions can cover the same day, so what has changed goes by all of them.
  before = all_restrictions(edit tx, zone_id)
  for year in years { tally_winter(edit tx, Winter { zone_id, year }, rule) }
  after = all_restrictions(edit tx, zone_id)
  forecast_days = forecasts.update_expected(edit tx, zone_id, rule, after)
  reissues.review_trips_on(edit tx, zone_id, thaw.changed_days(before, after), forecast_days)
}

fn all_restrictions(edit tx: Tx, zone_id: Int) -> List<Restriction> {
  tx.all<Restriction>("select starts_on, lifts_on from restriction where zone_id = {zone_id}")
}

fn tally_winter(edit tx: Tx, winter: Winter, rule: Rule) {
  // It only declares what the readings call for, and only withdraws what they don't.
  claim before declare(_, _, restriction) {
    last thaw.restrictions returned called_for and called_for.has(restriction)
  }

  claim before withdraw(_, _, restriction) {
    last thaw.restrictions returned called_for and not called_for.has(restriction)
  }

  // It misses neither.
  claim if succeeds {
    last thaw.restrictions returned called_for
      and last winters.restrictions_of returned declared
      and every each in called_for { declared.has(each) or declare(restriction: each) called }
      and every each in declared { called_for.has(each) or withdraw(restriction: each) called }
  }

  Winter { zone_id, year } = winter
  declared = winters.restrictions_of(edit tx, zone_id, year)
  called_for = thaw.restrictions(winters.readings_of(edit tx, zone_id, year), rule)

  for at, restriction in declared {
    invariant every each in declared[..at] {
      called_for.has(each) or withdraw(restriction: each) called
    }

    if not called_for.has(restriction) { withdraw(edit tx, winter, restriction) }
  }

  for at, restriction in called_for {
    invariant every each in called_for[..at] {
      declared.has(each) or declare(restriction: each) called
    }

    if not declared.has(restriction) { declare(edit tx, winter, restriction) }
  }
}

fn declare(edit tx: Tx, winter: Winter, restriction: Restriction) {
  tx.execute("""
    insert into restriction (zone_id, winter, starts_on, lifts_on)
    values ({winter.zone_id}, {winter.year}, {restriction.starts_on}, {restriction.lifts_on})
    """)
  tx.log_after_commit("zone {winter.zone_id} is restricted from {restriction.starts_on}")
}

fn withdraw(edit tx: Tx, winter: Winter, restriction: Restriction) {
  tx.must_change("""
    delete from restriction
    where zone_id = {winter.zone_id} and starts_on = {restriction.starts_on}
    """)
  tx.log_after_commit(
    "zone {winter.zone_id}'s restriction from {restriction.starts_on} is withdrawn"
  )
}
