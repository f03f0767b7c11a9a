// Keeps each permit in line with the restrictions on its route, declared and expected. Whatever may
// affect a permit sets its `review_at` in the same transaction, and a job then reviews it. The
// database refuses a change that leaves out a permit whose terms it affects.
//
// A review that only a forecast has called for is "forecast only". It updates the expected limit,
// and leaves the terms alone. Otherwise a trip that passed while it waited could be reissued by a
// structure that has changed since. It's saved in the column `keeps_terms`, which only `mark` and
// `unmarked` set.
import sql { Row }
import time { Date }
import server/db { Tx }
import server/row
import ./access
import ./calendar
import ./limits { Expected, Postings, Reissue, Standing, Terms, Trip }
import ./notices { NewNotice }
import ./postings

// A transaction makes its change, takes its turn, and only then looks for the permits or postings
// that go with it. So of two that overlap, the second sees what the first did. The job needs no
// turn, since it has the permit's row locked, and whoever marks that row waits for it.
fn take_turn(edit tx: Tx) {
  tx.execute("select 1 from pg_advisory_xact_lock(hashtext('reissues'))")
}

// One new or moved permit can't affect another, so they take their turns together.
pub fn share_turn(edit tx: Tx) {
  tx.execute("select 1 from pg_advisory_xact_lock_shared(hashtext('reissues'))")
}

// Marks permits for review. That's forecast only for a trip on one of `forecast_only_days`, unless
// it's already waiting for a full review.
fn mark(
  edit tx: Tx,
  permits: sql.Writable<access.Permits, sql.Everyone>,
  forecast_only_days: [Date],
) {
  tx.execute("""
    update {permits}
    set review_at = now(),
      keeps_terms = (review_at is null or keeps_terms) and travel_on = any({forecast_only_days})
    """)
}

// What an update sets to end a permit's wait for a review.
pub const unmarked: Sql = "review_at = null, keeps_terms = false"

// Call this once a permit has been added. If its trip is restricted already, nobody ever sees it at
// its full weight.
pub fn review_new_permit(edit tx: Tx, id: Int) {
  share_turn(edit tx)
  review(edit tx, id)
}

// Call this once a permit has been moved and `unmarked`, having called `share_turn` before its row
// was locked. Nobody ever sees it on its new day with the old day's terms.
pub fn review_moved_permit(edit tx: Tx, id: Int) {
  claim if succeeds { review(id: id) returned _ }

  review(edit tx, id)
}

// Call this once a tally has restricted or freed `days`, and changed whether `forecast_days` are
// expected. A reissue goes by the present structures and route, so a trip that has passed mustn't
// get one for any other reason.
pub fn review_trips_on(edit tx: Tx, zone_id: Int, days: [Date], forecast_days: [Date]) {
  if days.is_empty() and forecast_days.is_empty() { return }
  today = calendar.today(edit tx)
  forecast_only_days = forecast_days.filter(day => day >= today and not days.has(day))
  all_days = forecast_only_days + days
  trips = access.permits_for_job().where("""
    travel_on = any({all_days})
      and route_id in (
        select placed.route_id
        from route_structure placed join structure on structure.id = placed.structure_id
        where structure.zone_id = {zone_id})
    """)
  take_turn(edit tx)
  mark(edit tx, trips, forecast_only_days)
}

// Call this once a structure has changed.
pub fn review_trips_over(edit tx: Tx, structure_id: Int) {
  take_turn(edit tx)
  route_ids =
    tx.all<Int>("select route_id from route_structure where structure_id = {structure_id}")
  review_coming_trips(edit tx, route_ids)
}

// Call this once a route's structures have changed.
pub fn review_trips_along(edit tx: Tx, route_id: Int) {
  take_turn(edit tx)
  review_coming_trips(edit tx, [route_id])
}

// A trip that has passed was made on the route and limits of its day, so it's left alone.
// route_change tells the rule `permit_follows_restrictions` which trips those are.
fn review_coming_trips(edit tx: Tx, route_ids: [Int]) {
  today = calendar.today(edit tx)
  tx.execute("""
    insert into route_change (route_id, changed_on)
    select id, {today} from route where id = any({route_ids})
    on conflict (route_id) do update set changed_on = excluded.changed_on
    """)
  trips = access.permits_for_job().where("route_id = any({route_ids}) and travel_on >= {today}")
  mark(edit tx, trips, forecast_only_days: [])
}

pub fn review_when_due() { access.review_times().when_due(review_due) }

fn review_due(_: Text, edit tx: Tx, id: Str) {
  review(edit tx, id.to_int() else panic("a permit's id is a number"))
}

// A permit as its review finds it.
data Permit {
  hauler_id: Int,
  route_id: Int,
  trip: Trip,
  standing: Standing,
  is_forecast_only: Bool,
  reissue_count: Int,
  notice_count: Int,
  now: Moment,
}

Permit is Row { is_forecast_only as "keeps_terms" }

// Brings the permit's terms and its expected limit up to date, and emails its hauler any change.
fn review(edit tx: Tx, id: Int) {
  // A reissue has one email queued, and so has any other news. Nothing else does.
  claim if succeeds {
    last limits.is_news returned is_news and notices.add(permit_id: id).calls.size == Int(is_news)
  }

  claim if succeeds {
    after limits.reissue(_, _, _) returned some(_) { notices.add(permit_id: id) called }
  }

  // A review that only a forecast called for never reissues.
  claim before add_reissue(_, _, found, _) { not found.is_forecast_only }

  permit =
    row.required(tx.one<Permit>("select *, now() from {access.permits_for_job()} where id = {id}"))
  along = postings.along(edit tx, permit.route_id, permit.trip.travel_on)
  match decide(permit, along, calendar.day_at(permit.now)) {
    some(news) => save_news(edit tx, id, permit, news)
    none => tx.must_change("update {access.permits_for_job()} set {unmarked} where id = {id}")
  }
}

// A permit's terms and expected limit after a review, and its reissue if the terms are new.
data News { terms: Terms, expected: Expected?, reissue: Reissue? }

// Returns none if there's nothing to tell the hauler.
fn decide(permit: Permit, along: Postings, today: Date) -> News? {
  Permit { trip, standing, .. } = permit
  reissue = if permit.is_forecast_only {
    none
  } else {
    limits.reissue(trip, standing.terms, along.declared)
  }

  terms = reissue?.terms else standing.terms
  expected = limits.expected_limit(trip, terms, along.foreseen, today)
  due = Standing { terms, expected_limit_kg: expected?.limit_kg }
  if not limits.is_news(trip, standing, due, today) { return none }
  News { terms, expected, reissue }
}

fn save_news(edit tx: Tx, id: Int, permit: Permit, news: News) {
  reissue_number = if news.reissue is some(new) {
    some(add_reissue(edit tx, id, permit, new))
  } else {
    none
  }

  notice = NewNotice {
    number: permit.notice_count + 1,
    reissue_number,
    limit_kg: news.terms.limit_kg,
    expected: news.expected,
  }

  update_permit(edit tx, id, permit, news.terms, notice)
  notices.add(edit tx, permit.hauler_id, id, notice)
}

fn update_permit(edit tx: Tx, id: Int, permit: Permit, terms: Terms, notice: NewNotice) {
  tx.must_change("""
    update {access.permits_for_job()}
    set {unmarked}, is_restricted = {terms.is_restricted}, limit_kg = {terms.limit_kg},
      expected_limit_kg = {notice.expected?.limit_kg},
      reissue_count = {notice.reissue_number else permit.reissue_count}, notice_count = {notice.number}
    where id = {id}
    """)
}

// Returns the reissue's number.
fn add_reissue(edit tx: Tx, id: Int, permit: Permit, reissue: Reissue) -> Int {
  Reissue { terms, weakest_structure } = reissue
  number = permit.reissue_count + 1
  tx.execute("""
    insert into {access.reissues_for_job()} (permit_id, number, is_restricted, limit_kg, weakest_structure)
    values ({id}, {number}, {terms.is_restricted}, {terms.limit_kg}, {weakest_structure})
    """)
  number
}
