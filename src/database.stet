// The tables. `stet test` checks every statement in the program against them. This is what each
// holds today, once all of the migrations below have run. A column with a `?` may be null.
//
// ## Zones
// - zone (id, name, thaw_fraction, recovery_days): a climate zone and its rule.
// - reading (zone_id, winter, day, high, low): a day's temperatures. A winter goes by the year of
//   its spring.
// - forecast (zone_id, winter, day, high, low): the same, for a day that was forecast.
// - restriction (zone_id, winter, starts_on, lifts_on): a period that a tally has declared.
// - expected_run (zone_id, starts_on, lifts_on): an unbroken run of expected days, as of the zone's
//   last tally.
// - untallied_winter (zone_id, year): a winter whose readings have changed since that tally.
// - untallied_rule (zone_id, saved_on?): a day on which the zone's rule has been saved since then.
//   A null stands for the day of the next tally.
//
// ## Roads
// - structure (id, zone_id, name, kind, road, posted_limit_kg): a weak culvert or bridge.
// - route (id, name), and route_structure (route_id, structure_id): a route, and what it crosses.
// - route_change (route_id, changed_on): the day on which it, or a structure on it, last changed.
//
// ## Permits
// - account (id, name, role, email?, token_hash?): a hauler, who has an address, or one of the
//   staff.
// - permit: one trip, and what it allows.
//   - id, hauler_id, route_id, weight_kg, travel_on: what it was issued for. Only the day changes.
//   - is_restricted, limit_kg: its terms.
//   - expected_limit_kg?: as of its last review. It isn't shown once the day has passed.
//   - review_at?, keeps_terms: when it's to be reviewed, and whether that's forecast only
//     (src/reissues.stet).
//   - reissue_count, notice_count: the numbers of its latest reissue and notice, or 0.
//   - notices_before_move: its notice_count when it was last moved.
// - reissue (permit_id, number, is_restricted, limit_kg, weakest_structure?, issued_at): a change
//   of a permit's terms. It names a structure exactly when it's restricted.
//
// ## Emails
// src/notices.stet follows an email through these.
// - notice: one of a permit's emails.
//   - permit_id, number: its place in the permit's order.
//   - reissue_number?, limit_kg, expected_limit_kg?, expected_structure?: what it says. With no
//     reissue, it's a warning if it has an expected limit, and otherwise an all-clear.
//   - pending_id?: its Message-ID, while it's unsent.
//   - handed_at?: when the relay was first about to have all of it, under its present id.
//   - emailed_at?: when the relay first took it, under any id.
// - handover (id, permit_id, number, check_at): a try that got as far as its final dot and hasn't
//   been answered, and when to check whether it may have followed a later email.
// - refusal (id, permit_id, number, is_for_good, retry_at): a notice that the relay refused,
//   whether it said that was for good, and when it's next tried.
//
// The libraries keep jobs, idempotency keys and the list of migrations in tables named st_*.
import server/db
import server/db_rules
import server/idempotency_sql
import server/jobs_sql
import ./access

pub type Migrations {}

// At startup the server runs any of these that it hasn't run before. To change a table, add a step
// at the end, never edit one that has run, and update the account above. For a rule that spans
// rows, such as a total, add a step from server/db_rules (`stet doc SQL-RULES.checked`).
pub Migrations is db.Schema {
  steps = [
    // Another app has another id, so neither starts on the other's database. Only change it if you
    // copy this project to begin a new app.
    db.app_id("05f3176be63ac3ce"),
    idempotency_sql.create_table,
    jobs_sql.create_calls_table,
    db.step(
      "create_account",
      """
        create table account (
          id bigserial primary key,
          name text not null,
          role text not null,
          token_hash bytea unique);
        insert into account (name, role) values ('admin', 'staff')
        """,
    ),
    db.step(
      "create_zone",
      """
        create table zone (
          id bigserial primary key,
          name text not null unique,
          thaw_fraction numeric(4, 3) not null check (thaw_fraction > 0 and thaw_fraction <= 1),
          recovery_days integer not null check (recovery_days between 1 and 365))
        """,
    ),
    db.step(
      "create_reading",
      """
        create table reading (
          zone_id bigint not null references zone,
          winter integer not null check (winter = extract(year from day + interval '6 months')),
          day date not null,
          high numeric(3, 1) not null,
          low numeric(3, 1) not null check (low <= high),
          primary key (zone_id, winter, day))
        """,
    ),
    db.step(
      "create_restriction",
      """
        create table restriction (
          zone_id bigint not null references zone,
          winter integer not null,
          starts_on date not null,
          lifts_on date not null check (starts_on < lifts_on),
          primary key (zone_id, starts_on));
        create table untallied_winter (
          zone_id bigint not null references zone,
          year integer not null,
          primary key (zone_id, year))
        """,
    ),
    db.step(
      "create_structure",
      """
        create table structure (
          id bigserial primary key,
          zone_id bigint not null references zone,
          name text not null,
          kind text not null check (kind in ('culvert', 'bridge')),
          road text not null,
          posted_limit_kg integer not null check (posted_limit_kg > 0));
        create index structure_by_zone on structure (zone_id)
        """,
    ),
    db.step(
      "create_route",
      """
        create table route (id bigserial primary key, name text not null);
        create table route_structure (
          route_id bigint not null references route,
          structure_id bigint not null references structure,
          primary key (route_id, structure_id));
        create index route_structure_by_structure on route_structure (structure_id)
        """,
    ),
    db.step(
      "create_permit",
      """
        create table permit (
          id bigserial primary key,
          hauler_id bigint not null references account,
          route_id bigint not null references route,
          travel_on date not null,
          weight_kg integer not null check (weight_kg > 0));
        create index permit_by_hauler on permit (hauler_id, id);
        create index permit_by_trip on permit (route_id, travel_on)
        """,
    ),
    db.step(
      "create_reissue",
      """
        alter table permit
          add is_restricted boolean not null default false,
          add limit_kg integer,
          add reissue_count integer not null default 0,
          add review_at timestamptz;
        update permit set limit_kg = weight_kg;
        alter table permit
          alter limit_kg set not null,
          add constraint never_over_weight check (limit_kg between 1 and weight_kg);
        create index permit_due on permit (review_at, id) where review_at is not null;
        create table reissue (
          permit_id bigint not null references permit on delete cascade,
          number integer not null,
          is_restricted boolean not null,
          limit_kg integer not null,
          weakest_structure text check ((weakest_structure is not null) = is_restricted),
          issued_at timestamptz not null default now(),
          primary key (permit_id, number))
        """,
    ),
    db.step(
      "add_email",
      """
        alter table account
          add email text,
          add constraint hauler_has_email check (role <> 'hauler' or email is not null);
        alter table reissue add emailed_at timestamptz
        """,
    ),

    // The proof of `thaw.winters_reaching` takes these for granted. A later step replaces the
    // second.
    db.step(
      "check_restriction_dates",
      """
        alter table restriction
          add constraint starts_in_its_winter
            check (winter = extract(year from starts_on + interval '6 months')),
          add constraint lasts_a_year_at_most check (lifts_on - starts_on <= 365)
        """,
    ),

    // The agency's day on which a route, or a structure on it, last changed. That wasn't recorded
    // before, so an older route gets the latest day that it can be in any time zone.
    db.step(
      "create_route_change",
      """
        create table route_change (
          route_id bigint primary key references route,
          changed_on date not null);
        insert into route_change select id, current_date + 1 from route
        """,
    ),

    // Rules 3 and 4 of NOTES.md, with their two exceptions. This has to stay apart from the queries
    // in reissues.stet, since it's what checks them.
    db_rules.always(
      "permit_follows_restrictions",
      "permit",
      """
        review_at is not null
        or exists (
          select 1 from route_change
          where route_change.route_id = permit.route_id and permit.travel_on < route_change.changed_on)
        or (
          select permit.is_restricted = (count(*) > 0)
            and permit.limit_kg = least(permit.weight_kg, min(structure.posted_limit_kg))
          from route_structure
            join structure on structure.id = route_structure.structure_id
            join restriction on restriction.zone_id = structure.zone_id
          where route_structure.route_id = permit.route_id
            and restriction.starts_on <= permit.travel_on and permit.travel_on < restriction.lifts_on)
        """,
    ),

    // A permit's terms only change by a reissue, which is what its hauler is emailed.
    db_rules.always(
      "permit_shows_last_reissue",
      "permit",
      """
        reissue_count = (select count(*) from reissue where reissue.permit_id = permit.id)
        and (
          reissue_count = 0 and not is_restricted and limit_kg = weight_kg
          or exists (
            select 1 from reissue
            where reissue.permit_id = permit.id and reissue.number = permit.reissue_count
              and reissue.is_restricted = permit.is_restricted and reissue.limit_kg = permit.limit_kg))
        """,
    ),

    // A tally only takes up the winters that are listed for it, so no change may leave its own out.
    db_rules.on_insert(
      "new_reading_awaits_tally",
      "reading",
      """
        exists (select 1 from untallied_winter due where due.zone_id = new.zone_id and due.year = new.winter)
        """,
    ),
    db_rules.on_update(
      "correction_awaits_tally",
      "reading",
      """
        (new.zone_id, new.day) = (old.zone_id, old.day) and
        exists (select 1 from untallied_winter due where due.zone_id = new.zone_id and due.year = new.winter)
        """,
    ),
    db_rules.on_delete(
      "deleted_reading_awaits_tally",
      "reading",
      """
        exists (select 1 from untallied_winter due where due.zone_id = old.zone_id and due.year = old.winter)
        """,
    ),

    // The first account's token is ADMIN_TOKEN. A stored one would outlive a change of that.
    db.step(
      "admin_has_no_stored_token",
      """
        update account set token_hash = null where id = 1;
        alter table account add constraint admin_has_no_stored_token check (id <> 1 or token_hash is null)
        """,
    ),

    // An extended restriction can last over a year, but its latest thaw is still in its own winter.
    // The proof of `thaw.winters_reaching` takes this for granted.
    db.step(
      "allow_extended_restrictions",
      """
        alter table restriction
          drop constraint lasts_a_year_at_most,
          add constraint lifts_within_a_year_of_its_winter
            check (lifts_on - make_date(winter, 6, 30) <= 365)
        """,
    ),
    db.step(
      "create_untallied_rule",
      """
        create table untallied_rule (
          zone_id bigint not null references zone,
          saved_on date,
          unique (zone_id, saved_on))
        """,
    ),

    // Older builds never extended a restriction, so each zone's rule has to be applied again.
    db.step("reapply_rules", "insert into untallied_rule (zone_id) select id from zone"),
    db.step(
      "create_forecast",
      """
        create table forecast (
          zone_id bigint not null references zone,
          winter integer not null check (winter = extract(year from day + interval '6 months')),
          day date not null,
          high numeric(3, 1) not null,
          low numeric(3, 1) not null check (low <= high),
          primary key (zone_id, day))
        """,
    ),
    db.step(
      "create_expected_run",
      """
        create table expected_run (
          zone_id bigint not null references zone,
          starts_on date not null,
          lifts_on date not null check (starts_on < lifts_on),
          primary key (zone_id, starts_on))
        """,
    ),

    // A permit's emails, in the order that they're sent. Each reissue so far keeps its number here,
    // since an email that's still in the queue goes by that.
    db.step(
      "create_notice",
      """
        create table notice (
          permit_id bigint not null references permit on delete cascade,
          number integer not null,
          reissue_number integer,
          limit_kg integer not null,
          emailed_at timestamptz,
          primary key (permit_id, number),
          unique (permit_id, reissue_number),
          foreign key (permit_id, reissue_number) references reissue on delete cascade);
        insert into notice select permit_id, number, number, limit_kg, emailed_at from reissue;
        alter table reissue drop emailed_at;
        alter table permit add notice_count integer not null default 0;
        update permit set notice_count = reissue_count where reissue_count > 0
        """,
    ),
    db.step(
      "add_expected_limit",
      """
        alter table permit
          add expected_limit_kg integer check (expected_limit_kg between 1 and limit_kg - 1),
          add keeps_terms boolean not null default false check (review_at is not null or not keeps_terms)
        """,
    ),
    db.step(
      "add_warnings",
      """
        alter table notice
          add expected_limit_kg integer,
          add expected_structure text check ((expected_structure is null) = (expected_limit_kg is null))
        """,
    ),

    // Each reissue has an email, and a permit's latest email has its limit and its expected limit.
    db_rules.always(
      "permit_was_last_told_its_limits",
      "permit",
      """
        (
          select permit.notice_count = count(*) and permit.reissue_count = count(reissue_number)
          from notice where notice.permit_id = permit.id)
        and (
          notice_count = 0 and expected_limit_kg is null
          or exists (
            select 1 from notice
            where notice.permit_id = permit.id and notice.number = permit.notice_count
              and notice.limit_kg = permit.limit_kg
              and notice.expected_limit_kg is not distinct from permit.expected_limit_kg))
        """,
    ),
    db.step(
      "add_notices_before_move",
      "alter table permit add notices_before_move integer not null default 0",
    ),
    db.step(
      "add_pending_id",
      """
        alter table notice add pending_id uuid;
        alter table notice alter pending_id set default gen_random_uuid();
        update notice set pending_id = gen_random_uuid() where emailed_at is null
        """,
    ),
    db.step(
      "create_handover",
      """
        alter table notice add handed_at timestamptz;
        create table handover (
          id bigserial primary key,
          permit_id bigint not null,
          number integer not null,
          check_at timestamptz not null,
          foreign key (permit_id, number) references notice on delete cascade);
        create index handover_by_notice on handover (permit_id, number);
        create index handover_due on handover (check_at, id)
        """,
    ),

    // A refused email, and when it's next tried. An older build gave these up, so they begin with
    // each coming trip whose latest is unsent and has nothing left in its line.
    db.step(
      "create_refusal",
      """
        create table refusal (
          id bigserial primary key,
          permit_id bigint not null,
          number integer not null,
          is_for_good boolean not null,
          retry_at timestamptz not null,
          unique (permit_id, number),
          foreign key (permit_id, number) references notice on delete cascade);
        create index refusal_due on refusal (retry_at, id);
        insert into refusal (permit_id, number, is_for_good, retry_at)
          select permit_id, number, true, now() + interval '5 minutes'
          from permit join notice on permit_id = permit.id and number = notice_count
          where pending_id is not null and travel_on >= current_date - 1
            and not exists (
              select 1 from st_jobs
              where queue = 'reissue notices' and line = permit.id::text and status <> 'given_up')
        """,
    ),
  ]

  plain = access.agency_tables
}
