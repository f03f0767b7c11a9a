// Overweight permits. Staff issue each to a hauler, for one route on one day.
import error
import json { Json }
import sql { Row }
import time { Date }
import server/db { Page, Tx }
import server/http { Created, MaybeStaff, Staff }
import server/row
import server/verbs { Verbs }
import ./access { Role }
import ./api { Paging }
import ./calendar
import ./haul_routes
import ./limits { Kilograms }
import ./notices
import ./reissues

pub fn add_routes(edit router: http.Router<Text>) {
  router.query("GET /permits", list_permits)
  router.query("GET /permits/:id", show_permit)
  router.query("GET /permits/:id/reissues", list_reissues)
  router.query("GET /unsent", list_unsent)
  router.change("POST /permits", issue_permit)
  router.change("PUT /permits/:id/travel_on", move_permit)
  router.change("DELETE /permits/:id", cancel_permit)
}

// `weight_kg` is what it was issued for, and `limit_kg` is what it allows now.
data Permit is Json, Row {
  id: Int,
  hauler_id: Int,
  route_id: Int,
  travel_on: Date,
  weight_kg: Kilograms,
  limit_kg: Kilograms,
  expected_limit_kg: Kilograms?,
  is_restricted: Bool,
  reissue_count: Int,
  review_at: Moment?,
}

// Nothing reviews a permit when its day passes, so its last expected limit is still saved.
fn Permit.as_of(self, today: Date) -> Permit {
  if @travel_on < today { Permit { ..self, expected_limit_kg: none } } else { self }
}

fn list_permits(user: MaybeStaff<Text>, edit tx: Tx, paging: Paging) -> Page<Permit> {
  today = calendar.today(edit tx)
  page = tx.page<Permit>(access.visible_permits(user), "id", paging.page())
  Page { items: page.items.map(each => each.as_of(today)), next: page.next }
}

// Another hauler's permit gets 404, as if it didn't exist.
fn show_permit(user: MaybeStaff<Text>, edit tx: Tx, id: Int) -> Permit {
  error.found(tx.find<Permit>(access.visible_permits(user), id)).as_of(calendar.today(edit tx))
}

data Reissue is Json, Row {
  number: Int,
  limit_kg: Kilograms,
  is_restricted: Bool,
  weakest_structure: Text?,
  issued_at: Moment,
  emailed_at: Moment?,
}

fn list_reissues(user: MaybeStaff<Text>, edit tx: Tx, id: Int) -> List<Reissue> {
  permit = error.found(tx.find<Permit>(access.visible_permits(user), id))
  tx.all<Reissue>("""
    select reissue.*, emailed_at
    from {access.visible_reissues(user)}
      join {access.visible_notices(user)}
        on notice.permit_id = reissue.permit_id and reissue_number = reissue.number
    where reissue.permit_id = {permit.id} order by reissue.number
    """)
}

data Unsent is Json, Row {
  permit_id: Int,
  hauler_id: Int,
  hauler: Text,
  email: Text?,
  travel_on: Date,
  limit_kg: Kilograms,
  expected_limit_kg: Kilograms?,
}

// Lists the trips still to come whose hauler hasn't been sent the latest email, so that staff can
// phone them. It may be waiting, or may have been rejected.
fn list_unsent(staff: Staff<Text>, edit tx: Tx, paging: Paging) -> Page<Unsent> {
  today = calendar.today(edit tx)
  unsent: sql.Rows<Unsent> = """
    select permit_id, hauler_id, account.name as hauler, email, travel_on, permit.limit_kg,
      permit.expected_limit_kg
    from {access.permits_for_staff(staff)}
      join {access.notices_for_staff(staff)} on {notices.is_latest}
      join {access.accounts_for_staff(staff)} on account.id = hauler_id
    where travel_on >= {today} and {notices.is_unsent}
    """
  tx.page<Unsent>(unsent, "permit_id", paging.page())
}

data NewPermit is Json { hauler_id: Int, route_id: Int, travel_on: Date, weight_kg: Kilograms }

fn issue_permit(staff: Staff<Text>, edit tx: Tx, new: NewPermit) -> Created<Permit> {
  role =
    tx.one<Role>("select role from {access.accounts_for_staff(staff)} where id = {new.hauler_id}")
  if role != some(Role.hauler) { fail error.not_found("there's no such hauler") }
  haul_routes.require_route(edit tx, new.route_id)

  permits = access.permits_for_staff(staff)
  id = row.required(tx.execute_one<Int>("""
    insert into {permits} (hauler_id, route_id, travel_on, weight_kg, limit_kg)
    values ({new.hauler_id}, {new.route_id}, {new.travel_on}, {new.weight_kg}, {new.weight_kg})
    returning id
    """))

  reissues.review_new_permit(edit tx, id)
  Created(row.required(tx.find<Permit>(permits, id)))
}

data Move is Json { travel_on: Date }

fn move_permit(staff: Staff<Text>, edit tx: Tx, id: Int, move: Move) -> Permit {
  // A finished trip is never moved, and no trip is moved into the past, by the day that it is once
  // the permit has been locked.
  claim before calendar.today_after_wait(_) { lock_permit(id: id) returned _ }
  claim before set_travel_day(_, _, moved, new_day) {
    last lock_permit(id: moved) returned found
      and last calendar.today_after_wait returned current_day
      and current_day <= found.travel_on
      and current_day <= new_day
  }

  // Only this permit is moved, and only to the day that was asked for.
  claim before set_travel_day(_, _, moved, new_day) { moved == id and new_day == move.travel_on }

  // Any other move is made, unless it's to the day that the permit has.
  claim if last lock_permit returned found and last calendar.today_after_wait returned current_day {
    if current_day <= found.travel_on and current_day <= move.travel_on {
      (set_travel_day called) == (move.travel_on != found.travel_on)
    }
  }

  // A moved permit is always reviewed.
  claim if succeeds {
    after set_travel_day(_, _, moved, _) returned _ {
      reissues.review_moved_permit(id: moved) returned _
    }
  }

  permit = lock_permit(edit tx, staff, id)
  today = calendar.today_after_wait(edit tx)
  if permit.travel_on < today {
    fail error.conflict("this permit's travel day has passed", code: "trip_finished")
  }

  error.check(today <= move.travel_on, "the new day is before today")
  if move.travel_on == permit.travel_on { return permit }

  set_travel_day(edit tx, staff, id, move.travel_on)
  reissues.review_moved_permit(edit tx, id)
  row.required(tx.find<Permit>(access.permits_for_staff(staff), id))
}

// The turn comes first, since a tally that has its own may be about to mark this row.
fn lock_permit(edit tx: Tx, staff: Staff<Text>, id: Int) -> Permit {
  reissues.share_turn(edit tx)
  error.found(tx.find_for_update<Permit>(access.permits_for_staff(staff), id))
}

// The move's own review replaces any that was waiting, which may have been forecast only.
fn set_travel_day(edit tx: Tx, staff: Staff<Text>, id: Int, travel_on: Date) {
  tx.must_change("""
    update {access.permits_for_staff(staff)}
    set travel_on = {travel_on}, notices_before_move = notice_count, {reissues.unmarked}
    where id = {id}
    """)
}

fn cancel_permit(staff: Staff<Text>, edit tx: Tx, id: Int) {
  tx.must_change("delete from {access.permits_for_staff(staff)} where id = {id}")
}
