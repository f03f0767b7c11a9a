// Loads the posted limits that a trip may meet.
import sql { Row }
import time { Date }
import server/db { Tx }
import ./limits { Posting, Postings }

data RoutePosting is Row { posting: Posting, is_declared: Bool }

// The dates here only save loading other periods. src/limits.stet decides what applies.
//
// If structures tie for the lowest limit, the first in the list is named, so this order decides
// that. It's the database's order of names, which a sort in the server might not match.
pub fn along(edit tx: Tx, route_id: Int, travel_on: Date) -> Postings {
  found = tx.all<RoutePosting>("""
    select structure.name as structure, posted_limit_kg as limit_kg, starts_on, lifts_on, is_declared
    from route_structure
      join structure on structure.id = route_structure.structure_id
      join (
        select zone_id, starts_on, lifts_on, true as is_declared from restriction
        union all select zone_id, starts_on, lifts_on, false from expected_run
      ) period on period.zone_id = structure.zone_id
    where route_id = {route_id} and {travel_on} between starts_on and lifts_on
    order by structure.name
    """)
  Postings {
    declared: found.filter(each => each.is_declared).map(each => each.posting),
    foreseen: found.filter(each => not each.is_declared).map(each => each.posting),
  }
}
