// Loads the posted limits that a trip may meet.
import sql { Row }
import time { Date }
import server/db { Tx }
import ./limits { Posting }

data RoutePosting is Row { posting: Posting, is_declared: Bool }

// Returns the postings along a route that are declared, and those that are expected.
// The dates here only save loading other periods. src/limits.stet decides what applies.
pub fn along(edit tx: Tx, route_id: Int, travel_on: Date) -> (List<Posting>, List<Posting>) {
  found = tx.all<RoutePosting>("""
    select structure.name as structure, posted_limit_kg as limit_kg, starts_on, lifts_on, is_declared
    from route_structure
      join structure on structure.id = route_structure.structure_id
      join (
        select zone_id, starts_on, lifts_on, true as is_declared from restriction
        union all select zone_id, starts_on, lifts_on, false from expected_run
      ) period on period.zone_id = structure.zone_id
    where route_id = {route_id} and {travel_on} between starts_on and lifts_on
    order by structure.name
    """)
  (
    found.filter(each => each.is_declared).map(each => each.posting),
    found.filter(each => not each.is_declared).map(each => each.posting),
  )
}
