// The routes that permits are issued for, each with the weak structures along it.
import error
import json { Json }
import sql { Row }
import server/db { Page, Tx }
import server/http { Created, SignedIn, Staff }
import server/row
import server/verbs { Verbs }
import ./api { Added, Name, Paging }
import ./reissues

pub fn add_routes(edit router: http.Router<Text>) {
  router.read("GET /routes", list_haul_routes)
  router.change("POST /routes", add_haul_route)
  router.change("PUT /routes/:id", change_haul_route)
}

data HaulRoute is Json, Row { id: Int, name: Text, structure_ids: List<Int> }

fn list_haul_routes(_: SignedIn<Text>, paging: Paging) -> Page<HaulRoute> {
  routes: sql.Rows<HaulRoute> = """
    select id, name, array(
      select structure_id from route_structure where route_id = route.id order by structure_id
    ) as structure_ids
    from route
    """
  db.page<HaulRoute>(routes, "id", paging.page())
}

data NewHaulRoute is Json { name: Name, structure_ids: List<Int> }

fn add_haul_route(_: Staff<Text>, edit tx: Tx, new: NewHaulRoute) -> Created<Added> {
  added =
    row.required(tx.execute_one<Added>("insert into route (name) values ({new.name}) returning id"))
  place_structures(edit tx, added.id, new.structure_ids)
  Created(added)
}

fn change_haul_route(_: Staff<Text>, edit tx: Tx, id: Int, new: NewHaulRoute) {
  tx.must_change("update route set name = {new.name} where id = {id}")
  tx.execute("delete from route_structure where route_id = {id}")
  place_structures(edit tx, id, new.structure_ids)
  reissues.review_trips_along(edit tx, id)
}

// A route may cross a structure twice, which is the same as once.
fn place_structures(edit tx: Tx, route_id: Int, structure_ids: [Int]) {
  placed = tx.execute_and_count("""
    insert into route_structure (route_id, structure_id)
    select {route_id}, id from structure where id = any({structure_ids})
    """)
  if placed != Set.of(structure_ids).size { fail error.not_found("there's no such structure") }
}

// Fails with 404 if there's no such route.
pub fn require_route(edit tx: Tx, id: Int) {
  _ = tx.one<Int>("select id from route where id = {id}")
    else fail error.not_found("there's no such route")
}
