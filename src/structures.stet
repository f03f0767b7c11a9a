// The weak culverts and bridges, each with the limit that's posted while its zone is restricted.
import json { Json }
import sql { Row }
import server/db { Page, Tx }
import server/http { Created, Staff }
import server/row
import server/verbs { Verbs }
import ./api { Added, Name, Paging }
import ./limits { Kilograms }
import ./reissues
import ./zones

pub fn add_routes(edit router: http.Router<Text>) {
  router.read("GET /structures", list_structures)
  router.change("POST /structures", add_structure)
  router.change("PUT /structures/:id", change_structure)
}

pub type Kind = culvert | bridge
pub Kind is Json
pub Kind is Row

data Structure is Json, Row {
  id: Int,
  zone_id: Int,
  name: Text,
  kind: Kind,
  road: Text,
  posted_limit_kg: Kilograms,
}

fn list_structures(_: Staff<Text>, paging: Paging) -> Page<Structure> {
  structures: sql.Rows<Structure> = "select * from structure"
  db.page<Structure>(structures, "id", paging.page())
}

data NewStructure is Json {
  zone_id: Int,
  name: Name,
  kind: Kind,
  road: Name,
  posted_limit_kg: Kilograms,
}

fn add_structure(_: Staff<Text>, edit tx: Tx, new: NewStructure) -> Created<Added> {
  zones.require_zone(edit tx, new.zone_id)
  Created(row.required(tx.execute_one<Added>("""
    insert into structure (zone_id, name, kind, road, posted_limit_kg)
    values ({new.zone_id}, {new.name}, {new.kind}, {new.road}, {new.posted_limit_kg})
    returning id
    """)))
}

fn change_structure(_: Staff<Text>, edit tx: Tx, id: Int, new: NewStructure) {
  zones.require_zone(edit tx, new.zone_id)
  tx.must_change("""
    update structure
    set zone_id = {new.zone_id}, name = {new.name}, kind = {new.kind}, road = {new.road},
      posted_limit_kg = {new.posted_limit_kg}
    where id = {id}
    """)
  reissues.review_trips_over(edit tx, id)
}
