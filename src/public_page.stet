// The public's page of the restrictions in force.
import markup
import sql { Row }
import time { Date }
import zone
import server/db { Tx }
import server/http { Anyone }
import server/page
import server/verbs { Verbs }
import ./calendar
import ./limits { Kilograms }
import ./structures { Kind }
import ./thaw { Restriction }

pub fn add_routes(edit router: http.Router<Text>) { router.query("GET /", show_restrictions) }

const style: Html = embed "public_page.html"

data Declared is Row { zone_id: Int, zone_name: Text, period: Restriction }
data RestrictedZone { id: Int, name: Text, period: Restriction }
data Posted is Row { zone_id: Int, name: Text, kind: Kind, road: Text, posted_limit_kg: Kilograms }

fn restricted_zones(edit tx: Tx, today: Date) -> List<RestrictedZone> {
  declared = tx.all<Declared>("""
    select zone_id, zone.name as zone_name, starts_on, lifts_on
    from restriction join zone on zone.id = restriction.zone_id
    where winter = any({thaw.winters_reaching(today)}) order by zone.name
    """)
  declared.group_by(each => each.zone_id).filter_map((id, own) => RestrictedZone {
    id,
    name: own[0].zone_name,
    period: try thaw.in_force(own.map(each => each.period), today),
  })
}

fn show_restrictions(_: Anyone, edit tx: Tx) -> http.Response {
  today = calendar.today(edit tx)
  restricted = restricted_zones(edit tx, today)
  posted = tx.all<Posted>("""
    select zone_id, name, kind, road, posted_limit_kg from structure
    where zone_id = any({restricted.map(each => each.id)}) order by road, name, id
    """)
    .group_by(structure => structure.zone_id)

  var sections = restricted.map(each => section(each, posted.get(each.id) else []))
  if sections.is_empty() {
    sections.push("<p class='clear'>No restrictions are in force.</p>")
  }

  page.html(200, """
    <!doctype html>
    <html lang="en">
    <meta charset="utf-8">
    <meta name="viewport" content="width=device-width, initial-scale=1">
    <title>Spring thaw load restrictions</title>
    {style}
    <h1>Spring thaw load restrictions</h1>
    <p>Gross weight limits in force on {long_date(today)}.</p>
    {sections}
    </html>
    """)
}

fn section(restricted: RestrictedZone, posted: [Posted]) -> Html {
  rows = posted.map(table_row)
  last_day = restricted.period.lifts_on.plus_days(-1) else panic("it lifts after it starts")
  """
    <h2>{restricted.name}</h2>
    <p>From {long_date(restricted.period.starts_on)} through {long_date(last_day)}</p>
    <table>
    <thead><tr><th>Road<th>Structure<th>Kind<th>Limit</thead>
    <tbody>{rows}</tbody>
    </table>
    """
}

fn table_row(structure: Posted) -> Html {
  limit = structure.posted_limit_kg.with_commas()
  "<tr><td>{structure.road}<td>{structure.name}<td>{structure.kind.name}<td>{limit} kg</tr>\n"
}

fn long_date(day: Date) -> Text { zone.format("%-d %B %Y", day.start_of_day()) }
