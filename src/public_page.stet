// The public's page of the restrictions in force, and below them, those that are expected.
import markup
import sql { Row }
import time { Date }
import zone
import server/db { Tx }
import server/http { Anyone }
import server/page
import server/verbs { Verbs }
import ./calendar
import ./limits { Kilograms }
import ./structures { Kind }
import ./thaw { Restriction }

pub fn add_routes(edit router: http.Router<Text>) { router.query("GET /", show_restrictions) }

const style: Html = embed "public_page.html"

data ZonePeriod is Row { zone_id: Int, zone_name: Text, period: Restriction }
data RestrictedZone { id: Int, name: Text, period: Restriction }
data ExpectedZone { id: Int, name: Text, runs: List<Restriction> }
data Posted is Row { zone_id: Int, name: Text, kind: Kind, road: Text, posted_limit_kg: Kilograms }

fn restricted_zones(edit tx: Tx, today: Date) -> List<RestrictedZone> {
  declared = tx.all<ZonePeriod>("""
    select zone_id, zone.name as zone_name, starts_on, lifts_on
    from restriction join zone on zone.id = restriction.zone_id
    where winter = any({thaw.winters_reaching(today)}) order by zone.name
    """)
  declared.group_by(each => each.zone_id).filter_map((id, own) => RestrictedZone {
    id,
    name: own[0].zone_name,
    period: try thaw.in_force(own.map(each => each.period), today),
  })
}

fn expected_zones(edit tx: Tx, today: Date) -> List<ExpectedZone> {
  runs = tx.all<ZonePeriod>("""
    select zone_id, zone.name as zone_name, starts_on, lifts_on
    from expected_run join zone on zone.id = expected_run.zone_id
    where lifts_on > {today} order by zone.name, starts_on
    """)
  runs.group_by(each => each.zone_id).map((id, own) => ExpectedZone {
    id,
    name: own[0].zone_name,
    runs: own.map(each => each.period),
  })
}

fn show_restrictions(_: Anyone, edit tx: Tx) -> http.Response {
  today = calendar.today(edit tx)
  restricted = restricted_zones(edit tx, today)
  expected = expected_zones(edit tx, today)
  zone_ids = restricted.map(each => each.id) + expected.map(each => each.id)
  posted = tx.all<Posted>("""
    select zone_id, name, kind, road, posted_limit_kg from structure
    where zone_id = any({zone_ids}) order by road, name, id
    """)
    .group_by(structure => structure.zone_id)

  var sections = restricted.map(each => section(each, posted.get(each.id) else []))
  if sections.is_empty() {
    sections.push("<p class='clear'>No restrictions are in force.</p>")
  }

  if not expected.is_empty() { sections.push(expected_part(expected, posted)) }

  page.html(200, """
    <!doctype html>
    <html lang="en">
    <meta charset="utf-8">
    <meta name="viewport" content="width=device-width, initial-scale=1">
    <title>Spring thaw load restrictions</title>
    {style}
    <h1>Spring thaw load restrictions</h1>
    <p>Gross weight limits in force on {long_date(today)}.</p>
    {sections}
    </html>
    """)
}

fn section(restricted: RestrictedZone, posted: [Posted]) -> Html {
  """
    <h2>{restricted.name}</h2>
    <p>From {first_through_last(restricted.period)}</p>
    {limits_table("Limit", posted)}
    """
}

fn expected_part(expected: [ExpectedZone], posted: Map<Int, List<Posted>>) -> Html {
  sections = expected.map(each => expected_section(each, posted.get(each.id) else []))
  """
    <aside>
    <h2>Expected restrictions: not in force</h2>
    <p>These days haven't been declared. They come from the weather forecast, and may change.</p>
    {sections}
    </aside>
    """
}

fn expected_section(expected: ExpectedZone, posted: [Posted]) -> Html {
  runs: List<Html> = expected.runs.map(run => "<p>Expected from {first_through_last(run)}</p>\n")
  """
    <h3>{expected.name}</h3>
    {runs}
    {limits_table("Expected limit", posted)}
    """
}

fn limits_table(limit_heading: Str, posted: [Posted]) -> Html {
  rows = posted.map(table_row)
  """
    <table>
    <thead><tr><th>Road<th>Structure<th>Kind<th>{limit_heading}</thead>
    <tbody>{rows}</tbody>
    </table>
    """
}

fn table_row(structure: Posted) -> Html {
  limit = structure.posted_limit_kg.with_commas()
  "<tr><td>{structure.road}<td>{structure.name}<td>{structure.kind.name}<td>{limit} kg</tr>\n"
}

fn first_through_last(period: Restriction) -> Text {
  last_day = period.lifts_on.plus_days(-1) else panic("it lifts after it starts")
  "{long_date(period.starts_on)} through {long_date(last_day)}"
}

fn long_date(day: Date) -> Text { zone.format("%-d %B %Y", day.start_of_day()) }
