// What the public page lists, and on which days.
import keys
import server/scenarios { anonymous, day, kill, move_clock, start }
import ./support/scenes {
  add_structure, add_zone, change_zone, declared, enter, enter_thaw, expected, forecast,
  forecast_thaw, public_page_has, public_page_parts, tally_now, with_server,
}

with scenarios
with keys.Keys, keys.KeyChecks = scenes.server_keys()

// ## Restrictions in force

test "the public page lists a restriction from its first day through its last" {
  with_server(() => {
    (north, south) = (add_zone("North"), add_zone("South"))
    _ = add_structure(north, "<b>Mill</b> Creek", 18_000)
    _ = add_structure(south, "Otter Run", 9000)
    enter(north, "2027-01-15", "-10")
    enter(north, "2027-03-01", "3")
    expect public_page_has("No restrictions are in force")

    tally_now(north)
    expect public_page_has("From 1 March 2027 through 14 March 2027")
    expect public_page_has("<td>Highway 6<td>&lt;b&gt;Mill&lt;/b&gt; Creek<td>bridge<td>18,000 kg")
    expect not public_page_has("Otter Run") and not public_page_has("No restrictions")

    move_clock(day * 13 + 14h + 58m)
    expect public_page_has("Creek")
    move_clock(2m)
    expect public_page_has("No restrictions are in force") and not public_page_has("Creek")
  })
}

test "a restriction is listed into the next winter, and once if that has its own" {
  with_server(() => {
    zone = add_zone("North", 365)
    _ = add_structure(zone, "Mill Creek", 9000)
    enter(zone, "2026-01-15", "-10")
    enter(zone, "2026-06-30", "3")
    enter(zone, "2026-07-01", "-10")
    tally_now(zone)
    expect public_page_has("From 30 June 2026 through 29 June 2027")

    enter(zone, "2027-01-01", "3")
    tally_now(zone)
    expect public_page_has("From 30 June 2026 through 31 December 2027")
    expect anonymous().get("/").body.count("Mill Creek") == 1

    move_clock(day * 121)
    expect public_page_has("in force on 30 June 2027")
    expect public_page_has("From 1 January 2027 through 31 December 2027")
  })
}

test "an extended restriction can last over a year, and is listed through its last day" {
  with_server(() => {
    zone = add_zone("Long", 365)
    _ = add_structure(zone, "Mill Creek", 9000)
    move_clock(day * 184)
    enter(zone, "2026-12-20", "-10")
    enter(zone, "2027-01-05", "3")
    enter(zone, "2027-01-20", "-20")
    enter(zone, "2027-06-30", "6")
    tally_now(zone)
    expect declared(zone) == `[{"starts_on":"2027-01-05","lifts_on":"2028-06-29"}]`

    move_clock(day * 301)
    expect public_page_has("in force on 28 June 2028") and public_page_has("Mill Creek")
    move_clock(day)
    expect not public_page_has("Mill Creek")
  })
}

test "the public page goes by the agency's day, and not by a restriction that's still to come" {
  with_server(() => {
    zone = add_zone("Aleutians")
    enter(zone, "2027-01-15", "-10")
    enter(zone, "2027-03-01", "3")
    tally_now(zone)
    expect public_page_has("Aleutians")

    kill()
    start(["TIME_ZONE=America/Adak"])
    expect public_page_has("in force on 28 February 2027") and not public_page_has("Aleutians")
    move_clock(1h)
    expect public_page_has("Aleutians")
  })
}

// ## Expected restrictions

test "the page lists an expected run apart from the restrictions in force, until it has ended" {
  with_server(() => {
    (north, south) = (add_zone("<b>North</b>"), add_zone("South"))
    _ = (add_structure(north, "Mill Creek", 18_000), add_structure(south, "Otter Run", 9000))
    enter_thaw(south)
    tally_now(south)
    (in_force, _) = public_page_parts()
    expect not public_page_has("xpected")

    forecast_thaw(north)
    tally_now(north)
    (above, some(below)) = public_page_parts() else panic("nothing is expected")
    expect above == in_force.trim_suffix("\n</html>") and not below.contains("Otter Run")
    for part in [
      "not in force",
      "&lt;b&gt;North&lt;/b&gt;",
      "Expected from 4 March 2027 through 17 March 2027",
      "<td>Highway 6<td>Mill Creek<td>bridge<td>18,000 kg",
    ] {
      expect below.contains(part)
    }

    // A late reading keeps the run until its last day is over.
    move_clock(day * 3)
    change_zone(north, "North", "0.3", 2)
    tally_now(north)
    move_clock(day + 14h + 58m)
    expect public_page_has("Expected from 4 March 2027 through 5 March 2027")
    move_clock(2m)
    expect not public_page_has("xpected") and expected(north).size == 1
  })
}

test "the page lists a zone once, with each of its expected runs" {
  with_server(() => {
    zone = add_zone("North", 1)
    _ = add_structure(zone, "Mill Creek", 18_000)
    enter(zone, "2027-01-15", "-10")
    forecast(zone, [("2027-03-01", "3"), ("2027-03-02", "-10"), ("2027-03-03", "3")])
    tally_now(zone)
    (above, some(below)) = public_page_parts() else panic("nothing is expected")
    expect above.contains("No restrictions are in force") and not above.contains("Mill Creek")
    expect below.contains("1 March 2027 through 1 March 2027</p>\n<p>Expected from 3 March 2027")
    expect below.count("Mill Creek") == 1
  })
}
