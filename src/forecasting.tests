// Forecasts, and the notice that they give, tried through the server's routes.
import keys
import server/scenarios { anonymous, becomes_true, day, move_clock, wait }
import ./scenes {
  add_hauler, add_structure, public_page_has, public_page_parts, add_zone, admin, days_that_count,
  declared, enter, enter_thaw, expected, forecast, put_forecast, tally_now, usual_restriction,
  winter, zone_json, with_server, with_settings,
}

with scenarios
with keys.Keys, keys.KeyChecks = scenes.server_keys()

// ## Forecasts

test "a forecast is shown in date order, and only to staff" {
  with_server(() => {
    (ann, north, south) = (add_hauler("ann"), add_zone("North"), add_zone("South"))
    path = "/zones/{north}/forecast"
    body =
      `{"days":[{"day":"2027-03-08","high":4.1,"low":-1},{"day":"2027-03-01","high":0,"low":0}]}`
    expect admin().put(path, body).status() == 204
    expect admin().get(path).json_at("days")
      == `[{"day":"2027-03-01","high":0.0,"low":0.0},{"day":"2027-03-08","high":4.1,"low":-1.0}]`
    expect days_that_count(south) == []

    expect ann.client.get(path).status() == 403 and ann.client.put(path, body).status() == 403
    expect anonymous().get(path).status() == 401
    expect put_forecast(south + 1, []).status() == 404
    expect admin().get("/zones/{south + 1}/forecast").status() == 404
  })
}

test "a forecast with a bad or repeated day is refused, and the saved one stays" {
  with_server(() => {
    zone = add_zone("North")
    forecast(zone, [("2027-03-02", "1")])
    for bad in [
      `{"day":"2027-02-28","high":1,"low":1}`,
      `{"day":"2027-03-09","high":1,"low":1}`,
      `{"day":"2027-02-29","high":1,"low":1}`,
      `{"day":"2027-03-03","high":2,"low":2}`,
      `{"day":"2027-03-04","high":1,"low":1.1}`,
      `{"day":"2027-03-04","high":1.25,"low":1}`,
      `{"day":"2027-03-04","high":65.1,"low":1}`,
      `{"day":"2027-03-04","high":1,"low":-95.1}`,
      `{"day":"2027-03-04","high":1}`,
    ] {
      body = `{"days":[{"day":"2027-03-03","high":1,"low":1},` + bad + "]}"
      expect admin().put("/zones/{zone}/forecast", body).status() == 400
    }

    expect admin().put("/zones/{zone}/forecast", `{}`).status() == 400
    expect days_that_count(zone) == ["2027-03-02"]
  })
}

test "a forecast's days go by the agency's today" {
  with_settings(["TIME_ZONE=America/Adak"], () => {
    zone = add_zone("Aleutians")
    expect put_forecast(zone, [("2027-03-08", "1")]).status() == 400
    forecast(zone, [("2027-02-28", "1"), ("2027-03-07", "1")])
  })
}

test "a forecast replaces the zone's last from today on" {
  with_server(() => {
    (north, south) = (add_zone("North"), add_zone("South"))
    forecast(north, [("2027-03-01", "1"), ("2027-03-02", "1"), ("2027-03-08", "1")])
    forecast(south, [("2027-03-05", "1")])
    move_clock(day)
    forecast(north, [("2027-03-09", "1")])
    expect days_that_count(north) == ["2027-03-01", "2027-03-09"]
    forecast(north, [])
    expect days_that_count(north) == ["2027-03-01"] and days_that_count(south) == ["2027-03-05"]
  })
}

test "a forecast day counts until it has a reading, or is over 7 days past" {
  with_server(() => {
    (north, south) = (add_zone("North"), add_zone("South"))
    forecast(north, [("2027-03-01", "1"), ("2027-03-02", "1"), ("2027-03-03", "1")])
    move_clock(day * 7)
    enter(north, "2027-03-02", "5")
    enter(south, "2027-03-03", "5")
    expect days_that_count(north) == ["2027-03-01", "2027-03-03"]
    move_clock(day)
    expect days_that_count(north) == ["2027-03-03"]
  })
}

// ## Expected days

// Has the next tally expect a restriction from 4 March through 17 March.
fn forecast_thaw(zone: Int) {
  enter(zone, "2027-01-15", "-10")
  forecast(zone, [("2027-03-04", "3")])
}

const usual_run: List<(Text, Text)> = [("2027-03-04", "2027-03-18")]

test "only a tally changes the expected days, which go by the zone's present rule" {
  with_server(() => {
    (north, south) = (add_zone("North"), add_zone("South"))
    forecast_thaw(north)
    expect expected(north) == []
    tally_now(north)
    tally_now(south)
    expect expected(north) == usual_run and expected(south) == []

    expect admin().put("/zones/{north}", zone_json("North", "0.3", 2)).status() == 204
    expect expected(north) == usual_run
    tally_now(north)
    expect expected(north) == [("2027-03-04", "2027-03-06")]

    forecast(north, [])
    expect expected(north).size == 1
    tally_now(north)
    expect expected(north) == []
  })
}

test "a forecast changes nothing in a winter's record, whether it thaws or freezes" {
  with_server(() => {
    zone = add_zone("North")
    forecast(zone, [("2027-03-01", "-50"), ("2027-03-02", "50")])
    move_clock(day * 3)
    enter_thaw(zone)
    enter(zone, "2027-03-04", "1")
    tally_now(zone)
    expect declared(zone) == usual_restriction and winter(zone).int_at("days.size") == 4
    expect winter(zone).json_at("days.3.freezing_index") == "10.00"
    expect winter(zone).json_at("days.3.thawing_index") == "4.00"
    expect expected(zone) == [("2027-03-11", "2027-03-16")]
  })
}

test "a forecast that stands in for a late reading can expect days before those declared" {
  with_server(() => {
    zone = add_zone("North")
    forecast_thaw(zone)
    move_clock(day * 5)
    enter(zone, "2027-03-06", "3")
    tally_now(zone)
    expect expected(zone) == [("2027-03-04", "2027-03-06")]
  })
}

test "the daily tally takes up a forecast and drops it, though nothing else is entered" {
  with_server(() => {
    zone = add_zone("North")
    enter(zone, "2027-01-15", "-10")
    tally_now(zone)
    forecast(zone, [("2027-03-04", "3")])
    move_clock(1h)
    expect becomes_true(30s, () => expected(zone) == usual_run)
    move_clock(day * 10)
    wait(30s)
    expect expected(zone) == usual_run
    move_clock(day)
    expect becomes_true(30s, () => expected(zone) == [])
  })
}

test "forecast days on each side of 1 July count in their own winters" {
  with_server(() => {
    zone = add_zone("North")
    enter(zone, "2027-01-15", "-10")
    move_clock(day * 120)
    forecast(zone, [("2027-06-30", "3"), ("2027-07-01", "-10"), ("2027-07-02", "9")])
    tally_now(zone)
    expect expected(zone) == [("2027-06-30", "2027-07-14")]
  })
}

test "a day isn't expected if last winter's restriction covers it" {
  with_server(() => {
    zone = admin().post("/zones", zone_json("North", "0.3", 250)).int_at("id")
    enter(zone, "2026-01-15", "-10")
    enter(zone, "2026-06-30", "3")
    forecast_thaw(zone)
    tally_now(zone)
    expect expected(zone) == [("2027-03-07", "2027-11-09")]
  })
}

// ## The public page

test "the page lists an expected run apart from the restrictions in force, until it has ended" {
  with_server(() => {
    (north, south) = (add_zone("<b>North</b>"), add_zone("South"))
    _ = (add_structure(north, "Mill Creek", 18_000), add_structure(south, "Otter Run", 9000))
    enter_thaw(south)
    tally_now(south)
    (in_force, _) = public_page_parts()
    expect not public_page_has("xpected")

    forecast_thaw(north)
    tally_now(north)
    (above, some(below)) = public_page_parts() else panic("nothing is expected")
    expect above == in_force.trim_suffix("\n</html>") and not below.contains("Otter Run")
    for part in [
      "not in force",
      "&lt;b&gt;North&lt;/b&gt;",
      "Expected from 4 March 2027 through 17 March 2027",
      "<td>Highway 6<td>Mill Creek<td>bridge<td>18,000 kg",
    ] {
      expect below.contains(part)
    }

    // A late reading keeps the run until its last day is over.
    move_clock(day * 3)
    expect admin().put("/zones/{north}", zone_json("North", "0.3", 2)).status() == 204
    tally_now(north)
    move_clock(day + 14h + 58m)
    expect public_page_has("Expected from 4 March 2027 through 5 March 2027")
    move_clock(2m)
    expect not public_page_has("xpected") and expected(north).size == 1
  })
}

test "the page lists a zone once, with each of its expected runs" {
  with_server(() => {
    zone = admin().post("/zones", zone_json("North", "0.3", 1)).int_at("id")
    _ = add_structure(zone, "Mill Creek", 18_000)
    enter(zone, "2027-01-15", "-10")
    forecast(zone, [("2027-03-01", "3"), ("2027-03-02", "-10"), ("2027-03-03", "3")])
    tally_now(zone)
    (above, some(below)) = public_page_parts() else panic("nothing is expected")
    expect above.contains("No restrictions are in force") and not above.contains("Mill Creek")
    expect below.contains("1 March 2027 through 1 March 2027</p>\n<p>Expected from 3 March 2027")
    expect below.count("Mill Creek") == 1
  })
}
