// Entering a forecast, and the days that a tally then expects to be restricted.
import keys
import server/scenarios { anonymous, becomes_true, day, move_clock, wait }
import ./support/scenes {
  add_hauler, add_zone, admin, change_zone, days_that_count, declared, enter, enter_thaw, expected,
  forecast, forecast_thaw, put_forecast, tally_now, usual_restriction, winter, with_server,
  with_settings,
}

with scenarios
with keys.Keys, keys.KeyChecks = scenes.server_keys()

// ## Forecasts

test "a forecast is shown in date order, and only to staff" {
  with_server(() => {
    (ann, north, south) = (add_hauler("ann"), add_zone("North"), add_zone("South"))
    path = "/zones/{north}/forecast"
    body =
      `{"days":[{"day":"2027-03-08","high":4.1,"low":-1},{"day":"2027-03-01","high":0,"low":0}]}`
    expect admin().put(path, body).status() == 204
    expect admin().get(path).json_at("days")
      == `[{"day":"2027-03-01","high":0.0,"low":0.0},{"day":"2027-03-08","high":4.1,"low":-1.0}]`
    expect days_that_count(south) == []

    expect ann.client.get(path).status() == 403 and ann.client.put(path, body).status() == 403
    expect anonymous().get(path).status() == 401
    expect put_forecast(south + 1, []).status() == 404
    expect admin().get("/zones/{south + 1}/forecast").status() == 404
  })
}

test "a forecast with a bad or repeated day is refused, and the saved one stays" {
  with_server(() => {
    zone = add_zone("North")
    forecast(zone, [("2027-03-02", "1")])
    for bad in [
      `{"day":"2027-02-28","high":1,"low":1}`,
      `{"day":"2027-03-09","high":1,"low":1}`,
      `{"day":"2027-02-29","high":1,"low":1}`,
      `{"day":"2027-03-03","high":2,"low":2}`,
      `{"day":"2027-03-04","high":1,"low":1.1}`,
      `{"day":"2027-03-04","high":1.25,"low":1}`,
      `{"day":"2027-03-04","high":65.1,"low":1}`,
      `{"day":"2027-03-04","high":1,"low":-95.1}`,
      `{"day":"2027-03-04","high":1}`,
    ] {
      body = `{"days":[{"day":"2027-03-03","high":1,"low":1},` + bad + "]}"
      expect admin().put("/zones/{zone}/forecast", body).status() == 400
    }

    expect admin().put("/zones/{zone}/forecast", `{}`).status() == 400
    expect days_that_count(zone) == ["2027-03-02"]
  })
}

test "a forecast's days go by the agency's today" {
  with_settings(["TIME_ZONE=America/Adak"], () => {
    zone = add_zone("Aleutians")
    expect put_forecast(zone, [("2027-03-08", "1")]).status() == 400
    forecast(zone, [("2027-02-28", "1"), ("2027-03-07", "1")])
  })
}

test "a forecast replaces the zone's later days, and today's if it has that or is empty" {
  with_server(() => {
    (north, south) = (add_zone("North"), add_zone("South"))
    forecast(north, [("2027-03-01", "1"), ("2027-03-02", "1"), ("2027-03-08", "1")])
    forecast(south, [("2027-03-05", "1")])
    move_clock(day)
    forecast(north, [("2027-03-09", "1")])
    expect days_that_count(north) == ["2027-03-01", "2027-03-02", "2027-03-09"]
    forecast(north, [])
    expect days_that_count(north) == ["2027-03-01"] and days_that_count(south) == ["2027-03-05"]
  })
}

test "a forecast day counts until it has a reading, or is over 7 days past" {
  with_server(() => {
    (north, south) = (add_zone("North"), add_zone("South"))
    forecast(north, [("2027-03-01", "1"), ("2027-03-02", "1"), ("2027-03-03", "1")])
    move_clock(day * 7)
    enter(north, "2027-03-02", "5")
    enter(south, "2027-03-03", "5")
    expect days_that_count(north) == ["2027-03-01", "2027-03-03"]
    move_clock(day)
    expect days_that_count(north) == ["2027-03-03"]
  })
}

// ## Expected days

const usual_run: List<(Text, Text)> = [("2027-03-04", "2027-03-18")]

test "only a tally changes the expected days, which go by the zone's present rule" {
  with_server(() => {
    (north, south) = (add_zone("North"), add_zone("South"))
    forecast_thaw(north)
    expect expected(north) == []
    tally_now(north)
    tally_now(south)
    expect expected(north) == usual_run and expected(south) == []

    change_zone(north, "North", "0.3", 2)
    expect expected(north) == usual_run
    tally_now(north)
    expect expected(north) == [("2027-03-04", "2027-03-06")]

    forecast(north, [])
    expect expected(north).size == 1
    tally_now(north)
    expect expected(north) == []
  })
}

test "a forecast changes nothing in a winter's record, whether it thaws or freezes" {
  with_server(() => {
    zone = add_zone("North")
    forecast(zone, [("2027-03-01", "-50"), ("2027-03-02", "50")])
    move_clock(day * 3)
    enter_thaw(zone)
    enter(zone, "2027-03-04", "1")
    tally_now(zone)
    expect declared(zone) == usual_restriction and winter(zone).int_at("days.size") == 4
    expect winter(zone).json_at("days.3.freezing_index") == "10.00"
    expect winter(zone).json_at("days.3.thawing_index") == "4.00"
    expect expected(zone) == [("2027-03-11", "2027-03-16")]
  })
}

test "a forecast that stands in for a late reading can expect days before those declared" {
  with_server(() => {
    zone = add_zone("North")
    forecast_thaw(zone)
    move_clock(day * 5)
    enter(zone, "2027-03-06", "3")
    tally_now(zone)
    expect expected(zone) == [("2027-03-04", "2027-03-06")]
  })
}

test "the daily tally takes up a forecast and drops it, though nothing else is entered" {
  with_server(() => {
    zone = add_zone("North")
    enter(zone, "2027-01-15", "-10")
    tally_now(zone)
    forecast(zone, [("2027-03-04", "3")])
    move_clock(1h)
    expect becomes_true(30s, () => expected(zone) == usual_run)
    move_clock(day * 10)
    wait(30s)
    expect expected(zone) == usual_run
    move_clock(day)
    expect becomes_true(30s, () => expected(zone) == [])
  })
}

test "forecast days on each side of 1 July count in their own winters" {
  with_server(() => {
    zone = add_zone("North")
    enter(zone, "2027-01-15", "-10")
    move_clock(day * 120)
    forecast(zone, [("2027-06-30", "3"), ("2027-07-01", "-10"), ("2027-07-02", "9")])
    tally_now(zone)
    expect expected(zone) == [("2027-06-30", "2027-07-14")]
  })
}

test "a day isn't expected if last winter's restriction covers it" {
  with_server(() => {
    zone = add_zone("North", 250)
    enter(zone, "2026-01-15", "-10")
    enter(zone, "2026-06-30", "3")
    forecast_thaw(zone)
    tally_now(zone)
    expect expected(zone) == [("2027-03-07", "2027-11-09")]
  })
}
