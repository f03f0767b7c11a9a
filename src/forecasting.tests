// Forecasts, and the notice that they give, tried through the server's routes.
import keys
import server/scenarios { anonymous, day, move_clock }
import ./scenes {
  add_hauler, add_zone, admin, days_that_count, enter, forecast, put_forecast, with_server,
  with_settings,
}

with scenarios
with keys.Keys, keys.KeyChecks = scenes.server_keys()

// ## Forecasts

test "a forecast is shown in date order, and only to staff" {
  with_server(() => {
    (ann, north, south) = (add_hauler("ann"), add_zone("North"), add_zone("South"))
    path = "/zones/{north}/forecast"
    body =
      `{"days":[{"day":"2027-03-08","high":4.1,"low":-1},{"day":"2027-03-01","high":0,"low":0}]}`
    expect admin().put(path, body).status() == 204
    expect admin().get(path).json_at("days")
      == `[{"day":"2027-03-01","high":0.0,"low":0.0},{"day":"2027-03-08","high":4.1,"low":-1.0}]`
    expect days_that_count(south) == []

    expect ann.client.get(path).status() == 403 and ann.client.put(path, body).status() == 403
    expect anonymous().get(path).status() == 401
    expect put_forecast(south + 1, []).status() == 404
    expect admin().get("/zones/{south + 1}/forecast").status() == 404
  })
}

test "a forecast with a bad or repeated day is refused, and the saved one stays" {
  with_server(() => {
    zone = add_zone("North")
    forecast(zone, [("2027-03-02", "1")])
    for bad in [
      `{"day":"2027-02-28","high":1,"low":1}`,
      `{"day":"2027-03-09","high":1,"low":1}`,
      `{"day":"2027-02-29","high":1,"low":1}`,
      `{"day":"2027-03-03","high":2,"low":2}`,
      `{"day":"2027-03-04","high":1,"low":1.1}`,
      `{"day":"2027-03-04","high":1.25,"low":1}`,
      `{"day":"2027-03-04","high":65.1,"low":1}`,
      `{"day":"2027-03-04","high":1,"low":-95.1}`,
      `{"day":"2027-03-04","high":1}`,
    ] {
      body = `{"days":[{"day":"2027-03-03","high":1,"low":1},` + bad + "]}"
      expect admin().put("/zones/{zone}/forecast", body).status() == 400
    }

    expect admin().put("/zones/{zone}/forecast", `{}`).status() == 400
    expect days_that_count(zone) == ["2027-03-02"]
  })
}

test "a forecast's days go by the agency's today" {
  with_settings(["TIME_ZONE=America/Adak"], () => {
    zone = add_zone("Aleutians")
    expect put_forecast(zone, [("2027-03-08", "1")]).status() == 400
    forecast(zone, [("2027-02-28", "1"), ("2027-03-07", "1")])
  })
}

test "a forecast replaces the zone's last from today on" {
  with_server(() => {
    (north, south) = (add_zone("North"), add_zone("South"))
    forecast(north, [("2027-03-01", "1"), ("2027-03-02", "1"), ("2027-03-08", "1")])
    forecast(south, [("2027-03-05", "1")])
    move_clock(day)
    forecast(north, [("2027-03-09", "1")])
    expect days_that_count(north) == ["2027-03-01", "2027-03-09"]
    forecast(north, [])
    expect days_that_count(north) == ["2027-03-01"] and days_that_count(south) == ["2027-03-05"]
  })
}

test "a forecast day counts until it has a reading, or is over 7 days past" {
  with_server(() => {
    (north, south) = (add_zone("North"), add_zone("South"))
    forecast(north, [("2027-03-01", "1"), ("2027-03-02", "1"), ("2027-03-03", "1")])
    move_clock(day * 7)
    enter(north, "2027-03-02", "5")
    enter(south, "2027-03-03", "5")
    expect days_that_count(north) == ["2027-03-01", "2027-03-03"]
    move_clock(day)
    expect days_that_count(north) == ["2027-03-03"]
  })
}
