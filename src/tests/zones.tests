// A zone's rule, its readings, and what they add up to.
import keys
import server/scenarios
import ./support/scenes {
  add_zone, admin, enter, put_reading, winter, with_server, with_settings, zone_json,
}

with scenarios
with keys.Keys, keys.KeyChecks = scenes.server_keys()

// ## Zones

test "a zone needs a name of its own and a rule that's in range" {
  with_server(() => {
    expect admin().post("/zones", zone_json("North")).status() == 201
    expect admin().post("/zones", zone_json("North")).status() == 409
    expect admin().post("/zones", zone_json(" ")).status() == 400
    for fraction in ["0", "-0.3", "1.001", "0.3333"] {
      expect admin().post("/zones", zone_json("South", fraction)).status() == 400
    }

    for recovery_days in [0, 366] {
      expect admin().post("/zones", zone_json("South", "0.3", recovery_days)).status() == 400
    }

    expect admin().get("/zones").json_at("items")
      == `[{"id":1,"name":"North","thaw_fraction":0.300,"recovery_days":14}]`
  })
}

// ## Readings

test "days are summed in date order, however they were entered" {
  with_server(() => {
    (north, south) = (add_zone("North"), add_zone("South"))
    expect put_reading(north, "2027-02-04", "4.1", "-1").status() == 204
    enter(north, "2027-02-01", "-9.9")
    enter(north, "2026-07-01", "-0.1")
    enter(north, "2026-06-30", "-50")
    enter(south, "2027-02-02", "-50")
    expect winter(north).json_at("days.2")
      == `{"day":"2027-02-04","high":4.1,"low":-1.0,"freezing_index":10.00,"thawing_index":1.55}`
    expect winter(north, 2026).json_at("days.0.freezing_index") == "50.00"
  })
}

test "a day can be corrected, and a missing one is reported" {
  with_server(() => {
    zone = add_zone("North")
    enter(zone, "2027-02-01", "-5")
    enter(zone, "2027-02-03", "25")
    enter(zone, "2027-02-03", "-25")
    expect winter(zone).json_at("days.1.freezing_index") == "30.00"
    expect winter(zone).json_at("missing_days") == `["2027-02-02"]`
  })
}

test "an impossible reading is refused" {
  with_server(() => {
    zone = add_zone("North")
    expect put_reading(zone, "2027-02-01", "1", "1.1").status() == 400
    expect put_reading(zone, "2027-02-01", "1.25", "1").status() == 400
    expect put_reading(zone, "2027-02-01", "650", "1").status() == 400
    expect put_reading(zone, "2027-03-02", "1", "1").status() == 400
    expect put_reading(zone, "0000-01-01", "1", "1").status() == 400
    expect put_reading(zone, "2027-02-29", "1", "1").status() == 404
    expect put_reading(zone + 1, "2027-02-01", "1", "1").status() == 404
    expect winter(zone).int_at("days.size") == 0
  })
}

test "today is the agency's today" {
  with_settings(["TIME_ZONE=America/Adak"], () => {
    zone = add_zone("Aleutians")
    expect put_reading(zone, "2027-02-28", "1", "1").status() == 204
    expect put_reading(zone, "2027-03-01", "1", "1").status() == 400
  })
}
