// When a permit is reissued, and at what limit.
import keys
import tasks
import server/scenarios
import ./support/scenes {
  Thawing, about_to_thaw, add_hauler, add_route, add_structure, add_zone, admin, change_route,
  change_structure, change_zone, enter, enter_thaw, issue, permit_json, public_page_has, put_route,
  put_structure, reissued_limits, settle, tally_and_settle, tally_now, with_server,
}

with scenarios
with keys.Keys, keys.KeyChecks = scenes.server_keys()

// ## After a tally

test "a permit is reissued exactly when its trip falls inside a restriction on its route" {
  with_server(() => {
    (ann, north, south) = (add_hauler("ann"), add_zone("North"), add_zone("South"))
    (weak, strong) = (add_structure(north, "Mill Creek", 9000), add_structure(north, "Elk", 30_000))
    (elsewhere, _) =
      (add_structure(south, "Otter Run", 5000), add_structure(north, "Off route", 4000))
    route = add_route([strong, weak, elsewhere])
    inside = [issue(ann, route, "2027-02-25"), issue(ann, route, "2027-03-10")]
    light = issue(ann, route, "2027-03-05", 8000)
    outside = [
      issue(ann, route, "2027-02-24"),
      issue(ann, route, "2027-03-11"),
      issue(ann, add_route([elsewhere]), "2027-03-05"),
      issue(ann, add_route([]), "2027-03-05"),
    ]

    enter_thaw(north)
    tally_and_settle(north)
    for permit in inside { expect reissued_limits(permit) == [9000] }
    for permit in outside { expect reissued_limits(permit) == [] }
    expect reissued_limits(light) == [8000]
    expect ann.client.get("/permits/{light}/reissues").text_at("0.weakest_structure")
      == "Mill Creek"

    enter_thaw(south)
    tally_and_settle(south)
    for permit in inside { expect reissued_limits(permit) == [9000, 5000] }
  })
}

test "a permit that's issued during a restriction has the lower limit at once" {
  with_server(() => {
    (ann, zone) = (add_hauler("ann"), add_zone("North"))
    route = add_route([add_structure(zone, "Mill Creek", 9000)])
    enter_thaw(zone)
    tally_now(zone)
    expect admin().post("/permits", permit_json(ann.id, route, "2027-03-10")).int_at("limit_kg")
      == 9000
    expect admin().post("/permits", permit_json(ann.id, route, "2027-03-11")).int_at("limit_kg")
      == 60_000
  })
}

test "when a correction moves a restriction, only the permits at its edges change" {
  with_server(() => {
    (ann, zone) = (add_hauler("ann"), add_zone("North"))
    route = add_route([add_structure(zone, "Mill Creek", 9000)])
    permits =
      ["2027-03-05", "2027-03-10", "2027-02-24"].map(travel_on => issue(ann, route, travel_on))
    enter_thaw(zone)
    tally_and_settle(zone)

    enter(zone, "2027-02-24", "3")
    tally_and_settle(zone)
    expect permits.map(reissued_limits) == [[9000], [9000, 60_000], [9000]]
  })
}

test "a permit that's issued while two zones are tallied misses neither" {
  set_time_limit(2m)
  with_server(() => {
    (ann, north, south) = (add_hauler("ann"), add_zone("North"), add_zone("South"))
    route = add_route([add_structure(north, "Mill Creek", 9000), add_structure(south, "Elk", 5000)])
    enter_thaw(north)
    enter_thaw(south)
    permit = simulate(only: [], () => {
      tasks.all(
        () => issue(ann, route, "2027-03-05"),
        () => tally_now(north),
        () => tally_now(south),
      ).0
    })

    settle()
    expect reissued_limits(permit) == [5000] or reissued_limits(permit) == [9000, 5000]
  })
}

// ## After a change to a structure or a route

test "a new posted limit reaches the trips from today on" {
  with_server(() => {
    Thawing { ann, zone, bridge, route, permit } = about_to_thaw()
    (past, today) = (issue(ann, route, "2027-02-28"), issue(ann, route, "2027-03-01"))
    tally_and_settle(zone)

    change_structure(bridge, zone, "Mill Creek", 7000)
    settle()
    expect [past, today, permit].map(reissued_limits) == [[9000], [9000, 7000], [9000, 7000]]
    expect public_page_has("7,000 kg")

    south = add_zone("South")
    change_structure(bridge, south, "Mill Creek", 7000)
    expect put_structure(bridge + 1, south, "Mill Creek", 7000).status() == 404
    settle()
    expect reissued_limits(permit) == [9000, 7000, 60_000]
  })
}

test "a finished trip keeps its limit when the recovery period is lengthened" {
  with_server(() => {
    Thawing { ann, zone, bridge, route, .. } = about_to_thaw()
    (finished, on_added_day) = (issue(ann, route, "2027-02-28"), issue(ann, route, "2027-03-11"))
    tally_and_settle(zone)
    change_structure(bridge, zone, "Mill Creek", 7000)

    change_zone(zone, "North", "0.3", 15)
    tally_and_settle(zone)
    expect [finished, on_added_day].map(reissued_limits) == [[9000], [7000]]
  })
}

test "a weak structure that's added to a route lowers its permits" {
  with_server(() => {
    Thawing { zone, bridge, route, permit, .. } = about_to_thaw()
    tally_and_settle(zone)

    culvert = add_structure(zone, "Beaver Dam", 4000)
    expect put_route(route, "Mine road", [culvert + 1]).status() == 404
    expect put_route(route + 1, "Mine road", [culvert]).status() == 404
    change_route(route, "Mine road", [bridge, culvert])
    settle()
    change_route(route, "Mine road", [bridge])
    settle()
    expect reissued_limits(permit) == [9000, 4000, 9000]
  })
}

test "a limit that's lowered during the tally isn't missed" {
  set_time_limit(2m)
  with_server(() => {
    Thawing { zone, bridge, permit, .. } = about_to_thaw()
    _ = simulate(only: [], () => {
      tasks.all(() => put_structure(bridge, zone, "Mill Creek", 7000), () => tally_now(zone))
    })

    settle()
    expect reissued_limits(permit).last() == 7000
  })
}
