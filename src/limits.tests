fn march(day: Int) -> Date { Date.of(2027, 3, day) else panic("not a date") }

fn posted(limit_kg: Kilograms, starts: Int, lifts: Int, structure: Str = "a bridge") -> Posting {
  Posting {
    structure,
    limit_kg,
    period: Restriction { starts_on: march(starts), lifts_on: march(lifts) },
  }
}

fn trip_on(day: Int) -> Trip { Trip { travel_on: march(day), weight_kg: 60_000 } }

const as_issued = Terms { is_restricted: false, limit_kg: 60_000 }

fn restricted_to(limit_kg: Kilograms) -> Terms { Terms { is_restricted: true, limit_kg } }

test "a restriction covers its first day, and not the day that it lifts" {
  postings = [posted(9000, 10, 20)]
  expect reissue(trip_on(each(9, 20)), as_issued, postings) is none
  expect reissue(trip_on(each(10, 19)), as_issued, postings)?.terms == restricted_to(9000)
}

test "the weakest structure that's restricted on the day sets the limit" {
  postings = [posted(20_000, 1, 30), posted(5000, 16, 30), posted(9000, 1, 30), posted(9000, 2, 20)]
  expect reissue(trip_on(15), as_issued, postings)?.terms == restricted_to(9000)
  expect reissue(trip_on(15), restricted_to(9000), postings) is none
}

test "a load that's under the posted limit is reissued at its own weight" {
  expect reissue(trip_on(15), as_issued, [posted(80_000, 10, 20)])?.terms == restricted_to(60_000)
}

test "a permit gets its weight back once nothing restricts it" {
  expect reissue(trip_on(15), restricted_to(9000), [])?.terms == as_issued
  expect reissue(trip_on(15), as_issued, []) is none
}

test "a reissue names the weakest structure that's restricted on the day, or the first of a tie" {
  postings = [
    posted(20_000, 1, 30, "Alder"),
    posted(5000, 1, 15, "Birch"),
    posted(9000, 1, 30, "Cedar"),
    posted(9000, 15, 16, "Dogwood"),
  ]
  expect reissue(trip_on(15), as_issued, postings) is some(lowered)
    and lowered.weakest_structure == "Cedar"
  expect reissue(trip_on(30), restricted_to(9000), postings)
    == Reissue { terms: as_issued, weakest_structure: none }
}

test "a permit expects the lowest limit on its day, if that's under its own" {
  foreseen = [
    posted(20_000, 1, 30, "Alder"),
    posted(5000, 1, 15, "Birch"),
    posted(9000, 15, 16, "Cedar"),
  ]
  expect expected_limit(trip_on(15), each(as_issued, restricted_to(9001)), foreseen, march(1))
    == Expected { limit_kg: 9000, structure: "Cedar" }
  expect expected_limit(trip_on(15), restricted_to(9000), foreseen, march(1)) is none
  expect expected_limit(trip_on(30), as_issued, foreseen, march(1)) is none
}

test "a permit expects a limit through its travel day, and not after" {
  expect expected_limit(trip_on(15), as_issued, [posted(9000, 1, 30)], march(15)) is not none
  expect expected_limit(trip_on(15), as_issued, [posted(9000, 1, 30)], march(16)) is none
}
