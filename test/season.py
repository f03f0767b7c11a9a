#!/usr/bin/env python3
"""Runs two copies of the built server on one database, through two winters of made-up weather.

Readings arrive out of order. Then they're corrected, zones get new rules, and structures and routes
change, and a heat wave is forecast, all while permits are issued or moved. After each round the
restrictions, permits, emails and public page are compared with a plain model. Last, addresses change.
An argument scales it up.
"""
import collections, http.client, json, math, os, random, re, subprocess, sys, threading, time
from concurrent.futures import ThreadPoolExecutor
from datetime import date, datetime, timedelta, timezone
from fractions import Fraction

SCALE = int(sys.argv[1]) if len(sys.argv) > 1 else 1
TOKEN = "a token for this test alone"
PORTS = [int(os.environ["PORT"]), int(os.environ["PORT"]) + 1]
NOW = datetime.now(timezone.utc)
TODAY = NOW.date()
COMING_DAYS = [TODAY + timedelta(n) for n in range(30)]
HOURS_AHEAD = 12 - NOW.hour  # It's noon for the agency, so neither midnight nor a daily tally comes.
rng = random.Random(1)
local = threading.local()


def call(method, path, body=None):
    if not hasattr(local, "connection"):
        local.connection = http.client.HTTPConnection("127.0.0.1", random.choice(PORTS), timeout=60)
    headers = {"content-type": "application/json"}
    if path != "/":
        headers["authorization"] = f"Bearer {TOKEN}"
    local.connection.request(method, path, None if body is None else json.dumps(body), headers)
    reply = local.connection.getresponse()
    text = reply.read().decode()
    assert reply.status < 300, (method, path, reply.status, text)
    return json.loads(text, parse_float=Fraction) if text[:1] in ("{", "[") else text


def together(label, action, items):
    began = time.monotonic()
    with ThreadPoolExecutor(4) as pool:
        results = list(pool.map(action, items))
    print(f"{label}: {len(results)} in {time.monotonic() - began:.1f} s", flush=True)
    return results


def add_all(path, rows):
    ids = together(path, lambda row: call("POST", path, row)["id"], rows)
    return dict(zip(ids, rows))


def at_once(*actions):
    with ThreadPoolExecutor(len(actions)) as pool:
        for started in [pool.submit(action) for action in actions]:
            started.result()


def wait_until(label, is_done):
    began = time.monotonic()
    while not is_done():
        assert time.monotonic() - began < 120 * SCALE, f"gave up waiting for {label}"
        time.sleep(0.5)
    print(f"{label}: {time.monotonic() - began:.1f} s", flush=True)


def weather(day):
    """Returns a high and a low, in tenths of a degree."""
    mean = 30 - 170 * math.cos((day.timetuple().tm_yday - 15) / 58.1) + rng.gauss(0, 70)
    return int(mean) + rng.randrange(80), int(mean) - rng.randrange(80)


def winter_of(day):
    return day.year + (day.month >= 7)


def model_winter(zone, readings):
    """Returns the winter's two indexes and its restrictions, as NOTES.md describes them."""
    freezing = thawing = Fraction(0)
    periods, was_reached = [], False
    for day, (high, low) in sorted(readings.items()):
        mean = Fraction(high + low, 20)
        freezing += max(-mean, 0)
        if freezing and day.month < 7:
            thawing += max(mean, 0)
        is_reached = freezing and thawing / freezing >= Fraction(str(zone["thaw_fraction"]))
        if is_reached and not was_reached:
            starts = periods.pop()[0] if covers(periods, day) else day
            periods.append((starts, day + timedelta(zone["recovery_days"])))
        was_reached = is_reached
    return freezing, thawing, periods


def covers(periods, day):
    return any(starts <= day < lifts for starts, lifts in periods)


def all_permits():
    page = call("GET", "/permits")
    found = page["items"]
    while "next" in page:
        page = call("GET", f"/permits?after={page['next']}")
        found += page["items"]
    return found


def emails(subject=r"Permit (\d+) for \S+ is reissued at"):
    """Returns the address and the limit of each email of one kind, by permit."""
    logs = "".join(open(f"{port}.log").read() for port in PORTS)
    found = collections.defaultdict(list)
    for to, permit, limit in re.findall(rf'to "(\S+)": "{subject} ([\d,]+) kg', logs):
        found[int(permit)].append((to, int(limit.replace(",", ""))))
    return found


def is_up(port):
    try:
        connection = http.client.HTTPConnection("127.0.0.1", port, timeout=5)
        connection.request("GET", "/healthz")
        return connection.getresponse().status == 200
    except OSError:
        return False


class Agency:
    """Makes each change on the server, and keeps what the model needs to know of it."""

    def __init__(self):
        first_day = date(winter_of(TODAY) - 2, 7, 1)
        self.days = [first_day + timedelta(n) for n in range((TODAY - first_day).days + 1)]
        self.zones = add_all("/zones", [
            {"name": f"Zone {n}", "thaw_fraction": [0.3, 0.005][n // 2 % 2], "recovery_days": [365, 42][n % 2]}
            for n in range(4 * SCALE)])
        self.structures = add_all("/structures", [self.draw_structure(f"Crossing {n}") for n in range(500 * SCALE)])
        self.routes = add_all("/routes", [
            {"name": f"Route {n}", "structure_ids": rng.sample(list(self.structures), n % 8 if n else 500)}
            for n in range(50 * SCALE)])
        self.haulers = add_all("/accounts", [
            {"name": f"Hauler {n}", "role": "hauler", "email": f"h{n}@example.com"} for n in range(10 * SCALE)])
        self.permits = {}
        self.readings = collections.defaultdict(dict)  # by zone and winter
        self.periods = {zone: {} for zone in self.zones}  # by zone, and then by winter
        self.untallied = set()
        self.forecasts = {zone: {} for zone in self.zones}
        self.expected = {zone: set() for zone in self.zones}

    def draw_structure(self, name):
        return {"zone_id": rng.choice(list(self.zones)), "name": name, "kind": "culvert",
                "road": f"Road {rng.randrange(50)}", "posted_limit_kg": rng.randrange(5000, 50000)}

    def enter(self, readings):
        together("readings", lambda r: call(
            "PUT", f"/zones/{r[0]}/readings/{r[1]}", {"high": r[2] / 10, "low": r[3] / 10}), readings)
        for zone, day, high, low in readings:
            self.readings[zone, winter_of(day)][day] = (high, low)
            self.untallied.add((zone, winter_of(day)))

    def forecast(self, zones, days):
        body = {"days": [{"day": str(day), "high": high / 10, "low": low / 10} for day, (high, low) in days.items()]}
        together("forecasts", lambda zone: call("PUT", f"/zones/{zone}/forecast", body), zones)
        self.forecasts.update({zone: days for zone in zones})

    def foresee(self, zone):
        self.expected[zone] = set()
        for year in {winter_of(day) for day in self.forecasts[zone]}:
            days = {day: each for day, each in self.forecasts[zone].items() if winter_of(day) == year}
            for starts, lifts in model_winter(self.zones[zone], days | self.readings.get((zone, year), {}))[2]:
                covered = (starts + timedelta(n) for n in range((lifts - starts).days))
                self.expected[zone].update(day for day in covered if not self.is_restricted({"zone_id": zone}, day))

    def set_rule(self, zone, thaw_fraction, recovery_days):
        self.zones[zone].update(thaw_fraction=thaw_fraction, recovery_days=recovery_days)
        call("PUT", f"/zones/{zone}", self.zones[zone])
        in_force = [year for year, periods in self.periods[zone].items()
                    if covers(periods + model_winter(self.zones[zone], self.readings[zone, year])[2], TODAY)]
        self.untallied.update((zone, year) for year in [winter_of(TODAY), *in_force])

    def tally(self):
        together("tallies", lambda zone: call("POST", f"/zones/{zone}/tally"), self.zones)
        for zone, year in self.untallied:
            self.periods[zone][year] = model_winter(self.zones[zone], self.readings[zone, year])[2]
        self.untallied.clear()
        for zone in self.zones:
            self.foresee(zone)

    def issue(self, count, days):
        routes, haulers = list(self.routes), list(self.haulers)
        self.permits.update(add_all("/permits", [
            {"hauler_id": rng.choice(haulers), "route_id": rng.choice(routes),
             "travel_on": str(rng.choice(days)), "weight_kg": rng.randrange(30000, 90000)} for _ in range(count)]))

    def move(self, ids, days):
        def move_one(id):
            self.permits[id]["travel_on"] = str(rng.choice(days))
            call("PUT", f"/permits/{id}/travel_on", {"travel_on": self.permits[id]["travel_on"]})
        together("moves", move_one, ids)

    def change_structures(self):
        ids = rng.sample(list(self.structures), 100 * SCALE)
        self.structures.update({id: self.draw_structure(self.structures[id]["name"]) for id in ids})
        together("changed structures", lambda id: call("PUT", f"/structures/{id}", self.structures[id]), ids)

    def change_routes(self):
        ids, structures = rng.sample(list(self.routes), 20 * SCALE), list(self.structures)
        for id in ids:
            self.routes[id]["structure_ids"] = rng.sample(structures, rng.randrange(8))
        together("changed routes", lambda id: call("PUT", f"/routes/{id}", self.routes[id]), ids)

    def is_restricted(self, structure, day):
        return any(covers(periods, day) for periods in self.periods[structure["zone_id"]].values())

    def restricted_on_route(self, permit):
        on_route = [self.structures[each] for each in self.routes[permit["route_id"]]["structure_ids"]]
        day = date.fromisoformat(permit["travel_on"])
        return [structure for structure in on_route if self.is_restricted(structure, day)]

    def due_terms(self, permit):
        posted = [structure["posted_limit_kg"] for structure in self.restricted_on_route(permit)]
        return min([permit["weight_kg"], *posted]), bool(posted)

    def due_expected_limit(self, permit):
        on_route = [self.structures[each] for each in self.routes[permit["route_id"]]["structure_ids"]]
        day, (limit, _) = date.fromisoformat(permit["travel_on"]), self.due_terms(permit)
        lower = [each["posted_limit_kg"] for each in on_route
                 if day >= TODAY and day in self.expected[each["zone_id"]] and each["posted_limit_kg"] < limit]
        return min(lower, default=None)

    def compare(self, suits_past_trip=None):
        """Returns each permit's terms. Once routes have changed, the caller says what a past trip may have."""
        for (zone, year), readings in self.readings.items():
            report = call("GET", f"/zones/{zone}/winters/{year}")
            assert report["restrictions"] == [
                {"starts_on": str(a), "lifts_on": str(b)} for a, b in self.periods[zone][year]], (zone, year)
            indexes = report["days"][-1]["freezing_index"], report["days"][-1]["thawing_index"]
            assert indexes == model_winter(self.zones[zone], readings)[:2], (zone, year)

        wait_until("reviews", lambda: not any("review_at" in permit for permit in all_permits()))
        saved = {permit["id"]: permit for permit in all_permits()}
        terms = {id: (permit["limit_kg"], permit["is_restricted"]) for id, permit in saved.items()}
        assert saved.keys() == self.permits.keys()
        for id, permit in self.permits.items():
            assert permit.items() <= saved[id].items(), saved[id]
            assert saved[id].get("expected_limit_kg") == self.due_expected_limit(permit), saved[id]
            if suits_past_trip and permit["travel_on"] < str(TODAY):
                assert suits_past_trip(id, terms[id]), saved[id]
            else:
                assert terms[id] == self.due_terms(permit), saved[id]
        assert 0 < sum(is_restricted for _, is_restricted in terms.values()) < len(terms)

        counts = {id: permit["reissue_count"] for id, permit in saved.items() if permit["reissue_count"]}
        wait_until(f"{sum(counts.values())} emails", lambda: {id: len(own) for id, own in emails().items()} == counts)
        assert all(id in counts for id in terms if terms[id][1])
        for id, own in emails().items():
            assert {to for to, _ in own} == {self.haulers[saved[id]["hauler_id"]]["email"]}, saved[id]
            assert terms[id][0] in [limit for _, limit in own], saved[id]

        [page] = together("public page", lambda _: call("GET", "/"), [0])
        in_force, _, foreseen = page.partition("<aside>")
        for part, is_listed in [(in_force, lambda each: self.is_restricted(each, TODAY)),
                                (foreseen, lambda each: any(day >= TODAY for day in self.expected[each["zone_id"]]))]:
            assert sorted(re.findall(r"(Crossing \d+)<td>culvert<td>([\d,]+) kg", part)) == sorted(
                (structure["name"], f"{structure['posted_limit_kg']:,}")
                for structure in self.structures.values() if is_listed(structure))
        return terms


def expect_both_ways(before, after):
    """A round shows little unless it has raised some limits and lowered others."""
    changes = [after[id][0] - before[id][0] for id in before]
    assert min(changes) < 0 < max(changes)


# The rounds. In these, `before` has each permit's terms from an earlier round.

def enter_two_winters(agency):
    """Readings arrive in any order, and permits are issued before, during and after the first tally."""
    readings = [(zone, day, *weather(day)) for zone in agency.zones for day in agency.days]
    rng.shuffle(readings)
    agency.enter(readings)
    agency.issue(700 * SCALE, agency.days)
    at_once(agency.tally, lambda: agency.issue(300 * SCALE, agency.days))
    to_be_withdrawn = agency.periods[list(agency.zones)[1]][winter_of(TODAY) - 1]
    agency.issue(200, [day for day in agency.days if covers(to_be_withdrawn, day)])
    return agency.compare()


def correct_readings_and_rules(agency, before):
    """Of each four zones, one turns out never to have thawed last winter, and two get new rules."""
    zones = list(agency.zones)
    last_spring = [day for day in agency.days if day.year == winter_of(day) == winter_of(TODAY) - 1]
    agency.enter([(zone, day, -10, -50) for zone in zones[1::4] for day in last_spring])
    agency.enter([(zone, day, *weather(day)) for zone in zones[2::4] + zones[3::4]
                  for day in rng.sample(agency.days, 100)])
    for zone in zones[0::4]:
        agency.set_rule(zone, 0.2, 365)
    for zone in zones[3::4]:
        agency.set_rule(zone, 0.005, 150)
    at_once(agency.tally, lambda: agency.issue(400 * SCALE, COMING_DAYS))
    after = agency.compare()
    assert not any(agency.periods[zone][winter_of(TODAY) - 1] for zone in zones[1::4])
    expect_both_ways(before, after)
    return after


def change_roads(agency, before):
    """Structures and routes change, which leaves past trips as they were."""
    at_once(agency.change_structures, agency.change_routes, lambda: agency.issue(100 * SCALE, COMING_DAYS))
    after = agency.compare(lambda id, terms: terms == before[id])
    expect_both_ways(before, after)
    return after


def shorten_recovery(agency, before):
    """A past trip now keeps its terms, unless a tally restricts or frees its day in a zone on its route."""
    restricted = {id: agency.restricted_on_route(permit) for id, permit in agency.permits.items()}
    for zone, rule in agency.zones.items():
        agency.set_rule(zone, rule["thaw_fraction"], rule["recovery_days"] - 1)
    agency.tally()
    agency.compare(lambda id, terms: terms == (
        before[id] if agency.restricted_on_route(agency.permits[id]) == restricted[id]
        else agency.due_terms(agency.permits[id])))


def change_everything_at_once(agency):
    """With tallies among the changes, a past trip's terms depend on which came first."""
    for zone in list(agency.zones)[0::2]:
        agency.set_rule(zone, 0.1, 300)
    coming_trips = [id for id, permit in agency.permits.items() if permit["travel_on"] >= str(TODAY)]
    at_once(agency.tally, agency.change_structures, agency.change_routes,
            lambda: agency.issue(100 * SCALE, COMING_DAYS),
            lambda: agency.move(coming_trips[::2], [TODAY + timedelta(n) for n in range(0, 400, 5)]))
    return agency.compare(lambda id, terms: terms[0] <= agency.permits[id]["weight_kg"])


def forecast_a_heat_wave(agency, before):
    """Returns the expected limits. Whether it's expected to thaw depends on the season."""
    agency.forecast(agency.zones, {TODAY + timedelta(n): (650, 600) for n in range(8)})
    at_once(agency.tally, lambda: agency.issue(100 * SCALE, COMING_DAYS))
    agency.compare(lambda id, terms: terms == before[id])
    due = {id: limit for id, permit in agency.permits.items() if (limit := agency.due_expected_limit(permit))}
    wait_until(f"{len(due)} warnings", lambda: not call("GET", "/unsent")["items"])
    warnings, reissues = emails(r"Warning: permit (\d+) for \S+ may drop to"), emails()
    assert warnings.keys() <= due.keys()
    for id, limit in due.items():
        # A new permit's reissue may have told of it instead.
        assert limit in [told for _, told in warnings[id]] or (id not in before and id in reissues), id
    return due


def call_off_the_heat_wave(agency, before, warned):
    """Each permit that had an expected limit gets one all-clear, and no other does."""
    agency.forecast(agency.zones, {})
    agency.tally()
    after = agency.compare(lambda id, terms: terms == before[id])
    wait_until(f"{len(warned)} all-clears", lambda: not call("GET", "/unsent")["items"])
    all_clears = emails(r"All clear: permit (\d+) for \S+ stays at")
    assert {id: [told for _, told in own] for id, own in all_clears.items()} == {id: [after[id][0]] for id in warned}


def correct_addresses(agency):
    """Each hauler gets a mistyped address, which is corrected while its emails are going."""
    any_kind = r"(?:Permit|Warning: permit|All clear: permit) (\d+) for \S+ [a-z ]+"
    told = [id for id in emails(any_kind) if agency.permits[id]["travel_on"] >= str(TODAY)]
    for domain in ["exmaple.com", "haul.example"]:
        together("addresses", lambda id: call("PUT", f"/accounts/{id}/email", {"email": f"{id}@{domain}"}), agency.haulers)
    wait_until(f"{len(told)} resends", lambda: not call("GET", "/unsent")["items"])
    resent = [(id, to) for id, own in emails(any_kind).items() for to, _ in own if to.endswith("@haul.example")]
    assert sorted(resent) == sorted((id, f"{agency.permits[id]['hauler_id']}@haul.example") for id in told)


def run():
    wait_until("start", lambda: all(map(is_up, PORTS)))
    agency = Agency()
    terms = enter_two_winters(agency)
    terms = correct_readings_and_rules(agency, terms)
    terms = change_roads(agency, terms)
    shorten_recovery(agency, terms)
    terms = change_everything_at_once(agency)
    warned = forecast_a_heat_wave(agency, terms)
    call_off_the_heat_wave(agency, terms, warned)
    correct_addresses(agency)


settings = {"ADMIN_TOKEN": TOKEN, "SMTP": "log", "MAIL_FROM": "permits@roads.example",
            "TIME_ZONE": f"Etc/GMT{-HOURS_AHEAD:+}", "TALLY_HOUR": "0"}
servers = [subprocess.Popen([os.environ["PROGRAM"]], env={**os.environ, **settings, "PORT": str(port)},
                            stdout=open(f"{port}.log", "w"), stderr=subprocess.STDOUT) for port in PORTS]
try:
    run()
finally:
    for server in servers:
        server.terminate()
    for server in servers:
        server.wait()
