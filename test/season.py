#!/usr/bin/env python3
"""Runs two copies of the built server on one database, through two winters of made-up weather.

Readings arrive out of order, and permits are issued while the zones are tallied. The restrictions,
permits, emails and public page are then compared with a plain model. An argument scales it up.
"""
import http.client, json, math, os, random, re, subprocess, sys, threading, time
from concurrent.futures import ThreadPoolExecutor
from datetime import date, datetime, timedelta, timezone
from fractions import Fraction

SCALE = int(sys.argv[1]) if len(sys.argv) > 1 else 1
TOKEN = "a token for this test alone"
PORTS = [int(os.environ["PORT"]), int(os.environ["PORT"]) + 1]
rng = random.Random(1)
local = threading.local()


def call(method, path, body=None):
    if not hasattr(local, "connection"):
        local.connection = http.client.HTTPConnection("127.0.0.1", random.choice(PORTS), timeout=60)
    headers = {"content-type": "application/json"}
    if path != "/":
        headers["authorization"] = f"Bearer {TOKEN}"
    local.connection.request(method, path, None if body is None else json.dumps(body), headers)
    reply = local.connection.getresponse()
    text = reply.read().decode()
    assert reply.status < 300, (method, path, reply.status, text)
    return json.loads(text, parse_float=Fraction) if text[:1] in ("{", "[") else text


def together(label, action, items):
    began = time.monotonic()
    with ThreadPoolExecutor(4) as pool:
        results = list(pool.map(action, items))
    print(f"{label}: {len(results)} in {time.monotonic() - began:.1f} s", flush=True)
    return results


def add_all(path, rows):
    ids = together(path, lambda row: call("POST", path, row)["id"], rows)
    return dict(zip(ids, rows))


def wait_until(label, is_done):
    began = time.monotonic()
    while not is_done():
        assert time.monotonic() - began < 120 * SCALE, f"gave up waiting for {label}"
        time.sleep(0.5)
    print(f"{label}: {time.monotonic() - began:.1f} s", flush=True)


def weather(day):
    """Returns a high and a low, in tenths of a degree."""
    mean = 30 - 170 * math.cos((day.timetuple().tm_yday - 15) / 58.1) + rng.gauss(0, 70)
    return int(mean) + rng.randrange(80), int(mean) - rng.randrange(80)


def model_winter(zone, readings):
    """Returns the winter's two indexes and its restrictions, as NOTES.md describes them."""
    freezing = thawing = Fraction(0)
    periods, was_reached = [], False
    for day, (high, low) in sorted(readings.items()):
        mean = Fraction(high + low, 20)
        freezing += max(-mean, 0)
        if freezing and day.month < 7:
            thawing += max(mean, 0)
        is_reached = freezing and thawing / freezing >= Fraction(str(zone["thaw_fraction"]))
        if is_reached and not was_reached and not covers(periods, day):
            periods.append((day, day + timedelta(zone["recovery_days"])))
        was_reached = is_reached
    return freezing, thawing, periods


def covers(periods, day):
    return any(starts <= day < lifts for starts, lifts in periods)


def all_permits():
    page = call("GET", "/permits")
    found = page["items"]
    while "next" in page:
        page = call("GET", f"/permits?after={page['next']}")
        found += page["items"]
    return found


def last_emailed_limits():
    logs = "".join(open(f"{port}.log").read() for port in PORTS)
    lowest = {}  # Limits only fall here, so the lowest is the last.
    for permit, limit in re.findall(r"Permit (\d+) for \S+ is reissued at ([\d,]+) kg", logs):
        lowest[int(permit)] = min(int(limit.replace(",", "")), lowest.get(int(permit), math.inf))
    return lowest


def is_up(port):
    try:
        connection = http.client.HTTPConnection("127.0.0.1", port, timeout=5)
        connection.request("GET", "/healthz")
        return connection.getresponse().status == 200
    except OSError:
        return False


def run():
    wait_until("start", lambda: all(map(is_up, PORTS)))
    today = datetime.now(timezone.utc).date()
    this_winter = today.year + (today.month >= 7)
    first_day = date(this_winter - 2, 7, 1)
    days = [first_day + timedelta(n) for n in range((today - first_day).days + 1)]

    zones = add_all("/zones", [
        {"name": f"Zone {n}", "thaw_fraction": [0.3, 0.005][n // 2 % 2], "recovery_days": [365, 42][n % 2]}
        for n in range(4 * SCALE)])
    structures = add_all("/structures", [
        {"zone_id": rng.choice(list(zones)), "name": f"Crossing {n}", "kind": "culvert",
         "road": f"Road {n % 50}", "posted_limit_kg": rng.randrange(5000, 50000)}
        for n in range(500 * SCALE)])
    routes = add_all("/routes", [
        {"name": f"Route {n}", "structure_ids": rng.sample(list(structures), n % 8 if n else 500)}
        for n in range(50 * SCALE)])
    haulers = add_all("/accounts", [
        {"name": f"Hauler {n}", "role": "hauler", "email": f"h{n}@example.com"} for n in range(10 * SCALE)])

    readings = [(zone, day, *weather(day)) for zone in zones for day in days]
    rng.shuffle(readings)
    together("readings", lambda r: call(
        "PUT", f"/zones/{r[0]}/readings/{r[1]}", {"high": r[2] / 10, "low": r[3] / 10}), readings)

    def new_permits(count):
        return [{"hauler_id": rng.choice(list(haulers)), "route_id": rng.choice(list(routes)),
                 "travel_on": str(rng.choice(days)), "weight_kg": rng.randrange(30000, 90000)}
                for _ in range(count)]

    permits = add_all("/permits", new_permits(700 * SCALE))
    with ThreadPoolExecutor(1) as pool:
        later = pool.submit(add_all, "/permits", new_permits(300 * SCALE))
        together("tallies", lambda zone: call("POST", f"/zones/{zone}/tally"), zones)
        permits.update(later.result())

    periods = {zone: [] for zone in zones}
    for zone in zones:
        for year in (this_winter - 1, this_winter):
            own = {r[1]: r[2:] for r in readings if r[0] == zone and r[1].year + (r[1].month >= 7) == year}
            freezing, thawing, expected = model_winter(zones[zone], own)
            periods[zone] += expected
            report = call("GET", f"/zones/{zone}/winters/{year}")
            assert report["restrictions"] == [{"starts_on": str(a), "lifts_on": str(b)} for a, b in expected]
            assert (report["days"][-1]["freezing_index"], report["days"][-1]["thawing_index"]) == (freezing, thawing)

    reissued = {}
    for id, permit in permits.items():
        on_route = [structures[each] for each in routes[permit["route_id"]]["structure_ids"]]
        posted = [structure["posted_limit_kg"] for structure in on_route
                  if covers(periods[structure["zone_id"]], date.fromisoformat(permit["travel_on"]))]
        if posted:
            reissued[id] = min(permit["weight_kg"], *posted)
    assert 0 < len(reissued) < len(permits)

    wait_until("reviews", lambda: not any("review_at" in permit for permit in all_permits()))
    for permit in all_permits():
        assert permit["is_restricted"] == (permit["id"] in reissued), permit
        assert permit["limit_kg"] == reissued.get(permit["id"], permit["weight_kg"]), permit
    wait_until(f"{len(reissued)} permits' emails", lambda: last_emailed_limits() == reissued)

    [page] = together("public page", lambda _: call("GET", "/"), [0])
    today = datetime.strptime(re.search(r"in force on (.*?)\.", page)[1], "%d %B %Y").date()
    assert sorted(re.findall(r"Crossing \d+", page)) == sorted(
        structure["name"] for structure in structures.values() if covers(periods[structure["zone_id"]], today))


settings = {"ADMIN_TOKEN": TOKEN, "SMTP": "log", "MAIL_FROM": "permits@roads.example", "TIME_ZONE": "UTC"}
servers = [subprocess.Popen([os.environ["PROGRAM"]], env={**os.environ, **settings, "PORT": str(port)},
                            stdout=open(f"{port}.log", "w"), stderr=subprocess.STDOUT) for port in PORTS]
try:
    run()
finally:
    for server in servers:
        server.terminate()
    for server in servers:
        server.wait()
