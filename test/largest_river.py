#!/usr/bin/env python3
"""Takes the largest river that the built server allows from set-up to approval, corrected totals and
positions, then one with every settlement at one km, and prints how long the slowest calls took."""
import datetime
import json
import os
import subprocess
import sys
import tempfile
import time
import urllib.request

SETTLEMENTS, SPARE_DAYS, GROUPS = 500, 60, 10
TODAY = datetime.date.today()
LOGIN = {"email": "admin@example.com", "password": "a-long-password"}

address = os.environ["URL"]
browser = urllib.request.build_opener(urllib.request.ProxyHandler({}), urllib.request.HTTPCookieProcessor())
slowest = {}


def call(name, **arguments):
    headers = {"content-type": "application/json", "origin": address}
    request = urllib.request.Request(f"{address}/_calls/{name}", json.dumps(arguments).encode(), headers)
    started = time.monotonic()
    reply = browser.open(request, timeout=30).read()
    slowest[name] = max(slowest.get(name, 0), time.monotonic() - started)
    return json.loads(reply or "null")


def wait_for_server():
    for _ in range(300):
        try:
            return browser.open(f"{address}/healthz", timeout=5)
        except OSError:
            time.sleep(0.1)
    sys.exit("the server didn't start")


def days_from_now(days):
    return str(TODAY + datetime.timedelta(days=days))


def approve_suggestion(river):
    plan = call("board/get", id=river)["plan"]
    call("return_trip/approve", river_id=river, seen=plan["basis"], choices=plan["suggested"])
    return {row["id"] for row in call("board/get", id=river)["rows"] if row.get("stop_day")}


def set_total(river, id, households):
    """Returns the settlement's groups once that's its total."""
    setup = call("setup/get", river_id=river)
    place = next(listing["place"] for listing in setup["listings"] if listing["id"] == id)
    change = dict(was=place, now=place | dict(households=households))
    call("setup/set_place", river_id=river, id=id, change=change, seen=setup["findings"][id])
    return call("setup/get", river_id=river)["findings"][id]["tally"]["groups"]


def moor(river, km, sails_on):
    position = dict(km=km, sails_on=sails_on, km_per_day=100)
    called_off = call("return_trip/try_position", river_id=river, position=position)
    call("return_trip/set_position", river_id=river, position=position, warned_of=called_off)
    return called_off


def run():
    call("account/sign_in", **LOGIN)
    day = days_from_now(30)
    trip = dict(river="Amazonas", port="Belém", turn_km=7000, leaves_on=day, km_per_day=100, spare_days=SPARE_DAYS)
    river = call("rivers/add", trip=trip)
    places = [dict(name=f"Vila {i}", km=14 * i, households=999) for i in range(SETTLEMENTS)]
    call("setup/add_places", river_id=river, places=places)

    # Everyone is home already, so the best stops are simply the ones with the most absent.
    absent = {row["id"]: GROUPS + i * 37 % SETTLEMENTS for i, row in enumerate(call("board/get", id=river)["rows"])}
    for id, count in absent.items():
        sizes = [count - GROUPS + 1] + [1] * (GROUPS - 1)
        groups = [dict(households=size, home_on=days_from_now(30 - i)) for i, size in enumerate(sizes)]
        entry = {"report": dict(counted=999 - count, absent=count, groups=groups)}
        call("reports/submit", sent=dict(id="1", follows="", river_id=river, settlement_id=id, entry=entry))

    best = set(sorted(absent, key=absent.get)[-SPARE_DAYS:])
    assert approve_suggestion(river) == best
    basis = call("board/get", id=river)["plan"]["basis"]
    assert {stop["id"]: stop["caught"] for stop in basis["booked"]} == {id: absent[id] for id in best}
    call("return_trip/keep_stops", river_id=river, seen=basis)

    # The largest group is home last, so it goes first. New households have no date, and earn no stop.
    fullest = max(absent, key=absent.get)
    assert set_total(river, fullest, 998)[-1]["households"] == absent[fullest] - GROUPS
    assert len(set_total(river, fullest, 999 - absent[fullest] + 1)) == 1
    assert set_total(river, fullest, 9999)[-1]["households"] == 9999 - (999 - absent[fullest] + 1)
    best = set(sorted(absent, key=absent.get)[-SPARE_DAYS - 1:-1])
    assert approve_suggestion(river) == best

    # The boat was due to start back yesterday, but it's held up until that same day.
    due = days_from_now(-1)
    call("setup/set_trip", river_id=river, change=dict(was=trip, now=trip | dict(leaves_on=due)))
    assert moor(river, 7000, day) == []
    assert approve_suggestion(river) == best
    assert len(moor(river, 0, day)) == SPARE_DAYS


def run_at_one_km():
    """Every settlement is where the boat turns back, and the last to be listed is home first."""
    trip = dict(river="Içá", port="Belém", turn_km=7000, leaves_on=days_from_now(30), km_per_day=100, spare_days=SPARE_DAYS)
    river = call("rivers/add", trip=trip)
    call("setup/add_places", river_id=river, places=[dict(name=f"Vila {i}", km=7000, households=999) for i in range(SETTLEMENTS)])
    listed = [row["id"] for row in call("board/get", id=river)["rows"]]
    for i, id in enumerate(listed):
        groups = [dict(households=1, home_on=days_from_now(i - 600 + later)) for later in range(GROUPS)]
        entry = {"report": dict(counted=999 - GROUPS, absent=GROUPS, groups=groups)}
        call("reports/submit", sent=dict(id="1", follows="", river_id=river, settlement_id=id, entry=entry))

    today = call("board/get", id=river)["today"]
    call("setup/set_trip", river_id=river, change=dict(was=trip, now=trip | dict(leaves_on=today)))
    assert len(approve_suggestion(river)) == SPARE_DAYS
    rows = call("board/get", id=river)["rows"]
    days = [row["stop_day"] for row in rows if row.get("stop_day")]
    assert [row["id"] for row in rows] == listed and days == sorted(days)

    # The boat is at its first stop, and stays for them all.
    assert moor(river, 7000, days[-1]) == []
    assert call("board/get", id=river)["rows"] == rows


with tempfile.TemporaryDirectory() as folder:
    settings = dict(DATA=f"{folder}/data", ADMIN_EMAIL=LOGIN["email"], ADMIN_PASSWORD=LOGIN["password"])
    server = subprocess.Popen([os.environ["PROGRAM"]], env=os.environ | settings, stderr=subprocess.DEVNULL)
    try:
        wait_for_server()
        run()
        run_at_one_km()
    finally:
        server.terminate()
        server.wait()

for name, seconds in slowest.items():
    print(f"{name}: {seconds * 1000:.0f} ms")
