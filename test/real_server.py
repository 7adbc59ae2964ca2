#!/usr/bin/env python3
"""Runs two copies of the built server on one database. It races changes through both, and then
sends the largest requests that the limits allow to a site that's as large and full as it can be."""
import json
import os
import subprocess
import time
import urllib.error
import urllib.request
from concurrent.futures import ThreadPoolExecutor
from datetime import date, timedelta
from decimal import Decimal

TOKEN = "the-token-for-this-script"
PORTS = [int(os.environ["PORT"]), int(os.environ["PORT"]) + 1]
START = date.today() + timedelta(days=30)
CHAIN_NIGHTS = int(os.environ.get("CHAIN_NIGHTS", 60))  # slow/longest_chain.sh makes it a year.
ITEMS = ["pitch", "adult", "child", "vehicle", "dog", "hookup"]
PRICES = {"booking_fee": 10_000, "rates": dict.fromkeys(ITEMS, 10_000)}


def day(offset):
    return str(START + timedelta(days=offset))


def send(method, path, body=None, server=0):
    request = urllib.request.Request(
        f"http://127.0.0.1:{PORTS[server]}{path}",
        method=method,
        data=None if body is None else json.dumps(body, separators=(",", ":")).encode(),
        headers={"authorization": f"Bearer {TOKEN}", "content-type": "application/json"},
    )
    try:
        with urllib.request.urlopen(request, timeout=60) as reply:
            return reply.status, json.load(reply, parse_float=Decimal)
    except urllib.error.HTTPError as refusal:
        return refusal.code, json.load(refusal)


def call(method, path, body=None):
    status, reply = send(method, path, body)
    creates = method == "POST" and path in ("/stays", "/closures")
    assert status == (201 if creates else 200), (path, status, reply)
    return reply


def wait_until_up(server):
    for _ in range(600):
        try:
            return send("GET", "/pitches", server=server)
        except OSError:
            time.sleep(0.1)
    raise SystemExit("the server didn't start")


def book(arrival, departure, **party):
    body = {"guest": "ŵ" * 200, "arrival": arrival, "departure": departure}
    return call("POST", "/stays", {**body, "party": {"adults": 1, **party}})["stays"][0]


def set_pitch(number, dogs=99, hookups=99):
    room = {"people": 99, "vehicles": 99, "dogs": dogs, "hookups": hookups}
    call("PUT", f"/pitches/{number}", room)


def race():
    """Twenty stays are all shifted onto one night, which has room for five."""
    for number in range(1, 6):
        set_pitch(number)
    paths = [f"/stays/{book(day(n), day(n + 1))['id']}" for n in range(20)]
    shift = {"arrival": day(30), "departure": day(31)}
    with ThreadPoolExecutor(20) as pool:
        replies = list(pool.map(lambda n: send("PATCH", paths[n], shift, n % 2), range(20)))

    refusals = [(status, reply.get("code")) for status, reply in replies if status != 200]
    assert refusals == [(409, "no_pitch")] * 15, refusals
    arrivals = call("GET", f"/days/{day(30)}")["arrivals"]
    assert [arrival["pitch"] for arrival in arrivals] == [1, 2, 3, 4, 5], arrivals
    for path in paths:
        call("POST", f"{path}/cancel")


def race_closures():
    """Each of ten nights is booked through one server, as the other closes its first pitch."""

    def book_or_close(n):
        night = 40 + n // 2
        if n % 2:
            return send("POST", "/closures", {"pitch": 1, "first": day(night), "last": day(night)})
        stay = {"guest": "Huw", "arrival": day(night), "departure": day(night + 1)}
        return send("POST", "/stays", {**stay, "party": {"adults": 1}}, server=1)

    with ThreadPoolExecutor(20) as pool:
        replies = list(pool.map(book_or_close, range(20)))

    assert [status for status, _ in replies] == [201] * 20, replies
    for night in range(40, 50):
        listed = call("GET", f"/days/{day(night)}")
        [arrival], [closure] = listed["arrivals"], listed["closed"]
        assert (arrival["pitch"], closure["pitch"]) == (2, 1), listed
        call("POST", f"/stays/{arrival['stay']}/cancel")
        call("POST", f"/closures/{closure['id']}/reopen")


def race_moves():
    """Each of ten stays is extended through one server, as the other cancels the one in its way."""
    pairs = [(book(day(n), day(n + 1)), book(day(n + 1), day(n + 2))) for n in range(60, 80, 2)]

    def extend_or_cancel(n):
        stay, other = pairs[n // 2]
        if n % 2:
            return send("POST", f"/stays/{other['id']}/cancel")
        return send("PATCH", f"/stays/{stay['id']}", {"departure": other["departure"]}, server=1)

    # With the first night full, no pitch can take all of a stay while the other is in its way.
    fillers = [book(stay["arrival"], stay["departure"]) for stay, _ in pairs for _ in range(4)]
    with ThreadPoolExecutor(20) as pool:
        replies = list(pool.map(extend_or_cancel, range(20)))

    assert [status for status, _ in replies] == [200] * 20, replies
    for stay, _ in pairs:
        assert [night["pitch"] for night in call("GET", f"/stays/{stay['id']}")["nights"]] == [1, 1]
    for stay in fillers + [stay for stay, _ in pairs]:
        call("POST", f"/stays/{stay['id']}/cancel")


def chain_of_moves():
    """99 parties each move up a pitch for many nights, all because of one booking on the first."""
    for number in range(1, 101):
        set_pitch(number)
    night = {"guest": "ŵ" * 200, "arrival": day(1200), "departure": day(1201)}
    ids = [
        call("POST", "/stays", {**night, "party": {"adults": 1}, "pitch": pitch})["stays"][0]["id"]
        for pitch in range(100, 0, -1)
    ]
    in_the_way = book(day(1201), day(1201 + CHAIN_NIGHTS))
    for stay in reversed(ids[1:]):
        assert call("PATCH", f"/stays/{stay}", {"departure": in_the_way["departure"]})["moved"] == []

    moved = call("POST", f"/stays/{in_the_way['id']}/cancel")["moved"]
    assert [stay["stay"] for stay in moved] == ids[1:]
    for stay, own in zip(moved, range(99, 0, -1)):
        changes = [(change["from"], change["to"]) for change in stay["pitch_changes"]]
        assert changes == [(own + 1, own)] * CHAIN_NIGHTS
    assert call("GET", f"/days/{day(1201)}")["moves"] == []
    for stay in ids:
        call("POST", f"/stays/{stay}/void")


def largest():
    # Half the pitches take dogs and half have hookups, so a party that needs each in turn has to
    # move every day.
    for number in range(1, 101):
        set_pitch(number, dogs=99 * (number % 2), hookups=99 * (1 - number % 2))
    stay = book(day(0), day(366), adults=99, vehicles=99)
    path = f"/stays/{stay['id']}"
    spells = [
        {"first": day(n % 366), "last": day(n % 366), "party": {["dogs", "hookups"][n % 2]: 99}}
        for n in range(1000)
    ]
    difference = call("PATCH", path, {"some_nights": spells})["difference"]
    assert difference["total"] == 366 * 99 * 10_000
    assert difference["total"] == sum(line["amount"] for line in difference["lines"])
    assert len(call("GET", f"/days/{day(365)}")["moves"]) == 1

    for _ in range(99):
        book(day(0), day(366))
    assert len(call("GET", f"/days/{day(0)}")["arrivals"]) == 100
    assert len(call("GET", "/stays")["items"]) == 100
    assert len(call("GET", f"/stays?guest={'w' * 200}")["items"]) == 100
    assert call("PATCH", path, {"some_nights": spells})["difference"]["lines"] == []
    second = call("POST", f"{path}/divide", {"leaves": day(183)})["stays"][1]
    assert call("POST", f"{path}/join", {"stay": second["id"]})["pitch_changes"] == []

    status, reply = send("POST", f"{path}/join", {"stay": book(day(366), day(367))["id"]})
    assert (status, reply["code"]) == (400, "too_many_nights"), reply
    set_pitch(1, hookups=0)
    assert call("POST", f"{path}/cancel")["stays"][0]["total"] == 10_000


def largest_closures():
    """On the pitches that `largest` left, 98 parties need a dog and a hookup in turn for a year."""
    year = {"first": day(400), "last": day(765), "reason": "ŵ" * 200}
    for n in range(98):
        spells = [
            {"first": day(d), "last": day(d), "party": {["dogs", "hookups"][(n + d) % 2]: 1}}
            for d in range(400, 766)
        ]
        stay = {"guest": "ŵ" * 200, "arrival": day(400), "departure": day(766)}
        call("POST", "/stays", {**stay, "party": {"adults": 1}, "some_nights": spells})

    preview = call("POST", "/closures/preview", {**year, "pitch": 1})
    closed = call("POST", "/closures", {**year, "pitch": 1})
    assert preview == {"moved": closed["moved"], "stuck": []}
    changes = [change for stay in closed["moved"] for change in stay["pitch_changes"]]
    assert [(change["from"], change["to"]) for change in changes] == [(1, 99)] * 366

    stuck = call("POST", "/closures/preview", {**year, "pitch": 3})["stuck"]
    assert [night["date"] for night in stuck] == [day(d) for d in range(400, 766)]
    status, reply = send("POST", "/closures", {**year, "pitch": 3})
    assert (status, reply["code"]) == (409, "no_pitch"), reply

    # Every party is due to move on these dates, so all are placed again.
    assert call("POST", f"/closures/{closed['closure']['id']}/reopen")["moved"] == []


def longest_stay_under_way():
    """It ends before the others begin, and about 340 of its nights have been slept."""
    stay = book(day(-370), day(-4))
    path = f"/stays/{stay['id']}"
    assert call("PATCH", path, {"guest": "Siân"})["pitch_changes"] == []

    left = call("POST", f"{path}/cancel")["stays"][0]
    assert left["nights"] == [n for n in stay["nights"] if n["date"] < left["departure"]]
    assert day(-31) <= left["departure"] <= day(-29)  # Today in Wales, from any time zone.
    status, reply = send("PATCH", path, {"party": {"dogs": 1}})
    assert (status, reply["code"]) == (409, "all_slept"), reply
    assert call("POST", f"{path}/void")["difference"]["total"] == 10_000 - left["total"]


def longest_long_stay():
    """The long-stay rate begins at the most nights that a stay can have."""
    long_stay = {"nights": 366, "pitch": 9_999}
    assert call("PUT", "/prices", {**PRICES, "long_stay": long_stay})["long_stay"] == long_stay
    assert call("GET", "/prices")["long_stay"] == long_stay

    def pitch_rates(stay):
        return [night["rates"]["pitch"] for night in stay["nights"]]

    assert pitch_rates(book(day(800), day(1166))) == [9_999] * 366
    stay = book(day(800), day(1165))
    [extended] = call("PATCH", f"/stays/{stay['id']}", {"departure": day(1166)})["stays"]
    assert pitch_rates(extended) == [10_000] * 365 + [9_999]


def ends_of_the_calendar():
    for arrival, departure in [("0001-01-01", "0001-01-02"), ("9999-12-30", "9999-12-31")]:
        assert book(arrival, departure)["departure"] == departure
        assert len(call("GET", f"/days/{arrival}")["arrivals"]) == 1
        assert len(call("GET", f"/days/{departure}")["departures"]) == 1

    closed = call("POST", "/closures", {"pitch": 1, "first": "9999-12-30", "last": "9999-12-31"})
    assert len(closed["moved"]) == 1
    assert call("GET", "/days/9999-12-31")["closed"] == [closed["closure"]]
    assert call("POST", f"/closures/{closed['closure']['id']}/reopen")["moved"] == []


servers = [
    subprocess.Popen(
        [os.environ["PROGRAM"]], env={**os.environ, "PORT": str(port), "FARMER_TOKEN": TOKEN}
    )
    for port in PORTS
]
try:
    for server in range(len(servers)):
        wait_until_up(server)
    call("PUT", "/prices", PRICES)
    race()
    race_closures()
    race_moves()
    chain_of_moves()
    largest()
    largest_closures()
    longest_stay_under_way()
    longest_long_stay()
    ends_of_the_calendar()
finally:
    for process in servers:
        process.terminate()
    for process in servers:
        process.wait()
