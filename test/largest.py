#!/usr/bin/env python3
"""Runs the built server on the largest canal, with a busy season, and kills it part way.

The number of turns can be given as an argument.
"""
import http.client
import json
import os
import subprocess
import sys
import threading
import time
from concurrent.futures import ThreadPoolExecutor
from datetime import datetime, timedelta, timezone

STRETCHES, GATES = 500, 2000
TURNS = int(sys.argv[1]) if len(sys.argv) > 1 else 6000
MANAGER = "the-managers-token-for-this-script"
local = threading.local()


def start():
    server = subprocess.Popen(
        [os.environ["PROGRAM"]],
        env={**os.environ, "MANAGER_TOKEN": MANAGER},
        stdout=subprocess.PIPE,
        stderr=open("server.log", "a"),
    )
    assert server.stdout.readline(), "the server didn't start"
    return server


def call(token, method, path, body=None, status=200):
    if getattr(local, "connection", None) is None:
        local.connection = http.client.HTTPConnection("127.0.0.1", int(os.environ["PORT"]))
    headers = {"Authorization": f"Bearer {token}", "Content-Type": "application/json"}
    local.connection.request(method, path, body and json.dumps(body), headers)
    reply = local.connection.getresponse()
    text = reply.read()
    assert reply.status == status, (method, path, reply.status, text[:300])
    return json.loads(text)


def timed(label, action):
    local.connection = None  # The server closes one that has been idle.
    began = time.monotonic()
    result = action()
    print(f"{time.monotonic() - began:7.2f} s  {label}", flush=True)
    return result


def together(action, count):
    with ThreadPoolExecutor(8) as pool:
        return list(pool.map(action, range(count)))


def gate(number):
    return f"gate-{number}".ljust(64, "x")


def canal(minimum, stretch_count=STRETCHES, gate_count=GATES):
    """One long line of stretches, so that every gate is upstream of the last."""
    names = [f"stretch-{at}".ljust(64, "x") for at in range(stretch_count)]
    stretches = [
        {"name": name, "parent": names[at - 1] if at else None, "loss": 0.0001, "minimum_flow": minimum}
        for at, name in enumerate(names)
    ]
    gates = [
        {"name": gate(at), "stretch": names[at * stretch_count // gate_count], "draw": 10}
        for at in range(gate_count)
    ]
    return {"stretches": stretches, "gates": gates}


def add_farmer(number):
    added = call(MANAGER, "POST", "/people", {"name": f"farmer-{number}", "role": "farmer"}, 201)
    path = f"/seasons/dry/allotments/farmer-{number}/{gate(number)}"
    call(MANAGER, "PUT", path, {"minutes": 1_000_000 if number == 0 else 100_000})
    return added["token"]


def main():
    now = lambda: datetime.now(timezone.utc)
    season = {"from": (now() - timedelta(1)).isoformat(), "until": (now() + timedelta(400)).isoformat()}
    set_supply = lambda flow: call(MANAGER, "POST", "/supply", {**season, "flow": flow})

    def book(number, begins, minutes, status=201):
        body = {"gate": gate(number), "start": begins.isoformat(), "minutes": minutes}
        return call(farmers[number], "POST", "/turns", body, status)

    server = start()
    try:
        timed("the largest canal", lambda: call(MANAGER, "PUT", "/canal", canal(1)))
        call(MANAGER, "PUT", "/seasons/dry", season)
        set_supply(2000)
        farmers = timed(f"{GATES} farmers", lambda: together(add_farmer, GATES))

        # A turn of four hours starts every two minutes, so 120 gates are open at once.
        first = now() + timedelta(hours=1)
        book_nth = lambda n: book(2 + n % (GATES - 2), first + timedelta(minutes=2 * n), 240)
        turns = timed(f"{TURNS} bookings", lambda: together(book_nth, TURNS))
        week = timed("a booking of a week", lambda: book(0, first, 10_080))

        offer = {"season": "dry", "gate": gate(0), "minutes": 900_000}
        offer |= {"to_farmer": f"farmer-{GATES - 1}", "to_gate": gate(GATES - 1)}
        trade = timed("an offer from end to end", lambda: call(farmers[0], "POST", "/trades", offer, 201))
        assert trade["to_minutes"] == 900_000 * 9999**499 // 10000**499
        call(farmers[-1], "POST", f"/trades/{trade['id']}/accept")

        server.kill()
        server.wait()
        server = timed("a restart", start)
        assert call(MANAGER, "GET", f"/turns/{week['id']}") == week

        assert timed("a new canal", lambda: call(MANAGER, "PUT", "/canal", canal(2)))["gave_way"] == []
        report = timed("a report", lambda: call(MANAGER, "GET", "/seasons/dry/report?limit=500"))
        assert report["items"][0]["balance"] == 100_000 - 10_080
        timed("a search", lambda: call(MANAGER, "GET", "/seasons/dry/turns?farmer=nobody"))
        timed("the flows", lambda: call(MANAGER, "GET", "/flows"))
        timed("the season's dates", lambda: call(MANAGER, "PUT", "/seasons/dry", season))
        early = {"opened": (first - timedelta(hours=23)).isoformat(), "closed": now().isoformat()}
        timed("a record", lambda: call(MANAGER, "PUT", f"/turns/{week['id']}/record", early))

        # While 120 gates are open outside their turns, 120 others are due. About 761 L/s reaches
        # those, so the last 48 are short, until it turns out that the first 48 hadn't opened.
        due = now() + timedelta(seconds=5)
        waiting = timed("120 more bookings", lambda: together(lambda n: book(GATES - 1 - n, due, 30), 120))
        time.sleep(max((due - now()).total_seconds(), 0) + 1)

        def record(turn, opened, closed):
            times = {"opened": opened, "closed": closed}
            body = {name: (due + timedelta(milliseconds=ms)).isoformat() for name, ms in times.items()}
            return call(MANAGER, "PUT", f"/turns/{turn['id']}/record", body)

        overruns = timed("120 overruns", lambda: [record(turns[n], 0, 500 + n) for n in range(120)])
        assert len(overruns[-1]["shorted"]) == 48
        open_now = lambda turn: call(MANAGER, "POST", f"/turns/{turn['id']}/open", {"at": None})
        timed("48 late openings", lambda: [open_now(turn) for turn in waiting[:48]])
        assert all(call(MANAGER, "GET", f"/turns/{turn['id']}")["shorted"] == [] for turn in overruns)

        # The turns that have started stay, whether or not their openings are recorded.
        preview = lambda: call(MANAGER, "POST", "/supply/preview", {**season, "flow": 1000})
        foreseen = timed("a preview", preview)["gave_way"]
        halved = timed("half of the water", lambda: set_supply(1000))["gave_way"]
        dried = timed("no water", lambda: set_supply(0))
        assert halved == foreseen
        assert halved and len(halved) + len(dried["gave_way"]) == TURNS - len(overruns)
        assert sorted(dried["must_close"]) == sorted(turn["id"] for turn in waiting)
        assert book(1, first, 1, 409)["error"] == "below_minimum_flow"

        # At a handover, 600 gates are still open when their next turns begin.
        set_supply(20_000)
        late = together(lambda n: book(200 + n, first, 30), 600)
        kept_waiting = together(lambda n: book(200 + n, now() + timedelta(seconds=3), 30), 600)
        due = now() + timedelta(seconds=3)
        time.sleep(4)
        overruns = timed("600 overruns", lambda: [record(late[n], 0, 1 + n) for n in range(600)])
        shorted = [[flag["turn"] for flag in turn["shorted"]] for turn in overruns]
        assert shorted == [[turn["id"]] for turn in kept_waiting]

        take_back = lambda turn, status=200: call(MANAGER, "DELETE", f"/turns/{turn['id']}/record", None, status)
        assert timed("one of those taken back", lambda: take_back(late[-1])) == late[-1]
        assert call(MANAGER, "GET", f"/turns/{kept_waiting[-1]['id']}")["shorted_by"] == []

        # Each gate has two short turns a day, and the water lasts for all but the week's last minute.
        set_supply(2000)
        monday, count = first + timedelta(hours=2), 14 * GATES
        book_short = lambda n: book(2 + n % (GATES - 2), monday + timedelta(weeks=1) * n / count, 5)
        timed(f"{count} bookings in one week", lambda: together(book_short, count))
        last_minute = monday + timedelta(minutes=10_079)
        call(MANAGER, "POST", "/supply", {**season, "from": last_minute.isoformat(), "flow": 0})
        refused = timed("a refusal of that week", lambda: book(1, monday, 10_080, 409))
        assert datetime.fromisoformat(refused["at"].replace("Z", "+00:00")) == last_minute
        rest = timed("a booking of the rest of it", lambda: book(1, monday, 10_079))

        # A closing before its start frees all of that week, so taking it back checks all of it.
        record(rest, 0, 0)
        assert timed("that week's record taken back", lambda: take_back(rest)) == rest
        call(MANAGER, "POST", f"/turns/{rest['id']}/open", {"at": None})
        dry_from = last_minute - timedelta(minutes=1)
        call(MANAGER, "POST", "/supply", {**season, "from": dry_from.isoformat(), "flow": 0})
        refused = timed("a refusal to take one back", lambda: take_back(rest, 409))
        assert datetime.fromisoformat(refused["at"].replace("Z", "+00:00")) == dry_from

        server.terminate()
        assert server.wait(20) == 0
    finally:
        server.kill()


if __name__ == "__main__":
    main()
