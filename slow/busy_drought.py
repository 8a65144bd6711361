#!/usr/bin/env python3
"""Enters a drought among 300,000 turns, while farmers and a gatekeeper keep writing.

Run it as drought.py says. The number of turns can be given as an argument.
"""
import os
import random
import sys
import threading
import time
from concurrent.futures import ThreadPoolExecutor
from datetime import datetime, timedelta, timezone

sys.dont_write_bytecode = True
sys.path.insert(0, os.path.join(os.path.dirname(os.path.abspath(__file__)), "..", "test"))
from drought import branching_canal
from largest import GATES, MANAGER, add_farmer, call, gate, start, timed, together

TURNS = int(sys.argv[1]) if len(sys.argv) > 1 else 300_000
WRITERS = 24
NOW = datetime.now(timezone.utc)
SEASON = {"from": (NOW - timedelta(1)).isoformat(), "until": (NOW + timedelta(2000)).isoformat()}
farmers = []


def book(number, begins, minutes):
    body = {"gate": gate(number), "start": begins.isoformat(), "minutes": minutes}
    return call(farmers[number], "POST", "/turns", body, 201)["id"]


def keep_writing(number, keeper, done):
    """Sends writes of every kind, in any order. Each has to get its usual answer."""
    farmer, soon = farmers[number], NOW + timedelta(days=1900 + number)
    window = {"from": soon.date().isoformat() + "T00:00:00Z", "until": soon.date().isoformat() + "T12:00:00Z"}
    order = {"gate": gate(number), "minutes": 5, "windows": [window]}
    offer = {"season": "dry", "gate": gate(number), "minutes": 5, "to_farmer": "farmer-99", "to_gate": gate(99)}
    cancel = lambda turn: call(farmer, "POST", f"/turns/{turn}/cancel")
    writes = [
        lambda: cancel(book(number, soon, 5)),
        lambda: cancel(call(farmer, "POST", "/orders", order, 201)["turn"]["id"]),
        lambda: call(farmer, "POST", "/trades", offer, 201),
        lambda: call(farmer, "POST", "/supply", {**SEASON, "flow": 1}, 403),
        lambda: call(keeper, "POST", "/turns/unknown/open", {"at": None}, 404),
        lambda: call(MANAGER, "POST", "/people", {"name": "kim", "role": "farmer"}, 409),
    ]
    rng = random.Random(number)
    while not done.wait(rng.random() / 5):
        rng.choice(writes)()


def main():
    server = start()
    try:
        network = branching_canal()
        call(MANAGER, "PUT", "/canal", network)
        call(MANAGER, "PUT", "/seasons/dry", SEASON)
        call(MANAGER, "POST", "/supply", {**SEASON, "flow": 20_000})
        farmers.extend(together(add_farmer, GATES))
        keeper = call(MANAGER, "POST", "/people", {"name": "kim", "role": "gatekeeper"}, 201)["token"]

        slots = random.Random(1).sample(range(TURNS), TURNS)
        book_nth = lambda n: book(slots[n] * 777 % GATES, NOW + timedelta(hours=2, minutes=2 * slots[n]), 240)
        booked = set(timed(f"{TURNS} bookings", lambda: together(book_nth, TURNS)))

        for entry in network["gates"][100:]:
            entry["draw"] = 175
        changes = [("PUT", "/canal", network), ("POST", "/supply", {**SEASON, "flow": 1140})]

        done = threading.Event()
        with ThreadPoolExecutor(WRITERS) as pool:
            writers = [pool.submit(keep_writing, number, keeper, done) for number in range(WRITERS)]
            try:
                for method, path, body in changes:
                    time.sleep(1)
                    preview = timed(f"{path}/preview", lambda: call(MANAGER, "POST", f"{path}/preview", body))
                    real = timed(f"{method} {path}", lambda: call(MANAGER, method, path, body))
                    assert booked & set(preview["gave_way"]) == booked & set(real["gave_way"]) != set()
            finally:
                done.set()
            for writer in writers:
                writer.result()

        server.terminate()
        assert server.wait(20) == 0
    finally:
        server.kill()


main()
