#!/usr/bin/env python3
"""Enters a drought among 300,000 turns, while farmers and a gatekeeper keep writing.

The number of turns can be given as an argument.
"""
import os
import random
import sys
import threading
import time
from concurrent.futures import ThreadPoolExecutor

sys.dont_write_bytecode = True
sys.path.insert(0, os.path.join(os.path.dirname(os.path.abspath(__file__)), "..", "test"))
from support.district import add_keeper, book, branching_canal, farmers, offer, order
from support.long_season import BEGAN, SEASON, book_in_any_order
from support.server import MANAGER, Server, call, timed
from support.times import DAY, HOUR, between

TURNS = int(sys.argv[1]) if len(sys.argv) > 1 else 300_000
WRITERS = 24


def keep_writing(number, keeper, done):
    """Sends writes of every kind, in any order. Each has to get its usual answer."""
    farmer, begins = farmers[number], BEGAN + (1900 + number) * DAY
    midnight = begins.replace(hour=0, minute=0, second=0, microsecond=0)
    cancel = lambda turn: call(farmer, "POST", f"/turns/{turn['id']}/cancel")
    writes = [
        lambda: cancel(book(number, begins, 5)),
        lambda: cancel(order(number, 5, [between(midnight, midnight + 12 * HOUR)])["turn"]),
        lambda: offer(number, number, 5, to=99),
        lambda: call(farmer, "POST", "/supply", {**SEASON, "flow": 1}, 403),
        lambda: call(keeper, "POST", "/turns/unknown/open", {}, 404),
        lambda: call(MANAGER, "POST", "/people", {"name": "kim", "role": "farmer"}, 409),
    ]
    rng = random.Random(number)
    while not done.wait(rng.random() / 5):
        rng.choice(writes)()


def enter_drought(booked):
    network = branching_canal()
    for entry in network["gates"][100:]:
        entry["draw"] = 175

    for method, path, body in [("PUT", "/canal", network), ("POST", "/supply", {**SEASON, "flow": 1140})]:
        time.sleep(1)
        preview = timed(f"{path}/preview", lambda: call(MANAGER, "POST", f"{path}/preview", body))
        real = timed(f"{method} {path}", lambda: call(MANAGER, method, path, body))
        assert booked & set(preview["gave_way"]) == booked & set(real["gave_way"]) != set()


with Server(), ThreadPoolExecutor(WRITERS) as pool:
    booked = set(book_in_any_order(TURNS))
    keeper, done = add_keeper(), threading.Event()
    writers = [pool.submit(keep_writing, number, keeper, done) for number in range(WRITERS)]
    try:
        enter_drought(booked)
    finally:
        done.set()
    for writer in writers:
        writer.result()
