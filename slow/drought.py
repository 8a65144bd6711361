#!/usr/bin/env python3
"""Lowers the supply of a branching canal whose turns were booked in any order, and replaces the
token of a farmer who has many open offers.

Run it in an empty folder, with the built server in PROGRAM and a free port in PORT. The number of
turns can be given as an argument.
"""
import os
import random
import sys
from datetime import datetime, timedelta, timezone

sys.dont_write_bytecode = True
sys.path.insert(0, os.path.join(os.path.dirname(os.path.abspath(__file__)), "..", "test"))
from largest import GATES, MANAGER, add_farmer, call, canal, gate, start, timed, together

TURNS = int(sys.argv[1]) if len(sys.argv) > 1 else 60_000
THIEFS_GATES, OFFERS = 20, 2000


def branching_canal():
    """After 50 stretches, it divides into ten branches."""
    network = canal(1)
    stretches = network["stretches"]
    for stretch in stretches[50::45]:
        stretch["parent"] = stretches[49]["name"]
    return network


def main():
    now = datetime.now(timezone.utc)
    season = {"from": (now - timedelta(1)).isoformat(), "until": (now + timedelta(2000)).isoformat()}
    set_supply = lambda flow: call(MANAGER, "POST", "/supply", {**season, "flow": flow})

    server = start()
    try:
        call(MANAGER, "PUT", "/canal", branching_canal())
        call(MANAGER, "PUT", "/seasons/dry", season)
        set_supply(20_000)
        farmers = together(add_farmer, GATES)

        # A turn of four hours starts every two minutes, so 120 gates are open at once.
        def book(slot, status=201):
            number = slot * 777 % GATES
            begins = now + timedelta(hours=2, minutes=2 * slot)
            body = {"gate": gate(number), "start": begins.isoformat(), "minutes": 240}
            return call(farmers[number], "POST", "/turns", body, status)

        slots = random.Random(1).sample(range(TURNS), TURNS)
        ids = timed(f"{TURNS} bookings", lambda: together(lambda n: book(slots[n])["id"], TURNS))
        slot_of = dict(zip(ids, slots))
        for flow in [1140, 600]:
            gave_way = timed(f"a supply of {flow}", lambda: set_supply(flow))["gave_way"]
            assert gave_way and timed("the same again", lambda: set_supply(flow))["gave_way"] == []

            # Nobody gave way for nothing.
            for lost in random.Random(2).sample(gave_way, 500):
                assert book(slot_of[lost], 409)["error"] == "below_minimum_flow"

        # The first 120 turns that are left open early, and there's no water for any of them.
        turns = call(MANAGER, "GET", "/seasons/dry/turns?limit=500")["items"]
        early = [turn["id"] for turn in turns if turn["status"] == "booked"][:120]
        for turn in early:
            call(MANAGER, "POST", f"/turns/{turn}/open", {"at": None})
        next_hour = {**season, "until": (datetime.now(timezone.utc) + timedelta(hours=1)).isoformat()}
        dried = timed("an hour with no water", lambda: call(MANAGER, "POST", "/supply", {**next_hour, "flow": 0}))
        assert dried["gave_way"] == [] and sorted(dried["must_close"]) == sorted(early)

        def offer(n):
            body = {"season": "dry", "gate": gate(n // OFFERS), "minutes": 100}
            body |= {"to_farmer": "farmer-1", "to_gate": gate(1)}
            return call(farmers[0], "POST", "/trades", body, 201)["id"]

        for number in range(THIEFS_GATES):
            call(MANAGER, "PUT", f"/seasons/dry/allotments/farmer-0/{gate(number)}", {"minutes": 100_000})
        offers = timed(f"{THIEFS_GATES * OFFERS} offers", lambda: together(offer, THIEFS_GATES * OFFERS))
        timed("a new token", lambda: call(MANAGER, "POST", "/people/farmer-0/token"))
        for trade in offers[::100]:
            assert call(farmers[1], "POST", f"/trades/{trade}/accept", status=409)["error"] == "not_offered"

        server.terminate()
        assert server.wait(20) == 0
    finally:
        server.kill()


if __name__ == "__main__":
    main()
