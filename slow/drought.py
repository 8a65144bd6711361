#!/usr/bin/env python3
"""Lowers the supply of a branching canal whose turns were booked in any order, and replaces the
token of a farmer who has many open offers.

The number of turns can be given as an argument.
"""
import os
import random
import sys

sys.dont_write_bytecode = True
sys.path.insert(0, os.path.join(os.path.dirname(os.path.abspath(__file__)), "..", "test"))
from support.district import allot, farmers, offer, open_now, set_supply
from support.long_season import SEASON, book_in_any_order, book_slot
from support.server import MANAGER, Server, call, timed, together
from support.times import HOUR, now

TURNS = int(sys.argv[1]) if len(sys.argv) > 1 else 60_000
THIEFS_GATES, OFFERS = 20, 2000


def lower_supply(slot_of):
    for flow in [1140, 600]:
        gave_way = timed(f"a supply of {flow}", lambda: set_supply(SEASON, flow))["gave_way"]
        assert gave_way and timed("the same again", lambda: set_supply(SEASON, flow))["gave_way"] == []

        # Nobody gave way for nothing.
        for lost in random.Random(2).sample(gave_way, 500):
            assert book_slot(slot_of[lost], 409)["error"] == "below_minimum_flow"


def early_openings():
    """The first 120 turns that are left open early, and there's no water for any of them."""
    turns = call(MANAGER, "GET", "/seasons/dry/turns?limit=500")["items"]
    early = [turn for turn in turns if turn["status"] == "booked"][:120]
    for turn in early:
        open_now(turn)
    next_hour = {**SEASON, "until": (now() + HOUR).isoformat()}
    dried = timed("an hour with no water", lambda: set_supply(next_hour, 0))
    assert dried["gave_way"] == [] and sorted(dried["must_close"]) == sorted(turn["id"] for turn in early)


def stolen_token():
    for gate_number in range(THIEFS_GATES):
        allot(0, gate_number, 100_000)
    count, offer_nth = THIEFS_GATES * OFFERS, lambda n: offer(0, n // OFFERS, 100, to=1)["id"]
    offers = timed(f"{count} offers", lambda: together(offer_nth, count))
    timed("a new token", lambda: call(MANAGER, "POST", "/people/farmer-0/token"))
    for trade in offers[::100]:
        assert call(farmers[1], "POST", f"/trades/{trade}/accept", status=409)["error"] == "not_offered"


with Server():
    lower_supply(book_in_any_order(TURNS))
    early_openings()
    stolen_token()
