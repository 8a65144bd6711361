#!/usr/bin/env python3
"""Runs the built server on the largest canal, with a busy season.

The season is booked once, and each scene gets its own copy of the data, so none depends on another.
The number of turns can be given as an argument.
"""
import shutil
import sys

sys.dont_write_bytecode = True
from support.district import MAX_GATES, book, canal, farmers, offer, open_now, record, set_supply, set_up, show
from support.server import MANAGER, Server, call, timed, together
from support.times import DAY, HOUR, MINUTE, SECOND, between, now, sleep_until

TURNS = int(sys.argv[1]) if len(sys.argv) > 1 else 6000
SEASON = between(now() - DAY, now() + 400 * DAY)
FIRST = now() + HOUR
MILLISECOND = SECOND / 1000


def book_season():
    """A turn of four hours starts every two minutes, so 120 gates are open at once."""
    timed("the largest canal and its farmers", lambda: set_up(canal(1), SEASON))
    set_supply(SEASON, 2000)
    book_nth = lambda n: book(2 + n % (MAX_GATES - 2), FIRST + 2 * n * MINUTE, 240)
    return timed(f"{TURNS} bookings", lambda: together(book_nth, TURNS))


def start_last_gates():
    """Books turns at the last 120 gates, and waits until they've run for a second."""
    due = now() + 5 * SECOND
    started = timed("120 more bookings", lambda: together(lambda n: book(MAX_GATES - 1 - n, due, 30), 120))
    sleep_until(due + SECOND)
    return started, due


def largest_requests_and_a_crash(server, _turns):
    week = timed("a booking of a week", lambda: book(0, FIRST, 10_080))
    trade = timed("an offer from end to end", lambda: offer(0, 0, 900_000, to=MAX_GATES - 1))
    assert trade["to_minutes"] == 900_000 * 9999**499 // 10000**499
    call(farmers[-1], "POST", f"/trades/{trade['id']}/accept")

    server.kill()
    timed("a restart", server.start)
    assert show(week) == week

    assert timed("a new canal", lambda: call(MANAGER, "PUT", "/canal", canal(2)))["gave_way"] == []
    report = timed("a report", lambda: call(MANAGER, "GET", "/seasons/dry/report?limit=500"))
    assert report["items"][0]["balance"] == 100_000 - 10_080
    timed("a search", lambda: call(MANAGER, "GET", "/seasons/dry/turns?farmer=nobody"))
    timed("the flows", lambda: call(MANAGER, "GET", "/flows"))
    timed("the season's dates", lambda: call(MANAGER, "PUT", "/seasons/dry", SEASON))
    timed("a record", lambda: record(week, FIRST - 23 * HOUR, now()))


def overruns(_server, turns):
    """While 120 gates are open outside their turns, 120 others are due. About 761 L/s reaches
    those, so the last 48 are short, until it turns out that the first 48 hadn't opened."""
    started, due = start_last_gates()
    overrun = lambda n: record(turns[n], due, due + (500 + n) * MILLISECOND)
    causes = timed("120 overruns", lambda: [overrun(n) for n in range(120)])
    assert len(causes[-1]["shorted"]) == 48
    timed("48 late openings", lambda: [open_now(turn) for turn in started[:48]])
    assert all(show(turn)["shorted"] == [] for turn in causes)


def drought(_server, turns):
    """The turns that have started stay, whether or not their openings are recorded. So do those
    that have closed."""
    started, due = start_last_gates()
    for turn in started[:48]:
        open_now(turn)
    closed = [record(turn, due, due) for turn in turns[:120]]

    preview = lambda: call(MANAGER, "POST", "/supply/preview", {**SEASON, "flow": 1000})
    foreseen = timed("a preview", preview)["gave_way"]
    halved = timed("half of the water", lambda: set_supply(SEASON, 1000))["gave_way"]
    dried = timed("no water", lambda: set_supply(SEASON, 0))
    assert halved == foreseen
    assert halved and len(halved) + len(dried["gave_way"]) == TURNS - len(closed)
    assert sorted(dried["must_close"]) == sorted(turn["id"] for turn in started)
    assert book(1, FIRST, 1, 409)["error"] == "below_minimum_flow"


with Server("season"):
    turns = book_season()

for scene in [largest_requests_and_a_crash, overruns, drought]:
    with Server(shutil.copytree("season", scene.__name__)) as server:
        scene(server, turns)
