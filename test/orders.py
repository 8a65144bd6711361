#!/usr/bin/env python3
"""Places many orders at once, in an empty week and in a crowded one, and tries an allotment's limits.

The numbers of orders, stretches, gates and turns in the crowded week can be given as arguments.
"""
import sys
from collections import Counter

sys.dont_write_bytecode = True
from support.district import allot, book, canal, order, place, set_supply, set_up
from support.server import MANAGER, Server, call, timed, together
from support.times import DAY, HOUR, MINUTE, WEEK, between, instant, this_minute

ORDERS, STRETCHES, GATES, CROWD = map(int, sys.argv[1:] or [1000, 50, 300, 10_000])
TOMORROW = this_minute() + DAY


def turns_of(ids):
    return together(lambda n: call(MANAGER, "GET", f"/orders/{ids[n]}")["turn"], len(ids))


def starts_of(ids):
    return [instant(turn["start"]) for turn in turns_of(ids)]


def empty_week(monday):
    """There's water for eight gates at once, so the last orders have to look far ahead."""
    half_days = [between(monday + WEEK * n / 14, monday + WEEK * (n + 1) / 14) for n in range(14)]
    make = lambda n: order(n % GATES, 60, half_days)["id"]
    ids = sorted(timed(f"{ORDERS} orders with no supply", lambda: together(make, ORDERS)))
    assert timed("placing them with no supply", place) == {"placed": [], "waiting": ids}

    set_supply(between(monday, monday + WEEK), 89)
    placed = ids[: 8 * 168]
    expected = {"placed": placed, "waiting": ids[len(placed) :]}
    assert timed("placing them in an empty week", place) == expected
    starts = starts_of(placed)
    assert max(Counter(starts).values()) == 8
    assert max(starts) <= monday + len(placed) // 8 * HOUR

    assert len(set_supply(between(monday, monday + WEEK), 0)["gave_way"]) == len(placed)
    set_supply(between(monday, monday + WEEK), 89)
    assert timed("giving them their starts back", place) == expected
    assert starts_of(placed) == starts


def crowded_week(monday):
    """Half of the gates have turns of a minute, at odd times. The other half have the orders."""
    week, half = [between(monday, monday + WEEK)], GATES // 2
    make = lambda n, minutes: order(half + n % half, minutes, week)["id"]
    short = sorted(together(lambda n: make(n, 2 + n % 60), ORDERS))
    long = sorted(together(lambda n: make(n, 10_080 // (ORDERS // half + 1)), ORDERS))

    # At first there's only enough water for the crowd.
    needed = 10 * (CROWD // 10_080 + 1) + 9
    set_supply(between(monday, monday + WEEK + MINUTE), needed)
    book_nth = lambda n: book(n % half, monday + WEEK * n / CROWD, 1)
    timed(f"{CROWD} bookings in one week", lambda: together(book_nth, CROWD))
    assert timed("an order that doesn't fit there", lambda: order(0, 30, week))["status"] == "waiting"
    assert timed("placing orders that don't fit there", lambda: place(short))["waiting"] == short

    set_supply(between(monday, monday + WEEK + MINUTE), needed + 10 * (ORDERS // 250 + 1))
    assert timed("placing them with a little water", lambda: place(short))["placed"] == short
    for turn in turns_of(short):
        call(MANAGER, "POST", f"/turns/{turn['id']}/cancel")

    set_supply(between(monday, monday + WEEK + MINUTE), 100_000)
    assert timed("placing orders that fill that week", lambda: place(long))["placed"] == long


def limits(monday):
    """One allotment runs out of orders, and another out of turns."""
    week = [between(monday, monday + WEEK)]
    set_supply(between(monday, monday + WEEK), 100)
    for number in [0, 1]:
        allot(number, number, 3000, "wet")

    make = lambda n: order(0, 1, [between(monday + n // 100 * 100 * MINUTE, monday + WEEK)])
    made = timed("an allotment's 2,000 orders", lambda: together(make, 2000))
    assert len({each["turn"]["start"] for each in made}) == 2000
    assert order(0, 1, week, 409)["error"] == "too_many_orders"

    together(lambda n: book(1, monday + n * MINUTE, 1), 1999)
    last, extra = order(1, 1, week), order(1, 1, week)
    assert (last["status"], extra["status"]) == ("placed", "waiting")
    assert place(season="wet") == {"placed": [], "waiting": [extra["id"]]}


with Server():
    set_up(canal(1, STRETCHES, GATES), between(TOMORROW, TOMORROW + 4 * WEEK))
    call(MANAGER, "PUT", "/seasons/wet", between(TOMORROW + 4 * WEEK, TOMORROW + 8 * WEEK))
    empty_week(TOMORROW)
    crowded_week(TOMORROW + 2 * WEEK)
    limits(TOMORROW + 4 * WEEK)
    timed("a list", lambda: call(MANAGER, "GET", "/seasons/dry/orders?status=expired"))
    timed("a report", lambda: call(MANAGER, "GET", "/seasons/dry/report?limit=500"))
