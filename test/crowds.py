#!/usr/bin/env python3
"""Books, records and takes records back on the largest canal, at a crowded handover and in a crowded
week. Each scene has a new server."""
import sys

sys.dont_write_bytecode = True
from support.district import MAX_GATES, book, canal, open_now, record, set_supply, set_up, show, take_back
from support.server import Server, timed, together
from support.times import DAY, HOUR, MINUTE, SECOND, WEEK, between, instant, now, sleep_until

SEASON = between(now() - DAY, now() + 400 * DAY)


def handover():
    """600 gates are still open when their next turns begin."""
    set_supply(SEASON, 20_000)
    later = now() + HOUR
    late = together(lambda n: book(200 + n, later, 30), 600)
    kept_waiting = together(lambda n: book(200 + n, now() + 3 * SECOND, 30), 600)
    due = now() + 3 * SECOND
    sleep_until(due + SECOND)

    overrun = lambda n: record(late[n], due, due + (1 + n) * SECOND / 1000)
    causes = timed("600 overruns", lambda: [overrun(n) for n in range(600)])
    shorted = [[flag["turn"] for flag in turn["shorted"]] for turn in causes]
    assert shorted == [[turn["id"]] for turn in kept_waiting]

    assert timed("one of those taken back", lambda: take_back(late[-1])) == late[-1]
    assert show(kept_waiting[-1])["shorted_by"] == []


def crowded_week():
    """Each gate has two short turns a day, and the water lasts for all but the week's last minute."""
    set_supply(SEASON, 2000)
    monday, count = now() + 3 * HOUR, 14 * MAX_GATES
    book_short = lambda n: book(2 + n % (MAX_GATES - 2), monday + WEEK * n / count, 5)
    timed(f"{count} bookings in one week", lambda: together(book_short, count))
    last_minute = monday + WEEK - MINUTE
    set_supply({**SEASON, "from": last_minute.isoformat()}, 0)
    refused = timed("a refusal of that week", lambda: book(1, monday, 10_080, 409))
    assert instant(refused["at"]) == last_minute
    rest = timed("a booking of the rest of it", lambda: book(1, monday, 10_079))

    # A closing before its start frees all of that week, so taking it back checks all of it.
    earlier = now() - SECOND
    record(rest, earlier, earlier)
    assert timed("that week's record taken back", lambda: take_back(rest)) == rest
    open_now(rest)
    dry_from = last_minute - MINUTE
    set_supply({**SEASON, "from": dry_from.isoformat()}, 0)
    refused = timed("a refusal to take one back", lambda: take_back(rest, 409))
    assert instant(refused["at"]) == dry_from


for scene in [handover, crowded_week]:
    with Server(scene.__name__):
        set_up(canal(2), SEASON)
        scene()
