#!/usr/bin/env python3
"""Has others write during a placing that takes about 20 s. A scene can't, as its work takes no time."""
import sys
import time
from concurrent.futures import ThreadPoolExecutor
from datetime import datetime, timedelta, timezone

sys.dont_write_bytecode = True
from largest import MANAGER, add_farmer, call, canal, gate, start, timed, together

ORDERS, BOOKINGS = 1000, 27_900
WEEK = timedelta(weeks=1)
MONDAY = datetime.now(timezone.utc).replace(second=0, microsecond=0) + timedelta(2)
SEASON = {"from": (MONDAY - WEEK).isoformat(), "until": (MONDAY + 3 * WEEK).isoformat()}
farmers = []


def book(number, begins, minutes):
    body = {"gate": gate(number), "start": begins.isoformat(), "minutes": minutes}
    return call(farmers[number], "POST", "/turns", body, 201)


def set_up():
    """200 of the gates have orders of a day waiting, in a week that the other 100 have booked."""
    network = canal(1, 50, 300)
    for stretch in network["stretches"]:
        stretch["loss"] = 0.001
    call(MANAGER, "PUT", "/canal", network)
    call(MANAGER, "PUT", "/seasons/dry", SEASON)
    farmers.extend(together(add_farmer, 300))

    def order(n):
        week = {"from": MONDAY.isoformat(), "until": (MONDAY + WEEK).isoformat()}
        body = {"gate": gate(n % 200), "minutes": 1440, "windows": [week]}
        return call(farmers[n % 200], "POST", "/orders", body, 201)

    together(order, ORDERS)
    call(MANAGER, "POST", "/supply", {**SEASON, "flow": 100_000})
    book_nth = lambda n: book(200 + n % 100, MONDAY + WEEK * n / BOOKINGS, 30)
    timed(f"{BOOKINGS} bookings", lambda: together(book_nth, BOOKINGS))


def place():
    placed = timed("the placing", lambda: call(MANAGER, "POST", "/seasons/dry/orders/place", {"orders": None}))
    assert len(placed["placed"]) == ORDERS


def main():
    server = start()
    try:
        set_up()
        with ThreadPoolExecutor(8) as pool:
            placing = pool.submit(place)
            time.sleep(2)
            booking = pool.submit(book, 0, MONDAY + 2 * WEEK, 5)
            refused = pool.submit(call, farmers[1], "POST", "/supply", {**SEASON, "flow": 1}, 403)
            for reply in [placing, booking, refused]:
                reply.result()

        server.terminate()
        assert server.wait(20) == 0
    finally:
        server.kill()


if __name__ == "__main__":
    main()
