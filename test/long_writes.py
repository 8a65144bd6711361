#!/usr/bin/env python3
"""Has others write during a placing that takes about 20 s. A scene can't, as its work takes no time."""
import sys
import time
from concurrent.futures import ThreadPoolExecutor
from datetime import datetime, timedelta, timezone

sys.dont_write_bytecode = True
from largest import MANAGER, add_farmer, call, canal, gate, start, timed, together

ORDERS, BOOKINGS = 1000, 27_900
WEEK = timedelta(weeks=1)
MONDAY = datetime.now(timezone.utc).replace(second=0, microsecond=0) + timedelta(2)
SEASON = {"from": (MONDAY - WEEK).isoformat(), "until": (MONDAY + 3 * WEEK).isoformat()}
farmers = []


def book(number, begins, minutes):
    body = {"gate": gate(number), "start": begins.isoformat(), "minutes": minutes}
    return call(farmers[number], "POST", "/turns", body, 201)


def set_up():
    """200 of the gates have orders of a day waiting, in a week that the other 100 have booked."""
    network = canal(1, 50, 300)
    for stretch in network["stretches"]:
        stretch["loss"] = 0.001
    call(MANAGER, "PUT", "/canal", network)
    call(MANAGER, "PUT", "/seasons/dry", SEASON)
    farmers.extend(together(add_farmer, 300))

    def order(n):
        week = {"from": MONDAY.isoformat(), "until": (MONDAY + WEEK).isoformat()}
        body = {"gate": gate(n % 200), "minutes": 1440, "windows": [week]}
        return call(farmers[n % 200], "POST", "/orders", body, 201)

    together(order, ORDERS)
    call(MANAGER, "POST", "/supply", {**SEASON, "flow": 100_000})
    book_nth = lambda n: book(200 + n % 100, MONDAY + WEEK * n / BOOKINGS, 30)
    timed(f"{BOOKINGS} bookings", lambda: together(book_nth, BOOKINGS))


def instant(text):
    return datetime.fromisoformat(text.replace("Z", "+00:00"))


def now():
    return datetime.now(timezone.utc)


def move_gate(keeper, turn, step):
    """Sends an opening or a closing with no time, which has to be saved as when it was sent."""
    sent = now()
    reply = call(keeper, "POST", f"/turns/{turn['id']}/{step}", {"at": None})
    saved = instant(reply["opened" if step == "open" else "closed"])
    assert abs(saved - sent) < timedelta(seconds=1), f"it was sent at {sent}, and saved as {saved}"
    return reply


def add_keeper():
    return call(MANAGER, "POST", "/people", {"name": "kim", "role": "gatekeeper"}, 201)["token"]


def place():
    placed = timed("the placing", lambda: call(MANAGER, "POST", "/seasons/dry/orders/place", {"orders": None}))
    assert len(placed["placed"]) == ORDERS


def main():
    server = start()
    try:
        set_up()
        keeper = add_keeper()
        begins = now() + timedelta(seconds=1)
        first, second = book(0, begins, 1), book(0, begins + timedelta(minutes=1), 1)
        time.sleep(1)
        move_gate(keeper, first, "open")

        with ThreadPoolExecutor(8) as pool:
            placing = pool.submit(place)
            time.sleep(2)
            booking = pool.submit(book, 0, MONDAY + 2 * WEEK, 5)
            refused = pool.submit(call, farmers[1], "POST", "/supply", {**SEASON, "flow": 1}, 403)

            # The opening would be refused if it went ahead of the closing.
            closing = pool.submit(move_gate, keeper, first, "close")
            time.sleep(1)
            opening = pool.submit(move_gate, keeper, second, "open")
            for reply in [placing, booking, refused, closing, opening]:
                reply.result()

        server.terminate()
        assert server.wait(20) == 0
    finally:
        server.kill()


if __name__ == "__main__":
    main()
