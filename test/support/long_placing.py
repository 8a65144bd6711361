"""A placing that takes about 20 s, for others to write during. A scene can't have one, as its work takes no time."""
import time
from concurrent.futures import ThreadPoolExecutor
from contextlib import contextmanager

from .district import book, canal, order, place, set_supply, set_up
from .server import call, timed, together
from .times import DAY, MINUTE, SECOND, WEEK, between, instant, now, sleep_until, this_minute

ORDERS, BOOKINGS = 1000, 27_900
MONDAY = this_minute() + 2 * DAY
SEASON = between(MONDAY - WEEK, MONDAY + 3 * WEEK)


def set_up_orders():
    """200 of the gates have orders of a day waiting, in a week that the other 100 have booked."""
    network = canal(1, 50, 300)
    for stretch in network["stretches"]:
        stretch["loss"] = 0.001
    set_up(network, SEASON)

    together(lambda n: order(n % 200, 1440, [between(MONDAY, MONDAY + WEEK)]), ORDERS)
    set_supply(SEASON, 100_000)
    book_nth = lambda n: book(200 + n % 100, MONDAY + WEEK * n / BOOKINGS, 30)
    timed(f"{BOOKINGS} bookings", lambda: together(book_nth, BOOKINGS))


@contextmanager
def during_placing():
    """The block begins 2 s into the placing, which has to place every order."""
    with ThreadPoolExecutor(1) as pool:
        placing = pool.submit(timed, "the placing", place)
        time.sleep(2)
        yield
        assert len(placing.result()["placed"]) == ORDERS


def move_gate(keeper, turn, step):
    """Sends an opening or a closing with no time, which has to be saved as when it was sent."""
    sent = now()
    reply = call(keeper, "POST", f"/turns/{turn['id']}/{step}", {})
    saved = instant(reply["opened" if step == "open" else "closed"])
    assert abs(saved - sent) < SECOND, f"it was sent at {sent}, and saved as {saved}"
    return reply


def open_first_of_two(keeper):
    """Books two turns of a minute at one gate, one after the other, and opens the first as it starts."""
    begins = now() + SECOND
    first, second = book(0, begins, 1), book(0, begins + MINUTE, 1)
    sleep_until(begins + SECOND / 100)
    move_gate(keeper, first, "open")
    return first, second
