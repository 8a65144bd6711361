"""A season of several years on the largest branching canal, whose turns are booked in any order."""
import random

from .district import MAX_GATES, book, branching_canal, set_supply, set_up
from .server import timed, together
from .times import DAY, HOUR, MINUTE, between, now

BEGAN = now()
SEASON = between(BEGAN - DAY, BEGAN + 2000 * DAY)


def book_slot(slot, status=201):
    """A turn of four hours starts every two minutes, so 120 gates are open at once."""
    return book(slot * 777 % MAX_GATES, BEGAN + 2 * HOUR + 2 * slot * MINUTE, 240, status)


def book_in_any_order(count):
    """Sets up the district, books this many turns, and returns each one's slot by its id."""
    set_up(branching_canal(), SEASON)
    set_supply(SEASON, 20_000)
    slots = random.Random(1).sample(range(count), count)
    ids = timed(f"{count} bookings", lambda: together(lambda n: book_slot(slots[n])["id"], count))
    return dict(zip(ids, slots))
