#!/usr/bin/env python3
"""Has others write during a placing that takes about 20 s."""
import sys
import time
from concurrent.futures import ThreadPoolExecutor

sys.dont_write_bytecode = True
from support.district import add_keeper, book, farmers
from support.long_placing import MONDAY, SEASON, during_placing, move_gate, open_first_of_two, set_up_orders
from support.server import Server, call
from support.times import WEEK

with Server():
    set_up_orders()
    keeper = add_keeper()
    first, second = open_first_of_two(keeper)

    with during_placing(), ThreadPoolExecutor(4) as pool:
        booking = pool.submit(book, 0, MONDAY + 2 * WEEK, 5)
        refused = pool.submit(call, farmers[1], "POST", "/supply", {**SEASON, "flow": 1}, 403)

        # The opening would be refused if it went ahead of the closing.
        closing = pool.submit(move_gate, keeper, first, "close")
        time.sleep(1)
        opening = pool.submit(move_gate, keeper, second, "open")
        for reply in [booking, refused, closing, opening]:
            reply.result()
