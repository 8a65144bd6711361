#!/usr/bin/env python3
"""Closes a gate 3 s before its turn ends, during a placing that takes about 20 s.

The turns last a minute, and not an hour. Run it as drought.py says.
"""
import os
import sys
import time
from concurrent.futures import ThreadPoolExecutor
from datetime import timedelta

sys.dont_write_bytecode = True
sys.path.insert(0, os.path.join(os.path.dirname(os.path.abspath(__file__)), "..", "test"))
from largest import MANAGER, call, start
from long_writes import add_keeper, book, move_gate, now, place, set_up


def sleep_until(moment):
    time.sleep(max((moment - now()).total_seconds(), 0))


def main():
    server = start()
    try:
        set_up()
        keeper, begins = add_keeper(), now() + timedelta(seconds=1)
        handover = begins + timedelta(minutes=1)
        first, second = book(0, begins, 1), book(0, handover, 1)
        sleep_until(begins + timedelta(milliseconds=10))
        move_gate(keeper, first, "open")

        sleep_until(handover - timedelta(seconds=5))
        with ThreadPoolExecutor(1) as pool:
            placing = pool.submit(place)
            sleep_until(handover - timedelta(seconds=3))
            closed = move_gate(keeper, first, "close")
            assert now() > handover, "the placing was too quick to test anything"
            placing.result()

        assert closed["charged"] == 1 and closed["shorted"] == []
        assert call(MANAGER, "GET", f"/turns/{second['id']}")["shorted_by"] == []
        assert call(MANAGER, "GET", "/seasons/dry/report")["items"][0]["late_closings"] == 0

        server.terminate()
        assert server.wait(20) == 0
    finally:
        server.kill()


main()
