#!/usr/bin/env python3
"""Closes a gate 3 s before its turn ends, during a long placing. Waiting for that end makes it slow."""
import os
import sys

sys.dont_write_bytecode = True
sys.path.insert(0, os.path.join(os.path.dirname(os.path.abspath(__file__)), "..", "test"))
from support.district import add_keeper, show
from support.long_placing import during_placing, move_gate, open_first_of_two, set_up_orders
from support.server import MANAGER, Server, call
from support.times import SECOND, instant, now, sleep_until

with Server():
    set_up_orders()
    keeper = add_keeper()
    first, second = open_first_of_two(keeper)
    handover = instant(first["end"])

    sleep_until(handover - 5 * SECOND)
    with during_placing():
        closed = move_gate(keeper, first, "close")
        assert now() > handover, "the placing was too quick to test anything"

    assert closed["charged"] == 1 and closed["shorted"] == []
    assert show(second)["shorted_by"] == []
    assert call(MANAGER, "GET", "/seasons/dry/report")["items"][0]["late_closings"] == 0
