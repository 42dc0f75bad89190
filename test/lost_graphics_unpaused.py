#!/usr/bin/env python3
"""The other screens for lost_graphics.py, which would take over a minute with them."""
from driven_tab import play
from lost_graphics import WITH_GPU, begin_meal, expect_to_come_back


def check(tab, address):
    tab.visit(address)
    expect_to_come_back(tab, "on the welcome card")
    begin_meal(tab, address)
    expect_to_come_back(tab, "in play")


play(check, flags=WITH_GPU)
