#!/usr/bin/env python3
"""Holds keys in the built program, with a relay and 500 beds, for which a revision is slow."""
import json, time
from harness import Panel, write_large_greenhouse


def saved(name):
    with open(f"house/lamps/{name}") as file:
        return json.load(file)


def press(panel, keys, expected):
    panel.output = b""
    panel.type(keys)
    panel.wait_for_text(expected, seconds=15)


def hold(panel, key, presses):
    """It repeats 200 times in 7 seconds."""
    start = time.monotonic()
    for count in range(1, presses + 1):
        panel.type(key)
        panel.read_for(start + 0.035 * count - time.monotonic())


# The dark hours and the prices move with the clock, so that it's as at noon, or easier.
late = time.gmtime().tm_hour - 12
write_large_greenhouse("house", [4 + i % 6 for i in range(500)], relay=True, hours_late=late,
                       more_dark=[f"{24 + late}:00-00:00"] if late < 0 else [])
open("house/sensor.log", "w").close()

with Panel("house") as panel:
    panel.wait_for_text("q quit", seconds=60)
    hold(panel, "+", 200)
    press(panel, "l", "o take out or put back")
    press(panel, "l", "of 104.0")
    assert "L0" in saved("orders.json")["on_until"]

    # No other key may cost a revision for each press either.
    hold(panel, "-", 101)
    press(panel, "l", "o take out or put back")
    hold(panel, "b", 100)
    hold(panel, "o", 101)
    press(panel, "l", "of 53.5")
    press(panel, "q", "\x1b[?1049l")  # It gives the screen back.
    assert saved("service.json") == {"out_of_service": ["L0"]}
