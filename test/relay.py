#!/usr/bin/env python3
"""Runs the built program with a relay and 200 lamps, for real locks, signals and terminals."""
import datetime, json, os, signal, time
from harness import Panel, write_greenhouse

# No bed has dark hours or can reach its target, so every lamp is on at any time of day.
NAMES = [f"L{i}" for i in range(200)]
write_greenhouse(
    "shed",
    beds=[{"name": name, "target": 400, "daylight_percent": 0, "dark": []} for name in NAMES],
    lamps=[{"name": name, "watts": 500, "over": name, "light": 100} for name in NAMES],
    prices=[10] * 24,
    relay=True,
)


def ordered():
    """The lamps that are named. This fails on half a file, or an order that runs too far ahead."""
    if not os.path.exists("shed/lamps/orders.json"):
        return None
    with open("shed/lamps/orders.json") as file:
        on_until = json.load(file)["on_until"]
    for stamp in on_until.values():
        until = datetime.datetime.strptime(stamp, "%Y-%m-%dT%H:%M:00%z").timestamp()
        assert until <= time.time() + 120, stamp
    return list(on_until)


def wait_for_orders(panel, names):
    panel.wait_until(lambda: ordered() == names, f"orders for just {len(names)} lamps")


with Panel("shed") as first:
    wait_for_orders(first, NAMES)
    with Panel("shed") as second:
        assert second.exit_code() == 1 and b"another panel" in second.child.stderr.read()
    first.type("lo")
    wait_for_orders(first, NAMES[1:])

# The first was killed.
assert ordered() == NAMES[1:]
os.remove("shed/lamps/orders.json")

for how in ["q", "signal", "closed terminal"]:
    with Panel("shed") as panel:
        wait_for_orders(panel, NAMES[1:])
        if how == "q":
            panel.type("q")
            assert panel.exit_code() == 0
        elif how == "signal":
            panel.child.terminate()
            assert panel.exit_code() == -signal.SIGTERM
        else:
            os.close(panel.terminal)
            panel.child.wait(30)
        assert ordered() == [], how
