#!/usr/bin/env python3
"""Runs the built program on 200 beds and a month of readings, one for each second."""
import os, time
from harness import Panel, write_large_greenhouse

write_large_greenhouse("house", [i % 12 for i in range(199)] + [400])

# The log runs on through tomorrow, in case midnight passes during the test.
seconds = [f"T{s // 3600:02}:{s // 60 % 60:02}:{s % 60:02}Z 123.4\n" for s in range(86400)]
with open("house/sensor.log", "w") as file:
    for days in range(-30, 2):
        date = time.strftime("%Y-%m-%d", time.gmtime(time.time() + days * 86400))
        file.write("".join(date + second for second in seconds))


def run(arguments, expected):
    """The program has 40 seconds in all to draw each text and then quit."""
    deadline = time.monotonic() + 40
    with Panel(*arguments, rows=40, columns=120) as panel:
        panel.wait_for_text(*expected, seconds=40)
        panel.type("q")
        assert panel.exit_code(seconds=deadline - time.monotonic()) == 0, panel.output[-500:]


run(["house"], ["Sensor 123 ", "will fall short: B199 by"])
assert os.listdir("house/lamps")
run(["house", "--demo", "2027-02-01"], ["will fall short: B199 by", "Sensor 0 "])
