#!/usr/bin/env python3
"""Holds keys in the built program, with a relay and 500 beds, for which a revision is slow."""
import fcntl, json, os, pty, select, struct, subprocess, termios, time

BEDS = 500


def write_greenhouse():
    """The dark hours and the prices move with the clock, so that it's as at noon, or easier."""
    late = time.gmtime().tm_hour - 12
    day_end = [f"{24 + late}:00-00:00"] if late < 0 else []
    beds = [
        {"name": f"B{i}", "target": 4 + i % 6, "daylight_percent": 70,
         "dark": [f"{(21 + i % 3 + late) % 24:02}:00-{(2 + i % 4 + late) % 24:02}:00", *day_end]}
        for i in range(BEDS)
    ]
    lamps = [
        {"name": f"L{i}", "watts": 300 + i * 37 % 700, "over": f"B{i}", "light": 200 + i % 100,
         "spill": {f"B{j}": 10 + j % 50 for j in (i - 10, i - 1, i + 1, i + 10) if 0 <= j < BEDS}}
        for i in range(BEDS)
    ]
    prices = [5 + (hour - late) % 24 * 7 % 20 for hour in range(24)]
    os.mkdir("house")
    open("house/sensor.log", "w").close()
    with open("house/greenhouse.json", "w") as file:
        json.dump({"name": "Large", "latitude": 64, "longitude": -21, "prices": prices,
                   "relay": True, "beds": beds, "lamps": lamps}, file)


def saved(name):
    with open(f"house/lamps/{name}") as file:
        return json.load(file)


class Panel:
    def __init__(self):
        self.terminal, theirs = pty.openpty()
        fcntl.ioctl(theirs, termios.TIOCSWINSZ, struct.pack("HHHH", 24, 80, 0, 0))
        self.child = subprocess.Popen([os.environ["PROGRAM"], "house"], stdin=theirs, stdout=theirs)
        self.output = b""

    def read_until(self, end):
        while (left := end - time.monotonic()) > 0:
            if select.select([self.terminal], [], [], left)[0]:
                self.output += os.read(self.terminal, 65536)

    def press(self, keys, expected, seconds=15):
        """A row of plain ASCII may be sent in pieces, so the text has to be from another row."""
        self.output, deadline = b"", time.monotonic() + seconds
        os.write(self.terminal, keys.encode())
        while expected.encode() not in self.output:
            assert time.monotonic() < deadline, f"{keys!r} didn't show {expected} in {seconds} s"
            self.read_until(time.monotonic() + 0.05)

    def hold(self, key, presses):
        """It repeats 200 times in 7 seconds."""
        start = time.monotonic()
        for count in range(1, presses + 1):
            os.write(self.terminal, key.encode())
            self.read_until(start + 0.035 * count)


write_greenhouse()
panel = Panel()
try:
    panel.press("", "q quit", 60)
    panel.hold("+", 200)
    panel.press("l", "o take out or put back")
    panel.press("l", "of 104.0")
    assert "L0" in saved("orders.json")["on_until"]

    # No other key may cost a revision for each press either.
    panel.hold("-", 101)
    panel.press("l", "o take out or put back")
    panel.hold("b", 100)
    panel.hold("o", 101)
    panel.press("l", "of 53.5")
    panel.press("q", "\x1b[?1049l")  # It gives the screen back.
    assert saved("service.json") == {"out_of_service": ["L0"]}
finally:
    panel.child.kill()
    panel.child.wait()
