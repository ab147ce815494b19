#!/usr/bin/env python3
"""Runs the built program with a relay and 200 lamps, for real locks, signals and terminals."""
import datetime, fcntl, json, os, pty, select, signal, struct, subprocess, termios, time

# No bed has dark hours or can reach its target, so every lamp is on at any time of day.
NAMES = [f"L{i}" for i in range(200)]
os.mkdir("shed")
with open("shed/greenhouse.json", "w") as file:
    json.dump({
        "name": "Shed", "latitude": 64, "longitude": -21, "prices": [10] * 24, "relay": True,
        "beds": [{"name": name, "target": 400, "daylight_percent": 0, "dark": []} for name in NAMES],
        "lamps": [{"name": name, "watts": 500, "over": name, "light": 100} for name in NAMES],
    }, file)


def ordered():
    """The lamps that are named. This fails on half a file, or an order that runs too far ahead."""
    if not os.path.exists("shed/lamps/orders.json"):
        return None
    with open("shed/lamps/orders.json") as file:
        on_until = json.load(file)["on_until"]
    for stamp in on_until.values():
        until = datetime.datetime.strptime(stamp, "%Y-%m-%dT%H:%M:00%z").timestamp()
        assert until <= time.time() + 120, stamp
    return list(on_until)


class Panel:
    def __enter__(self):
        self.terminal, theirs = pty.openpty()
        fcntl.ioctl(theirs, termios.TIOCSWINSZ, struct.pack("HHHH", 24, 80, 0, 0))
        self.child = subprocess.Popen([os.environ["PROGRAM"], "shed"], stdin=theirs, stdout=theirs,
                                      stderr=subprocess.PIPE)
        os.close(theirs)
        return self

    def __exit__(self, *_):
        self.child.kill()
        self.child.wait()

    def wait_until(self, is_done):
        deadline = time.monotonic() + 30
        while not is_done():
            assert time.monotonic() < deadline, f"it gave up with the orders at {ordered()}"
            if select.select([self.terminal], [], [], 0.02)[0]:
                try:
                    os.read(self.terminal, 65536)
                except OSError:  # The program has ended.
                    time.sleep(0.02)

    def exit_code(self):
        self.wait_until(lambda: self.child.poll() is not None)
        return self.child.returncode


with Panel() as first:
    first.wait_until(lambda: ordered() == NAMES)
    with Panel() as second:
        assert second.exit_code() == 1 and b"another panel" in second.child.stderr.read()
    os.write(first.terminal, b"lo")
    first.wait_until(lambda: ordered() == NAMES[1:])

# The first was killed.
assert ordered() == NAMES[1:]
os.remove("shed/lamps/orders.json")

for how in ["q", "signal", "closed terminal"]:
    with Panel() as panel:
        panel.wait_until(lambda: ordered() == NAMES[1:])
        if how == "q":
            os.write(panel.terminal, b"q")
            assert panel.exit_code() == 0
        elif how == "signal":
            panel.child.terminate()
            assert panel.exit_code() == -signal.SIGTERM
        else:
            os.close(panel.terminal)
            panel.child.wait(30)
        assert ordered() == [], how
