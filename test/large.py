#!/usr/bin/env python3
"""Runs the built program on 200 beds and a month of readings, one for each second."""
import fcntl, json, os, pty, select, struct, subprocess, termios, time

BEDS = 200
beds = [
    {"name": f"B{i}", "target": 400 if i == BEDS - 1 else i % 12, "daylight_percent": 70,
     "dark": [f"{21 + i % 3}:00-0{2 + i % 4}:00"]}
    for i in range(BEDS)
]
lamps = [
    {"name": f"L{i}", "watts": 300 + i * 37 % 700, "over": f"B{i}", "light": 200 + i % 100,
     "spill": {f"B{j}": 10 + j % 50 for j in (i - 10, i - 1, i + 1, i + 10) if 0 <= j < BEDS}}
    for i in range(BEDS)
]
prices = [5 + hour * 7 % 20 for hour in range(24)]

os.mkdir("house")
with open("house/greenhouse.json", "w") as file:
    json.dump({"name": "Large", "latitude": 64, "longitude": -21, "prices": prices,
               "beds": beds, "lamps": lamps}, file)

# The log runs on through tomorrow, in case midnight passes during the test.
seconds = [f"T{s // 3600:02}:{s // 60 % 60:02}:{s % 60:02}Z 123.4\n" for s in range(86400)]
with open("house/sensor.log", "w") as file:
    for days in range(-30, 2):
        date = time.strftime("%Y-%m-%d", time.gmtime(time.time() + days * 86400))
        file.write("".join(date + second for second in seconds))


def run(arguments, expected):
    """Waits for the program to draw each text, and then quits it.

    A row of plain ASCII may be sent in pieces, so the texts have to be from other rows.
    """
    ours, theirs = pty.openpty()
    fcntl.ioctl(theirs, termios.TIOCSWINSZ, struct.pack("HHHH", 40, 120, 0, 0))
    child = subprocess.Popen([os.environ["PROGRAM"], *arguments], stdin=theirs, stdout=theirs)
    try:
        output, deadline, has_quit = b"", time.monotonic() + 40, False
        while child.poll() is None:
            assert time.monotonic() < deadline, f"it didn't show {expected} and quit: {output[-500:]}"
            if select.select([ours], [], [], 0.1)[0]:
                output += os.read(ours, 65536)
            if not has_quit and all(text.encode() in output for text in expected):
                os.write(ours, b"q")
                has_quit = True
        assert has_quit and child.returncode == 0, f"it ended with {child.returncode}: {output[-500:]}"
    finally:
        child.kill()


run(["house"], ["Sensor 123 ", "will fall short: B199 by"])
assert os.listdir("house/lamps")
run(["house", "--demo", "2027-02-01"], ["will fall short: B199 by", "Sensor 0 "])
