"""What the scripts share: the built program on a terminal, and the greenhouses that it's given."""
import fcntl, json, os, pty, select, struct, subprocess, termios, time


class Panel:
    """Runs the program with these arguments, and kills it at the end of the `with` block."""

    def __init__(self, *arguments, rows=24, columns=80):
        self.terminal, theirs = pty.openpty()
        fcntl.ioctl(theirs, termios.TIOCSWINSZ, struct.pack("HHHH", rows, columns, 0, 0))
        self.child = subprocess.Popen([os.environ["PROGRAM"], *arguments], stdin=theirs,
                                      stdout=theirs, stderr=subprocess.PIPE)
        os.close(theirs)
        self.output = b""

    def __enter__(self):
        return self

    def __exit__(self, *_):
        self.child.kill()
        self.child.wait()
        print(self.child.stderr.read().decode(), end="")

    def type(self, keys):
        os.write(self.terminal, keys.encode())

    def read_for(self, seconds):
        """The program stops if nobody takes its output, so wait with this and not by sleeping."""
        end = time.monotonic() + seconds
        while (left := end - time.monotonic()) > 0:
            if select.select([self.terminal], [], [], left)[0]:
                try:
                    self.output += os.read(self.terminal, 65536)
                except OSError:  # The program has ended.
                    time.sleep(left)

    def wait_until(self, is_done, what, seconds=30):
        deadline = time.monotonic() + seconds
        while not is_done():
            assert time.monotonic() < deadline, f"no {what} in {seconds} s: {self.output[-500:]}"
            self.read_for(0.02)

    def wait_for_text(self, *texts, seconds):
        """A row of plain ASCII may be sent in pieces, so the texts have to be from other rows."""
        self.wait_until(lambda: all(text.encode() in self.output for text in texts), texts, seconds)

    def exit_code(self, seconds=30):
        self.wait_until(lambda: self.child.poll() is not None, "exit", seconds)
        return self.child.returncode


def write_greenhouse(folder, beds, lamps, prices, relay):
    os.mkdir(folder)
    with open(f"{folder}/greenhouse.json", "w") as file:
        json.dump({"name": "Large", "latitude": 64, "longitude": -21, "prices": prices,
                   "relay": relay, "beds": beds, "lamps": lamps}, file)


def write_large_greenhouse(folder, targets, relay=False, hours_late=0, more_dark=()):
    """There's a bed for each target, in rows of ten, with a lamp that spills on its neighbors.

    `hours_late` moves the nights and the prices, and `more_dark` is added to every bed's night.
    """
    count = len(targets)
    beds = [
        {"name": f"B{i}", "target": target, "daylight_percent": 70,
         "dark": [f"{(21 + i % 3 + hours_late) % 24:02}:00-{(2 + i % 4 + hours_late) % 24:02}:00",
                  *more_dark]}
        for i, target in enumerate(targets)
    ]
    lamps = [
        {"name": f"L{i}", "watts": 300 + i * 37 % 700, "over": f"B{i}", "light": 200 + i % 100,
         "spill": {f"B{j}": 10 + j % 50 for j in (i - 10, i - 1, i + 1, i + 10) if 0 <= j < count}}
        for i in range(count)
    ]
    prices = [5 + (hour - hours_late) % 24 * 7 % 20 for hour in range(24)]
    write_greenhouse(folder, beds, lamps, prices, relay)
