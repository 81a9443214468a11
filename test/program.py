"""Runs the built program, and reads what it prints and saves."""
import collections
import os
import signal
import subprocess
import tempfile
import time

# A runaway is killed at this size, before it can take the machine's memory.
RUNAWAY_BYTES = 3 * 10**9

WIF_FILE = "cloth.wif"
SAVE = f"--wif={WIF_FILE}"

# The seconds are processor time, as the machine may be busy. The bytes are the most that it held.
Run = collections.namedtuple("Run", "code out err seconds bytes")


def run(stripes, *options, shafts, max_span, timeout=120):
    """Fails if the command is still going after `timeout` seconds on the clock."""
    limits = [f"--shafts={shafts}", f"--max-span={max_span}"]
    command = [os.environ["PROGRAM"], *limits, *options, *stripes]
    with tempfile.TemporaryFile("w+") as out, tempfile.TemporaryFile("w+") as err:
        child = subprocess.Popen(command, stdout=out, stderr=err)
        status, usage = wait_for(child, timeout)
        out.seek(0)
        err.seek(0)
        return Run(os.waitstatus_to_exitcode(status), out.read(), err.read(),
                   usage.ru_utime + usage.ru_stime, usage.ru_maxrss * 1024)


def wait_for(child, timeout):
    """Its status and usage."""
    start = time.monotonic()
    while not (ended := os.wait4(child.pid, os.WNOHANG))[0]:
        elapsed = time.monotonic() - start
        with open(f"/proc/{child.pid}/statm") as pages:
            used = int(pages.read().split()[1]) * os.sysconf("SC_PAGE_SIZE")
        if used > RUNAWAY_BYTES or elapsed > timeout:
            os.kill(child.pid, signal.SIGKILL)
            raise AssertionError(f"stopped after {elapsed:.1f} seconds, at {used:,} bytes")
        time.sleep(min(elapsed / 4, 0.01))  # Most commands end within a few milliseconds.
    return ended[1:]


class Draft:
    """What an accepted design printed. Its picks and threads are strings of # and . cells."""

    def __init__(self, result):
        assert result.code == 0, result.err
        *parts, self.summary = result.out.split("\n\n")

        # Each section's lines, by the first word of its title.
        self.sections = {part.split()[0].rstrip(","): part.splitlines()[1:] for part in parts}
        assert len(self.sections) == len(parts)
        self.picks = [line[1::2] for line in self.sections["Cloth"]]
        self.threads = ["".join(cells) for cells in zip(*self.picks)]
        self.shafts_used = int(self.summary.split()[1])

    def rows(self, title):
        """The words in each row of a table."""
        return [line.split() for line in self.sections[title][1:]]

    def table(self, title, skip=0):
        """Each row's list of numbers, by the number that it starts with."""
        rows = self.rows(title)
        assert [int(row[0]) for row in rows] == list(range(1, len(rows) + 1))
        return {int(row[0]): [int(word) for word in row[1 + skip:]] for row in rows}

    def tie_up(self):
        return self.table("Tie-up", skip=1)

    def feet(self):
        """Each treadle's foot."""
        return [row[1] for row in self.rows("Tie-up")]

    def lifts(self):
        """Each pick's raised shafts, from the lift plan or else from the treadles."""
        if "Lift" in self.sections:
            return list(self.table("Lift").values())
        tie_up, treadling = self.tie_up(), self.table("Treadling").values()
        return [[shaft for at in pressed for shaft in tie_up[at]] for pressed in treadling]


def saved_table(name):
    """A section of the saved file, in the same form as `Draft.table`."""
    with open(WIF_FILE) as file:
        lines = file.read().split(f"[{name}]\n")[1].split("[")[0].splitlines()
    pairs = [line.split("=") for line in lines]
    assert [int(key) for key, _ in pairs] == list(range(1, len(pairs) + 1))
    return {int(key): [int(word) for word in value.split(",")] for key, value in pairs}
