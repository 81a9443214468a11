#!/usr/bin/env python3
"""Checks that a design which needs a full search is still answered promptly."""
import os
import random
import re
import subprocess

# Each design takes a second or two, so this leaves room for a slow machine.
MAX_SECONDS = 20


def run(stripes, max_span, shafts=200):
    command = [os.environ["PROGRAM"], f"--shafts={shafts}", f"--max-span={max_span}", *stripes]
    return subprocess.run(command, capture_output=True, text=True, timeout=MAX_SECONDS)


result = run(["satin:47:47", "sateen:47:47"] * 4 + ["satin:47:47", "satin:43:43"], 46)
assert "a loose span of 88 runs from stripe 9 into stripe 10" in result.stderr, result.stderr

# A prime repeat has the most steps, and a twill among its satins calls for the low-ranked ones.
# Each ring is timed as it's rejected, and again as it's solved at the least limit.
rng = random.Random(1)
for _ in range(6):
    kinds = ["twill", *rng.choices(["satin", "sateen"], k=9)]
    rng.shuffle(kinds)
    ring = [f"{kind}:47:{rng.randrange(47, 94)}" for kind in kinds]
    print(*ring)
    result = run(ring, 46)
    if needed := re.search(r"at best, a loose span of (\d+)", result.stderr):
        result = run(ring, needed[1])
    assert result.returncode == 0, result.stderr

# No two of these hundred twills share a shaft, so there are 2^99 splits, and their repeat of 28
# billion picks gives the left foot thousands of cycles. It takes about a hundredth of a second.
repeats = [repeat for repeat in range(2, 1000) if 27_935_107_200 % repeat == 0][:100]
twills = [f"twill:{repeat}:{repeat}" for repeat in repeats]
command = [os.environ["PROGRAM"], "--shafts=99999", "--max-span=999", "--treadles=12", *twills]
result = subprocess.run(command, capture_output=True, text=True, timeout=2)
assert "need 17975160 treadles" in result.stderr, result.stderr

# Twenty stripes that end partway through a repeat are realigned for fewer and fewer shafts, until
# they're rejected with the last count that did.
for _ in range(5):
    ring = [f"{kind}:{rng.randrange(20, 60)}" for kind in ["satin:8", "plain"] * 10]
    print(*ring)
    used = 200
    while (result := run(["--heddles=5", *ring], 9, shafts=used - 1)).returncode == 0:
        used = int(re.search(r"Uses (\d+)", result.stdout)[1])
    assert f"need {used} shafts" in result.stderr, result.stderr
