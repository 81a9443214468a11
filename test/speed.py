#!/usr/bin/env python3
"""Checks that a design which needs a full search is still answered promptly."""
import random
import re

from program import Draft, run

# Each design takes a second or two, so this leaves room for a slow machine.
MAX_SECONDS = 20

ring = ["satin:47:47", "sateen:47:47"] * 4 + ["satin:47:47", "satin:43:43"]
result = run(ring, shafts=200, max_span=46, timeout=MAX_SECONDS)
assert "a loose span of 88 runs from stripe 9 into stripe 10" in result.err, result.err

# A prime repeat has the most steps, and a twill among its satins calls for the low-ranked ones.
# Each ring is timed as it's rejected, and again as it's solved at the least limit.
rng = random.Random(1)
for _ in range(6):
    kinds = ["twill", *rng.choices(["satin", "sateen"], k=9)]
    rng.shuffle(kinds)
    ring = [f"{kind}:47:{rng.randrange(47, 94)}" for kind in kinds]
    print(*ring)
    result = run(ring, shafts=200, max_span=46, timeout=MAX_SECONDS)
    if needed := re.search(r"at best, a loose span of (\d+)", result.err):
        result = run(ring, shafts=200, max_span=needed[1], timeout=MAX_SECONDS)
    assert result.code == 0, result.err

# No two of these hundred twills share a shaft, so there are 2^99 splits, and their repeat of 28
# billion picks gives the left foot thousands of cycles. It takes about a hundredth of a second.
repeats = [repeat for repeat in range(2, 1000) if 27_935_107_200 % repeat == 0][:100]
twills = [f"twill:{repeat}:{repeat}" for repeat in repeats]
result = run(twills, "--treadles=12", shafts=99999, max_span=999, timeout=2)
assert "need 17975160 treadles" in result.err, result.err

# Twenty stripes that end partway through a repeat are realigned for fewer and fewer shafts, until
# they're rejected with the last count that did.
for _ in range(5):
    ring = [f"{kind}:{rng.randrange(20, 60)}" for kind in ["satin:8", "plain"] * 10]
    print(*ring)
    used = 200
    while True:
        result = run(ring, "--heddles=5", shafts=used - 1, max_span=9, timeout=MAX_SECONDS)
        if result.code != 0:
            break
        used = Draft(result).shafts_used
    assert f"need {used} shafts" in result.err, result.err
