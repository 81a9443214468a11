#!/usr/bin/env python3
"""Checks the spec's rules on what the built program prints, for random and for large designs."""
import functools
import math
import random
import re

from checks import check_first_pick, check_shafts, check_spans
from program import Draft, run

SHAFTS = 200


@functools.cache
def true_ranking(repeat):
    """The rows of a repeat's ranking, from the distances between ties that are laid out in full."""
    steps_by_square = {}
    for step in range(2, repeat - 1):
        ties = [step * thread % repeat for thread in range(repeat)]
        if len(set(ties)) == repeat:
            points = [(x, tie + lap) for x, tie in enumerate(ties) for lap in (-repeat, 0)]
            square = min(x * x + y * y for x, y in points if (x, y) != (0, 0))
            steps_by_square.setdefault(square, []).append(str(step))
    return [
        [str(repeat), str(rank), f"{math.sqrt(square):.2f}", *steps_by_square[square]]
        for rank, square in enumerate(sorted(steps_by_square, reverse=True), start=1)
    ]


def check_ranking(draft, stripes):
    repeats = dict.fromkeys(repeat for kind, repeat, _ in stripes if kind in ("satin", "sateen"))
    if not repeats:
        assert "Steps" not in draft.sections
        return
    assert draft.rows("Steps") == [row for repeat in repeats for row in true_ranking(repeat)]


def check_stripes(draft, stripes):
    """Each stripe is woven as its line in the table says, and has the rank of its step."""
    start = 0
    for (kind, repeat, width), line in zip(stripes, draft.rows("Stripes"), strict=True):
        _, extent, weave, size, step, rank, _, first_tie = line
        assert (extent, weave, size) == (f"{start + 1}-{start + width}", kind, str(repeat))
        tied, loose = "#." if kind == "sateen" else ".#"
        ties = [(int(first_tie) - 1 + int(step) * at) % repeat for at in range(width)]
        assert sorted(ties[:repeat]) == list(range(repeat))
        for tie, thread in zip(ties, draft.threads[start:start + width]):
            unit = loose * tie + tied + loose * (repeat - tie - 1)
            assert thread == unit * (len(thread) // repeat)
        if kind in ("satin", "sateen"):
            ranks = draft.rows("Steps")
            assert [row[1] for row in ranks if row[0] == size and step in row[3:]] == [rank]
        else:
            assert (step, rank) == ("1", "-")
        start += width
    assert start == len(draft.threads)


def check_draft(draft, stripes, max_span):
    assert len(draft.picks) == math.lcm(*(repeat for _, repeat, _ in stripes))
    check_ranking(draft, stripes)
    check_stripes(draft, stripes)
    check_first_pick(draft)
    check_shafts(draft, SHAFTS)
    assert draft.summary.startswith(f"Uses {len(set(draft.threads))} of {SHAFTS} shafts. ")
    check_spans(draft, max_span)


def check_at_tightest_limit(stripes):
    words = [f"plain:{w}" if kind == "plain" else f"{kind}:{n}:{w}" for kind, n, w in stripes]
    max_span = max(repeat for _, repeat, _ in stripes) - 1
    result = run(words, shafts=SHAFTS, max_span=max_span)
    if needed := re.search(r"at best, a loose span of (\d+)", result.err):
        max_span = int(needed[1])
        refused = run(words, shafts=SHAFTS, max_span=max_span - 1)
        assert (refused.code, refused.out) == (1, "")
        result = run(words, shafts=SHAFTS, max_span=max_span)
    check_draft(Draft(result), stripes, max_span)


def random_stripe(rng):
    kind = rng.choice(["satin", "satin", "sateen", "twill", "plain"])
    repeats = {"plain": [2], "twill": [2, 3, 4, 11, 16]}.get(kind, [5, 8, 10, 11, 12, 16, 20, 24])
    repeat = rng.choice(repeats)
    return kind, repeat, rng.randrange(repeat, 3 * repeat)


rng = random.Random(1)
for _ in range(200):
    design = [random_stripe(rng) for _ in range(rng.randint(1, 6))]
    print(design)
    check_at_tightest_limit(design)

# The ranking of every satin that this loom could weave.
for size in [5, *range(7, 201)]:
    check_at_tightest_limit([("satin", size, size)])

# A design that needs a second-rank step, a warp of 36,000 threads, and a repeat of 27,720 picks.
check_at_tightest_limit([("satin", 11, 11), ("twill", 11, 11)])
check_at_tightest_limit([("satin", 8, 16), ("sateen", 8, 16), ("plain", 2, 4)] * 1000)
check_at_tightest_limit([("satin", repeat, 2 * repeat) for repeat in (5, 7, 8, 9, 11)])
