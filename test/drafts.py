#!/usr/bin/env python3
"""Checks the spec's rules on what the built program prints, for random and for large designs."""
import functools
import math
import os
import random
import re
import subprocess


def run(stripes, shafts, max_span):
    words = [f"plain:{w}" if kind == "plain" else f"{kind}:{n}:{w}" for kind, n, w in stripes]
    command = [os.environ["PROGRAM"], f"--shafts={shafts}", f"--max-span={max_span}", *words]
    return subprocess.run(command, capture_output=True, text=True, timeout=120)


def section(draft, title):
    [found] = [part for part in draft.split("\n\n") if part.startswith(title)]
    return found.splitlines()[1:]


def longest_span(yarn):
    return max(len(span) for span in re.findall(r"#+|\.+", yarn * 2))


@functools.cache
def true_ranking(repeat):
    """The rows of a repeat's ranking, from the distances between ties that are laid out in full."""
    steps_by_square = {}
    for step in range(2, repeat - 1):
        ties = [step * thread % repeat for thread in range(repeat)]
        if len(set(ties)) == repeat:
            points = [(x, tie + lap) for x, tie in enumerate(ties) for lap in (-repeat, 0)]
            square = min(x * x + y * y for x, y in points if (x, y) != (0, 0))
            steps_by_square.setdefault(square, []).append(str(step))
    return [
        [str(repeat), str(rank), f"{math.sqrt(square):.2f}", *steps_by_square[square]]
        for rank, square in enumerate(sorted(steps_by_square, reverse=True), start=1)
    ]


def check_ranking(draft, stripes):
    repeats = dict.fromkeys(repeat for kind, repeat, _ in stripes if kind in ("satin", "sateen"))
    if not repeats:
        assert "Steps" not in draft
        return
    printed = [row.split() for row in section(draft, "Steps")[1:]]
    assert printed == [row for repeat in repeats for row in true_ranking(repeat)]


def check_stripes(draft, stripes, threads):
    """Each stripe is woven as its line in the table says, and has the rank of its step."""
    lines = section(draft, "Stripes")[1:]
    assert len(lines) == len(stripes) and lines[0].endswith(" pick 1")
    start = 0
    for (kind, repeat, width), line in zip(stripes, lines):
        _, extent, weave, size, step, rank, _, first_tie = line.split()
        assert (extent, weave, size) == (f"{start + 1}-{start + width}", kind, str(repeat))
        tied, loose = "#." if kind == "sateen" else ".#"
        ties = [(int(first_tie) - 1 + int(step) * at) % repeat for at in range(width)]
        assert sorted(ties[:repeat]) == list(range(repeat))
        for tie, thread in zip(ties, threads[start:start + width]):
            unit = loose * tie + tied + loose * (repeat - tie - 1)
            assert thread == unit * (len(thread) // repeat)
        if kind in ("satin", "sateen"):
            ranks = [row.split() for row in section(draft, "Steps")[1:]]
            assert [row[1] for row in ranks if row[0] == size and step in row[3:]] == [rank]
        else:
            assert (step, rank) == ("1", "-")
        start += width
    assert start == len(threads)


def check_draft(result, stripes, shafts, max_span):
    assert result.returncode == 0, result.stderr
    draft = result.stdout
    picks = [line[1::2] for line in section(draft, "Cloth")]
    threads = ["".join(cells) for cells in zip(*picks)]
    assert len(picks) == math.lcm(*(repeat for _, repeat, _ in stripes))
    check_ranking(draft, stripes)
    check_stripes(draft, stripes, threads)

    groups = [[int(word) - 1 for word in line.split()[1:]] for line in section(draft, "Shafts")[1:]]
    assert sorted(at for group in groups for at in group) == list(range(len(threads)))
    assert all(threads[at] == threads[group[0]] for group in groups for at in group)
    assert len(groups) == len(set(threads)) <= shafts

    span = max(longest_span(yarn) for yarn in set(picks + threads))
    assert span <= max_span
    assert f"Uses {len(groups)} of {shafts} shafts. The longest loose span is {span}," in draft


def check_at_tightest_limit(stripes):
    max_span = max(repeat for _, repeat, _ in stripes) - 1
    result = run(stripes, 200, max_span)
    if needed := re.search(r"at best, a loose span of (\d+)", result.stderr):
        max_span = int(needed[1])
        refused = run(stripes, 200, max_span - 1)
        assert (refused.returncode, refused.stdout) == (1, "")
        result = run(stripes, 200, max_span)
    check_draft(result, stripes, 200, max_span)


def random_stripe(rng):
    kind = rng.choice(["satin", "satin", "sateen", "twill", "plain"])
    repeats = {"plain": [2], "twill": [2, 3, 4, 11, 16]}.get(kind, [5, 8, 10, 11, 12, 16, 20, 24])
    repeat = rng.choice(repeats)
    return kind, repeat, rng.randrange(repeat, 3 * repeat)


rng = random.Random(1)
for _ in range(200):
    design = [random_stripe(rng) for _ in range(rng.randint(1, 6))]
    print(design)
    check_at_tightest_limit(design)

# The ranking of every satin that this loom could weave.
for size in [5, *range(7, 201)]:
    check_at_tightest_limit([("satin", size, size)])

# A design that needs a second-rank step, a warp of 36,000 threads, and a repeat of 27,720 picks.
check_at_tightest_limit([("satin", 11, 11), ("twill", 11, 11)])
check_at_tightest_limit([("satin", 8, 16), ("sateen", 8, 16), ("plain", 2, 4)] * 1000)
check_at_tightest_limit([("satin", repeat, 2 * repeat) for repeat in (5, 7, 8, 9, 11)])
