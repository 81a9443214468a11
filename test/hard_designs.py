#!/usr/bin/env python3
"""Checks that realigning keeps to its time and memory, even where it can settle nothing."""
import collections
import random

from answers import answer


def fullest_loom(stripes):
    """The shafts and heddles that stripes of one repeat would fill, if they were spread evenly."""
    repeat = int(stripes[0].split(":")[1])
    by_face = collections.Counter()
    for stripe in stripes:
        by_face[stripe.startswith("sateen")] += int(stripe.split(":")[2])
    return repeat * len(by_face), -(-max(by_face.values()) // repeat)


# These have many stripes, many steps or long repeats.
rng = random.Random(1)
for weaves, repeat, count in [
    (["satin", "sateen"], 8, 12_000),
    (["satin", "sateen", "twill"], 13, 300),
    (["satin", "sateen"], 47, 10),
    (["satin"], 211, 4),
    (["twill"], 600, 40),
]:
    ring = [f"{rng.choice(weaves)}:{repeat}:{rng.randrange(repeat + 1, 2 * repeat)}"
            for _ in range(count)]
    shaft_count, heddle_count = fullest_loom(ring)
    answer(shaft_count, 2 * repeat, heddle_count, ring)
