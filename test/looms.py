#!/usr/bin/env python3
"""Weaves from what the built program prints and saves, as a weaver would, and compares the grid."""
import collections
import functools
import itertools
import os
import random

from checks import check_weaves, realigned_line
from program import SAVE, WIF_FILE, Draft, run

# These limits are too large to get in any design's way.
run_roomy = functools.partial(run, shafts=100_000, max_span=200)


def check_same(draft, other, titles):
    assert all(draft.sections[title] == other.sections[title] for title in titles)


def woven_draft(stripes, bare, loom):
    """The draft for one kind of loom. It has to weave, and only add to the one with no options."""
    draft = Draft(run_roomy(stripes, loom, SAVE))
    check_same(draft, bare, bare.sections)
    check_weaves(draft)
    return draft


def treadled(lifts, shafts_by_foot):
    """The tie-up, as each treadle's foot and shafts, and the treadling."""
    numbers, treadling = {}, [[] for _ in lifts]
    for foot, shafts in shafts_by_foot.items():
        for up, pressed in zip(lifts, treadling):
            treadle = (foot, tuple(sorted(shafts.intersection(up))))
            pressed.append(numbers.setdefault(treadle, len(numbers) + 1))
    return list(numbers), treadling


def all_ways(bare, lifts):
    """One foot's treadling and then every split's, in the order that ties are settled."""
    threads_by_shaft = bare.table("Shafts")
    shaft_of = {at: shaft for shaft, threads in threads_by_shaft.items() for at in threads}
    groups = []  # The shafts of the stripes that have to go to one foot.
    for row in bare.rows("Stripes"):
        first, last = map(int, row[1].split("-"))
        shafts = {shaft_of[at] for at in range(first, last + 1)}
        if shafts not in groups:
            assert all(shafts.isdisjoint(group) for group in groups)
            groups.append(shafts)

    every_shaft = set(threads_by_shaft)
    yield treadled(lifts, {"either": every_shaft})
    for is_right in itertools.product([False, True], repeat=len(groups) - 1):
        if right := set().union(*itertools.compress(groups[1:], is_right)):
            yield treadled(lifts, {"left": every_shaft - right, "right": right})


def check_floor_loom(stripes, bare, treadles, expected):
    draft = woven_draft(stripes, bare, f"--treadles={treadles}")
    tie_up = list(zip(draft.feet(), map(tuple, draft.tie_up().values())))
    assert (tie_up, list(draft.table("Treadling").values())) == expected
    assert f" shafts and {len(tie_up)} of {treadles} treadles. " in draft.summary


def check_each_loom(stripes):
    bare = Draft(run_roomy(stripes))
    lifts = list(woven_draft(stripes, bare, "--lift-plan").table("Lift").values())
    assert all(up == sorted(set(up)) for up in lifts)

    ways = list(all_ways(bare, lifts))
    one_foot, fewest = ways[0], min(ways, key=lambda way: len(way[0]))
    for_one_foot, needed = len(one_foot[0]), len(fewest[0])
    check_floor_loom(stripes, bare, for_one_foot, one_foot)
    if needed < for_one_foot:
        check_floor_loom(stripes, bare, for_one_foot - 1, fewest)
        check_floor_loom(stripes, bare, needed, fewest)

    os.remove(WIF_FILE)
    refused = run_roomy(stripes, f"--treadles={needed - 1}", SAVE)
    assert (refused.code, refused.out) == (1, "")
    assert f"need {needed} treadles, and the loom has {needed - 1}\n" in refused.err
    assert not os.path.exists(WIF_FILE)


def check_threading(draft, heddles):
    """Threads that rise together fill one shaft after another, from left to right."""
    seen, shafts = collections.Counter(), {}
    for at, thread in enumerate(draft.threads, start=1):
        shafts.setdefault((thread, seen[thread] // heddles), []).append(at)
        seen[thread] += 1
    assert list(draft.table("Shafts").values()) == list(shafts.values())
    assert draft.shafts_used == len(shafts)


def check_heddles(stripes, heddles):
    """Only the shafts change, and each loom still weaves the grid."""
    fewest = run_roomy(stripes, "--treadles=1").err.split(" need ")[1].split()[0]
    for loom in ["--lift-plan", "--treadles=100000", f"--treadles={fewest}"]:
        usual = Draft(run_roomy(stripes, loom))
        result = run_roomy(stripes, loom, f"--heddles={heddles}", SAVE)
        draft = Draft(result)
        assert list(draft.sections) == list(usual.sections) and result.err == ""
        check_same(draft, usual, usual.sections.keys() - {"Shafts", "Lift", "Tie-up"})
        check_threading(draft, heddles)
        check_weaves(draft)
        used = draft.shafts_used

        if "Tie-up" in draft.sections:
            feet, tie_up = draft.feet(), draft.tie_up()
            assert feet == usual.feet()
            assert len({(feet[at - 1], up) for at in tie_up for up in tie_up[at]}) == used

    # With a shaft fewer, the design is either realigned to fit or rejected.
    result = run_roomy(stripes, f"--heddles={heddles}", shafts=used - 1)
    if result.code == 1:
        assert result.out == "" and f" need {used} shafts" in result.err
    else:
        realigned = Draft(result)
        check_threading(realigned, heddles)
        assert realigned.shafts_used < used
        assert result.err == realigned_line(used, is_best=True)


def random_stripe(rng):
    kind = rng.choice(["satin", "sateen", "twill", "twill", "plain"])
    if kind == "plain":
        return f"plain:{rng.randrange(2, 6)}"
    repeat = rng.choice([2, 3, 4, 5, 6, 9] if kind == "twill" else [5, 8, 9, 10, 12, 15, 18])
    return f"{kind}:{repeat}:{rng.randrange(repeat, 2 * repeat)}"


rng = random.Random(1)
for _ in range(150):
    design = [random_stripe(rng) for _ in range(rng.randint(1, 7))]
    print(*design)
    check_each_loom(design)

# A hundred stripes, and a repeat of 27,720 picks.
check_each_loom(["satin:8:8", "twill:3:4", "sateen:5:5", "plain:2", "twill:6:6"] * 20)
check_each_loom([f"satin:{repeat}:{repeat}" for repeat in (5, 7, 8, 9, 11)])

for _ in range(150):
    design, count = [random_stripe(rng) for _ in range(rng.randint(1, 7))], rng.randint(1, 4)
    print(f"--heddles={count}", *design)
    check_heddles(design, count)

# The heddles of a real loom, and a warp of 36,000 threads that each have their own shaft.
check_heddles(["plain:120", "satin:5:10"] * 4, 150)
check_heddles(["satin:8:16", "sateen:5:15", "plain:5"] * 1000, 1)
