#!/usr/bin/env python3
"""Weaves from what the built program prints and saves, as a weaver would, and compares the grid."""
import collections
import itertools
import os
import random
import subprocess


def run(stripes, *options, shafts=100_000):
    command = [os.environ["PROGRAM"], f"--shafts={shafts}", "--max-span=200", *options, *stripes]
    return subprocess.run(command, capture_output=True, text=True, timeout=120)


def sections_of(result):
    """Each section's lines, by the first word of its title."""
    assert result.returncode == 0, result.stderr
    return {part.split()[0]: part.splitlines()[1:] for part in result.stdout.split("\n\n")}


def table(lines, skip=0):
    """Each row's list of numbers, by the number that it starts with."""
    rows = [line.split() for line in lines[1:]]
    assert [int(row[0]) for row in rows] == list(range(1, len(rows) + 1))
    return {int(row[0]): [int(word) for word in row[1 + skip:]] for row in rows}


def wif_lists(name):
    with open("cloth.wif") as file:
        lines = file.read().split(f"[{name}]\n")[1].split("[")[0].splitlines()
    pairs = [line.split("=") for line in lines]
    return {int(key): [int(word) for word in value.split(",")] for key, value in pairs}


def check_weaves(draft, plain, lifts):
    """The design is the one that's given with no options, and these lifts weave its grid."""
    assert all(draft[title] == lines for title, lines in plain.items())
    threading = {at: [shaft] for shaft, threads in table(draft["Shafts"]).items() for at in threads}
    assert wif_lists("THREADING") == threading
    shafts = [threading[at][0] for at in sorted(threading)]
    woven = ["".join("#" if shaft in up else "." for shaft in shafts) for up in map(set, lifts)]
    assert woven == [line[1::2] for line in draft["Cloth,"]]


def treadled(lifts, shafts_by_foot):
    """The tie-up, as each treadle's foot and shafts, and the treadling."""
    numbers, treadling = {}, [[] for _ in lifts]
    for foot, shafts in shafts_by_foot.items():
        for up, pressed in zip(lifts, treadling):
            treadle = (foot, tuple(sorted(shafts.intersection(up))))
            pressed.append(numbers.setdefault(treadle, len(numbers) + 1))
    return list(numbers), treadling


def all_ways(plain, lifts):
    """One foot's treadling and then every split's, in the order that ties are settled."""
    threads_by_shaft = table(plain["Shafts"])
    shaft_of = {at: shaft for shaft, threads in threads_by_shaft.items() for at in threads}
    groups = []  # The shafts of the stripes that have to go to one foot.
    for line in plain["Stripes"][1:]:
        first, last = map(int, line.split()[1].split("-"))
        shafts = {shaft_of[at] for at in range(first, last + 1)}
        if shafts not in groups:
            assert all(shafts.isdisjoint(group) for group in groups)
            groups.append(shafts)

    every_shaft = set(threads_by_shaft)
    yield treadled(lifts, {"either": every_shaft})
    for is_right in itertools.product([False, True], repeat=len(groups) - 1):
        if right := set().union(*itertools.compress(groups[1:], is_right)):
            yield treadled(lifts, {"left": every_shaft - right, "right": right})


def check_floor_loom(stripes, plain, treadles, expected):
    result = run(stripes, f"--treadles={treadles}", "--wif=cloth.wif")
    draft = sections_of(result)
    tie_up, treadling = table(draft["Tie-up"], skip=1), table(draft["Treadling"])
    assert (wif_lists("TIEUP"), wif_lists("TREADLING")) == (tie_up, treadling)
    lifts = [[shaft for at in pressed for shaft in tie_up[at]] for pressed in treadling.values()]
    check_weaves(draft, plain, lifts)

    feet = [line.split()[1] for line in draft["Tie-up"][1:]]
    assert (list(zip(feet, map(tuple, tie_up.values()))), list(treadling.values())) == expected
    assert f" shafts and {len(tie_up)} of {treadles} treadles. " in result.stdout


def check(stripes):
    plain = sections_of(run(stripes))
    draft = sections_of(run(stripes, "--lift-plan", "--wif=cloth.wif"))
    assert wif_lists("LIFTPLAN") == table(draft["Lift"])
    lifts = list(table(draft["Lift"]).values())
    assert all(up == sorted(set(up)) for up in lifts)
    check_weaves(draft, plain, lifts)

    ways = list(all_ways(plain, lifts))
    one_foot, fewest = ways[0], min(ways, key=lambda way: len(way[0]))
    for_one_foot, needed = len(one_foot[0]), len(fewest[0])
    check_floor_loom(stripes, plain, for_one_foot, one_foot)
    if needed < for_one_foot:
        check_floor_loom(stripes, plain, for_one_foot - 1, fewest)
        check_floor_loom(stripes, plain, needed, fewest)

    os.remove("cloth.wif")
    refused = run(stripes, f"--treadles={needed - 1}", "--wif=cloth.wif")
    assert (refused.returncode, refused.stdout) == (1, "")
    assert f"need {needed} treadles, and the loom has {needed - 1}\n" in refused.stderr
    assert not os.path.exists("cloth.wif")


def check_threading(draft, heddles):
    """Threads that rise together fill one shaft after another, from left to right."""
    seen, shafts = collections.Counter(), {}
    for at, thread in enumerate(zip(*(line[1::2] for line in draft["Cloth,"])), start=1):
        shafts.setdefault((thread, seen[thread] // heddles), []).append(at)
        seen[thread] += 1
    assert list(table(draft["Shafts"]).values()) == list(shafts.values())


def check_heddles(stripes, heddles):
    """Only the shafts change, and each loom still weaves the grid."""
    fewest = run(stripes, "--treadles=1").stderr.split(" need ")[1].split()[0]
    for loom in ["--lift-plan", "--treadles=100000", f"--treadles={fewest}"]:
        usual = sections_of(run(stripes, loom))
        result = run(stripes, loom, f"--heddles={heddles}", "--wif=cloth.wif")
        draft = sections_of(result)
        assert list(draft) == list(usual) and result.stderr == ""
        check_threading(draft, heddles)
        used = len(table(draft["Shafts"]))
        assert f"Uses {used} of " in result.stdout

        if "Lift" in draft:
            assert wif_lists("LIFTPLAN") == table(draft["Lift"])
            lifts = table(draft["Lift"]).values()
        else:
            tie_up, treadling = table(draft["Tie-up"], skip=1), table(draft["Treadling"])
            assert (wif_lists("TIEUP"), wif_lists("TREADLING")) == (tie_up, treadling)
            lifts = [[up for at in pressed for up in tie_up[at]] for pressed in treadling.values()]
            feet = [line.split()[1] for line in draft["Tie-up"][1:]]
            assert feet == [line.split()[1] for line in usual["Tie-up"][1:]]
            assert len({(feet[at - 1], up) for at in tie_up for up in tie_up[at]}) == used
        unchanged = {title: usual[title] for title in usual.keys() - {"Shafts", "Lift", "Tie-up"}}
        check_weaves(draft, unchanged, lifts)

    # With a shaft fewer, the design is either realigned to fit or rejected.
    result = run(stripes, f"--heddles={heddles}", shafts=used - 1)
    if result.returncode == 1:
        assert result.stdout == "" and f" need {used} shafts" in result.stderr
    else:
        check_threading(sections_of(result), heddles)
        assert len(table(sections_of(result)["Shafts"])) < used
        notice = f"realigned to fit the heddles: the usual design needs {used} shafts"
        assert result.stderr == f"satin: {notice}\n"


def random_stripe(rng):
    kind = rng.choice(["satin", "sateen", "twill", "twill", "plain"])
    if kind == "plain":
        return f"plain:{rng.randrange(2, 6)}"
    repeat = rng.choice([2, 3, 4, 5, 6, 9] if kind == "twill" else [5, 8, 9, 10, 12, 15, 18])
    return f"{kind}:{repeat}:{rng.randrange(repeat, 2 * repeat)}"


rng = random.Random(1)
for _ in range(150):
    design = [random_stripe(rng) for _ in range(rng.randint(1, 7))]
    print(*design)
    check(design)

# A hundred stripes, and a repeat of 27,720 picks.
check(["satin:8:8", "twill:3:4", "sateen:5:5", "plain:2", "twill:6:6"] * 20)
check([f"satin:{repeat}:{repeat}" for repeat in (5, 7, 8, 9, 11)])

for _ in range(150):
    design, count = [random_stripe(rng) for _ in range(rng.randint(1, 7))], rng.randint(1, 4)
    print(f"--heddles={count}", *design)
    check_heddles(design, count)

# The heddles of a real loom, and a warp of 36,000 threads that each have their own shaft.
check_heddles(["plain:120", "satin:5:10"] * 4, 150)
check_heddles(["satin:8:16", "sateen:5:15", "plain:5"] * 1000, 1)
