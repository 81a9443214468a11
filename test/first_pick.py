#!/usr/bin/env python3
"""Checks that drafts which are found by trial and error start at pick 1, on either kind of loom."""
import hashlib

from answers import run


def numbers(lines, skip=1):
    return [[int(word) for word in line.split()[skip:]] for line in lines[1:]]


def saved(name):
    with open("cloth.wif") as file:
        lines = file.read().split(f"[{name}]\n")[1].split("[")[0].splitlines()
    return [[int(word) for word in line.split("=")[1].split(",")] for line in lines]


def lifts_of(draft):
    """Each pick's raised shafts, which have to be the same on the screen and in the file."""
    if "Lift" in draft:
        assert saved("LIFTPLAN") == numbers(draft["Lift"])
        return saved("LIFTPLAN")
    tie_up, treadling = numbers(draft["Tie-up"], skip=2), numbers(draft["Treadling"])
    assert (saved("TIEUP"), saved("TREADLING")) == (tie_up, treadling)
    return [[shaft for at in pressed for shaft in tie_up[at - 1]] for pressed in treadling]


def check(options, stripes, usual_shafts, first_ties, digest):
    """The digest is of the grid and the shafts."""
    result = run(*options.split(), "--wif=cloth.wif", *stripes)
    notice = f"realigned to fit the heddles: the usual design needs {usual_shafts} shafts"
    assert (result.code, result.err) == (0, f"satin: {notice}, and a better alignment may exist\n")

    draft = {part.split()[0]: part.splitlines()[1:] for part in result.out.split("\n\n")}
    printed = [int(line.split()[-1]) for line in draft["Stripes"][1:5]]
    assert printed == first_ties, printed
    assert hashlib.md5("\n".join(draft["Cloth,"] + draft["Shafts"]).encode()).hexdigest() == digest

    threading = [shaft for [shaft] in saved("THREADING")]
    woven = ["".join("#" if shaft in up else "." for shaft in threading) for up in lifts_of(draft)]
    assert woven == [line[1::2] for line in draft["Cloth,"]]


check("--shafts=16 --max-span=7 --heddles=100 --lift-plan", ["satin:8:25", "sateen:8:25"] * 32,
      18, [1, 5, 7, 8], "0f23da705d44a96c6cb9c55ccade62e7")
check("--shafts=9 --max-span=6 --heddles=200 --treadles=4", ["twill:4:10", "plain:5"] * 84,
      11, [1, 1, 2, 2], "08e8588077b7748517ad4de3d9a0dadc")
check("--shafts=7 --max-span=5 --heddles=584 --treadles=7", ["satin:5:21", "plain:6"] * 139,
      8, [1, 2, 4, 2], "0473fa6b8039b0f365413ba440e310e4")
