#!/usr/bin/env python3
"""Checks that drafts which are found by trial and error start at pick 1, on either kind of loom."""
from checks import check_digest, check_weaves, realigned_line
from program import SAVE, Draft, run


def check(result, usual_shafts, first_ties, digest):
    """The first ties are those of the first four stripes. The digest is of the grid and shafts."""
    draft = Draft(result)
    assert result.err == realigned_line(usual_shafts, is_best=False)
    printed = [int(row[-1]) for row in draft.rows("Stripes")[:4]]
    assert printed == first_ties, printed
    check_digest("\n".join(draft.sections["Cloth"] + draft.sections["Shafts"]), digest)
    check_weaves(draft)


damask = ["satin:8:25", "sateen:8:25"] * 32
check(run(damask, "--heddles=100", "--lift-plan", SAVE, shafts=16, max_span=7, timeout=60),
      usual_shafts=18, first_ties=[1, 5, 7, 8], digest="0f23da705d44a96c6cb9c55ccade62e7")

twills = ["twill:4:10", "plain:5"] * 84
check(run(twills, "--heddles=200", "--treadles=4", SAVE, shafts=9, max_span=6, timeout=60),
      usual_shafts=11, first_ties=[1, 1, 2, 2], digest="08e8588077b7748517ad4de3d9a0dadc")

satins = ["satin:5:21", "plain:6"] * 139
check(run(satins, "--heddles=584", "--treadles=7", SAVE, shafts=7, max_span=5, timeout=60),
      usual_shafts=8, first_ties=[1, 2, 4, 2], digest="0473fa6b8039b0f365413ba440e310e4")
