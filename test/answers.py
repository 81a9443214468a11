"""Runs the built program with --heddles, and checks its answer, its time and its memory."""
import functools
import re

from checks import check_first_pick, check_shafts, check_spans, realigned_line
from program import SAVE, WIF_FILE, Draft, run

# What --heddles may add to a command.
# The time is for an optimized build, so give `stet test --scripts` --thorough or --optimized.
MAX_SECONDS = 10
MAX_BYTES = 10**9


def answer(shafts, max_span, heddles, stripes):
    """All that the command prints, once that has been checked against the rules."""
    print(shafts, max_span, heddles, len(stripes), *stripes[:8], flush=True)
    solve = functools.partial(run, stripes, max_span=max_span, timeout=6 * MAX_SECONDS)
    with open(WIF_FILE, "w") as file:
        file.write("an older draft")
    without = solve(shafts=shafts)
    result = solve(f"--heddles={heddles}", SAVE, shafts=shafts)
    added = result.seconds - without.seconds
    assert added <= MAX_SECONDS, f"{added:.1f} seconds; is this build optimized?"
    assert result.bytes <= without.bytes + MAX_BYTES, f"{result.bytes:,} bytes"
    with open(WIF_FILE) as file:
        assert (file.read() == "an older draft") == (result.out == "") == (result.code != 0)

    if result.code == 1:
        assert int(re.search(r"rejected: .* need (\d+) shafts", result.err)[1]) > shafts
        return result.err

    roomy = solve(f"--heddles={heddles}", shafts=1_000_000)
    usual_shafts = Draft(roomy).shafts_used
    if result.code == 3:
        none_found = f"no alignment was found for {shafts} shafts"
        usual = f"the usual design needs {usual_shafts}"
        assert result.err == f"satin: undecided: {none_found}, and {usual}\n"
        return result.err

    draft = Draft(result)
    check_spans(draft, max_span)
    check_shafts(draft, shafts)
    assert all(len(load) <= heddles for load in draft.table("Shafts").values())
    check_first_pick(draft)
    if result.out.splitlines()[:-1] == roomy.out.splitlines()[:-1]:
        assert result.err == ""
    else:
        assert result.err in [realigned_line(usual_shafts, is_best) for is_best in (True, False)]
    return result.out + result.err
