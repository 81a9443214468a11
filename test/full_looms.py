#!/usr/bin/env python3
"""Checks that a nearly full loom gets a true answer, in little time and memory."""
import collections
import os
import random
import re
import signal
import subprocess
import time

# What --heddles may add to a command. Processor time is measured, as the machine may be busy.
MAX_SECONDS = 10
MAX_BYTES = 10**9

Run = collections.namedtuple("Run", "code out err seconds bytes")


def wait_for(child):
    """Its status and usage. A runaway is killed, before it can take the machine's memory."""
    deadline = time.monotonic() + 6 * MAX_SECONDS
    while not (ended := os.wait4(child.pid, os.WNOHANG))[0]:
        with open(f"/proc/{child.pid}/statm") as pages:
            used = int(pages.read().split()[1]) * os.sysconf("SC_PAGE_SIZE")
        if used > 3 * MAX_BYTES or time.monotonic() > deadline:
            os.kill(child.pid, signal.SIGKILL)
        time.sleep(0.01)
    return ended[1:]


def run(*arguments):
    with open("out", "w+") as out, open("err", "w+") as err:
        command = [os.environ["PROGRAM"], *arguments]
        status, usage = wait_for(subprocess.Popen(command, stdout=out, stderr=err))
        out.seek(0)
        err.seek(0)
        return Run(os.waitstatus_to_exitcode(status), out.read(), err.read(),
                   usage.ru_utime + usage.ru_stime, usage.ru_maxrss * 1024)


def check_limits(draft, shafts, max_span, heddles):
    sections = {part.split()[0]: part.splitlines()[1:] for part in draft.split("\n\n")}
    picks = [line[1::2] for line in sections["Cloth,"]]
    threads = ["".join(thread) for thread in zip(*picks)]
    assert not any(face * (max_span + 1) in yarn * 2 for yarn in picks + threads for face in "#.")
    loads = [[int(word) - 1 for word in line.split()[1:]] for line in sections["Shafts"][1:]]
    assert sorted(at for load in loads for at in load) == list(range(len(threads)))
    assert len(loads) <= shafts
    assert all(len(load) <= heddles and len({threads[at] for at in load}) == 1 for load in loads)


def answer(shafts, max_span, heddles, stripes):
    """A draft's last line, or the reason that there's none, once the rules have been checked."""
    print(shafts, max_span, heddles, len(stripes), *stripes[:8], flush=True)
    design = [f"--max-span={max_span}", *stripes]
    with open("cloth.wif", "w") as file:
        file.write("an older draft")
    without = run(f"--shafts={shafts}", *design)
    result = run(f"--shafts={shafts}", f"--heddles={heddles}", "--wif=cloth.wif", *design)
    assert result.seconds <= without.seconds + MAX_SECONDS, f"{result.seconds:.0f} seconds"
    assert result.bytes <= without.bytes + MAX_BYTES, f"{result.bytes:,} bytes"
    with open("cloth.wif") as file:
        assert (file.read() == "an older draft") == (result.out == "") == (result.code != 0)

    if result.code == 1:
        assert int(re.search(r"rejected: .* need (\d+) shafts", result.err)[1]) > shafts
        return result.err

    roomy = run("--shafts=1000000", f"--heddles={heddles}", *design)
    usual = f"the usual design needs {roomy.out.splitlines()[-1].split()[1]}"
    if result.code == 3:
        none_found = f"no alignment was found for {shafts} shafts"
        assert result.err == f"satin: undecided: {none_found}, and {usual}\n"
        return result.err

    assert result.code == 0, result.err
    check_limits(result.out, shafts, max_span, heddles)
    notice = f"satin: realigned to fit the heddles: {usual} shafts"
    if result.out.splitlines()[:-1] == roomy.out.splitlines()[:-1]:
        assert result.err == ""
    else:
        assert result.err in (f"{notice}\n", f"{notice}, and a better alignment may exist\n")
    return result.out.splitlines()[-1]


assert "Uses 16 of 16 shafts" in answer(16, 7, 100, ["satin:8:25", "sateen:8:25"] * 32)
assert "Uses 9 of 9 shafts" in answer(9, 6, 200, ["twill:4:10", "plain:5"] * 84)
assert "need 24 shafts," in answer(20, 8, 150, ["satin:8:151", "sateen:8:151"] * 8)
assert "need 24 shafts," in answer(16, 8, 150, ["satin:8:151", "sateen:8:151"] * 8)
assert "need 9 shafts," in answer(8, 6, 250, ["twill:4:10", "plain:5"] * 104)
four_satins = ["satin:19:148", "satin:19:26", "satin:19:110", "satin:19:108"]
assert re.search("need 26 shafts|undecided", answer(25, 38, 20, four_satins))


def fullest_loom(stripes):
    """The shafts and heddles that stripes of one repeat would fill, if they were spread evenly."""
    repeat = int(stripes[0].split(":")[1])
    by_face = collections.Counter()
    for stripe in stripes:
        by_face[stripe.startswith("sateen")] += int(stripe.split(":")[2])
    return repeat * len(by_face), -(-max(by_face.values()) // repeat)


# Any design keeps to the limits, whether it has many stripes, many steps or long repeats.
rng = random.Random(1)
for weaves, repeat, count in [
    (["satin", "sateen"], 8, 12_000),
    (["satin", "sateen", "twill"], 13, 300),
    (["satin", "sateen"], 47, 10),
    (["satin"], 211, 4),
    (["twill"], 600, 12),
]:
    ring = [f"{rng.choice(weaves)}:{repeat}:{rng.randrange(repeat + 1, 2 * repeat)}"
            for _ in range(count)]
    shaft_count, heddle_count = fullest_loom(ring)
    answer(shaft_count, 2 * repeat, heddle_count, ring)
