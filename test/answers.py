"""Runs the built program with --heddles, and checks its answer, its time and its memory."""
import collections
import os
import re
import signal
import subprocess
import time

# What --heddles may add to a command. Processor time is measured, as the machine may be busy.
# The time is for an optimized build, so give `stet test --scripts` --thorough or --optimized.
MAX_SECONDS = 10
MAX_BYTES = 10**9

Run = collections.namedtuple("Run", "code out err seconds bytes")


def wait_for(child):
    """Its status and usage. A runaway is killed, before it can take the machine's memory."""
    deadline = time.monotonic() + 6 * MAX_SECONDS
    while not (ended := os.wait4(child.pid, os.WNOHANG))[0]:
        with open(f"/proc/{child.pid}/statm") as pages:
            used = int(pages.read().split()[1]) * os.sysconf("SC_PAGE_SIZE")
        if used > 3 * MAX_BYTES or time.monotonic() > deadline:
            os.kill(child.pid, signal.SIGKILL)
        time.sleep(0.01)
    return ended[1:]


def run(*arguments):
    with open("out", "w+") as out, open("err", "w+") as err:
        command = [os.environ["PROGRAM"], *arguments]
        status, usage = wait_for(subprocess.Popen(command, stdout=out, stderr=err))
        out.seek(0)
        err.seek(0)
        return Run(os.waitstatus_to_exitcode(status), out.read(), err.read(),
                   usage.ru_utime + usage.ru_stime, usage.ru_maxrss * 1024)


def check_limits(draft, shafts, max_span, heddles):
    sections = {part.split()[0]: part.splitlines()[1:] for part in draft.split("\n\n")}
    picks = [line[1::2] for line in sections["Cloth,"]]
    threads = ["".join(thread) for thread in zip(*picks)]
    assert not any(face * (max_span + 1) in yarn * 2 for yarn in picks + threads for face in "#.")
    loads = [[int(word) - 1 for word in line.split()[1:]] for line in sections["Shafts"][1:]]
    assert sorted(at for load in loads for at in load) == list(range(len(threads)))
    assert len(loads) <= shafts
    assert all(len(load) <= heddles and len({threads[at] for at in load}) == 1 for load in loads)


def check_first_pick(draft):
    sections = {part.split()[0]: part.splitlines()[1:] for part in draft.split("\n\n")}
    _, _, weave, *_, first_tie = sections["Stripes"][1].split()
    assert (first_tie, sections["Cloth,"][0][1]) == ("1", "#" if weave == "sateen" else ".")


def answer(shafts, max_span, heddles, stripes):
    """All that the command prints, once that has been checked against the rules."""
    print(shafts, max_span, heddles, len(stripes), *stripes[:8], flush=True)
    design = [f"--max-span={max_span}", *stripes]
    with open("cloth.wif", "w") as file:
        file.write("an older draft")
    without = run(f"--shafts={shafts}", *design)
    result = run(f"--shafts={shafts}", f"--heddles={heddles}", "--wif=cloth.wif", *design)
    added = result.seconds - without.seconds
    assert added <= MAX_SECONDS, f"{added:.1f} seconds; is this build optimized?"
    assert result.bytes <= without.bytes + MAX_BYTES, f"{result.bytes:,} bytes"
    with open("cloth.wif") as file:
        assert (file.read() == "an older draft") == (result.out == "") == (result.code != 0)

    if result.code == 1:
        assert int(re.search(r"rejected: .* need (\d+) shafts", result.err)[1]) > shafts
        return result.err

    roomy = run("--shafts=1000000", f"--heddles={heddles}", *design)
    usual = f"the usual design needs {roomy.out.splitlines()[-1].split()[1]}"
    if result.code == 3:
        none_found = f"no alignment was found for {shafts} shafts"
        assert result.err == f"satin: undecided: {none_found}, and {usual}\n"
        return result.err

    assert result.code == 0, result.err
    check_limits(result.out, shafts, max_span, heddles)
    check_first_pick(result.out)
    notice = f"satin: realigned to fit the heddles: {usual} shafts"
    if result.out.splitlines()[:-1] == roomy.out.splitlines()[:-1]:
        assert result.err == ""
    else:
        assert result.err in (f"{notice}\n", f"{notice}, and a better alignment may exist\n")
    return result.out + result.err
