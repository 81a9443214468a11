"""Checks of a draft that several scripts make."""
import hashlib
import re

from program import saved_table


def check_spans(draft, max_span):
    """The draft gives its cloth's longest span, and that keeps the limit."""
    yarns = set(draft.picks + draft.threads)
    longest = max(len(span) for yarn in yarns for span in re.findall(r"#+|\.+", yarn * 2))
    assert longest <= max_span
    assert f" The longest loose span is {longest}, and the limit is {max_span}." in draft.summary


def check_shafts(draft, shafts):
    """Each thread is on one of the loom's shafts, and only with threads that rise with it."""
    loads = draft.table("Shafts").values()
    assert sorted(at for load in loads for at in load) == list(range(1, len(draft.threads) + 1))
    assert all(len({draft.threads[at - 1] for at in load}) == 1 for load in loads)
    assert len(loads) <= shafts
    assert draft.summary.startswith(f"Uses {len(loads)} of {shafts} shafts")


def check_first_pick(draft):
    """The table of stripes and the grid both have the first thread tied at pick 1."""
    _, _, weave, _, _, _, *first_tie = draft.rows("Stripes")[0]
    assert first_tie == ["pick", "1"]
    assert draft.picks[0][0] == ("#" if weave == "sateen" else ".")


def check_weaves(draft):
    """The saved file sets up the loom just as the screen does, and that weaves the grid."""
    threading = {at: [shaft] for shaft, load in draft.table("Shafts").items() for at in load}
    assert saved_table("THREADING") == threading
    if "Lift" in draft.sections:
        assert saved_table("LIFTPLAN") == draft.table("Lift")
    else:
        assert saved_table("TIEUP") == draft.tie_up()
        assert saved_table("TREADLING") == draft.table("Treadling")

    shafts = [threading[at][0] for at in sorted(threading)]
    lifts = map(set, draft.lifts())
    assert ["".join("#" if shaft in up else "." for shaft in shafts) for up in lifts] == draft.picks


def check_digest(text, expected):
    """Holds a draft that's too long to write out to the one that users get today.

    A digest says that the draft is the same, and not that it's right. If it fails, then a change
    has given somebody a different cloth. Only if that was meant, copy the new one from the message.
    """
    digest = hashlib.md5(text.encode()).hexdigest()
    assert digest == expected, f"the draft has changed, and its digest is now {digest}"


def realigned_line(usual_shafts, is_best):
    """What a realigned draft prints on standard error."""
    usual = f"the usual design needs {usual_shafts} shafts"
    caveat = "" if is_best else ", and a better alignment may exist"
    return f"satin: realigned to fit the heddles: {usual}{caveat}\n"
