#!/usr/bin/env python3
"""Checks that a design which needs a full search is still answered promptly."""
import os
import subprocess

# Each design takes a second or two, so this leaves room for a slow machine.
MAX_SECONDS = 20


def run(stripes, max_span):
    command = [os.environ["PROGRAM"], "--shafts=200", f"--max-span={max_span}", *stripes]
    return subprocess.run(command, capture_output=True, text=True, timeout=MAX_SECONDS)


result = run(["satin:47:47", "sateen:47:47"] * 4 + ["satin:47:47", "satin:43:43"], 46)
assert "a loose span of 88 runs from stripe 9 into stripe 10" in result.stderr, result.stderr
