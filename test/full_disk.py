#!/usr/bin/env python3
"""Runs the built program, $PROGRAM, with its standard output on a full disk, or closed."""
import os
import sys
from pathlib import Path

from program import run

FULL_DISK = Path("/dev/full")

if not FULL_DISK.exists():
    Path(os.environ["SKIP_FILE"]).write_text(f"this system has no {FULL_DISK}")
    sys.exit()


def expect_cut_short(word, name, **output):
    result = run(word, **output)
    assert result.returncode == 3 and f"the {name} was cut short" in result.stderr, result


reader, unread_pipe = os.pipe()
os.close(reader)

with FULL_DISK.open("w") as full:
    for word, name in [("1-3", "sheet"), ("--help", "help"), ("-h", "help")]:
        expect_cut_short(word, name, stdout=full)
        expect_cut_short(word, name, stdout=unread_pipe)
        expect_cut_short(word, name, stdout=None, preexec_fn=lambda: os.close(1))
