#!/usr/bin/env python3
"""Times what --moves adds to the built program, $PROGRAM, on games with large counts."""
import os
import subprocess
import zlib

MOST_SECONDS_ADDED = 3


def timed(arguments):
    """Also returns the processor's time, which depends little on how busy the machine is."""
    command = [os.environ["PROGRAM"], *arguments.split()]
    one_core = {**os.environ, "STET_CORES": "1"}  # Idle helpers would add to that time.
    before = os.times()
    result = subprocess.run(command, capture_output=True, text=True, timeout=30, env=one_core)
    after = os.times()
    seconds = after.children_user + after.children_system
    return result, seconds - before.children_user - before.children_system


def with_moves(arguments):
    """Returns the sheet, or None if it's refused for its list. Either has to come in time."""
    _, usual_seconds = timed(arguments)
    result, seconds = timed(f"{arguments} --moves")
    assert seconds - usual_seconds < MOST_SECONDS_ADDED, (arguments, usual_seconds, seconds)
    if "too many moves" in result.stderr:
        assert (result.returncode, result.stdout) == (1, ""), arguments
        return None
    assert (result.returncode, result.stderr) == (0, ""), (arguments, result.stderr)
    return result.stdout


# The checksums are of the sheets that a search of every split gave.
for arguments, checksum in [
    ("10000+:uneven --table 20004", 0x4A13D641),
    ("10000+:split --table 20003", 0x492452AC),
    ("10000+:split --table 25000", 0x6B85F059),
    ("2-6307:clear 85821-86560:split --up-to 100000 --table 85824", 0xAC1686AF),
]:
    assert zlib.crc32(with_moves(arguments).encode()) == checksum, arguments

assert with_moves("10000-10390:split --table 20003") is None
