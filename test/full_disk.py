#!/usr/bin/env python3
"""Runs the built program, $PROGRAM, with its standard output on a full disk."""
import os
import subprocess
import sys
from pathlib import Path

FULL_DISK = Path("/dev/full")

if not FULL_DISK.exists():
    Path(os.environ["SKIP_FILE"]).write_text(f"this system has no {FULL_DISK}")
    sys.exit()

with FULL_DISK.open("w") as full:
    result = subprocess.run([os.environ["PROGRAM"], "1-3"], stdout=full, stderr=subprocess.PIPE, text=True)

assert result.returncode == 3 and "cut short" in result.stderr, result
