#!/usr/bin/env python3
"""Runs the built program, $PROGRAM, at full size, and compares its tables with a plain version."""
import zlib
from operator import xor

from program import expect_refusal, run, sheet, table, unwrapped


def expect_phrase(arguments, phrase):
    assert phrase in unwrapped(sheet(arguments)), (arguments, phrase)


def plain_octal(digits, last):
    values = []
    for heap in range(last + 1):
        reached = set()
        for taken, digit in enumerate(map(int, digits), 1):
            rest = heap - taken
            if digit & 1 and rest == 0:
                reached.add(0)
            if digit & 2 and rest > 0:
                reached.add(values[rest])
            if digit & 4 and rest > 1:
                reached.update(map(xor, values[1 : rest // 2 + 1], values[rest - 1 : 0 : -1]))
        values.append(min(set(range(len(reached) + 1)) - reached))
    return values


# The values of the first game grow into the hundreds, and those of the second stay below 32.
assert table("0.6", 20_000) == plain_octal("6", 20_000)
assert table("0.156", 5_000) == plain_octal("156", 5_000)

# Checksums of whole tables, from the solver before it was tuned, which tried every split.
for rules, last, checksum in [
    ("0.6", 100_000, 0xF31D6986),
    ("0.007", 100_000, 0xF22C2B4C),
    ("0:uneven", 100_000, 0x042E7D38),
    ("1,3,4 2:split", 100_000, 0xD9679BF0),
    ("0.76", 100_000, 0x95583ECC),
    ("0.127", 100_000, 0x1CD5DEE5),
    ("1-10:any", 100_000, 0x88AB3722),
    ("1-20:any", 60_000, 0x9181BD7F),
    ("1-1000:any", 50_000, 0xA1CBBAAD),
    ("1+ 0,40:uneven", 50_000, 0x839BC9CB),
]:
    assert zlib.crc32(str(table(rules, last)).encode()) == checksum, rules

# Published periods that start late.
expect_phrase("0.156", "forever: from heap 3,479 on, the values repeat every 349.")
expect_phrase("0.356", "forever: from heap 7,315 on, the values repeat every 142.")
expect_phrase("0.644", "forever: from heap 3,256 on, the values repeat every 442.")
expect_phrase("0.165", "forever: from heap 5,181 on, the values repeat every 1,550.")
expect_phrase("0.127 --up-to 100000", "forever: from heap 46,578 on, the values repeat every 4.")
expect_phrase("0.127 --up-to 60000", "Not proved, and only checked up to heap 60,000: from heap 46,578")
expect_phrase("0:uneven --up-to 100000", "Checked up to heap 100,000, and found no repeating pattern.")
expect_phrase("0.6 --table 100000 --heaps 100000,99999,7", "The total is now 0")

# Nim and Lasker's Nim have known values, which reach the largest that can be held.
assert table("1+", 65_535) == list(range(65_536))
lasker = [0] + [heap + {3: 1, 0: -1}.get(heap % 4, 0) for heap in range(1, 65_535)]
assert table("1+ 0:split", 65_534) == lasker

# A split that takes a match doesn't change Nim, but it has the helpers at work when the solver stops.
for rules, heap in [
    ("1+", 65_536),
    ("1+ 0:split", 65_535),
    ("1+:any", 65_536),
    ("1+ 3:uneven", 65_536),
    ("1-65536 40-90:split", 65_536),
]:
    expect_refusal(run(f"{rules} --up-to 100000"), f"the value of heap {heap} is too large to hold")
