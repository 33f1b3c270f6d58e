#!/usr/bin/env python3
"""Times builds on a batch of forty games, and checks that they all print the same sheets.

Usage: bench/batch.py [-v] [--rounds N] PROGRAM...
"""
import argparse
import statistics
import subprocess
import time

GAMES = {
    "growing": [
        "0.6", "0.007", "0:uneven", "1,3,4 2:split", "1-10:any", "0.04", "0.06", "0.36", "0.37",
        "0.64", "0.74", "0.76", "0.004", "0.005", "0.016", "0.163", "1-3:any", "0.006",
        "1,2 1:uneven", "1 3-5:split",
    ],
    "settling": [
        "0.77", "0.137", "0.156", "0.127", "0.07", "0.356", "0.644", "0.165", "0.45", "2,5,7:any",
    ],
    "unsplit": ["1-3", "1,3,4", "2,5,7", "1,4,9,16,25,36", "1,100"],
    "wide": ["1+", "1+ 0:split", "1-1000:any", "2+", "1+:any"],
}


def timed(command):
    start = time.perf_counter()
    sheet = subprocess.run(command, stdout=subprocess.PIPE, check=True).stdout
    return time.perf_counter() - start, sheet


def median_times(programs, arguments, rounds):
    runs = [[timed([program, *arguments]) for program in programs] for _ in range(rounds)]
    assert len({sheet for row in runs for _, sheet in row}) == 1, f"the sheets differ: {arguments}"
    return [statistics.median(seconds for seconds, _ in column) for column in zip(*runs)]


def show(label, rows):
    print(f"{label:26}" + "".join(f"{1000 * sum(column):10.1f} ms" for column in zip(*rows)))


parser = argparse.ArgumentParser()
parser.add_argument("programs", nargs="+")
parser.add_argument("--rounds", type=int, default=3)
parser.add_argument("-v", action="store_true", help="show each run")
options = parser.parse_args()

batch = []
for kind, games in GAMES.items():
    rows = []
    for game in games:
        for last in [30_000, 50_000 if kind == "wide" else 100_000]:
            arguments = [*game.split(), "--up-to", str(last)]
            rows.append(median_times(options.programs, arguments, options.rounds))
            if options.v:
                show(f"  {game} to {last}", rows[-1:])
    show(kind, rows)
    batch += rows
show("the whole batch", batch)
