"""Runs the built program, $PROGRAM, for the scripts in this folder, and reads what it prints."""
import os
import re
import subprocess

MOST_SECONDS = 30


def run(arguments, cores=None, stdout=subprocess.PIPE, **options):
    """Any other options are subprocess.run's."""
    command = [os.environ["PROGRAM"], *arguments.split()]
    environment = {**os.environ, "STET_CORES": str(cores)} if cores else None
    return subprocess.run(
        command,
        env=environment,
        stdout=stdout,
        stderr=subprocess.PIPE,
        text=True,
        timeout=MOST_SECONDS,
        **options,
    )


def timed_run(arguments):
    """Also returns the processor's time, which depends little on how busy the machine is."""
    before = os.times()
    result = run(arguments, cores=1)  # Idle helpers would add to that time.
    after = os.times()
    seconds = after.children_user + after.children_system
    return result, seconds - before.children_user - before.children_system


def sheet_of(result):
    """The output of a run that has to have succeeded."""
    assert (result.returncode, result.stderr) == (0, ""), (result.args, result.stderr)
    return result.stdout


def sheet(arguments, cores=None):
    return sheet_of(run(arguments, cores))


def expect_refusal(result, phrase):
    assert (result.returncode, result.stdout) == (1, ""), result.args
    assert phrase in result.stderr, (result.args, result.stderr)


def unwrapped(text):
    """The text, with each run of spaces and line breaks as one space."""
    return " ".join(text.split())


def read_table(text):
    rows = re.findall(r"^ *\d+ \|(.*)", text, re.MULTILINE)
    return [int(cell) for row in rows for cell in row.split()]


def read_pattern(text):
    """Returns the start and the period, or None if the sheet gives no pattern."""
    match = re.search(r"from heap ([\d,]+) on, the values repeat every ([\d,]+)", unwrapped(text))
    return tuple(int(number.replace(",", "")) for number in match.groups()) if match else None


def table(rules, last, cores=None):
    """The printed value of each heap up to `last`, with no more heaps than that worked out."""
    return read_table(sheet(f"{rules} --up-to 1 --table {last}", cores))
