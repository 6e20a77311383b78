#!/usr/bin/env python3
"""Runs the built program at a large university's size, and judges what it prints by SPEC.md's words.

It covers what the proofs don't: reading the file, ranking, the calls to Python, and printing. The model,
the checks and the makers of input are in support/.
"""
import contextlib
import csv
import json
import os
import random
import re
import subprocess
import sys
from concurrent.futures import ProcessPoolExecutor
from pathlib import Path

sys.dont_write_bytecode = True

from support.checks import (
    assert_same_lines, check_comparison, check_letters, check_next_sheet, check_offers, lost_offers, warnings,
)
from support.inputs import displace_holders, reply_and_add_places, scrambled, with_minimums
from support.model import BLANK_ROW, Intake, Round

AFTER = ["intake.json", "--after", "sheet.csv"]

# Scripts get a development build, whose runtime reports any long computation on standard error.
STALL_REPORT = re.compile(
    r"^A task has held its core .*\n(?:  .*\n|in a task whose parent is at\n)*|^It kept that core for .*\n", re.MULTILINE
)


def run(*arguments, exit_code=0, messages=()):
    """Checks the exit code and the lines on standard error, and returns the output."""
    result = subprocess.run([os.environ["PROGRAM"], *arguments], capture_output=True, text=True)
    assert result.returncode == exit_code, f"{arguments[0]} exited with {result.returncode}:\n{result.stderr}"
    assert_same_lines(STALL_REPORT.sub("", result.stderr).splitlines(), messages)
    return result.stdout


def invent(applicants, programs, seed):
    return run("invent", "--applicants", str(applicants), "--programs", str(programs), "--seed", str(seed))


def write_first_round(source):
    """Writes intake.json, and returns the model's round."""
    Path("intake.json").write_text(source)
    return Round(Intake(source))


def write_later_round(data, sheet, rng):
    """Also writes sheet.csv, as a spreadsheet might, with nothing in order."""
    source, columns = json.dumps(data), list(sheet[0])
    Path("intake.json").write_text(source)
    with open("sheet.csv", "w", encoding="utf-8-sig", newline="") as file:
        writer = csv.DictWriter(file, rng.sample(columns, len(columns)))
        writer.writeheader()
        writer.writerows(rng.sample(sheet, len(sheet)))
    return Round(Intake(source), sheet)


def try_first_round(source):
    """Returns the offers that were printed."""
    round = write_first_round(source)
    messages = list(warnings(round.intake))
    offers = run("offers", "intake.json", messages=messages)
    outcome = check_offers(round, offers)
    check_letters(round, outcome, run("explain", "intake.json", messages=messages))
    check_comparison(round, outcome, run("compare", "intake.json", messages=messages))
    return offers


def try_rounds(source, later_rounds):
    """Runs the first round and the later ones, then one with no new replies, and then one that's refused."""
    sheet = [BLANK_ROW | row for row in csv.DictReader(try_first_round(source).splitlines())]
    data, rng = json.loads(source), random.Random(2)
    for _ in range(later_rounds):
        reply_and_add_places(data, sheet, rng)
        round = write_later_round(data, sheet, rng)
        offers = run("offers", *AFTER, messages=warnings(round.intake))
        outcome = check_offers(round, offers)
        check_letters(round, outcome, run("explain", *AFTER, messages=warnings(round.intake)))
        sheet = check_next_sheet(round, offers)

    round = write_later_round(data, sheet, rng)
    offers = run("offers", *AFTER, messages=warnings(round.intake))
    assert check_offers(round, offers) == outcome, "fed back untouched"

    displace_holders(data, sheet, rng)
    messages = lost_offers(write_later_round(data, sheet, rng))
    for command in ["offers", "explain"]:
        assert run(command, *AFTER, exit_code=4, messages=messages) == ""


def try_in_folder(folder, source, later_rounds):
    os.mkdir(folder)
    with contextlib.chdir(folder):
        try_rounds(source, later_rounds)


def main():
    large = invent(50_000, programs=120, seed=7)
    untidy = scrambled(invent(5_000, programs=40, seed=8))
    minimums = with_minimums(scrambled(invent(5_000, programs=40, seed=9)))
    with ProcessPoolExecutor(3) as pool:
        trials = [
            pool.submit(try_in_folder, "large", large, later_rounds=1),
            pool.submit(try_in_folder, "untidy", untidy, later_rounds=4),
            pool.submit(try_in_folder, "minimums", minimums, later_rounds=4),
        ]
    for trial in trials:
        trial.result()  # This raises whatever the trial did.


if __name__ == "__main__":
    main()
