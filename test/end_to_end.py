#!/usr/bin/env python3
"""Runs the built program at a large university's size, and judges what it prints by SPEC.md's words.

This shares no code with the program or the old module, so it covers what the proofs don't: reading
the file, ranking, turning names into positions and back, and printing.
"""
import collections
import csv
import json
import os
import re
import subprocess


def run(*arguments):
    return subprocess.run([os.environ["PROGRAM"], *arguments], check=True, stdout=subprocess.PIPE, text=True).stdout


source = run("invent", "--applicants", "50000", "--programs", "120", "--seed", "7")
with open("intake.json", "w") as file:
    file.write(source)
intake = json.loads(source)
applicants = intake["applicants"]
weights = {program["name"]: program["weights"] for program in intake["programs"]}
places = {program["name"]: {"general": program["general"], **program["reserved"]} for program in intake["programs"]}

queues = collections.defaultdict(list)
for applicant in applicants:
    for program in applicant["choices"]:
        points = sum(weight * applicant["scores"][subject] for subject, weight in weights[program].items())
        queues[program].append((-points, applicant["number"]))

# (rank, points), by (program, application number)
standings = {
    (program, number): (rank, -negated)
    for program, queue in queues.items()
    for rank, (negated, number) in enumerate(sorted(queue), 1)
}

rows = list(csv.DictReader(run("offers", "intake.json").splitlines()))
assert [int(row["number"]) for row in rows] == [applicant["number"] for applicant in applicants], "one row each"

holders = collections.defaultdict(list)
for applicant, row in zip(applicants, rows):
    if row["program"]:
        assert row["program"] in applicant["choices"], f"not chosen: {row}"
        assert row["place"] in ["general", *applicant["categories"]], f"not eligible: {row}"
        holders[row["program"], row["place"]].append(standings[row["program"], applicant["number"]])
for (program, kind), held in holders.items():
    assert len(held) <= places[program][kind], f"over capacity: {program}, {kind}"
cutoffs = {quota: max(held) for quota, held in holders.items()}

letters = run("explain", "intake.json").split("\n\n")
for applicant, row, letter in zip(applicants, rows, letters, strict=True):
    expected = []
    for program in applicant["choices"]:
        if program == row["program"]:
            break
        own = standings[program, applicant["number"]]
        expected.append(own)
        for kind, count in places[program].items():
            if kind in ["general", *applicant["categories"]]:
                assert len(holders[program, kind]) == count, f"an empty place in {program}: {row}"
                assert cutoffs[program, kind] < own, f"passed over for {program}: {row}"
                expected.append(cutoffs[program, kind])
    quoted = [(int(rank), int(points)) for rank, points in re.findall(r"rank (\d+) with (\d+) point", letter)]
    assert quoted == expected, letter

report = run("compare", "intake.json")
assert "Old rounds: the rules are broken\n" in report
assert "Deferred acceptance: every rule is kept\n" in report
