#!/usr/bin/env python3
"""Runs the built program at a large university's size, and judges what it prints by SPEC.md's words.

This shares no code with the program, and only asks the old module for the outcome of its rounds. So
it covers what the proofs don't: reading the file, ranking, the calls to Python, and printing.
"""
import collections
import csv
import itertools
import json
import os
import random
import re
import subprocess
import sys
from pathlib import Path

sys.dont_write_bytecode = True
sys.path.insert(0, str(Path(__file__).resolve().parent.parent / "legacy"))

from admissions import fill_vacancies

# Scripts get a development build, whose runtime reports any long computation on standard error.
STALL_REPORT = re.compile(
    r"^A task has held its core .*\n(?:  .*\n|in a task whose parent is at\n)*|^It kept that core for .*\n", re.MULTILINE
)


def run(command, *arguments):
    """Checks the command's warnings, and returns its output."""
    result = subprocess.run([os.environ["PROGRAM"], command, *arguments], capture_output=True, text=True)
    assert result.returncode == 0, f"{command} exited with {result.returncode}:\n{result.stderr}"
    expected = [] if command == "invent" else warnings(Path(arguments[0]).read_text())
    assert_same_lines(STALL_REPORT.sub("", result.stderr).splitlines(), expected)
    return result.stdout


def warnings(source):
    firsts = {}
    for each in json.loads(source)["applicants"]:
        first = firsts.setdefault((each["name"], frozenset(each["scores"].items())), each["number"])
        if first != each["number"]:
            yield f"admissions: applicants {first} and {each['number']} have the same name and scores"


def assert_same_lines(printed, expected):
    for line, wanted in itertools.zip_longest(printed, expected):
        assert line == wanted, f"printed {line!r}, but expected {wanted!r}"


BLANK_ROW = {"program": "", "reply": "", "declined": ""}


def above(applicant, program):
    return list(itertools.takewhile(lambda choice: choice != program, applicant["choices"]))


def open_choices(applicant):
    offer, reply = applicant["row"]["program"], applicant["row"]["reply"]
    if reply:
        return {"accept": [offer], "decline": above(applicant, offer), "withdraw": []}[reply]
    return above(applicant, offer) + [offer] if offer else above(applicant, applicant["row"]["declined"])


def held_offer(applicant):
    return applicant["row"]["program"] if applicant["row"]["reply"] in ["accept", ""] else ""


def last_declined(applicant):
    return applicant["row"]["program" if applicant["row"]["reply"] == "decline" else "declined"]


class Intake:
    """A quota is a (program, kind of place), and an outcome is a quota by application number."""

    def __init__(self, source, sheet=()):
        data = json.loads(source)
        self.programs, self.applicants = data["programs"], data["applicants"]
        rows = {int(row["number"]): row for row in sheet}
        for applicant in self.applicants:
            applicant["row"] = rows.get(applicant["number"], BLANK_ROW)
        for program in self.programs:
            reserved = program["reserved"]
            program["reserved"] = {kind: reserved[kind] for kind in data["categories"] if kind in reserved}
        self.places = {each["name"]: {"general": each["general"], **each["reserved"]} for each in self.programs}
        self.minimums = {each["name"]: each.get("minimum", 0) for each in self.programs}

        weights = {program["name"]: program["weights"] for program in self.programs}
        queues = collections.defaultdict(list)
        for applicant in self.applicants:
            for program in applicant["choices"]:
                points = sum(weight * applicant["scores"][subject] for subject, weight in weights[program].items())
                queues[program].append((-points, applicant["number"]))

        # (rank, points), by (program, application number)
        self.standings = {
            (program, number): (rank, -negated)
            for program, queue in queues.items()
            for rank, (negated, number) in enumerate(sorted(queue), 1)
        }

    def misses_minimum(self, applicant, program):
        return self.standings[program, applicant["number"]][1] < self.minimums[program]

    def kinds(self, applicant, program):
        if self.misses_minimum(applicant, program):
            return []
        return [kind for kind in self.places[program] if kind in ["general", *applicant["categories"]]]

    def holders(self, outcome):
        """The standings of each quota's holders, best first."""
        holders = collections.defaultdict(list)
        for number, quota in outcome.items():
            holders[quota].append(self.standings[quota[0], number])
        for held in holders.values():
            held.sort()
        return holders

    def old_outcome(self):
        enrollments = fill_vacancies(self.programs, self.applicants)
        return {number: (program, category or "general") for number, program, category in enrollments}

    def textbook_outcome(self):
        """In each round, all who have no offer ask their next quota, which keeps the best that it has seen."""
        untried = {
            each["number"]: [(program, kind) for program in open_choices(each) for kind in self.kinds(each, program)]
            for each in self.applicants
        }
        queues, refused = collections.defaultdict(list), list(untried)
        while refused:
            for number in refused:
                if untried[number]:
                    quota = untried[number].pop(0)
                    queues[quota].append((self.standings[quota[0], number], number))
            refused = []
            for (program, kind), queue in queues.items():
                queue.sort()
                while len(queue) > self.places[program][kind]:
                    refused.append(queue.pop()[1])
        return {number: quota for quota, queue in queues.items() for _, number in queue}


def missed(applicant, outcome):
    """The open choices that the applicant would rather have."""
    program, _ = outcome.get(applicant["number"], (None, None))
    return list(itertools.takewhile(lambda choice: choice != program, open_choices(applicant)))


def person(applicant):
    return f"{applicant['name']} (no. {applicant['number']})"


def choice(applicant, program):
    return f"{program} (choice {applicant['choices'].index(program) + 1})"


def place(applicant, outcome):
    quota = outcome.get(applicant["number"])
    return f"{choice(applicant, quota[0])}, {quota[1]} place" if quota else "no place"


def with_unit(points):
    return f"{points} {'point' if points == 1 else 'points'}"


def standing(rank, points):
    return f"rank {rank} with {with_unit(points)}"


def check_offers(intake, printed):
    """Returns the outcome that was printed."""
    rows = list(csv.DictReader(printed.splitlines()))
    assert [int(row["number"]) for row in rows] == [each["number"] for each in intake.applicants], "one row each"

    outcome = {}
    for applicant, row in zip(intake.applicants, rows):
        assert row["name"] == applicant["name"], f"someone else's name: {row}"
        if row["program"] or row["place"]:
            assert row["program"] in open_choices(applicant), f"not an open choice: {row}"
            assert row["place"] in intake.kinds(applicant, row["program"]), f"not eligible: {row}"
            outcome[applicant["number"]] = row["program"], row["place"]
    for (program, kind), held in intake.holders(outcome).items():
        assert len(held) <= intake.places[program][kind], f"over capacity: {program}, {kind}"
    assert outcome == intake.textbook_outcome(), "not the outcome of deferred acceptance"
    return outcome


def check_letters(intake, outcome, printed):
    holders = intake.holders(outcome)
    for applicant, letter in zip(intake.applicants, printed.split("\n\n"), strict=True):
        expected = [f"{person(applicant)}: {place(applicant, outcome)}"]
        for program in missed(applicant, outcome):
            own = intake.standings[program, applicant["number"]]
            expected.append(f"  Not admitted to {choice(applicant, program)}, at {standing(*own)}:")
            if intake.misses_minimum(applicant, program):
                expected.append(f"    the minimum was {with_unit(intake.minimums[program])}")
            for kind in intake.kinds(applicant, program):
                held = holders[program, kind]
                assert len(held) == intake.places[program][kind], f"an empty place in {program}: {applicant}"
                if held:
                    assert held[-1] < own, f"passed over for {program}: {applicant}"
                    note = " (a tie goes to the lower application number)" if held[-1][1] == own[1] else ""
                    expected.append(f"    the {kind} cutoff was {standing(*held[-1])}{note}")
                else:
                    expected.append(f"    there are no {kind} places")
        if ending := {"withdraw": "Withdrew", "accept": "Accepted"}.get(applicant["row"]["reply"]):
            expected.append(f"  {ending}")
        elif last_declined(applicant):
            expected.append(f"  Declined {choice(applicant, last_declined(applicant))}")
        assert_same_lines(letter.splitlines(), expected)


def complaints(intake, outcome):
    """The report's lines for each applicant who was passed over, by application number."""
    holders, found = intake.holders(outcome), collections.defaultdict(list)
    for applicant in intake.applicants:
        for program in missed(applicant, outcome):
            own = intake.standings[program, applicant["number"]]
            for kind in intake.kinds(applicant, program):
                held = holders[program, kind]
                if len(held) < intake.places[program][kind]:
                    reason = f"not every {kind} place was filled"
                elif held and own < held[-1]:
                    reason = f"the last {kind} place went to {standing(*held[-1])}"
                else:
                    continue
                found[applicant["number"]] += [
                    f"  {person(applicant)} was passed over for {choice(applicant, program)}, at {standing(*own)}:",
                    f"    {reason}",
                ]
    return found


def ineligible(intake, outcome):
    """The report's lines for each place that's below a minimum, in the outcome's order."""
    applicants = {each["number"]: each for each in intake.applicants}
    return [
        [
            f"  {person(applicants[number])} isn't eligible for {choice(applicants[number], program)}, "
            f"at {standing(*intake.standings[program, number])}:",
            f"    the minimum was {with_unit(intake.minimums[program])}",
        ]
        for number, (program, _) in outcome.items()
        if intake.misses_minimum(applicants[number], program)
    ]


def differences(intake, old, new):
    counts, lines = {"better off": 0, "worse off": 0, "moved within a program": 0}, []
    for applicant in intake.applicants:
        if old.get(applicant["number"]) != new.get(applicant["number"]):
            gain = len(missed(applicant, old)) - len(missed(applicant, new))
            change = "better off" if gain > 0 else "worse off" if gain < 0 else "moved within a program"
            counts[change] += 1
            lines += [f"  {person(applicant)} is {change}:", f"    {place(applicant, old)} -> {place(applicant, new)}"]
    assert len({0, *counts.values()}) == 4, "this intake wouldn't show totals that were mixed up"
    return ["Differences: " + ", ".join(f"{count:,} {change}" for change, count in counts.items()), *lines]


def totals(intake, outcome):
    placed = [applicant for applicant in intake.applicants if applicant["number"] in outcome]
    return {
        "Applicants with a place": len(placed),
        "Applicants with their first choice": sum(not missed(applicant, outcome) for applicant in placed),
        "Applicants with no place": len(intake.applicants) - len(placed),
        "Applicants with several places": 0,
        "Places given to the ineligible": len(ineligible(intake, outcome)),
        "Capacities exceeded": 0,
        "Applicants wrongly passed over": len(complaints(intake, outcome)),
    }


def check_comparison(intake, new, printed):
    old = intake.old_outcome()
    before, after = totals(intake, old), totals(intake, new)
    distinct = 9 if any(intake.minimums.values()) else 8
    assert len({*before.values(), *after.values()}) == distinct, "this intake wouldn't show totals that were mixed up"
    rows = [("", "Old rounds", "Deferred acceptance")]
    rows += [(label, f"{before[label]:,}", f"{after[label]:,}") for label in before]
    expected = [
        *(f"{label:34}  {left:>10}  {right:>19}" for label, left, right in rows),
        "",
        "Old rounds: the rules are broken",
        *itertools.chain.from_iterable(ineligible(intake, old)),
        *itertools.chain.from_iterable(complaints(intake, old).values()),
        "",
        "Deferred acceptance: every rule is kept",
        "",
        *differences(intake, old, new),
    ]
    assert_same_lines(printed.splitlines(), expected)


def scrambled(source):
    """An invented intake is tidy. This one has nothing in order, many ties, and quotas with no places."""
    data, rng = json.loads(source), random.Random(1)
    rng.shuffle(data["programs"])
    for program in data["programs"]:
        program["general"] = rng.choice([0, 1, 1, 1, 2]) * program["general"]
        categories = rng.sample(data["categories"], len(data["categories"]))
        program["reserved"] = {category: rng.choice([0, 5, 20]) for category in categories}
    for applicant, number in zip(data["applicants"], rng.sample(range(10**6), len(data["applicants"]))):
        applicant["number"] = number
        applicant["scores"] = {subject: score // 200 for subject, score in applicant["scores"].items()}
        rng.shuffle(applicant["categories"])
        if rng.random() < 0.02:
            applicant["choices"] = []
    rng.shuffle(data["categories"])
    return json.dumps(data)


def with_minimums(source):
    """Most programs get a minimum, which some of their applicants reach exactly or miss by a point."""
    data, rng, points = json.loads(source), random.Random(3), collections.defaultdict(list)
    for (program, _), (_, earned) in Intake(source).standings.items():
        points[program].append(earned)
    for program in data["programs"]:
        if rng.random() < 0.8:
            earned = rng.choice(points[program["name"]])
            program["minimum"] = rng.choice([0, earned, earned, earned + 1])
    return json.dumps(data)


def check_next_sheet(intake, printed):
    """Returns its rows."""
    assert printed.startswith("number,name,program,place,reply,declined,change\n")
    rows = list(csv.DictReader(printed.splitlines()))
    for applicant, row in zip(intake.applicants, rows, strict=True):
        if held := held_offer(applicant):
            assert row["program"] in [*above(applicant, held), held], f"an offer was taken back: {row}"
            change = "" if row["program"] == held else "up"
        else:
            change = "new" if row["program"] else ""
        reply = applicant["row"]["reply"].replace("decline", "")
        assert (row["reply"], row["declined"], row["change"]) == (reply, last_declined(applicant), change), row
    assert {row["change"] for row in rows} == {"", "new", "up"}, "this round wouldn't show every change"
    return rows


def prepare_round(data, sheet, rng):
    """Writes the intake, and the sheet as a spreadsheet might, with nothing in order."""
    source, columns = json.dumps(data), list(sheet[0])
    Path("intake.json").write_text(source)
    with open("sheet.csv", "w", encoding="utf-8-sig", newline="") as file:
        writer = csv.DictWriter(file, rng.sample(columns, len(columns)))
        writer.writeheader()
        writer.writerows(rng.sample(sheet, len(sheet)))
    return Intake(source, sheet)


AFTER = ["intake.json", "--after", "sheet.csv"]


def check_refusal(intake):
    outcome = intake.textbook_outcome()
    losers = [each for each in intake.applicants if held_offer(each) and each["number"] not in outcome]
    assert len(losers) > 1, "this round wouldn't show the order of the losses"
    expected = [f"admissions: applicant {each['number']} would lose the offer of {held_offer(each)}" for each in losers]
    for command in ["offers", "explain"]:
        result = subprocess.run([os.environ["PROGRAM"], command, *AFTER], capture_output=True, text=True)
        assert (result.returncode, result.stdout) == (4, "")
        assert_same_lines(STALL_REPORT.sub("", result.stderr).splitlines(), expected)


def check_later_rounds(source, first_offers, count):
    data, rng = json.loads(source), random.Random(2)
    sheet = [BLANK_ROW | row for row in csv.DictReader(first_offers.splitlines())]
    for _ in range(count):
        for row in sheet:
            if rng.random() < 0.05:
                row["reply"] = "withdraw"
            elif row["program"] and not row["reply"]:
                row["reply"] = rng.choice(["", "", "accept", "decline"])
        for program in data["programs"]:
            program["general"] += rng.choice([0, 0, 3])
        intake, printed = prepare_round(data, sheet, rng), run("offers", *AFTER)
        outcome = check_offers(intake, printed)
        check_letters(intake, outcome, run("explain", *AFTER))
        sheet = check_next_sheet(intake, printed)

    assert check_offers(prepare_round(data, sheet, rng), run("offers", *AFTER)) == outcome, "fed back untouched"

    # Late applicants, corrected scores and cuts all cost some holders their places.
    for number, applicant in enumerate(rng.sample(data["applicants"], 100), 10**6):
        data["applicants"].append(applicant | {"number": number})
        sheet.append(BLANK_ROW | {"number": number})
    for applicant in rng.sample(data["applicants"], 100):
        applicant["scores"] = dict.fromkeys(applicant["scores"], 0)
    for program in data["programs"][::2]:
        program["general"] //= 2
    check_refusal(prepare_round(data, sheet, rng))


def check(source, later_rounds):
    Path("intake.json").write_text(source)
    intake, offers = Intake(source), run("offers", "intake.json")
    outcome = check_offers(intake, offers)
    check_letters(intake, outcome, run("explain", "intake.json"))
    check_comparison(intake, outcome, run("compare", "intake.json"))
    check_later_rounds(source, offers, later_rounds)


check(run("invent", "--applicants", "50000", "--programs", "120", "--seed", "7"), later_rounds=1)
check(scrambled(run("invent", "--applicants", "5000", "--programs", "40", "--seed", "8")), later_rounds=4)
check(with_minimums(scrambled(run("invent", "--applicants", "5000", "--programs", "40", "--seed", "9"))), later_rounds=4)
