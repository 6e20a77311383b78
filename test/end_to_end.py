#!/usr/bin/env python3
"""Runs the built program at a large university's size, and judges what it prints by SPEC.md's words.

This shares no code with the program, and only asks the old module for the outcome of its rounds. So
it covers what the proofs don't: reading the file, ranking, the calls to Python, and printing.
"""
import collections
import csv
import itertools
import json
import os
import random
import re
import subprocess
import sys
from pathlib import Path

sys.dont_write_bytecode = True
sys.path.insert(0, str(Path(__file__).resolve().parent.parent / "legacy"))

from admissions import fill_vacancies

# Scripts get a development build, whose runtime reports any long computation on standard error.
STALL_REPORT = re.compile(
    r"^A task has held its core .*\n(?:  .*\n|in a task whose parent is at\n)*|^It kept that core for .*\n", re.MULTILINE
)


def run(*arguments, exit_code=0, messages=()):
    """Checks the exit code and the lines on standard error, and returns the output."""
    result = subprocess.run([os.environ["PROGRAM"], *arguments], capture_output=True, text=True)
    assert result.returncode == exit_code, f"{arguments[0]} exited with {result.returncode}:\n{result.stderr}"
    assert_same_lines(STALL_REPORT.sub("", result.stderr).splitlines(), messages)
    return result.stdout


def warnings(intake):
    firsts = {}
    for each in intake.applicants:
        first = firsts.setdefault((each["name"], frozenset(each["scores"].items())), each["number"])
        if first != each["number"]:
            yield f"admissions: applicants {first} and {each['number']} have the same name and scores"


def assert_same_lines(printed, expected):
    for line, wanted in itertools.zip_longest(printed, expected):
        assert line == wanted, f"printed {line!r}, but expected {wanted!r}"


BLANK_ROW = {"program": "", "reply": "", "declined": ""}


def above(applicant, program):
    return list(itertools.takewhile(lambda choice: choice != program, applicant["choices"]))


class Intake:
    """A quota is a (program, kind of place), and an outcome is a quota by application number."""

    def __init__(self, source):
        data = json.loads(source)
        self.programs, self.applicants = data["programs"], data["applicants"]
        for program in self.programs:
            reserved = program["reserved"]
            program["reserved"] = {kind: reserved[kind] for kind in data["categories"] if kind in reserved}
        self.places = {each["name"]: {"general": each["general"], **each["reserved"]} for each in self.programs}
        self.minimums = {each["name"]: each.get("minimum", 0) for each in self.programs}

        weights = {program["name"]: program["weights"] for program in self.programs}
        queues = collections.defaultdict(list)
        for applicant in self.applicants:
            for program in applicant["choices"]:
                points = sum(weight * applicant["scores"][subject] for subject, weight in weights[program].items())
                queues[program].append((-points, applicant["number"]))

        # (rank, points), by (program, application number)
        self.standings = {
            (program, number): (rank, -negated)
            for program, queue in queues.items()
            for rank, (negated, number) in enumerate(sorted(queue), 1)
        }

    def misses_minimum(self, applicant, program):
        return self.standings[program, applicant["number"]][1] < self.minimums[program]

    def kinds(self, applicant, program):
        if self.misses_minimum(applicant, program):
            return []
        return [kind for kind in self.places[program] if kind in ["general", *applicant["categories"]]]

    def holders(self, outcome):
        """The standings of each quota's holders, best first."""
        holders = collections.defaultdict(list)
        for number, quota in outcome.items():
            holders[quota].append(self.standings[quota[0], number])
        for held in holders.values():
            held.sort()
        return holders

    def old_outcome(self):
        enrollments = fill_vacancies(self.programs, self.applicants)
        return {number: (program, category or "general") for number, program, category in enrollments}


class Round:
    """An intake, with the sheet of replies to the round before. The first round has no sheet."""

    def __init__(self, intake, sheet=()):
        self.intake = intake
        self.rows = {int(row["number"]): row for row in sheet}

    def row(self, applicant):
        return self.rows.get(applicant["number"], BLANK_ROW)

    def open_choices(self, applicant):
        row = self.row(applicant)
        offer, reply = row["program"], row["reply"]
        if reply:
            return {"accept": [offer], "decline": above(applicant, offer), "withdraw": []}[reply]
        return above(applicant, offer) + [offer] if offer else above(applicant, row["declined"])

    def held_offer(self, applicant):
        row = self.row(applicant)
        return row["program"] if row["reply"] in ["accept", ""] else ""

    def last_declined(self, applicant):
        row = self.row(applicant)
        return row["program" if row["reply"] == "decline" else "declined"]

    def missed(self, applicant, outcome):
        """The open choices that the applicant would rather have."""
        program, _ = outcome.get(applicant["number"], (None, None))
        return list(itertools.takewhile(lambda choice: choice != program, self.open_choices(applicant)))

    def textbook_outcome(self):
        """In each round, all who have no offer ask their next quota, which keeps the best that it has seen."""
        intake = self.intake
        untried = {
            each["number"]: [
                (program, kind) for program in self.open_choices(each) for kind in intake.kinds(each, program)
            ]
            for each in intake.applicants
        }
        queues, refused = collections.defaultdict(list), list(untried)
        while refused:
            for number in refused:
                if untried[number]:
                    quota = untried[number].pop(0)
                    queues[quota].append((intake.standings[quota[0], number], number))
            refused = []
            for (program, kind), queue in queues.items():
                queue.sort()
                while len(queue) > intake.places[program][kind]:
                    refused.append(queue.pop()[1])
        return {number: quota for quota, queue in queues.items() for _, number in queue}


def person(applicant):
    return f"{applicant['name']} (no. {applicant['number']})"


def choice(applicant, program):
    return f"{program} (choice {applicant['choices'].index(program) + 1})"


def place(applicant, outcome):
    quota = outcome.get(applicant["number"])
    return f"{choice(applicant, quota[0])}, {quota[1]} place" if quota else "no place"


def with_unit(points):
    return f"{points} {'point' if points == 1 else 'points'}"


def standing(rank, points):
    return f"rank {rank} with {with_unit(points)}"


def check_offers(round, printed):
    """Returns the outcome that was printed."""
    intake, rows = round.intake, list(csv.DictReader(printed.splitlines()))
    assert [int(row["number"]) for row in rows] == [each["number"] for each in intake.applicants], "one row each"

    outcome = {}
    for applicant, row in zip(intake.applicants, rows):
        assert row["name"] == applicant["name"], f"someone else's name: {row}"
        if row["program"] or row["place"]:
            assert row["program"] in round.open_choices(applicant), f"not an open choice: {row}"
            assert row["place"] in intake.kinds(applicant, row["program"]), f"not eligible: {row}"
            outcome[applicant["number"]] = row["program"], row["place"]
    for (program, kind), held in intake.holders(outcome).items():
        assert len(held) <= intake.places[program][kind], f"over capacity: {program}, {kind}"
    assert outcome == round.textbook_outcome(), "not the outcome of deferred acceptance"
    return outcome


def check_letters(round, outcome, printed):
    intake = round.intake
    holders = intake.holders(outcome)
    for applicant, letter in zip(intake.applicants, printed.split("\n\n"), strict=True):
        expected = [f"{person(applicant)}: {place(applicant, outcome)}"]
        for program in round.missed(applicant, outcome):
            own = intake.standings[program, applicant["number"]]
            expected.append(f"  Not admitted to {choice(applicant, program)}, at {standing(*own)}:")
            if intake.misses_minimum(applicant, program):
                expected.append(f"    the minimum was {with_unit(intake.minimums[program])}")
            for kind in intake.kinds(applicant, program):
                held = holders[program, kind]
                assert len(held) == intake.places[program][kind], f"an empty place in {program}: {applicant}"
                if held:
                    assert held[-1] < own, f"passed over for {program}: {applicant}"
                    note = " (a tie goes to the lower application number)" if held[-1][1] == own[1] else ""
                    expected.append(f"    the {kind} cutoff was {standing(*held[-1])}{note}")
                else:
                    expected.append(f"    there are no {kind} places")
        if ending := {"withdraw": "Withdrew", "accept": "Accepted"}.get(round.row(applicant)["reply"]):
            expected.append(f"  {ending}")
        elif round.last_declined(applicant):
            expected.append(f"  Declined {choice(applicant, round.last_declined(applicant))}")
        assert_same_lines(letter.splitlines(), expected)


def complaints(round, outcome):
    """The report's lines for each applicant who was passed over, by application number."""
    intake = round.intake
    holders, found = intake.holders(outcome), collections.defaultdict(list)
    for applicant in intake.applicants:
        for program in round.missed(applicant, outcome):
            own = intake.standings[program, applicant["number"]]
            for kind in intake.kinds(applicant, program):
                held = holders[program, kind]
                if len(held) < intake.places[program][kind]:
                    reason = f"not every {kind} place was filled"
                elif held and own < held[-1]:
                    reason = f"the last {kind} place went to {standing(*held[-1])}"
                else:
                    continue
                found[applicant["number"]] += [
                    f"  {person(applicant)} was passed over for {choice(applicant, program)}, at {standing(*own)}:",
                    f"    {reason}",
                ]
    return found


def ineligible(intake, outcome):
    """The report's lines for each place that's below a minimum, in the outcome's order."""
    applicants = {each["number"]: each for each in intake.applicants}
    return [
        [
            f"  {person(applicants[number])} isn't eligible for {choice(applicants[number], program)}, "
            f"at {standing(*intake.standings[program, number])}:",
            f"    the minimum was {with_unit(intake.minimums[program])}",
        ]
        for number, (program, _) in outcome.items()
        if intake.misses_minimum(applicants[number], program)
    ]


def assert_can_be_told_apart(counts):
    """A total in the wrong spot only shows if the totals differ from each other, and from 0."""
    assert len({0, *counts}) == len(counts) + 1, "this intake wouldn't show totals that were mixed up"


def differences(round, old, new):
    counts, lines = {"better off": 0, "worse off": 0, "moved within a program": 0}, []
    for applicant in round.intake.applicants:
        if old.get(applicant["number"]) != new.get(applicant["number"]):
            gain = len(round.missed(applicant, old)) - len(round.missed(applicant, new))
            change = "better off" if gain > 0 else "worse off" if gain < 0 else "moved within a program"
            counts[change] += 1
            lines += [f"  {person(applicant)} is {change}:", f"    {place(applicant, old)} -> {place(applicant, new)}"]
    assert_can_be_told_apart(counts.values())
    return ["Differences: " + ", ".join(f"{count:,} {change}" for change, count in counts.items()), *lines]


def totals(round, outcome):
    intake = round.intake
    placed = [applicant for applicant in intake.applicants if applicant["number"] in outcome]
    return {
        "Applicants with a place": len(placed),
        "Applicants with their first choice": sum(not round.missed(applicant, outcome) for applicant in placed),
        "Applicants with no place": len(intake.applicants) - len(placed),
        "Applicants with several places": 0,
        "Places given to the ineligible": len(ineligible(intake, outcome)),
        "Capacities exceeded": 0,
        "Applicants wrongly passed over": len(complaints(round, outcome)),
    }


def totals_above_zero(intake, before, after):
    """The old rounds' only faults are passing people over and ignoring minimums, and the new outcome has none."""
    labels = ["Applicants with a place", "Applicants with their first choice", "Applicants with no place"]
    old_faults = ["Applicants wrongly passed over"]
    if any(intake.minimums.values()):
        old_faults.append("Places given to the ineligible")
    assert not any(count for label, count in after.items() if label not in labels), f"a rule is broken: {after}"
    return [before[label] for label in labels + old_faults] + [after[label] for label in labels]


def check_comparison(round, new, printed):
    intake = round.intake
    old = intake.old_outcome()
    before, after = totals(round, old), totals(round, new)
    assert_can_be_told_apart(totals_above_zero(intake, before, after))
    rows = [("", "Old rounds", "Deferred acceptance")]
    rows += [(label, f"{before[label]:,}", f"{after[label]:,}") for label in before]
    expected = [
        *(f"{label:34}  {left:>10}  {right:>19}" for label, left, right in rows),
        "",
        "Old rounds: the rules are broken",
        *itertools.chain.from_iterable(ineligible(intake, old)),
        *itertools.chain.from_iterable(complaints(round, old).values()),
        "",
        "Deferred acceptance: every rule is kept",
        "",
        *differences(round, old, new),
    ]
    assert_same_lines(printed.splitlines(), expected)


def scrambled(source):
    """An invented intake is tidy. This one has nothing in order, many ties, and quotas with no places."""
    data, rng = json.loads(source), random.Random(1)
    rng.shuffle(data["programs"])
    for program in data["programs"]:
        program["general"] = rng.choice([0, 1, 1, 1, 2]) * program["general"]
        categories = rng.sample(data["categories"], len(data["categories"]))
        program["reserved"] = {category: rng.choice([0, 5, 20]) for category in categories}
    for applicant, number in zip(data["applicants"], rng.sample(range(10**6), len(data["applicants"]))):
        applicant["number"] = number
        applicant["scores"] = {subject: score // 200 for subject, score in applicant["scores"].items()}
        rng.shuffle(applicant["categories"])
        if rng.random() < 0.02:
            applicant["choices"] = []
    rng.shuffle(data["categories"])
    return json.dumps(data)


def with_minimums(source):
    """Most programs get a minimum, which some of their applicants reach exactly or miss by a point."""
    data, rng, points = json.loads(source), random.Random(3), collections.defaultdict(list)
    for (program, _), (_, earned) in Intake(source).standings.items():
        points[program].append(earned)
    for program in data["programs"]:
        if rng.random() < 0.8:
            earned = rng.choice(points[program["name"]])
            program["minimum"] = rng.choice([0, earned, earned, earned + 1])
    return json.dumps(data)


def check_next_sheet(round, printed):
    """Returns its rows."""
    assert printed.startswith("number,name,program,place,reply,declined,change\n")
    rows = list(csv.DictReader(printed.splitlines()))
    for applicant, row in zip(round.intake.applicants, rows, strict=True):
        if held := round.held_offer(applicant):
            assert row["program"] in [*above(applicant, held), held], f"an offer was taken back: {row}"
            change = "" if row["program"] == held else "up"
        else:
            change = "new" if row["program"] else ""
        reply = round.row(applicant)["reply"].replace("decline", "")
        assert (row["reply"], row["declined"], row["change"]) == (reply, round.last_declined(applicant), change), row
    assert {row["change"] for row in rows} == {"", "new", "up"}, "this round wouldn't show every change"
    return rows


def lost_offers(round):
    """The lines that a refused round prints."""
    outcome = round.textbook_outcome()
    losers = [each for each in round.intake.applicants if round.held_offer(each) and each["number"] not in outcome]
    assert len(losers) > 1, "this round wouldn't show the order of the losses"
    return [
        f"admissions: applicant {each['number']} would lose the offer of {round.held_offer(each)}" for each in losers
    ]


def reply_and_add_places(data, sheet, rng):
    """Neither can cost a holder their place."""
    for row in sheet:
        if rng.random() < 0.05:
            row["reply"] = "withdraw"
        elif row["program"] and not row["reply"]:
            row["reply"] = rng.choice(["", "", "accept", "decline"])
    for program in data["programs"]:
        program["general"] += rng.choice([0, 0, 3])


def displace_holders(data, sheet, rng):
    """Late applicants, corrected scores and cuts all cost some holders their places."""
    for number, applicant in enumerate(rng.sample(data["applicants"], 100), 10**6):
        data["applicants"].append(applicant | {"number": number})
        sheet.append(BLANK_ROW | {"number": number})
    for applicant in rng.sample(data["applicants"], 100):
        applicant["scores"] = dict.fromkeys(applicant["scores"], 0)
    for program in data["programs"][::2]:
        program["general"] //= 2


def write_first_round(source):
    """Writes intake.json, and returns the model's round."""
    Path("intake.json").write_text(source)
    return Round(Intake(source))


def write_later_round(data, sheet, rng):
    """Also writes sheet.csv, as a spreadsheet might, with nothing in order."""
    source, columns = json.dumps(data), list(sheet[0])
    Path("intake.json").write_text(source)
    with open("sheet.csv", "w", encoding="utf-8-sig", newline="") as file:
        writer = csv.DictWriter(file, rng.sample(columns, len(columns)))
        writer.writeheader()
        writer.writerows(rng.sample(sheet, len(sheet)))
    return Round(Intake(source), sheet)


AFTER = ["intake.json", "--after", "sheet.csv"]


def invent(applicants, programs, seed):
    return run("invent", "--applicants", str(applicants), "--programs", str(programs), "--seed", str(seed))


def try_first_round(source):
    """Returns the offers that were printed."""
    round = write_first_round(source)
    messages = list(warnings(round.intake))
    offers = run("offers", "intake.json", messages=messages)
    outcome = check_offers(round, offers)
    check_letters(round, outcome, run("explain", "intake.json", messages=messages))
    check_comparison(round, outcome, run("compare", "intake.json", messages=messages))
    return offers


def try_rounds(source, later_rounds):
    """Runs the first round and the later ones, then one with no new replies, and then one that's refused."""
    sheet = [BLANK_ROW | row for row in csv.DictReader(try_first_round(source).splitlines())]
    data, rng = json.loads(source), random.Random(2)
    for _ in range(later_rounds):
        reply_and_add_places(data, sheet, rng)
        round = write_later_round(data, sheet, rng)
        offers = run("offers", *AFTER, messages=warnings(round.intake))
        outcome = check_offers(round, offers)
        check_letters(round, outcome, run("explain", *AFTER, messages=warnings(round.intake)))
        sheet = check_next_sheet(round, offers)

    round = write_later_round(data, sheet, rng)
    offers = run("offers", *AFTER, messages=warnings(round.intake))
    assert check_offers(round, offers) == outcome, "fed back untouched"

    displace_holders(data, sheet, rng)
    messages = lost_offers(write_later_round(data, sheet, rng))
    for command in ["offers", "explain"]:
        assert run(command, *AFTER, exit_code=4, messages=messages) == ""


try_rounds(invent(50_000, programs=120, seed=7), later_rounds=1)
try_rounds(scrambled(invent(5_000, programs=40, seed=8)), later_rounds=4)
try_rounds(with_minimums(scrambled(invent(5_000, programs=40, seed=9))), later_rounds=4)
