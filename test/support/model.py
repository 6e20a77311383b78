"""A slow, plain model of the rules, which shares no code with the program.

It only asks the old module for the outcome of its rounds.
"""
import collections
import itertools
import json
import sys
from pathlib import Path

sys.path.insert(0, str(Path(__file__).resolve().parents[2] / "legacy"))

from admissions import fill_vacancies

BLANK_ROW = {"program": "", "reply": "", "declined": ""}


def above(applicant, program):
    return list(itertools.takewhile(lambda choice: choice != program, applicant["choices"]))


class Intake:
    """A quota is a (program, kind of place), and an outcome is a quota by application number."""

    def __init__(self, source):
        data = json.loads(source)
        self.programs, self.applicants = data["programs"], data["applicants"]
        for program in self.programs:
            reserved = program["reserved"]
            program["reserved"] = {kind: reserved[kind] for kind in data["categories"] if kind in reserved}
        self.places = {each["name"]: {"general": each["general"], **each["reserved"]} for each in self.programs}
        self.minimums = {each["name"]: each.get("minimum", 0) for each in self.programs}

        weights = {program["name"]: program["weights"] for program in self.programs}
        queues = collections.defaultdict(list)
        for applicant in self.applicants:
            for program in applicant["choices"]:
                points = sum(weight * applicant["scores"][subject] for subject, weight in weights[program].items())
                queues[program].append((-points, applicant["number"]))

        # (rank, points), by (program, application number)
        self.standings = {
            (program, number): (rank, -negated)
            for program, queue in queues.items()
            for rank, (negated, number) in enumerate(sorted(queue), 1)
        }

    def misses_minimum(self, applicant, program):
        return self.standings[program, applicant["number"]][1] < self.minimums[program]

    def kinds(self, applicant, program):
        if self.misses_minimum(applicant, program):
            return []
        return [kind for kind in self.places[program] if kind in ["general", *applicant["categories"]]]

    def holders(self, outcome):
        """The standings of each quota's holders, best first."""
        holders = collections.defaultdict(list)
        for number, quota in outcome.items():
            holders[quota].append(self.standings[quota[0], number])
        for held in holders.values():
            held.sort()
        return holders

    def old_outcome(self):
        enrollments = fill_vacancies(self.programs, self.applicants)
        return {number: (program, category or "general") for number, program, category in enrollments}


class Round:
    """An intake, with the sheet of replies to the round before. The first round has no sheet."""

    def __init__(self, intake, sheet=()):
        self.intake = intake
        self.rows = {int(row["number"]): row for row in sheet}

    def row(self, applicant):
        return self.rows.get(applicant["number"], BLANK_ROW)

    def open_choices(self, applicant):
        row = self.row(applicant)
        offer, reply = row["program"], row["reply"]
        if reply:
            return {"accept": [offer], "decline": above(applicant, offer), "withdraw": []}[reply]
        return above(applicant, offer) + [offer] if offer else above(applicant, row["declined"])

    def held_offer(self, applicant):
        row = self.row(applicant)
        return row["program"] if row["reply"] in ["accept", ""] else ""

    def last_declined(self, applicant):
        row = self.row(applicant)
        return row["program" if row["reply"] == "decline" else "declined"]

    def missed(self, applicant, outcome):
        """The open choices that the applicant would rather have."""
        program, _ = outcome.get(applicant["number"], (None, None))
        return list(itertools.takewhile(lambda choice: choice != program, self.open_choices(applicant)))

    def textbook_outcome(self):
        """In each round, all who have no offer ask their next quota, which keeps the best that it has seen."""
        intake = self.intake
        untried = {
            each["number"]: [
                (program, kind) for program in self.open_choices(each) for kind in intake.kinds(each, program)
            ]
            for each in intake.applicants
        }
        queues, refused = collections.defaultdict(list), list(untried)
        while refused:
            for number in refused:
                if untried[number]:
                    quota = untried[number].pop(0)
                    queues[quota].append((intake.standings[quota[0], number], number))
            refused = []
            for (program, kind), queue in queues.items():
                queue.sort()
                while len(queue) > intake.places[program][kind]:
                    refused.append(queue.pop()[1])
        return {number: quota for quota, queue in queues.items() for _, number in queue}
