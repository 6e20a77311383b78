"""Works out from the model each line that a command should print, and checks what it did print."""
import collections
import csv
import itertools

from .model import above


def assert_same_lines(printed, expected):
    for line, wanted in itertools.zip_longest(printed, expected):
        assert line == wanted, f"printed {line!r}, but expected {wanted!r}"


def assert_can_be_told_apart(counts):
    """A total in the wrong spot only shows if the totals differ from each other, and from 0."""
    assert len({0, *counts}) == len(counts) + 1, "this intake wouldn't show totals that were mixed up"


def warnings(intake):
    firsts = {}
    for each in intake.applicants:
        first = firsts.setdefault((each["name"], frozenset(each["scores"].items())), each["number"])
        if first != each["number"]:
            yield f"admissions: applicants {first} and {each['number']} have the same name and scores"


def lost_offers(round):
    """The lines that a refused round prints."""
    outcome = round.textbook_outcome()
    losers = [each for each in round.intake.applicants if round.held_offer(each) and each["number"] not in outcome]
    assert len(losers) > 1, "this round wouldn't show the order of the losses"
    return [
        f"admissions: applicant {each['number']} would lose the offer of {round.held_offer(each)}" for each in losers
    ]


def check_offers(round, printed):
    """Returns the outcome that was printed."""
    intake, rows = round.intake, list(csv.DictReader(printed.splitlines()))
    assert [int(row["number"]) for row in rows] == [each["number"] for each in intake.applicants], "one row each"

    outcome = {}
    for applicant, row in zip(intake.applicants, rows):
        assert row["name"] == applicant["name"], f"someone else's name: {row}"
        if row["program"] or row["place"]:
            assert row["program"] in round.open_choices(applicant), f"not an open choice: {row}"
            assert row["place"] in intake.kinds(applicant, row["program"]), f"not eligible: {row}"
            outcome[applicant["number"]] = row["program"], row["place"]
    for (program, kind), held in intake.holders(outcome).items():
        assert len(held) <= intake.places[program][kind], f"over capacity: {program}, {kind}"
    assert outcome == round.textbook_outcome(), "not the outcome of deferred acceptance"
    return outcome


def check_next_sheet(round, printed):
    """Returns its rows."""
    assert printed.startswith("number,name,program,place,reply,declined,change\n")
    rows = list(csv.DictReader(printed.splitlines()))
    for applicant, row in zip(round.intake.applicants, rows, strict=True):
        if held := round.held_offer(applicant):
            assert row["program"] in [*above(applicant, held), held], f"an offer was taken back: {row}"
            change = "" if row["program"] == held else "up"
        else:
            change = "new" if row["program"] else ""
        reply = round.row(applicant)["reply"].replace("decline", "")
        assert (row["reply"], row["declined"], row["change"]) == (reply, round.last_declined(applicant), change), row
    assert {row["change"] for row in rows} == {"", "new", "up"}, "this round wouldn't show every change"
    return rows


def person(applicant):
    return f"{applicant['name']} (no. {applicant['number']})"


def choice(applicant, program):
    return f"{program} (choice {applicant['choices'].index(program) + 1})"


def place(applicant, outcome):
    quota = outcome.get(applicant["number"])
    return f"{choice(applicant, quota[0])}, {quota[1]} place" if quota else "no place"


def with_unit(points):
    return f"{points} {'point' if points == 1 else 'points'}"


def standing(rank, points):
    return f"rank {rank} with {with_unit(points)}"


def check_letters(round, outcome, printed):
    intake = round.intake
    holders = intake.holders(outcome)
    for applicant, letter in zip(intake.applicants, printed.split("\n\n"), strict=True):
        expected = [f"{person(applicant)}: {place(applicant, outcome)}"]
        for program in round.missed(applicant, outcome):
            own = intake.standings[program, applicant["number"]]
            expected.append(f"  Not admitted to {choice(applicant, program)}, at {standing(*own)}:")
            if intake.misses_minimum(applicant, program):
                expected.append(f"    the minimum was {with_unit(intake.minimums[program])}")
            for kind in intake.kinds(applicant, program):
                held = holders[program, kind]
                assert len(held) == intake.places[program][kind], f"an empty place in {program}: {applicant}"
                if held:
                    assert held[-1] < own, f"passed over for {program}: {applicant}"
                    note = " (a tie goes to the lower application number)" if held[-1][1] == own[1] else ""
                    expected.append(f"    the {kind} cutoff was {standing(*held[-1])}{note}")
                else:
                    expected.append(f"    there are no {kind} places")
        if ending := {"withdraw": "Withdrew", "accept": "Accepted"}.get(round.row(applicant)["reply"]):
            expected.append(f"  {ending}")
        elif round.last_declined(applicant):
            expected.append(f"  Declined {choice(applicant, round.last_declined(applicant))}")
        assert_same_lines(letter.splitlines(), expected)


def complaints(round, outcome):
    """The report's lines for each applicant who was passed over, by application number."""
    intake = round.intake
    holders, found = intake.holders(outcome), collections.defaultdict(list)
    for applicant in intake.applicants:
        for program in round.missed(applicant, outcome):
            own = intake.standings[program, applicant["number"]]
            for kind in intake.kinds(applicant, program):
                held = holders[program, kind]
                if len(held) < intake.places[program][kind]:
                    reason = f"not every {kind} place was filled"
                elif held and own < held[-1]:
                    reason = f"the last {kind} place went to {standing(*held[-1])}"
                else:
                    continue
                found[applicant["number"]] += [
                    f"  {person(applicant)} was passed over for {choice(applicant, program)}, at {standing(*own)}:",
                    f"    {reason}",
                ]
    return found


def ineligible(intake, outcome):
    """The report's lines for each place that's below a minimum, in the outcome's order."""
    applicants = {each["number"]: each for each in intake.applicants}
    return [
        [
            f"  {person(applicants[number])} isn't eligible for {choice(applicants[number], program)}, "
            f"at {standing(*intake.standings[program, number])}:",
            f"    the minimum was {with_unit(intake.minimums[program])}",
        ]
        for number, (program, _) in outcome.items()
        if intake.misses_minimum(applicants[number], program)
    ]


def differences(round, old, new):
    counts, lines = {"better off": 0, "worse off": 0, "moved within a program": 0}, []
    for applicant in round.intake.applicants:
        if old.get(applicant["number"]) != new.get(applicant["number"]):
            gain = len(round.missed(applicant, old)) - len(round.missed(applicant, new))
            change = "better off" if gain > 0 else "worse off" if gain < 0 else "moved within a program"
            counts[change] += 1
            lines += [f"  {person(applicant)} is {change}:", f"    {place(applicant, old)} -> {place(applicant, new)}"]
    assert_can_be_told_apart(counts.values())
    return ["Differences: " + ", ".join(f"{count:,} {change}" for change, count in counts.items()), *lines]


def totals(round, outcome):
    intake = round.intake
    placed = [applicant for applicant in intake.applicants if applicant["number"] in outcome]
    return {
        "Applicants with a place": len(placed),
        "Applicants with their first choice": sum(not round.missed(applicant, outcome) for applicant in placed),
        "Applicants with no place": len(intake.applicants) - len(placed),
        "Applicants with several places": 0,
        "Places given to the ineligible": len(ineligible(intake, outcome)),
        "Capacities exceeded": 0,
        "Applicants wrongly passed over": len(complaints(round, outcome)),
    }


def totals_above_zero(intake, before, after):
    """The old rounds' only faults are passing people over and ignoring minimums, and the new outcome has none."""
    labels = ["Applicants with a place", "Applicants with their first choice", "Applicants with no place"]
    old_faults = ["Applicants wrongly passed over"]
    if any(intake.minimums.values()):
        old_faults.append("Places given to the ineligible")
    assert not any(count for label, count in after.items() if label not in labels), f"a rule is broken: {after}"
    return [before[label] for label in labels + old_faults] + [after[label] for label in labels]


def check_comparison(round, new, printed):
    intake = round.intake
    old = intake.old_outcome()
    before, after = totals(round, old), totals(round, new)
    assert_can_be_told_apart(totals_above_zero(intake, before, after))
    rows = [("", "Old rounds", "Deferred acceptance")]
    rows += [(label, f"{before[label]:,}", f"{after[label]:,}") for label in before]
    expected = [
        *(f"{label:34}  {left:>10}  {right:>19}" for label, left, right in rows),
        "",
        "Old rounds: the rules are broken",
        *itertools.chain.from_iterable(ineligible(intake, old)),
        *itertools.chain.from_iterable(complaints(round, old).values()),
        "",
        "Deferred acceptance: every rule is kept",
        "",
        *differences(round, old, new),
    ]
    assert_same_lines(printed.splitlines(), expected)
