"""Makes harder intakes from invented ones, and changes an intake and its sheet between rounds."""
import collections
import json
import random

from .model import BLANK_ROW, Intake


def scrambled(source):
    """An invented intake is tidy. This one has nothing in order, many ties, and quotas with no places."""
    data, rng = json.loads(source), random.Random(1)
    rng.shuffle(data["programs"])
    for program in data["programs"]:
        program["general"] = rng.choice([0, 1, 1, 1, 2]) * program["general"]
        categories = rng.sample(data["categories"], len(data["categories"]))
        program["reserved"] = {category: rng.choice([0, 5, 20]) for category in categories}
    for applicant, number in zip(data["applicants"], rng.sample(range(10**6), len(data["applicants"]))):
        applicant["number"] = number
        applicant["scores"] = {subject: score // 200 for subject, score in applicant["scores"].items()}
        rng.shuffle(applicant["categories"])
        if rng.random() < 0.02:
            applicant["choices"] = []
    rng.shuffle(data["categories"])
    return json.dumps(data)


def with_minimums(source):
    """Most programs get a minimum, which some of their applicants reach exactly or miss by a point."""
    data, rng, points = json.loads(source), random.Random(3), collections.defaultdict(list)
    for (program, _), (_, earned) in Intake(source).standings.items():
        points[program].append(earned)
    for program in data["programs"]:
        if rng.random() < 0.8:
            earned = rng.choice(points[program["name"]])
            program["minimum"] = rng.choice([0, earned, earned, earned + 1])
    return json.dumps(data)


def reply_and_add_places(data, sheet, rng):
    """Neither can cost a holder their place."""
    for row in sheet:
        if rng.random() < 0.05:
            row["reply"] = "withdraw"
        elif row["program"] and not row["reply"]:
            row["reply"] = rng.choice(["", "", "accept", "decline"])
    for program in data["programs"]:
        program["general"] += rng.choice([0, 0, 3])


def displace_holders(data, sheet, rng):
    """Late applicants, corrected scores and cuts all cost some holders their places."""
    for number, applicant in enumerate(rng.sample(data["applicants"], 100), 10**6):
        data["applicants"].append(applicant | {"number": number})
        sheet.append(BLANK_ROW | {"number": number})
    for applicant in rng.sample(data["applicants"], 100):
        applicant["scores"] = dict.fromkeys(applicant["scores"], 0)
    for program in data["programs"][::2]:
        program["general"] //= 2
