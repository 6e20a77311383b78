"""The university's old admissions module. It ranks applicants, and fills vacancies in rounds.

It works on plain dictionaries:

    program = {"name": "Nursing", "weights": {"science": 2}, "general": 30, "reserved": {"rural": 5}}
    applicant = {"number": 7, "scores": {"science": 81}, "categories": ["rural"], "choices": ["Nursing"]}
"""

GENERAL = None  # The category of a place that is open to everyone.


def points(program, applicant):
    return sum(weight * applicant["scores"][subject] for subject, weight in program["weights"].items())


def rank(programs, applicants):
    """Returns each program's applicants, best first. A tie goes to the lower application number."""
    rankings = {program["name"]: [] for program in programs}
    for applicant in applicants:
        for choice in applicant["choices"]:
            rankings[choice].append(applicant)
    for program in programs:
        rankings[program["name"]].sort(key=lambda applicant: (-points(program, applicant), applicant["number"]))
    return rankings


def _make_offers(waiting, vacancies):
    """Yields (applicant, category) for each of one program's vacancies that someone waiting can take."""
    left = dict(vacancies)
    for applicant in waiting:
        for category, count in left.items():
            if count > 0 and (category is GENERAL or category in applicant["categories"]):
                left[category] -= 1
                yield applicant, category
                break


def fill_vacancies(programs, applicants):
    """Returns the enrollments, as (application number, program name, category).

    In each round, every program offers its vacancies to the best applicants who have no place yet.
    Each applicant enrolls for the offer that they like best, and leaves every waiting list. The
    offers that they decline are the next round's vacancies.
    """
    waiting = rank(programs, applicants)
    vacancies = {program["name"]: {GENERAL: program["general"], **program["reserved"]} for program in programs}
    enrollments = []
    while True:
        accepted = {}
        for name in waiting:
            for applicant, category in _make_offers(waiting[name], vacancies[name]):
                preference = applicant["choices"].index(name)
                best = accepted.get(applicant["number"])
                if best is None or preference < best[0]:
                    accepted[applicant["number"]] = (preference, name, category)
        if not accepted:
            return enrollments

        for number, (_, name, category) in accepted.items():
            vacancies[name][category] -= 1
            enrollments.append((number, name, category))
        waiting = {
            name: [applicant for applicant in queue if applicant["number"] not in accepted]
            for name, queue in waiting.items()
            if any(vacancies[name].values())
        }
