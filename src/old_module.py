"""The Python side of old_module.stet. It only translates: every decision is the old module's."""
import admissions
from stet import Enrollment, Ranked


def as_dictionaries(intake):
    # The old module tries reserved places in the order of their keys, which has to be the list's.
    order = {category: at for at, category in enumerate(intake.categories)}
    programs = [
        {
            "name": each.name,
            "weights": each.weights,
            "general": each.general,
            "reserved": {category: each.reserved[category] for category in sorted(each.reserved, key=order.get)},
        }
        for each in intake.programs
    ]
    applicants = [
        {"number": each.number, "scores": each.scores, "categories": each.categories, "choices": each.choices}
        for each in intake.applicants
    ]
    return programs, applicants


def rank(intake):
    programs, applicants = as_dictionaries(intake)
    rankings = admissions.rank(programs, applicants)
    return [
        [Ranked(each["number"], admissions.points(program, each)) for each in rankings[program["name"]]]
        for program in programs
    ]


def fill_vacancies(intake):
    return [Enrollment(*each) for each in admissions.fill_vacancies(*as_dictionaries(intake))]
