#!/usr/bin/env python3
"""Pins down what the old module does by itself, including the flaw that it's replaced for."""
import sys
import unittest
from pathlib import Path

sys.dont_write_bytecode = True
sys.path.insert(0, str(Path(__file__).resolve().parent.parent / "legacy"))

from admissions import fill_vacancies, rank


def program(name, general=1, reserved=(), **weights):
    return {"name": name, "weights": weights or {"math": 1}, "general": general, "reserved": dict(reserved)}


def applicant(number, choices, categories=(), **scores):
    return {"number": number, "scores": scores, "categories": categories, "choices": choices}


def numbers(rankings):
    return {name: [each["number"] for each in ranking] for name, ranking in rankings.items()}


class Ranking(unittest.TestCase):
    def test_each_program_weighs_its_own_applicants(self):
        programs = [program("Law", math=1, essay=3), program("Physics", math=3, essay=1), program("Art")]
        applicants = [applicant(1, ["Law", "Physics"], math=9, essay=5), applicant(2, ["Law", "Physics"], math=5, essay=9)]
        self.assertEqual(numbers(rank(programs, applicants)), {"Law": [2, 1], "Physics": [1, 2], "Art": []})

    def test_a_tie_goes_to_the_lower_number(self):
        applicants = [applicant(10, ["Law"], math=5), applicant(9, ["Law"], math=5)]
        self.assertEqual(numbers(rank([program("Law")], applicants)), {"Law": [9, 10]})


class Rounds(unittest.TestCase):
    def test_general_places_go_first_and_a_reserved_one_may_stay_empty(self):
        applicants = [
            applicant(1, ["Law"], ["rural"], math=9),
            applicant(2, ["Law"], math=8),
            applicant(3, ["Law"], ["rural"], math=7),
        ]
        self.assertEqual(
            fill_vacancies([program("Law", reserved={"rural": 2})], applicants), [(1, "Law", None), (3, "Law", "rural")]
        )

    def test_whoever_enrolls_early_misses_a_later_vacancy(self):
        programs = [program("Law"), program("Physics"), program("Art")]
        applicants = [
            applicant(1, ["Law", "Physics"], math=9),
            applicant(2, ["Physics", "Art"], math=8),
            applicant(3, ["Physics"], math=7),
        ]
        self.assertEqual(fill_vacancies(programs, applicants), [(1, "Law", None), (2, "Art", None), (3, "Physics", None)])


unittest.main()
