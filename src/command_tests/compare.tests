// What `compare` reports of the two outcomes. minimums.tests has what it says of a minimum.
import server/scenarios { run_command }
import ../old_module { Enrollment, OldModule }
import ./helpers { printed, with_tool }

test "compare finds whom the old rounds passed over" with scenarios {
  expected = """
                                        Old rounds  Deferred acceptance
    Applicants with a place                      4                    4
    Applicants with their first choice           3                    3
    Applicants with no place                     1                    1
    Applicants with several places               0                    0
    Places given to the ineligible               0                    0
    Capacities exceeded                          0                    0
    Applicants wrongly passed over               1                    0

    Old rounds: the rules are broken
      Ben (no. 2) was passed over for Nursing (choice 1), at rank 2 with 165 points:
        the last general place went to rank 3 with 145 points

    Deferred acceptance: every rule is kept

    Differences: 1 better off, 1 worse off, 0 moved within a program
      Ben (no. 2) is better off:
        History (choice 2), general place -> Nursing (choice 1), general place
      Cleo (no. 3) is worse off:
        Nursing (choice 1), general place -> History (choice 2), general place
    """
  with_tool(() => {
    expect run_command("compare small.json") == printed(expected)
  })
}

test "compare reports every kind of breach, if the old module goes wrong" with scenarios {
  OldModule.fill_vacancies.answer_next(:ok([
    Enrollment { number: 1, program: "Medicine", category: none },
    Enrollment { number: 1, program: "History", category: none },
    Enrollment { number: 2, program: "History", category: none },
    Enrollment { number: 4, program: "Nursing", category: none },
  ]))
  expected = """
                                        Old rounds  Deferred acceptance
    Applicants with a place                      3                    4
    Applicants with their first choice           2                    3
    Applicants with no place                     2                    1
    Applicants with several places               1                    0
    Places given to the ineligible               1                    0
    Capacities exceeded                          1                    0
    Applicants wrongly passed over               3                    0

    Old rounds: the rules are broken
      Ana (no. 1) has several places: Medicine (choice 1), general place and History (not chosen), general place
      Ana (no. 1) isn't eligible for History (not chosen), general place
      History gave out more than its 1 general place
      Ben (no. 2) was passed over for Nursing (choice 1), at rank 2 with 165 points:
        the last general place went to rank 4 with 125 points
      Cleo (no. 3) was passed over for Nursing (choice 1), at rank 3 with 145 points:
        the last general place went to rank 4 with 125 points
      Cleo (no. 3) was passed over for History (choice 2), at rank 2 with 70 points:
        the last general place went to someone who didn't apply
      Eli (no. 5) was passed over for Nursing (choice 1), at rank 5 with 125 points:
        not every rural place was filled
      Eli (no. 5) was passed over for History (choice 2), at rank 3 with 60 points:
        the last general place went to someone who didn't apply

    Deferred acceptance: every rule is kept

    Differences: 2 better off, 0 worse off, 1 moved within a program, 1 left with their best place
      Ana (no. 1) is left with their best place:
        Medicine (choice 1), general place and History (not chosen), general place -> Medicine (choice 1), general place
      Ben (no. 2) is better off:
        History (choice 2), general place -> Nursing (choice 1), general place
      Cleo (no. 3) is better off:
        no place -> History (choice 2), general place
      Dev (no. 4) is moved within a program:
        Nursing (choice 1), general place -> Nursing (choice 1), rural place
    """
  with_tool(() => {
    expect run_command("compare small.json") == printed(expected)
  })
}

test "an empty intake has no differences" with scenarios {
  with_tool(() => {
    result = run_command("compare -", input: `{"programs": [], "applicants": []}`)
    expect result.exit_code == 0 and result.stdout.ends_with("is kept\n\nDifferences: none\n")
  })
}
