// A program's minimum of points, in offers, letters and `compare`.
import server/scenarios { run_command }
import ../intake { Intake, Name }
import ../old_module { Enrollment, OldModule }
import ./helpers {
  applicant, offers_lost, printed, program, run_after, run_on, small_sheet, small_with_minimums,
  with_tool,
}

const ben_withdraws =
  "number,program,reply\n1,Medicine,accept\n2,Nursing,withdraw\n3,History,\n4,,\n5,,"

test "a minimum has to be a whole number, 0 or more" with scenarios {
  command = each("offers", "explain", "compare")
  wrong = each("-1", "60.5", `"130"`, "null", "true")
  input = small_with_minimums([("Nursing", 999)]).to_json().replace("999", wrong)
  with_tool(() => {
    result = run_command("{command} -", input: input)
    expect result.exit_code == 2 and result.stdout == ""
    expect result.stderr.contains("programs[1].minimum")
  })
}

test "exactly the minimum is enough, and one point fewer leaves the place empty" with scenarios {
  (minimum, devs_place) = each((125, "Nursing,rural"), (126, ","))
  expected = """
    number,name,program,place
    1,Ana,Medicine,general
    2,Ben,Nursing,general
    3,Cleo,History,general
    4,Dev,{devs_place}
    5,Eli,,
    """
  with_tool(() => {
    expect run_on("offers", small_with_minimums([("Nursing", minimum)])) == printed(expected)
  })
}

test "minimums that everyone reaches change nothing" with scenarios {
  command = each("offers", "explain", "compare")
  input = small_with_minimums([("Medicine", 0), ("Nursing", 125), ("History", 60)])
  with_tool(() => {
    expect run_on(command, input) == run_command("{command} small.json")
  })
}

test "a later round keeps to the minimums" with scenarios {
  input = small_with_minimums([("Nursing", 145), ("History", 60)])
  expected = """
    number,name,program,place,reply,declined,change
    1,Ana,Medicine,general,accept,,
    2,Ben,,,withdraw,,
    3,Cleo,Nursing,general,,,up
    4,Dev,,,,,
    5,Eli,History,general,,,new
    """
  with_tool(() => {
    expect run_after("offers", input, ben_withdraws) == printed(expected)
  })
}

test "a round is refused if a holder misses a new minimum, unless they move up" with scenarios {
  command = each("offers", "explain")
  input = small_with_minimums([("History", 71)])
  cleo_accepts = ben_withdraws.replace("History,", "History,accept")
  with_tool(() => {
    expect run_after(command, input, cleo_accepts) == offers_lost([(3, "History")])
    expect run_after("offers", input, ben_withdraws).stdout.contains("3,Cleo,Nursing,general,,,up")
  })
}

test "a holder who moves up from below a new minimum leaves that place empty" with scenarios {
  rows = small_sheet.replace("Ben,Nursing,general,", "Ben,Nursing,general,withdraw")
  expected = """
    number,name,program,place,reply,declined,change
    1,Ana,Medicine,general,,,
    2,Ben,,,withdraw,,
    3,Cleo,Nursing,general,,,up
    4,Dev,Nursing,rural,,,
    5,Eli,,,,,
    """
  with_tool(() => {
    expect run_after("offers", small_with_minimums([("History", 71)]), rows) == printed(expected)
  })
}

test "an offer that's lost to a minimum is reported before an unknown applicant" with scenarios {
  input = small_with_minimums([("Nursing", 130)])
  with_tool(() => {
    expect run_after("explain --applicant 6", input, small_sheet) == offers_lost([(4, "Nursing")])
  })
}

test "a letter gives one line for a missed minimum, and none for one that's reached"
    with scenarios {
  input = small_with_minimums([("Medicine", 0), ("Nursing", 145)])
  expected = """
    Ana (no. 1): Medicine (choice 1), general place

    Ben (no. 2): Nursing (choice 1), general place

    Cleo (no. 3): History (choice 2), general place
      Not admitted to Nursing (choice 1), at rank 3 with 145 points:
        the general cutoff was rank 2 with 165 points

    Dev (no. 4): no place
      Not admitted to Nursing (choice 1), at rank 4 with 125 points:
        the minimum was 145 points

    Eli (no. 5): no place
      Not admitted to Nursing (choice 1), at rank 5 with 125 points:
        the minimum was 145 points
      Not admitted to History (choice 2), at rank 3 with 60 points:
        the general cutoff was rank 2 with 70 points
    """
  with_tool(() => { expect run_on("explain", input) == printed(expected) })
}

test "a minimum is in the program's own points, and may be 1 point" with scenarios {
  choices: List<Name> = ["Medicine", "History"]
  input = Intake {
    categories: ["rural"],
    programs: [
      program("Medicine", 0, [("rural", 2)], weights: [("science", 1)], minimum: 1),
      program("History", 1, weights: [("essay", 2)], minimum: 100),
    ],
    applicants: [
      applicant(1, "Ana", [("science", 0), ("essay", 60)], choices, ["rural"]),
      applicant(2, "Ben", [("science", 1), ("essay", 10)], choices, ["rural"]),
      applicant(3, "Cleo", [("science", 5), ("essay", 50)], choices),
    ],
  }

  expected = """
    Ana (no. 1): History (choice 2), general place
      Not admitted to Medicine (choice 1), at rank 3 with 0 points:
        the minimum was 1 point

    Ben (no. 2): Medicine (choice 1), rural place

    Cleo (no. 3): no place
      Not admitted to Medicine (choice 1), at rank 1 with 5 points:
        there are no general places
      Not admitted to History (choice 2), at rank 2 with 100 points:
        the general cutoff was rank 1 with 120 points
    """
  with_tool(() => { expect run_on("explain", input) == printed(expected) })
}

test "a later round's letters give the minimum, though its places are empty" with scenarios {
  input = small_with_minimums([("Nursing", 150)])
  expected = """
    Ana (no. 1): Medicine (choice 1), general place
      Accepted

    Ben (no. 2): no place
      Withdrew

    Cleo (no. 3): History (choice 2), general place
      Not admitted to Nursing (choice 1), at rank 3 with 145 points:
        the minimum was 150 points

    Dev (no. 4): no place
      Not admitted to Nursing (choice 1), at rank 4 with 125 points:
        the minimum was 150 points

    Eli (no. 5): no place
      Not admitted to Nursing (choice 1), at rank 5 with 125 points:
        the minimum was 150 points
      Not admitted to History (choice 2), at rank 3 with 60 points:
        the general cutoff was rank 2 with 70 points
    """
  with_tool(() => {
    expect run_after("explain", input, ben_withdraws) == printed(expected)
  })
}

test "the largest minimum is exact, and is the reason even where there are no places"
    with scenarios {
  most = Int.max_value()
  input = Intake {
    programs: [
      program("Law", 0, weights: [("y", 1)], minimum: most),
      program("Art", 1, weights: [("x", most)], minimum: most),
    ],
    applicants: [applicant(1, "Al", [("x", most), ("y", most - 1)], ["Law", "Art"])],
  }

  expected = """
    Al (no. 1): Art (choice 2), general place
      Not admitted to Law (choice 1), at rank 1 with 9223372036854775806 points:
        the minimum was 9223372036854775807 points
    """
  with_tool(() => { expect run_on("explain", input) == printed(expected) })
}

test "a place that's left empty by a minimum passes nobody over" with scenarios {
  var ana_and_ben_only = small_with_minimums([("Nursing", 166)])
  ana_and_ben_only.applicants.truncate(2)
  expected = """
                                        Old rounds  Deferred acceptance
    Applicants with a place                      2                    2
    Applicants with their first choice           1                    1
    Applicants with no place                     0                    0
    Applicants with several places               0                    0
    Places given to the ineligible               0                    0
    Capacities exceeded                          0                    0
    Applicants wrongly passed over               0                    0

    Old rounds: every rule is kept

    Deferred acceptance: every rule is kept

    Differences: none
    """
  with_tool(() => {
    expect run_on("compare", ana_and_ben_only) == printed(expected)
  })
}

test "the old rounds ignore minimums, and compare reports each place below one" with scenarios {
  expected = """
                                        Old rounds  Deferred acceptance
    Applicants with a place                      4                    3
    Applicants with their first choice           3                    2
    Applicants with no place                     1                    2
    Applicants with several places               0                    0
    Places given to the ineligible               1                    0
    Capacities exceeded                          0                    0
    Applicants wrongly passed over               1                    0

    Old rounds: the rules are broken
      Dev (no. 4) isn't eligible for Nursing (choice 1), at rank 4 with 125 points:
        the minimum was 130 points
      Ben (no. 2) was passed over for Nursing (choice 1), at rank 2 with 165 points:
        the last general place went to rank 3 with 145 points

    Deferred acceptance: every rule is kept

    Differences: 1 better off, 2 worse off, 0 moved within a program
      Ben (no. 2) is better off:
        History (choice 2), general place -> Nursing (choice 1), general place
      Cleo (no. 3) is worse off:
        Nursing (choice 1), general place -> History (choice 2), general place
      Dev (no. 4) is worse off:
        Nursing (choice 1), rural place -> no place
    """
  with_tool(() => {
    expect run_on("compare", small_with_minimums([("Nursing", 130)])) == printed(expected)
  })
}

// Everyone chose Nursing, and only Dev and Eli are rural.
test "compare blames the minimum exactly when it's missed, whoever holds whichever place"
    with scenarios {
  minimum = each(125, 126, 165, 186)
  input = small_with_minimums([("Nursing", minimum)])
  with_tool(() => {
    for at, points in [185, 165, 145, 125, 125] {
      number = at + 1
      for is_rural in [false, true] {
        category: Text? = if is_rural { "rural" } else { none }
        OldModule.fill_vacancies.answer_next(:ok([
          Enrollment { number, program: "Nursing", category },
        ]))
        choice = if number == 1 { 2 } else { 1 }
        result = run_on("compare", input)
        expect result.exit_code == 0
        (_, blame) = result.stdout.cut_text("isn't eligible for Nursing (choice {choice}), ")
        if points < minimum {
          reason = "at rank {number} with {points} points:\n    the minimum was {minimum} points\n"
          expect blame?.starts_with(reason) == true
        } else if is_rural and number < 4 {
          expect blame?.starts_with("rural place\n") == true
        } else {
          expect blame is none
        }
      }
    }
  })
}

test "compare lists the places below a minimum in the order that they were given" with scenarios {
  expected = """
                                        Old rounds  Deferred acceptance
    Applicants with a place                      4                    3
    Applicants with their first choice           3                    2
    Applicants with no place                     1                    2
    Applicants with several places               0                    0
    Places given to the ineligible               2                    0
    Capacities exceeded                          0                    0
    Applicants wrongly passed over               1                    0

    Old rounds: the rules are broken
      Dev (no. 4) isn't eligible for Nursing (choice 1), at rank 4 with 125 points:
        the minimum was 150 points
      Cleo (no. 3) isn't eligible for Nursing (choice 1), at rank 3 with 145 points:
        the minimum was 150 points
      Ben (no. 2) was passed over for Nursing (choice 1), at rank 2 with 165 points:
        the last general place went to rank 3 with 145 points

    Deferred acceptance: every rule is kept

    Differences: 1 better off, 2 worse off, 0 moved within a program
      Ben (no. 2) is better off:
        History (choice 2), general place -> Nursing (choice 1), general place
      Cleo (no. 3) is worse off:
        Nursing (choice 1), general place -> History (choice 2), general place
      Dev (no. 4) is worse off:
        Nursing (choice 1), rural place -> no place
    """
  with_tool(() => {
    expect run_on("compare", small_with_minimums([("Nursing", 150)])) == printed(expected)
  })
}
