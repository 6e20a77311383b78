// What `offers` and `explain` print when there's no sheet.
import server/scenarios { run_command }
import ../intake { Intake }
import ../samples { small }
import ./helpers { applicant, printed, program, refused, run_on, small_intake, with_tool }

test "offers lists everyone" with scenarios {
  expected = """
    number,name,program,place
    1,Ana,Medicine,general
    2,Ben,Nursing,general
    3,Cleo,History,general
    4,Dev,Nursing,rural
    5,Eli,,
    """
  var with_formula = small_intake()
  with_formula.applicants[0].name = "=1+1"
  with_tool(() => {
    expect run_command("offers small.json") == printed(expected)
    expect run_command("offers -", input: small) == printed(expected)
    expect run_on("offers", with_formula).stdout.contains("'=1+1")
  })
}

test "explain gives each applicant the cutoffs that they missed" with scenarios {
  expected = """
    Ana (no. 1): Medicine (choice 1), general place

    Ben (no. 2): Nursing (choice 1), general place

    Cleo (no. 3): History (choice 2), general place
      Not admitted to Nursing (choice 1), at rank 3 with 145 points:
        the general cutoff was rank 2 with 165 points

    Dev (no. 4): Nursing (choice 1), rural place

    Eli (no. 5): no place
      Not admitted to Nursing (choice 1), at rank 5 with 125 points:
        the general cutoff was rank 2 with 165 points
        the rural cutoff was rank 4 with 125 points (a tie goes to the lower application number)
      Not admitted to History (choice 2), at rank 3 with 60 points:
        the general cutoff was rank 2 with 70 points
    """
  with_tool(() => {
    expect run_command("explain small.json") == printed(expected)
  })
}

test "explain can pick one applicant" with scenarios {
  var closed = small_intake()
  for at in [0, 2] { closed.programs[at].general = 0 }
  expected = """
    Ana (no. 1): Nursing (choice 2), general place
      Not admitted to Medicine (choice 1), at rank 1 with 280 points:
        there are no general places
    """
  with_tool(() => {
    expect run_on("explain --applicant 1", closed) == printed(expected)
    expect run_command("explain small.json --applicant 6") == refused("there's no applicant 6")
  })
}

test "the largest numbers are exact, and an applicant may choose nothing" with scenarios {
  most = Int.max_value()
  input = Intake {
    programs: [
      program("Law", 0, weights: [("x", most)]),
      program("Art", 0, weights: [("y", 1)]),
      program("Música", most, weights: [("y", 1)]),
    ],
    applicants: [
      applicant(0, "Al", [], []),
      applicant(most, "Zoë", [("x", most), ("y", 1)], ["Law", "Art", "Música"]),
    ],
  }

  expected = """
    Al (no. 0): no place

    Zoë (no. 9223372036854775807): Música (choice 3), general place
      Not admitted to Law (choice 1), at rank 1 with 85070591730234615847396907784232501249 points:
        there are no general places
      Not admitted to Art (choice 2), at rank 1 with 1 point:
        there are no general places
    """
  with_tool(() => { expect run_on("explain", input) == printed(expected) })
}
