// The warning for someone who may have applied twice.
import server/scenarios { CommandResult }
import ../intake { Applicant, Intake, Name, Whole }
import ./helpers {
  applicant, offers_lost, printed, refused, run_after, run_on, small_intake, small_sheet, with_tool,
}

fn warnings(pairs: [(Int, Int)]) -> Text {
  lines = pairs.map(
    ((first, later)) => "admissions: applicants {first} and {later} have the same name and scores\n"
  )
  lines.join("")
}

fn small_with_ana_twice() -> Intake {
  var doubled = small_intake()
  doubled.applicants.push(Applicant { ..doubled.applicants[0], number: 6 })
  doubled
}

// There are few enough of these that they're often repeated. A subject may be missing.
data Entrant { is_capital: Bool, scores: [Bool?; 2], is_reversed: Bool, is_rural: Bool }

fn Entrant.applicant(self, number: Whole) -> Applicant {
  var scores = Map<Name, Whole>()
  for subject in if @is_reversed { [1, 0] } else { [0, 1] } {
    if @scores[subject] is some(passed) {
      scores["subject {subject}"] = if passed { 1 } else { 0 }
    }
  }

  Applicant {
    number,
    name: if @is_capital { "Ana" } else { "ana" },
    scores,
    categories: if @is_rural { ["rural"] } else { [] },
    choices: [],
  }
}

test "someone who applied twice is warned of, and the offers stay as they are" with scenarios {
  expected = """
    number,name,program,place
    1,Ana,Medicine,general
    2,Ben,History,general
    3,Cleo,,
    4,Dev,Nursing,rural
    5,Eli,,
    6,Ana,Nursing,general
    """
  with_tool(() => {
    expect run_on("offers", small_with_ana_twice())
      == CommandResult { ..printed(expected), stderr: warnings([(1, 6)]) }
  })
}

test "each warning starts from the intake's first such entry, whatever its choices" with scenarios {
  var input = small_intake()
  input.applicants.insert(0, applicant(9, "Eli", [("essay", 60), ("science", 65)], ["History"]))
  input.applicants.push(applicant(7, "Eli", [("science", 65), ("essay", 60)], []))
  expected = """
    Eli (no. 9): no place
      Not admitted to History (choice 1), at rank 4 with 60 points:
        the general cutoff was rank 2 with 70 points

    Ana (no. 1): Medicine (choice 1), general place

    Ben (no. 2): Nursing (choice 1), general place

    Cleo (no. 3): History (choice 2), general place
      Not admitted to Nursing (choice 1), at rank 3 with 145 points:
        the general cutoff was rank 2 with 165 points

    Dev (no. 4): Nursing (choice 1), rural place

    Eli (no. 5): no place
      Not admitted to Nursing (choice 1), at rank 5 with 125 points:
        the general cutoff was rank 2 with 165 points
        the rural cutoff was rank 4 with 125 points (a tie goes to the lower application number)
      Not admitted to History (choice 2), at rank 3 with 60 points:
        the general cutoff was rank 2 with 70 points

    Eli (no. 7): no place
    """
  with_tool(() => {
    expect run_on("explain", input)
      == CommandResult { ..printed(expected), stderr: warnings([(9, 5), (9, 7)]) }
  })
}

test "every command warns of just those with an earlier entry's name and scores" (
  entrants: List<Entrant>,
) with scenarios {
  applicants = List.filled_by(entrants.size, at => entrants[at].applicant(entrants.size - at))
  var pairs = List<(Int, Int)>()
  for at, later in entrants {
    first = entrants[..at].find_where(
      each => each.is_capital == later.is_capital and each.scores == later.scores
    ) else continue
    pairs.push((applicants[first].number, applicants[at].number))
  }

  input = Intake { categories: ["rural"], programs: [], applicants }
  with_tool(() => {
    for command in ["offers", "explain", "compare"] {
      result = run_on(command, input)
      expect result.exit_code == 0 and result.stderr == warnings(pairs)
    }
  })
}

test "a later round warns whatever the replies, but a command that fails doesn't" with scenarios {
  command = each("offers", "explain", "explain --applicant 3")
  input = small_with_ana_twice()
  with_tool(() => {
    result = run_after(command, input, "{small_sheet}\n6,Ana,,,withdraw")
    expect result.exit_code == 0 and result.stderr == warnings([(1, 6)])

    expect run_after(command, input, "{small_sheet}\n6,Ana,,,") == offers_lost([(2, "Nursing")])
    expect run_after(command, input, small_sheet) == refused("in the sheet, applicant 6 has no row")
    expect run_on("explain --applicant 7", input) == refused("there's no applicant 7")
  })
}

test "one applicant's letter comes with the warnings for the whole intake" with scenarios {
  expected = """
    Cleo (no. 3): no place
      Not admitted to Nursing (choice 1), at rank 4 with 145 points:
        the general cutoff was rank 2 with 185 points
      Not admitted to History (choice 2), at rank 2 with 70 points:
        the general cutoff was rank 1 with 85 points
    """
  with_tool(() => {
    expect run_on("explain --applicant 3", small_with_ana_twice())
      == CommandResult { ..printed(expected), stderr: warnings([(1, 6)]) }
  })
}
