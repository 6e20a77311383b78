// These tests run the real main, and the real Python module, on a simulated machine.
import server/scenarios { CommandResult, run_command, write_file }
import ./command_tests/helpers {
  offers_lost, printed, refused, small_sheet, small_with_minimums, with_tool,
}
import ./intake { Applicant, Intake }
import ./samples { small }

fn run_after(command: Str, input: Str, sheet_file: [u8]) -> CommandResult {
  write_file("sheet.csv", sheet_file)
  run_command("{command} - --after sheet.csv", input: input)
}

test "an acceptance doesn't go to someone else when two numbers are swapped" with scenarios {
  command = each("offers", "explain")
  input = small.utf8_lossy()
    .replace(`4, "name": "Dev"`, `5, "name": "Dev"`)
    .replace(`5, "name": "Eli"`, `4, "name": "Eli"`)
  with_tool(() => {
    expect run_after(command, input, small_sheet.replace("rural,", "rural,accept"))
      == refused(`in the sheet, applicant 4 has the name "Dev", where offers would print "Eli"`)
  })
}

// Makes a name from pieces that a CSV has to quote or mark, or that a reader might drop.
fn awkward_name(picks: [u8]) -> intake.Name {
  pieces = "Ana|ana|é|e\u{301}|5|=|＝|+|-|@|'|\"|,|;| |\u{a0}|\u{feff}".split('|').list()
  name = picks.map(pick => pieces[Int(pick) % pieces.size]).join("")
  if name.is_blank() { "{name}Ana" } else { name }
}

// The small example, with other names for applicants 4 and 5.
fn small_with_names(fourth: intake.Name, fifth: intake.Name) -> Text {
  var renamed = intake.parse(small)
  renamed.applicants[3].name = fourth
  renamed.applicants[4].name = fifth
  renamed.to_json()
}

test "a printed sheet is accepted exactly while each number keeps its name" (
  start: List<u8>,
  added: List<u8>,
) with scenarios {
  (one, other) = (awkward_name(start), awkward_name(added + start))
  with_tool(() => {
    lines = run_command("offers -", input: small_with_names(one, other)).stdout.lines()
    cells = ["reply", "", "withdraw", "decline", "accept", "withdraw"]
    filled_in = List.filled_by(lines.size, at => "{lines[at]},{cells[at]}\n").join("")
    for (fourth, fifth) in [(one, other), (other, one), (one, one), (other, other)] {
      input = small_with_names(fourth, fifth)
      result = run_after("offers", input, filled_in)
      if fourth == one and fifth == other {
        expect result.exit_code == 0 and run_after("offers", input, result.stdout).exit_code == 0
      } else {
        expect result.exit_code == 2 and result.stdout == ""
      }
    }
  })
}

test "a name has to be exactly what offers would print, whatever the reply" with scenarios {
  name = each("=Ana", "''=Ana", "'=ana", "'=Ana ", " ", "Ben")
  reply = each("", "withdraw")
  rows = small_sheet.replace("Ana,Medicine,general,", "{name},Medicine,general,{reply}")
  with_tool(() => {
    expect run_after("offers", small.utf8_lossy().replace("Ana", "=Ana"), rows) == refused(
      "in the sheet, applicant 1 has the name \"{name}\", where offers would print \"'=Ana\""
    )
  })
}

test "marked and quoted names pass, and so does an empty name or place" with scenarios {
  fay = `{"number": 6, "name": "Fay", "scores": {"essay": 40}, "choices": ["History"]}`
  input = small.utf8_lossy()
    .replace("Ana", "=Ana")
    .replace("Cleo", "Costa, Cléo")
    .replace("]}\n  ]", "]}, {fay}]")
  rows = """
    number,name,program,place,reply,Replied on
    1,'=Ana,Medicine,general,accept,3 May
    2,Ben,Nursing,general,withdraw,4 May
    3,"Costa, Cléo",History,,,
    4,Dev,Nursing,rural,,
    5,Eli,,,,
    6,,,,,
    """
  expected = """
    number,name,program,place,reply,declined,change
    1,"'=Ana","Medicine","general","accept","",""
    2,Ben,,,withdraw,,
    3,"Costa, Cléo",Nursing,general,,,up
    4,Dev,Nursing,rural,,,
    5,Eli,History,general,,,new
    6,Fay,,,,,
    """
  with_tool(() => { expect run_after("offers", input, rows) == printed(expected) })
}

test "a cleared program cell doesn't take an offer back" with scenarios {
  command = each("offers", "explain")
  input = small_with_minimums([("Nursing", 130)]).to_json()
  with_tool(() => {
    expect run_after(command, input, small_sheet) == offers_lost([(4, "Nursing")])
    expect run_after(command, input, small_sheet.replace("Dev,Nursing", "Dev,"))
      == refused(`in the sheet, applicant 4 has "rural" under place, but nothing under program`)
  })
}

test "whichever cell is cleared, a round that would take an offer back isn't printed"
    with scenarios {
  input = small_with_minimums([each(("Medicine", 281), ("Nursing", 130))]).to_json()
  var rows = small_sheet.lines().map(line => line.split(',').list())
  rows[each(0..6)][each(0..5)] = ""
  with_tool(() => {
    result = run_after("offers", input, rows.map(row => row.join(",")).join("\n"))
    expect result.stdout == ""
    expect result.exit_code == if result.stderr.contains("would lose the offer") { 4 } else { 2 }
  })
}

test "a capital letter in a heading doesn't lose replies" with scenarios {
  command = each("offers", "explain")
  (heading, rows) = each(
    ("Declined", "1,Medicine,,\n2,,,Nursing\n3,History,accept,\n4,Nursing,,\n5,,withdraw,"),
    ("Reply ", "1,Medicine,,\n2,Nursing,,withdraw\n3,History,,\n4,Nursing,,\n5,,,"),
  )
  meant = heading.trim().lower_ascii()
  with_tool(() => {
    expect run_after(command, small.utf8_lossy(), "number,program,reply,{heading}\n{rows}\n")
      == refused(
        "in the sheet, the heading \"{heading}\" differs from {meant} only by capitals or spaces"
      )
  })
}

fn warnings(pairs: [(Int, Int)]) -> Text {
  lines = pairs.map(
    ((first, later)) => "admissions: applicants {first} and {later} have the same name and scores\n"
  )
  lines.join("")
}

fn small_with_ana_twice() -> Text {
  var doubled = intake.parse(small)
  doubled.applicants.push(Applicant { ..doubled.applicants[0], number: 6 })
  doubled.to_json()
}

test "someone who applied twice is warned of, and the offers stay as they are" with scenarios {
  expected = """
    number,name,program,place
    1,Ana,Medicine,general
    2,Ben,History,general
    3,Cleo,,
    4,Dev,Nursing,rural
    5,Eli,,
    6,Ana,Nursing,general
    """
  with_tool(() => {
    expect run_command("offers -", input: small_with_ana_twice())
      == CommandResult { ..printed(expected), stderr: warnings([(1, 6)]) }
  })
}

test "each warning starts from the intake's first such entry, whatever its choices" with scenarios {
  early =
    `{"number": 9, "name": "Eli", "scores": {"essay": 60, "science": 65}, "choices": ["History"]}`
  late = `{"number": 7, "name": "Eli", "scores": {"science": 65, "essay": 60}, "choices": []}`
  input = small.utf8_lossy()
    .replace(`"applicants": [`, "\"applicants\": [{early},")
    .replace("]}\n  ]", "]}, {late}]")
  expected = """
    Eli (no. 9): no place
      Not admitted to History (choice 1), at rank 4 with 60 points:
        the general cutoff was rank 2 with 70 points

    Ana (no. 1): Medicine (choice 1), general place

    Ben (no. 2): Nursing (choice 1), general place

    Cleo (no. 3): History (choice 2), general place
      Not admitted to Nursing (choice 1), at rank 3 with 145 points:
        the general cutoff was rank 2 with 165 points

    Dev (no. 4): Nursing (choice 1), rural place

    Eli (no. 5): no place
      Not admitted to Nursing (choice 1), at rank 5 with 125 points:
        the general cutoff was rank 2 with 165 points
        the rural cutoff was rank 4 with 125 points (a tie goes to the lower application number)
      Not admitted to History (choice 2), at rank 3 with 60 points:
        the general cutoff was rank 2 with 70 points

    Eli (no. 7): no place
    """
  with_tool(() => {
    expect run_command("explain -", input: input)
      == CommandResult { ..printed(expected), stderr: warnings([(9, 5), (9, 7)]) }
  })
}

// There are few enough of these that they're often repeated. A subject may be missing.
data Entrant { is_capital: Bool, scores: [Bool?; 2], is_reversed: Bool, is_rural: Bool }

fn Entrant.applicant(self, number: intake.Whole) -> Applicant {
  var scores = Map<intake.Name, intake.Whole>()
  for subject in if @is_reversed { [1, 0] } else { [0, 1] } {
    if @scores[subject] is some(passed) {
      scores["subject {subject}"] = if passed { 1 } else { 0 }
    }
  }

  Applicant {
    number,
    name: if @is_capital { "Ana" } else { "ana" },
    scores,
    categories: if @is_rural { ["rural"] } else { [] },
    choices: [],
  }
}

test "every command warns of just those with an earlier entry's name and scores" (
  entrants: List<Entrant>,
) with scenarios {
  applicants = List.filled_by(entrants.size, at => entrants[at].applicant(entrants.size - at))
  var pairs = List<(Int, Int)>()
  for at, later in entrants {
    first = entrants[..at].find_where(
      each => each.is_capital == later.is_capital and each.scores == later.scores
    ) else continue
    pairs.push((applicants[first].number, applicants[at].number))
  }

  input = Intake { categories: ["rural"], programs: [], applicants }.to_json()
  with_tool(() => {
    for command in ["offers -", "explain -", "compare -"] {
      result = run_command(command, input: input)
      expect result.exit_code == 0 and result.stderr == warnings(pairs)
    }
  })
}

test "a later round warns whatever the replies, but a command that fails doesn't" with scenarios {
  command = each("offers", "explain", "explain --applicant 3")
  input = small_with_ana_twice()
  with_tool(() => {
    result = run_after(command, input, "{small_sheet}\n6,Ana,,,withdraw")
    expect result.exit_code == 0 and result.stderr == warnings([(1, 6)])

    expect run_after(command, input, "{small_sheet}\n6,Ana,,,") == offers_lost([(2, "Nursing")])
    expect run_after(command, input, small_sheet) == refused("in the sheet, applicant 6 has no row")
    expect run_command("explain - --applicant 7", input: input) == refused("there's no applicant 7")
  })
}
