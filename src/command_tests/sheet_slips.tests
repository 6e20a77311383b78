// The office's slips on a sheet are caught, and a sheet that has none is accepted.
import server/scenarios
import ../intake { Intake, Name }
import ./helpers {
  applicant, essay, offers_lost, printed, refused, run_after, run_on, small_intake, small_sheet,
  small_with_minimums, with_tool,
}

// Makes a name from pieces that a CSV has to quote or mark, or that a reader might drop.
fn awkward_name(picks: [u8]) -> Name {
  pieces = "Ana|ana|é|e\u{301}|5|=|＝|+|-|@|'|\"|,|;| |\u{a0}|\u{feff}".split('|').list()
  name = picks.map(pick => pieces[Int(pick) % pieces.size]).join("")
  if name.is_blank() { "{name}Ana" } else { name }
}

// The small example, with other names for applicants 4 and 5.
fn small_with_names(fourth: Name, fifth: Name) -> Intake {
  var renamed = small_intake()
  renamed.applicants[3].name = fourth
  renamed.applicants[4].name = fifth
  renamed
}

test "an acceptance doesn't go to someone else when two numbers are swapped" with scenarios {
  command = each("offers", "explain")
  var input = small_intake()
  input.applicants[3].number = 5
  input.applicants[4].number = 4
  with_tool(() => {
    expect run_after(command, input, small_sheet.replace("rural,", "rural,accept"))
      == refused(`in the sheet, applicant 4 has the name "Dev", where offers would print "Eli"`)
  })
}

test "a printed sheet is accepted exactly while each number keeps its name" (
  start: List<u8>,
  added: List<u8>,
) with scenarios {
  (one, other) = (awkward_name(start), awkward_name(added + start))
  with_tool(() => {
    lines = run_on("offers", small_with_names(one, other)).stdout.lines()
    cells = ["reply", "", "withdraw", "decline", "accept", "withdraw"]
    filled_in = List.filled_by(lines.size, at => "{lines[at]},{cells[at]}\n").join("")
    for (fourth, fifth) in [(one, other), (other, one), (one, one), (other, other)] {
      input = small_with_names(fourth, fifth)
      result = run_after("offers", input, filled_in)
      if fourth == one and fifth == other {
        expect result.exit_code == 0 and run_after("offers", input, result.stdout).exit_code == 0
      } else {
        expect result.exit_code == 2 and result.stdout == ""
      }
    }
  })
}

test "a name has to be exactly what offers would print, whatever the reply" with scenarios {
  name = each("=Ana", "''=Ana", "'=ana", "'=Ana ", " ", "Ben")
  reply = each("", "withdraw")
  rows = small_sheet.replace("Ana,Medicine,general,", "{name},Medicine,general,{reply}")
  var input = small_intake()
  input.applicants[0].name = "=Ana"
  with_tool(() => {
    expect run_after("offers", input, rows) == refused(
      "in the sheet, applicant 1 has the name \"{name}\", where offers would print \"'=Ana\""
    )
  })
}

test "marked and quoted names pass, and so does an empty name or place" with scenarios {
  var input = small_intake()
  input.applicants[0].name = "=Ana"
  input.applicants[2].name = "Costa, Cléo"
  input.applicants.push(applicant(6, "Fay", essay(40), ["History"]))
  rows = """
    number,name,program,place,reply,Replied on
    1,'=Ana,Medicine,general,accept,3 May
    2,Ben,Nursing,general,withdraw,4 May
    3,"Costa, Cléo",History,,,
    4,Dev,Nursing,rural,,
    5,Eli,,,,
    6,,,,,
    """
  expected = """
    number,name,program,place,reply,declined,change
    1,"'=Ana","Medicine","general","accept","",""
    2,Ben,,,withdraw,,
    3,"Costa, Cléo",Nursing,general,,,up
    4,Dev,Nursing,rural,,,
    5,Eli,History,general,,,new
    6,Fay,,,,,
    """
  with_tool(() => { expect run_after("offers", input, rows) == printed(expected) })
}

test "a cleared program cell doesn't take an offer back" with scenarios {
  command = each("offers", "explain")
  input = small_with_minimums([("Nursing", 130)])
  with_tool(() => {
    expect run_after(command, input, small_sheet) == offers_lost([(4, "Nursing")])
    expect run_after(command, input, small_sheet.replace("Dev,Nursing", "Dev,"))
      == refused(`in the sheet, applicant 4 has "rural" under place, but nothing under program`)
  })
}

test "whichever cell is cleared, a round that would take an offer back isn't printed"
    with scenarios {
  input = small_with_minimums([each(("Medicine", 281), ("Nursing", 130))])
  var rows = small_sheet.lines().map(line => line.split(',').list())
  rows[each(0..6)][each(0..5)] = ""
  with_tool(() => {
    result = run_after("offers", input, rows.map(row => row.join(",")).join("\n"))
    expect result.stdout == ""
    expect result.exit_code == if result.stderr.contains("would lose the offer") { 4 } else { 2 }
  })
}

test "a capital letter in a heading doesn't lose replies" with scenarios {
  command = each("offers", "explain")
  (heading, rows) = each(
    ("Declined", "1,Medicine,,\n2,,,Nursing\n3,History,accept,\n4,Nursing,,\n5,,withdraw,"),
    ("Reply ", "1,Medicine,,\n2,Nursing,,withdraw\n3,History,,\n4,Nursing,,\n5,,,"),
  )
  meant = heading.trim().lower_ascii()
  with_tool(() => {
    expect run_after(command, small_intake(), "number,program,reply,{heading}\n{rows}\n")
      == refused(
        "in the sheet, the heading \"{heading}\" differs from {meant} only by capitals or spaces"
      )
  })
}

test "a name's mark may be inside it, and a number may have leading zeros" with scenarios {
  rows = small_sheet.replace("5,Eli,,,", "005,a;'=b,,,withdraw")
  expected = """
    number,name,program,place,reply,declined,change
    1,Ana,Medicine,general,,,
    2,Ben,Nursing,general,,,
    3,Cleo,History,general,,,
    4,Dev,Nursing,rural,,,
    5,"a;'=b","","","withdraw","",""
    """
  with_tool(() => {
    expect run_after("offers", small_with_names("Dev", "a;=b"), rows) == printed(expected)
  })
}

test "a reply with a capital letter is refused" with scenarios {
  with_tool(() => {
    expect run_after("offers", small_intake(), small_sheet.replace("rural,", "rural,Accept"))
      == refused(
        `in the sheet, applicant 4 has the reply "Accept", not accept, decline, withdraw or nothing`
      )
  })
}

test "a sheet that's cut off just before its last reply reads as if that were empty"
    with scenarios {
  with_tool(() => {
    cut_off = run_after("offers", small_intake(), small_sheet)
    expect cut_off.exit_code == 0
    expect cut_off == run_after("offers", small_intake(), "{small_sheet}\n")
    expect cut_off != run_after("offers", small_intake(), "{small_sheet}withdraw\n")
  })
}
