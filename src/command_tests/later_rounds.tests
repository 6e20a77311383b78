// What `offers` and `explain` print after a sheet of replies.
import server/scenarios { run_command }
import ../intake { Applicant, Intake, Name, Whole }
import ./helpers {
  applicant, essay, offers_lost, printed, program, refused, run_after, run_on, small_intake,
  with_tool,
}

// Seven applicants want five places, and `late` adds more applicants.
fn seven_applicants(
  history_places: Whole = 1,
  art_places: Whole = 1,
  late: [Applicant] = [],
) -> Intake {
  applicants: List<Applicant> = [
    applicant(1, "Ana", essay(95), ["Medicine", "Nursing"]),
    applicant(2, "Ben", essay(90), ["Medicine", "Nursing"]),
    applicant(3, "Cleo", essay(85), ["Medicine", "Nursing"], ["rural"]),
    applicant(4, "Dev", essay(80), ["Medicine", "History", "Art"]),
    applicant(5, "Eli", essay(75), ["Nursing", "History", "Art"], ["rural"]),
    applicant(6, "Fay", essay(70), ["History"]),
    applicant(7, "Gus", essay(65), ["Nursing"], ["rural"]),
  ]
  Intake {
    categories: ["rural"],
    programs: [
      program("Medicine", 1),
      program("Nursing", 1, [("rural", 1)]),
      program("History", history_places),
      program("Art", art_places),
    ],
    applicants: applicants + late,
  }
}

const no_replies = """
  number,name,program,place,reply
  1,Ana,Medicine,general,
  2,Ben,Nursing,general,
  3,Cleo,Nursing,rural,
  4,Dev,History,general,
  5,Eli,Art,general,
  6,Fay,,,
  7,Gus,,,
  """

const first_replies = """
  number,name,program,place,reply
  1,Ana,Medicine,general,withdraw
  2,Ben,Nursing,general,accept
  3,Cleo,Nursing,rural,
  4,Dev,History,general,decline
  5,Eli,Art,general,decline
  6,Fay,,,
  7,Gus,,,
  """

test "offers prints the next sheet, which gives the same places if it's fed back" with scenarios {
  expected = """
    number,name,program,place,reply,declined,change
    1,Ana,,,withdraw,,
    2,Ben,Nursing,general,accept,,
    3,Cleo,Medicine,general,,,up
    4,Dev,,,,History,
    5,Eli,Nursing,rural,,Art,new
    6,Fay,History,general,,,new
    7,Gus,,,,,
    """
  with_tool(() => {
    expect run_after("offers", seven_applicants(), first_replies) == printed(expected)
    expect run_after("offers", seven_applicants(), expected)
      == printed(expected.replace(",up", ",").replace(",new", ","))
  })
}

test "a third round remembers what was declined, and frees a reserved place" with scenarios {
  second_replies = """
    number,name,program,place,reply,declined,change
    1,Ana,,,withdraw,,
    2,Ben,Nursing,general,withdraw,,
    3,Cleo,Medicine,general,,,up
    4,Dev,,,,History,
    5,Eli,Nursing,rural,accept,Art,new
    6,Fay,History,general,decline,,new
    7,Gus,,,,,
    """
  expected = """
    number,name,program,place,reply,declined,change
    1,Ana,,,withdraw,,
    2,Ben,,,withdraw,,
    3,Cleo,Medicine,general,,,
    4,Dev,,,,History,
    5,Eli,Nursing,general,accept,Art,
    6,Fay,,,,History,
    7,Gus,Nursing,rural,,,new
    """
  with_tool(() => {
    expect run_after("offers", seven_applicants(), second_replies) == printed(expected)
  })
}

test "a sheet may come from a spreadsheet, and have a late applicant" with scenarios {
  input = Intake {
    programs: [program("Law", 3), program("+Arts, evening", 1)],
    applicants: [
      applicant(9, "Ana", essay(90), ["Law"]),
      applicant(2, "Ben", essay(80), ["Law", "+Arts, evening"]),
      applicant(5, "Cleo", essay(99), ["Law"]),
    ],
  }

  saved = "\u{feff}reply,note,program,number\r\n,late,,5\r\n"
    + ",\"rang, no answer\",\"'+Arts, evening\",2\r\naccept,,Law,9\r\n"
  expected = """
    number,name,program,place,reply,declined,change
    9,Ana,Law,general,accept,,
    2,Ben,Law,general,,,up
    5,Cleo,Law,general,,,new
    """
  with_tool(() => {
    expect run_after("offers", input, saved) == printed(expected)
  })
}

test "awkward names and the largest number survive from sheet to sheet" with scenarios {
  offer: Name =
    each("=Law", "'=Law", "'Tis", "-5", "+44 20", "a,=b", "Art; @home", "\"Q\"", " Música ", "＝X")
  declined: Name = "'{offer}"
  input = Intake {
    programs: [program(offer, 1), program(declined, 1)],
    applicants: [
      applicant(1, "Ben", essay(2), [offer, declined]),
      applicant(Int.max_value(), each("Ana", "=Ana"), essay(1), [offer, declined]),
    ],
  }

  with_tool(() => {
    [headings, bens, anas] = run_on("offers", input).stdout.lines() else panic("two rows")
    second = run_after("offers", input, "{headings},reply\n{bens},withdraw\n{anas},decline")
    letter = run_after("explain --applicant {Int.max_value()}", input, second.stdout).stdout
    expect letter.ends_with(
      "): {offer} (choice 1), general place\n  Declined {declined} (choice 2)\n"
    )
  })
}

test "no round is printed if a late applicant or a cut would take an offer back" with scenarios {
  command = each("offers", "explain", "explain --applicant 1", "explain --applicant 99")
  with_hal = seven_applicants(late: [applicant(8, "Hal", essay(99), ["Nursing"])])
  accepted = no_replies
    .replace("Medicine,general,", "Medicine,general,accept")
    .replace("Nursing,general,", "Nursing,general,accept")
  with_tool(() => {
    expect run_after(command, with_hal, "{accepted}\n8,Hal,,,") == offers_lost([(2, "Nursing")])
    expect run_after(command, seven_applicants(history_places: 0, art_places: 2), no_replies)
      == offers_lost([(4, "History")])
    expect run_after(command, seven_applicants(history_places: 0, art_places: 0), no_replies)
      == offers_lost([(4, "History"), (5, "Art")])
  })
}

test "a bad sheet is refused" with scenarios {
  command = each("offers", "explain", "explain --applicant 1", "explain --applicant 99")
  input = seven_applicants()
  with_tool(() => {
    expect run_after(command, input, first_replies.replace("7,Gus,,,", ""))
      == refused("in the sheet, applicant 7 has no row")
    expect run_after(command, input, no_replies.replace("Fay,,,", "Fay,,,accept"))
      == refused("in the sheet, applicant 6 has no offer to accept")
    expect run_after(command, input, run_on("offers", input).stdout)
      == refused("in the sheet, there's no reply column")
    expect run_after(command, input, [0xff, 0xfe]) == refused(`"sheet.csv": it isn't UTF-8 text`)
    expect run_command("{command} small.json --after x") == refused(`"x": no such file or folder`)
  })
}

test "a later round's letters cover open choices, with the whole intake's ranks" with scenarios {
  expected = """
    Ana (no. 1): no place
      Withdrew

    Ben (no. 2): Nursing (choice 2), general place
      Accepted

    Cleo (no. 3): Medicine (choice 1), general place

    Dev (no. 4): no place
      Not admitted to Medicine (choice 1), at rank 4 with 80 points:
        the general cutoff was rank 3 with 85 points
      Declined History (choice 2)

    Eli (no. 5): Nursing (choice 1), rural place
      Declined Art (choice 3)

    Fay (no. 6): History (choice 1), general place

    Gus (no. 7): no place
      Not admitted to Nursing (choice 1), at rank 5 with 65 points:
        the general cutoff was rank 2 with 90 points
        the rural cutoff was rank 4 with 75 points
    """
  with_tool(() => {
    expect run_after("explain", seven_applicants(), first_replies) == printed(expected)
  })
}

test "a letter names an earlier declined program only if there's no other reply" with scenarios {
  (reply, letter) = each(
    ("", "Nursing (choice 1), general place\n  Declined History (choice 2)"),
    ("accept", "Nursing (choice 1), general place\n  Accepted"),
    ("decline", "no place\n  Declined Nursing (choice 1)"),
    ("withdraw", "no place\n  Withdrew"),
  )
  rows = "number,program,declined,reply\n1,,,\n2,Nursing,History,{reply}\n3,,,\n4,,,\n5,,,"
  with_tool(() => {
    expect run_after("explain --applicant 2", small_intake(), rows)
      == printed("Ben (no. 2): {letter}")
  })
}

test "someone who backs out has to withdraw, since declining reopens their better choices"
    with scenarios {
  // Cleo accepted History on the sheet before, which let Dev and Eli have Nursing.
  declines = """
    number,name,program,place,reply,declined,change
    1,Ana,Medicine,general,,,
    2,Ben,,,withdraw,,
    3,Cleo,History,general,decline,,
    4,Dev,Nursing,general,,,
    5,Eli,Nursing,rural,,,new
    """
  expected = """
    number,name,program,place,reply,declined,change
    1,Ana,Medicine,general,,,
    2,Ben,,,withdraw,,
    3,Cleo,,,withdraw,,
    4,Dev,Nursing,general,,,
    5,Eli,Nursing,rural,,,
    """
  with_tool(() => {
    expect run_after("offers", small_intake(), declines) == offers_lost([(5, "Nursing")])
    expect run_after("offers", small_intake(), declines.replace(",decline,", ",withdraw,"))
      == printed(expected)
  })
}
