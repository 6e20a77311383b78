// These tests run the real main, and the real Python module, on a simulated machine.
import json
import server/scenarios { CommandResult, run_command, write_file }
import ./command_tests/helpers { printed, refused, with_tool }
import ./intake { Applicant, Intake }
import ./old_module { Enrollment, OldModule }
import ./samples { small }

// The next three write JSON, and take their lists and objects as JSON too.
fn essay_program(name: Str, general: Int, reserved: Str) -> Text {
  """
    \{"name": "{name}", "weights": \{"essay": 1}, "general": {general}, "reserved": {reserved}}
    """
}

fn essayist(number: Int, name: Str, essay: Int, categories: Str, choices: Str) -> Text {
  """
    \{"number": {number}, "name": "{name}", "scores": \{"essay": {essay}},
    "categories": {categories}, "choices": {choices}}
    """
}

fn intake_file(categories: Str, programs: [Text], applicants: [Text]) -> Text {
  """
    \{"categories": {categories},
    "programs": [{programs.join(",")}],
    "applicants": [{applicants.join(",")}]}
    """
}

// Seven applicants want five places, and `late` adds more applicants.
fn seven_applicants(history_places: Int = 1, art_places: Int = 1, late: [Text] = []) -> Text {
  programs = [
    essay_program("Medicine", 1, `{}`),
    essay_program("Nursing", 1, `{"rural": 1}`),
    essay_program("History", history_places, `{}`),
    essay_program("Art", art_places, `{}`),
  ]
  applicants: List<Text> = [
    essayist(1, "Ana", 95, `[]`, `["Medicine", "Nursing"]`),
    essayist(2, "Ben", 90, `[]`, `["Medicine", "Nursing"]`),
    essayist(3, "Cleo", 85, `["rural"]`, `["Medicine", "Nursing"]`),
    essayist(4, "Dev", 80, `[]`, `["Medicine", "History", "Art"]`),
    essayist(5, "Eli", 75, `["rural"]`, `["Nursing", "History", "Art"]`),
    essayist(6, "Fay", 70, `[]`, `["History"]`),
    essayist(7, "Gus", 65, `["rural"]`, `["Nursing"]`),
  ]
  intake_file(`["rural"]`, programs, applicants + late)
}

const no_replies = """
  number,name,program,place,reply
  1,Ana,Medicine,general,
  2,Ben,Nursing,general,
  3,Cleo,Nursing,rural,
  4,Dev,History,general,
  5,Eli,Art,general,
  6,Fay,,,
  7,Gus,,,
  """

const first_replies = """
  number,name,program,place,reply
  1,Ana,Medicine,general,withdraw
  2,Ben,Nursing,general,accept
  3,Cleo,Nursing,rural,
  4,Dev,History,general,decline
  5,Eli,Art,general,decline
  6,Fay,,,
  7,Gus,,,
  """

fn run_after(command: Str, input: Str, sheet_file: [u8]) -> CommandResult {
  write_file("sheet.csv", sheet_file)
  run_command("{command} - --after sheet.csv", input: input)
}

test "offers prints the next sheet, which gives the same places if it's fed back" with scenarios {
  expected = """
    number,name,program,place,reply,declined,change
    1,Ana,,,withdraw,,
    2,Ben,Nursing,general,accept,,
    3,Cleo,Medicine,general,,,up
    4,Dev,,,,History,
    5,Eli,Nursing,rural,,Art,new
    6,Fay,History,general,,,new
    7,Gus,,,,,
    """
  with_tool(() => {
    expect run_after("offers", seven_applicants(), first_replies) == printed(expected)
    expect run_after("offers", seven_applicants(), expected)
      == printed(expected.replace(",up", ",").replace(",new", ","))
  })
}

test "a third round remembers what was declined, and frees a reserved place" with scenarios {
  second_replies = """
    number,name,program,place,reply,declined,change
    1,Ana,,,withdraw,,
    2,Ben,Nursing,general,withdraw,,
    3,Cleo,Medicine,general,,,up
    4,Dev,,,,History,
    5,Eli,Nursing,rural,accept,Art,new
    6,Fay,History,general,decline,,new
    7,Gus,,,,,
    """
  expected = """
    number,name,program,place,reply,declined,change
    1,Ana,,,withdraw,,
    2,Ben,,,withdraw,,
    3,Cleo,Medicine,general,,,
    4,Dev,,,,History,
    5,Eli,Nursing,general,accept,Art,
    6,Fay,,,,History,
    7,Gus,Nursing,rural,,,new
    """
  with_tool(() => {
    expect run_after("offers", seven_applicants(), second_replies) == printed(expected)
  })
}

test "a sheet may come from a spreadsheet, and have a late applicant" with scenarios {
  programs = [essay_program("Law", 3, `{}`), essay_program("+Arts, evening", 1, `{}`)]
  applicants = [
    essayist(9, "Ana", 90, `[]`, `["Law"]`),
    essayist(2, "Ben", 80, `[]`, `["Law", "+Arts, evening"]`),
    essayist(5, "Cleo", 99, `[]`, `["Law"]`),
  ]
  saved = "\u{feff}reply,note,program,number\r\n,late,,5\r\n"
    + ",\"rang, no answer\",\"'+Arts, evening\",2\r\naccept,,Law,9\r\n"
  expected = """
    number,name,program,place,reply,declined,change
    9,Ana,Law,general,accept,,
    2,Ben,Law,general,,,up
    5,Cleo,Law,general,,,new
    """
  with_tool(() => {
    expect run_after("offers", intake_file(`[]`, programs, applicants), saved) == printed(expected)
  })
}

fn offers_lost(losses: [(Int, Str)]) -> CommandResult {
  lines = losses.map(
    ((number, program)) => "admissions: applicant {number} would lose the offer of {program}\n"
  )
  CommandResult { exit_code: 4, stderr: lines.join("") }
}

test "no round is printed if a late applicant or a cut would take an offer back" with scenarios {
  command = each("offers", "explain", "explain --applicant 1", "explain --applicant 99")
  with_hal = seven_applicants(late: [essayist(8, "Hal", 99, `[]`, `["Nursing"]`)])
  accepted = no_replies
    .replace("Medicine,general,", "Medicine,general,accept")
    .replace("Nursing,general,", "Nursing,general,accept")
  with_tool(() => {
    expect run_after(command, with_hal, "{accepted}\n8,Hal,,,") == offers_lost([(2, "Nursing")])
    expect run_after(command, seven_applicants(history_places: 0, art_places: 2), no_replies)
      == offers_lost([(4, "History")])
    expect run_after(command, seven_applicants(history_places: 0, art_places: 0), no_replies)
      == offers_lost([(4, "History"), (5, "Art")])
  })
}

test "a bad sheet is refused" with scenarios {
  command = each("offers", "explain", "explain --applicant 1", "explain --applicant 99")
  input = seven_applicants()
  with_tool(() => {
    expect run_after(command, input, first_replies.replace("7,Gus,,,", ""))
      == refused("in the sheet, applicant 7 has no row")
    expect run_after(command, input, no_replies.replace("Fay,,,", "Fay,,,accept"))
      == refused("in the sheet, applicant 6 has no offer to accept")
    expect run_after(command, input, run_command("offers -", input: input).stdout)
      == refused("in the sheet, there's no reply column")
    expect run_after(command, input, [0xff, 0xfe]) == refused(`"sheet.csv": it isn't UTF-8 text`)
    expect run_command("{command} small.json --after x") == refused(`"x": no such file or folder`)
  })
}

test "a later round's letters cover open choices, with the whole intake's ranks" with scenarios {
  expected = """
    Ana (no. 1): no place
      Withdrew

    Ben (no. 2): Nursing (choice 2), general place
      Accepted

    Cleo (no. 3): Medicine (choice 1), general place

    Dev (no. 4): no place
      Not admitted to Medicine (choice 1), at rank 4 with 80 points:
        the general cutoff was rank 3 with 85 points
      Declined History (choice 2)

    Eli (no. 5): Nursing (choice 1), rural place
      Declined Art (choice 3)

    Fay (no. 6): History (choice 1), general place

    Gus (no. 7): no place
      Not admitted to Nursing (choice 1), at rank 5 with 65 points:
        the general cutoff was rank 2 with 90 points
        the rural cutoff was rank 4 with 75 points
    """
  with_tool(() => {
    expect run_after("explain", seven_applicants(), first_replies) == printed(expected)
  })
}

test "a letter names an earlier declined program only if there's no other reply" with scenarios {
  (reply, letter) = each(
    ("", "Nursing (choice 1), general place\n  Declined History (choice 2)"),
    ("accept", "Nursing (choice 1), general place\n  Accepted"),
    ("decline", "no place\n  Declined Nursing (choice 1)"),
    ("withdraw", "no place\n  Withdrew"),
  )
  rows = "number,program,declined,reply\n1,,,\n2,Nursing,History,{reply}\n3,,,\n4,,,\n5,,,"
  with_tool(() => {
    expect run_after("explain --applicant 2", small.utf8_lossy(), rows)
      == printed("Ben (no. 2): {letter}")
  })
}

test "awkward names and the largest number survive from sheet to sheet" with scenarios {
  offer =
    each("=Law", "'=Law", "'Tis", "-5", "+44 20", "a,=b", "Art; @home", "\"Q\"", " Música ", "＝X")
  declined = "'{offer}"
  programs = [offer, declined].map(
    name => "\{\"name\": {json.encode(name)}, \"weights\": \{\"essay\": 1}, \"general\": 1}"
  )
  choices = "[{json.encode(offer)}, {json.encode(declined)}]"
  applicant = essayist(Int.max_value(), each("Ana", "=Ana"), 1, `[]`, choices)
  input = intake_file(`[]`, programs, [essayist(1, "Ben", 2, `[]`, choices), applicant])
  with_tool(() => {
    [headings, bens, anas] =
      run_command("offers -", input: input).stdout.lines() else panic("two rows")
    second = run_after("offers", input, "{headings},reply\n{bens},withdraw\n{anas},decline")
    letter = run_after("explain --applicant {Int.max_value()}", input, second.stdout).stdout
    expect letter.ends_with(
      "): {offer} (choice 1), general place\n  Declined {declined} (choice 2)\n"
    )
  })
}

// The small example, with these programs' minimums, which are given as JSON.
fn small_with_minimums(minimums: [(Str, Str)]) -> Text {
  var input = small.utf8_lossy()
  for (program, minimum) in minimums {
    name = "\"name\": \"{program}\""
    input = input.replace(name, "{name}, \"minimum\": {minimum}")
  }

  input
}

test "a minimum has to be a whole number, 0 or more" with scenarios {
  command = each("offers", "explain", "compare")
  input = small_with_minimums([("Nursing", each("-1", "60.5", `"130"`, "null", "true"))])
  with_tool(() => {
    result = run_command("{command} -", input: input)
    expect result.exit_code == 2 and result.stdout == ""
    expect result.stderr.contains("programs[1].minimum")
  })
}

test "exactly the minimum is enough, and one point fewer leaves the place empty" with scenarios {
  (minimum, devs_place) = each(("125", "Nursing,rural"), ("126", ","))
  expected = """
    number,name,program,place
    1,Ana,Medicine,general
    2,Ben,Nursing,general
    3,Cleo,History,general
    4,Dev,{devs_place}
    5,Eli,,
    """
  with_tool(() => {
    expect run_command("offers -", input: small_with_minimums([("Nursing", minimum)]))
      == printed(expected)
  })
}

test "minimums that everyone reaches change nothing" with scenarios {
  command = each("offers", "explain", "compare")
  input = small_with_minimums([("Medicine", "0"), ("Nursing", "125"), ("History", "60")])
  with_tool(() => {
    expect run_command("{command} -", input: input) == run_command("{command} small.json")
  })
}

const ben_withdraws =
  "number,program,reply\n1,Medicine,accept\n2,Nursing,withdraw\n3,History,\n4,,\n5,,"

test "a later round keeps to the minimums" with scenarios {
  input = small_with_minimums([("Nursing", "145"), ("History", "60")])
  expected = """
    number,name,program,place,reply,declined,change
    1,Ana,Medicine,general,accept,,
    2,Ben,,,withdraw,,
    3,Cleo,Nursing,general,,,up
    4,Dev,,,,,
    5,Eli,History,general,,,new
    """
  with_tool(() => {
    expect run_after("offers", input, ben_withdraws) == printed(expected)
  })
}

test "a round is refused if a holder misses a new minimum, unless they move up" with scenarios {
  command = each("offers", "explain")
  input = small_with_minimums([("History", "71")])
  cleo_accepts = ben_withdraws.replace("History,", "History,accept")
  with_tool(() => {
    expect run_after(command, input, cleo_accepts) == offers_lost([(3, "History")])
    expect run_after("offers", input, ben_withdraws).stdout.contains("3,Cleo,Nursing,general,,,up")
  })
}

test "a place that's left empty by a minimum passes nobody over" with scenarios {
  var ana_and_ben_only = intake.parse(small_with_minimums([("Nursing", "166")]))
  ana_and_ben_only.applicants.truncate(2)
  expected = """
                                        Old rounds  Deferred acceptance
    Applicants with a place                      2                    2
    Applicants with their first choice           1                    1
    Applicants with no place                     0                    0
    Applicants with several places               0                    0
    Places given to the ineligible               0                    0
    Capacities exceeded                          0                    0
    Applicants wrongly passed over               0                    0

    Old rounds: every rule is kept

    Deferred acceptance: every rule is kept

    Differences: none
    """
  with_tool(() => {
    expect run_command("compare -", input: ana_and_ben_only.to_json()) == printed(expected)
  })
}

test "the old rounds ignore minimums, and compare reports each place below one" with scenarios {
  expected = """
                                        Old rounds  Deferred acceptance
    Applicants with a place                      4                    3
    Applicants with their first choice           3                    2
    Applicants with no place                     1                    2
    Applicants with several places               0                    0
    Places given to the ineligible               1                    0
    Capacities exceeded                          0                    0
    Applicants wrongly passed over               1                    0

    Old rounds: the rules are broken
      Dev (no. 4) isn't eligible for Nursing (choice 1), at rank 4 with 125 points:
        the minimum was 130 points
      Ben (no. 2) was passed over for Nursing (choice 1), at rank 2 with 165 points:
        the last general place went to rank 3 with 145 points

    Deferred acceptance: every rule is kept

    Differences: 1 better off, 2 worse off, 0 moved within a program
      Ben (no. 2) is better off:
        History (choice 2), general place -> Nursing (choice 1), general place
      Cleo (no. 3) is worse off:
        Nursing (choice 1), general place -> History (choice 2), general place
      Dev (no. 4) is worse off:
        Nursing (choice 1), rural place -> no place
    """
  with_tool(() => {
    expect run_command("compare -", input: small_with_minimums([("Nursing", "130")]))
      == printed(expected)
  })
}

// Everyone chose Nursing, and only Dev and Eli are rural.
test "compare blames the minimum exactly when it's missed, whoever holds whichever place" {
  minimum = each(125, 126, 165, 186)
  season = Season.of(intake.parse(small_with_minimums([("Nursing", "{minimum}")])))
  for at, points in [185, 165, 145, 125, 125] {
    number = at + 1
    for is_rural in [false, true] {
      category: Text? = if is_rural { "rural" } else { none }
      OldModule.fill_vacancies.answer_next(:ok([
        Enrollment { number, program: "Nursing", category },
      ]))
      choice = if number == 1 { 2 } else { 1 }
      (_, blame) = compare(season).cut_text("isn't eligible for Nursing (choice {choice}), ")
      if points < minimum {
        reason = "at rank {number} with {points} points:\n    the minimum was {minimum} points\n"
        expect blame?.starts_with(reason) == true
      } else if is_rural and number < 4 {
        expect blame?.starts_with("rural place\n") == true
      } else {
        expect blame is none
      }
    }
  }
}

test "a letter gives one line for a missed minimum, and none for one that's reached"
    with scenarios {
  input = small_with_minimums([("Medicine", "0"), ("Nursing", "145")])
  expected = """
    Ana (no. 1): Medicine (choice 1), general place

    Ben (no. 2): Nursing (choice 1), general place

    Cleo (no. 3): History (choice 2), general place
      Not admitted to Nursing (choice 1), at rank 3 with 145 points:
        the general cutoff was rank 2 with 165 points

    Dev (no. 4): no place
      Not admitted to Nursing (choice 1), at rank 4 with 125 points:
        the minimum was 145 points

    Eli (no. 5): no place
      Not admitted to Nursing (choice 1), at rank 5 with 125 points:
        the minimum was 145 points
      Not admitted to History (choice 2), at rank 3 with 60 points:
        the general cutoff was rank 2 with 70 points
    """
  with_tool(() => {
    expect run_command("explain -", input: input) == printed(expected)
  })
}

test "a minimum is in the program's own points, and may be 1 point" with scenarios {
  input = concat([
    `{"categories": ["rural"], "programs": [{"name": "Medicine", "weights": {"science": 1},`,
    `"general": 0, "reserved": {"rural": 2}, "minimum": 1},`,
    `{"name": "History", "weights": {"essay": 2}, "general": 1, "minimum": 100}], "applicants": [`,
    `{"number": 1, "name": "Ana", "scores": {"science": 0, "essay": 60}, RURAL, CHOICES},`,
    `{"number": 2, "name": "Ben", "scores": {"science": 1, "essay": 10}, RURAL, CHOICES},`,
    `{"number": 3, "name": "Cleo", "scores": {"science": 5, "essay": 50}, CHOICES}]}`,
  ])
    .replace("RURAL", `"categories": ["rural"]`)
    .replace("CHOICES", `"choices": ["Medicine", "History"]`)
  expected = """
    Ana (no. 1): History (choice 2), general place
      Not admitted to Medicine (choice 1), at rank 3 with 0 points:
        the minimum was 1 point

    Ben (no. 2): Medicine (choice 1), rural place

    Cleo (no. 3): no place
      Not admitted to Medicine (choice 1), at rank 1 with 5 points:
        there are no general places
      Not admitted to History (choice 2), at rank 2 with 100 points:
        the general cutoff was rank 1 with 120 points
    """
  with_tool(() => {
    expect run_command("explain -", input: input) == printed(expected)
  })
}

test "a later round's letters give the minimum, though its places are empty" with scenarios {
  input = small_with_minimums([("Nursing", "150")])
  expected = """
    Ana (no. 1): Medicine (choice 1), general place
      Accepted

    Ben (no. 2): no place
      Withdrew

    Cleo (no. 3): History (choice 2), general place
      Not admitted to Nursing (choice 1), at rank 3 with 145 points:
        the minimum was 150 points

    Dev (no. 4): no place
      Not admitted to Nursing (choice 1), at rank 4 with 125 points:
        the minimum was 150 points

    Eli (no. 5): no place
      Not admitted to Nursing (choice 1), at rank 5 with 125 points:
        the minimum was 150 points
      Not admitted to History (choice 2), at rank 3 with 60 points:
        the general cutoff was rank 2 with 70 points
    """
  with_tool(() => {
    expect run_after("explain", input, ben_withdraws) == printed(expected)
  })
}

test "the largest minimum is exact, and is the reason even where there are no places"
    with scenarios {
  input = concat([
    `{"programs": [{"name": "Law", "weights": {"y": 1}, "general": 0, "minimum": MAX},`,
    `{"name": "Art", "weights": {"x": MAX}, "general": 1, "minimum": MAX}], "applicants": [`,
    `{"number": 1, "name": "Al", "scores": {"x": MAX, "y": 9223372036854775806},`,
    `"choices": ["Law", "Art"]}]}`,
  ]).replace("MAX", "{Int.max_value()}")
  expected = """
    Al (no. 1): Art (choice 2), general place
      Not admitted to Law (choice 1), at rank 1 with 9223372036854775806 points:
        the minimum was 9223372036854775807 points
    """
  with_tool(() => {
    expect run_command("explain -", input: input) == printed(expected)
  })
}

// The small example's first offers, with no replies yet.
const small_sheet = """
  number,name,program,place,reply
  1,Ana,Medicine,general,
  2,Ben,Nursing,general,
  3,Cleo,History,general,
  4,Dev,Nursing,rural,
  5,Eli,,,
  """

test "an acceptance doesn't go to someone else when two numbers are swapped" with scenarios {
  command = each("offers", "explain")
  input = small.utf8_lossy()
    .replace(`4, "name": "Dev"`, `5, "name": "Dev"`)
    .replace(`5, "name": "Eli"`, `4, "name": "Eli"`)
  with_tool(() => {
    expect run_after(command, input, small_sheet.replace("rural,", "rural,accept"))
      == refused(`in the sheet, applicant 4 has the name "Dev", where offers would print "Eli"`)
  })
}

// Makes a name from pieces that a CSV has to quote or mark, or that a reader might drop.
fn awkward_name(picks: [u8]) -> intake.Name {
  pieces = "Ana|ana|é|e\u{301}|5|=|＝|+|-|@|'|\"|,|;| |\u{a0}|\u{feff}".split('|').list()
  name = picks.map(pick => pieces[Int(pick) % pieces.size]).join("")
  if name.is_blank() { "{name}Ana" } else { name }
}

// The small example, with other names for applicants 4 and 5.
fn small_with_names(fourth: intake.Name, fifth: intake.Name) -> Text {
  var renamed = intake.parse(small)
  renamed.applicants[3].name = fourth
  renamed.applicants[4].name = fifth
  renamed.to_json()
}

test "a printed sheet is accepted exactly while each number keeps its name" (
  start: List<u8>,
  added: List<u8>,
) with scenarios {
  (one, other) = (awkward_name(start), awkward_name(added + start))
  with_tool(() => {
    lines = run_command("offers -", input: small_with_names(one, other)).stdout.lines()
    cells = ["reply", "", "withdraw", "decline", "accept", "withdraw"]
    filled_in = List.filled_by(lines.size, at => "{lines[at]},{cells[at]}\n").join("")
    for (fourth, fifth) in [(one, other), (other, one), (one, one), (other, other)] {
      input = small_with_names(fourth, fifth)
      result = run_after("offers", input, filled_in)
      if fourth == one and fifth == other {
        expect result.exit_code == 0 and run_after("offers", input, result.stdout).exit_code == 0
      } else {
        expect result.exit_code == 2 and result.stdout == ""
      }
    }
  })
}

test "a name has to be exactly what offers would print, whatever the reply" with scenarios {
  name = each("=Ana", "''=Ana", "'=ana", "'=Ana ", " ", "Ben")
  reply = each("", "withdraw")
  rows = small_sheet.replace("Ana,Medicine,general,", "{name},Medicine,general,{reply}")
  with_tool(() => {
    expect run_after("offers", small.utf8_lossy().replace("Ana", "=Ana"), rows) == refused(
      "in the sheet, applicant 1 has the name \"{name}\", where offers would print \"'=Ana\""
    )
  })
}

test "marked and quoted names pass, and so does an empty name or place" with scenarios {
  fay = `{"number": 6, "name": "Fay", "scores": {"essay": 40}, "choices": ["History"]}`
  input = small.utf8_lossy()
    .replace("Ana", "=Ana")
    .replace("Cleo", "Costa, Cléo")
    .replace("]}\n  ]", "]}, {fay}]")
  rows = """
    number,name,program,place,reply,Replied on
    1,'=Ana,Medicine,general,accept,3 May
    2,Ben,Nursing,general,withdraw,4 May
    3,"Costa, Cléo",History,,,
    4,Dev,Nursing,rural,,
    5,Eli,,,,
    6,,,,,
    """
  expected = """
    number,name,program,place,reply,declined,change
    1,"'=Ana","Medicine","general","accept","",""
    2,Ben,,,withdraw,,
    3,"Costa, Cléo",Nursing,general,,,up
    4,Dev,Nursing,rural,,,
    5,Eli,History,general,,,new
    6,Fay,,,,,
    """
  with_tool(() => { expect run_after("offers", input, rows) == printed(expected) })
}

test "a cleared program cell doesn't take an offer back" with scenarios {
  command = each("offers", "explain")
  input = small_with_minimums([("Nursing", "130")])
  with_tool(() => {
    expect run_after(command, input, small_sheet) == offers_lost([(4, "Nursing")])
    expect run_after(command, input, small_sheet.replace("Dev,Nursing", "Dev,"))
      == refused(`in the sheet, applicant 4 has "rural" under place, but nothing under program`)
  })
}

test "whichever cell is cleared, a round that would take an offer back isn't printed"
    with scenarios {
  input = small_with_minimums([each(("Medicine", "281"), ("Nursing", "130"))])
  var rows = small_sheet.lines().map(line => line.split(',').list())
  rows[each(0..6)][each(0..5)] = ""
  with_tool(() => {
    result = run_after("offers", input, rows.map(row => row.join(",")).join("\n"))
    expect result.stdout == ""
    expect result.exit_code == if result.stderr.contains("would lose the offer") { 4 } else { 2 }
  })
}

test "a capital letter in a heading doesn't lose replies" with scenarios {
  command = each("offers", "explain")
  (heading, rows) = each(
    ("Declined", "1,Medicine,,\n2,,,Nursing\n3,History,accept,\n4,Nursing,,\n5,,withdraw,"),
    ("Reply ", "1,Medicine,,\n2,Nursing,,withdraw\n3,History,,\n4,Nursing,,\n5,,,"),
  )
  meant = heading.trim().lower_ascii()
  with_tool(() => {
    expect run_after(command, small.utf8_lossy(), "number,program,reply,{heading}\n{rows}\n")
      == refused(
        "in the sheet, the heading \"{heading}\" differs from {meant} only by capitals or spaces"
      )
  })
}

fn warnings(pairs: [(Int, Int)]) -> Text {
  lines = pairs.map(
    ((first, later)) => "admissions: applicants {first} and {later} have the same name and scores\n"
  )
  lines.join("")
}

fn small_with_ana_twice() -> Text {
  var doubled = intake.parse(small)
  doubled.applicants.push(Applicant { ..doubled.applicants[0], number: 6 })
  doubled.to_json()
}

test "someone who applied twice is warned of, and the offers stay as they are" with scenarios {
  expected = """
    number,name,program,place
    1,Ana,Medicine,general
    2,Ben,History,general
    3,Cleo,,
    4,Dev,Nursing,rural
    5,Eli,,
    6,Ana,Nursing,general
    """
  with_tool(() => {
    expect run_command("offers -", input: small_with_ana_twice())
      == CommandResult { ..printed(expected), stderr: warnings([(1, 6)]) }
  })
}

test "each warning starts from the intake's first such entry, whatever its choices" with scenarios {
  early =
    `{"number": 9, "name": "Eli", "scores": {"essay": 60, "science": 65}, "choices": ["History"]}`
  late = `{"number": 7, "name": "Eli", "scores": {"science": 65, "essay": 60}, "choices": []}`
  input = small.utf8_lossy()
    .replace(`"applicants": [`, "\"applicants\": [{early},")
    .replace("]}\n  ]", "]}, {late}]")
  expected = """
    Eli (no. 9): no place
      Not admitted to History (choice 1), at rank 4 with 60 points:
        the general cutoff was rank 2 with 70 points

    Ana (no. 1): Medicine (choice 1), general place

    Ben (no. 2): Nursing (choice 1), general place

    Cleo (no. 3): History (choice 2), general place
      Not admitted to Nursing (choice 1), at rank 3 with 145 points:
        the general cutoff was rank 2 with 165 points

    Dev (no. 4): Nursing (choice 1), rural place

    Eli (no. 5): no place
      Not admitted to Nursing (choice 1), at rank 5 with 125 points:
        the general cutoff was rank 2 with 165 points
        the rural cutoff was rank 4 with 125 points (a tie goes to the lower application number)
      Not admitted to History (choice 2), at rank 3 with 60 points:
        the general cutoff was rank 2 with 70 points

    Eli (no. 7): no place
    """
  with_tool(() => {
    expect run_command("explain -", input: input)
      == CommandResult { ..printed(expected), stderr: warnings([(9, 5), (9, 7)]) }
  })
}

// There are few enough of these that they're often repeated. A subject may be missing.
data Entrant { is_capital: Bool, scores: [Bool?; 2], is_reversed: Bool, is_rural: Bool }

fn Entrant.applicant(self, number: intake.Whole) -> Applicant {
  var scores = Map<intake.Name, intake.Whole>()
  for subject in if @is_reversed { [1, 0] } else { [0, 1] } {
    if @scores[subject] is some(passed) {
      scores["subject {subject}"] = if passed { 1 } else { 0 }
    }
  }

  Applicant {
    number,
    name: if @is_capital { "Ana" } else { "ana" },
    scores,
    categories: if @is_rural { ["rural"] } else { [] },
    choices: [],
  }
}

test "every command warns of just those with an earlier entry's name and scores" (
  entrants: List<Entrant>,
) with scenarios {
  applicants = List.filled_by(entrants.size, at => entrants[at].applicant(entrants.size - at))
  var pairs = List<(Int, Int)>()
  for at, later in entrants {
    first = entrants[..at].find_where(
      each => each.is_capital == later.is_capital and each.scores == later.scores
    ) else continue
    pairs.push((applicants[first].number, applicants[at].number))
  }

  input = Intake { categories: ["rural"], programs: [], applicants }.to_json()
  with_tool(() => {
    for command in ["offers -", "explain -", "compare -"] {
      result = run_command(command, input: input)
      expect result.exit_code == 0 and result.stderr == warnings(pairs)
    }
  })
}

test "a later round warns whatever the replies, but a command that fails doesn't" with scenarios {
  command = each("offers", "explain", "explain --applicant 3")
  input = small_with_ana_twice()
  with_tool(() => {
    result = run_after(command, input, "{small_sheet}\n6,Ana,,,withdraw")
    expect result.exit_code == 0 and result.stderr == warnings([(1, 6)])

    expect run_after(command, input, "{small_sheet}\n6,Ana,,,") == offers_lost([(2, "Nursing")])
    expect run_after(command, input, small_sheet) == refused("in the sheet, applicant 6 has no row")
    expect run_command("explain - --applicant 7", input: input) == refused("there's no applicant 7")
  })
}
