test "columns are found by their headings, and others are ignored even if they're repeated" {
  text = "\u{feff}reply,note,declined,program,note,number\r\n"
    + "accept,\"rang,\r\nno answer\",Art,\"'+Arts, evening\",,5\r\n\r\n"
    + ",,,,,002"
  expect decode(text) == [
    Row { number: 5, program: "'+Arts, evening", reply: :accept, declined: "Art" },
    Row { number: 2, program: none, reply: :empty, declined: none },
  ]
}

test "the declined column is optional, and so are rows" {
  expect decode("number,program,reply\n1,Law,decline\n")
    == [Row { number: 1, program: "Law", reply: :decline, declined: none }]
  expect decode("number,program,reply\n").is_empty()
}

fn refusal(text: Str) -> Text? {
  _ = decode(text) catch e { return e.message }
  none
}

test "a missing or repeated column is named" {
  expect refusal("") == "there's no number column"
  expect refusal("number,reply") == "there's no program column"
  expect refusal("number,name,program,place,replies") == "there's no reply column"
  expect refusal("number,name,program,place,Reply")
    == `the heading "Reply" differs from reply only by capitals or spaces`

  name = each("number", "name", "program", "place", "reply", "declined")
  expect refusal("number,name,program,place,reply,declined,{name}")
    == "the {name} column appears twice"
}

fn row_refusal(row: Str) -> Text? { refusal("number,program,reply,declined\n{row}\n") }

test "a malformed row is refused" {
  expect row_refusal("1,\"Law,,") == "line 2 is malformed: a quote isn't closed"
  expect row_refusal("1,Law,accept") == "applicant 1 has 3 cells, not 4"
  expect row_refusal("1,Law,,,accept") == "applicant 1 has 5 cells, not 4"
}

test "a number is digits alone" {
  digits = each("", " 1", "-1", "1.0", "4.00638E+11", "9223372036854775808")
  expect row_refusal("{digits},,,") == "line 2 has \"{digits}\" for an application number"
}

test "a reply has to be spelled exactly" {
  reply = each("yes", "Accept", "accept ", " ", "empty")
  expect row_refusal("1,Law,{reply},")
    == "applicant 1 has the reply \"{reply}\", not accept, decline, withdraw or nothing"
}

test "a program needs the mark that offers gave it" {
  expect row_refusal("1,=Law,,")
    == `applicant 1 has "=Law" under program, which offers would print as "'=Law"`
  expect row_refusal("1,,,@Law")
    == `applicant 1 has "@Law" under declined, which offers would print as "'@Law"`
}

test "every name reads back as it's printed" (name: Text) {
  full = each("Law", "'", "=", "'=", "''+", "-5", "a,=", "\u{feff}") + name
  expect read_program(1, :program, as_printed(full)).map(cell => name_in(cell)) == full
}

test "no text makes the reader panic" (text: Text) {
  _ = refusal(text)
  _ = row_refusal(text)
  _ = row_refusal("1,\"{text}\",,")
}

type Padding = List<Bool>  // Each is a space, which is a no-break one if it's true.

fn spaces(padding: Padding) -> Text {
  padding.map(is_no_break => if is_no_break { "\u{a0}" } else { " " }).join("")
}

test "no column is silently dropped for its heading's capitals or spaces" (
  capitals: [Bool; 8],
  before: Padding,
  after: Padding,
) {
  all = "number,name,program,place,reply,declined"
  for name in all.split(',') {
    letters = List.filled_by(name.size, at => {
      letter: Text = name[at..at + 1]
      if capitals[at] { letter.upper_ascii() } else { letter }
    })

    heading = "{spaces(before)}{letters.join("")}{spaces(after)}"
    if heading == name { continue }

    for headings in ["{all},{heading}", all.replace(name, heading), "\u{feff}{heading},{all}"] {
      expect refusal(headings)
        == "the heading \"{heading}\" differs from {name} only by capitals or spaces"
    }
  }
}

test "a heading that differs in any other way is ignored" {
  heading = each("Change", "Replied on", "names", "first name", "re ply", "", " ")
  expect decode("number,program,reply,{heading},{heading}\n1,,,x,y")
    == [Row { number: 1, program: none, reply: :empty, declined: none }]
}
