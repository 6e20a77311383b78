import ./samples { small }

fn verdict_on(source: [u8]) -> Text {
  _ = parse(source) catch e { return e.message }
  "accepted"
}

// Why the small example is refused after one edit.
fn refusal(from: Str, to: Str) -> Text { verdict_on(small.replace(from, to)) }

test "the small example is read" {
  intake = parse(small)
  expect intake.programs[1].reserved.get("rural") == 1
  expect intake.applicants[0].categories.is_empty()
  expect intake.applicants[4].choices == ["Nursing", "History"]
}

test "nothing may appear twice" {
  expect refusal(`"name": "History"`, `"name": "Nursing"`) == "program Nursing appears twice"
  expect refusal(`"number": 2`, `"number": 1`) == "applicant 1 appears twice"
  expect refusal(`["Nursing"]`, `["Nursing", "Nursing"]`) == "applicant 4 chooses Nursing twice"
  expect refusal(`"rural": 1`, `"rural": 1, "rural": 2`).contains("line 5\": appears twice")
}

test "an applicant may repeat a category, since the order of their own means nothing" {
  expect refusal(`["rural"], "choices"`, `["rural", "rural"], "choices"`) == "accepted"
}

test "every name has to be known" {
  expect refusal(`["Nursing"]`, `["Law"]`) == "applicant 4 chooses an unknown program: Law"
  expect refusal(`["rural"], "choices"`, `["Rural"], "choices"`)
    == "applicant 4 is in an unknown category: Rural"
  expect refusal(`"rural": 1`, `"urban": 1`)
    == "program Nursing reserves places for an unknown category: urban"
  expect refusal(`"reserved"`, `"reserve"`).contains("reserve")
  expect refusal("rural", "general") == "a category can't be called general"
}

test "an applicant needs each score that their choices weigh" {
  expect refusal(`"science": 95, `, "")
    == "applicant 1 has no score in science, which Medicine needs"
}

test "numbers can't be negative, and names can't forge a line of a report" {
  expect refusal(`"general": 1`, `"general": -1`).contains("programs[0].general")
  expect refusal("Ana", `Ana\n  Admitted`).contains("line breaks")
  expect refusal("Ana", " ").contains("can't be blank")
}

test "a name with a direction mark, which can't be seen, is refused in words that say so" {
  expect refusal("Ana", "\u{200f}דנה")
    == `"applicants[0].name": can't have tabs, line breaks, direction marks or other control characters`
}

test "any name is either accepted, or refused in words that single out its fault" (name: Text) {
  verdict = refusal(`"Ana"`, json.encode(name))
  has_controls = name.chars.any(char => char.is_unsafe_to_print())
  if verdict.contains("blank") {
    expect name.is_blank()
  } else if verdict.contains("control characters") {
    expect has_controls
  } else {
    expect verdict == "accepted" and not name.is_blank() and not has_controls
  }
}

type Weight = Int where 0 <= it <= 2

test "an intake is accepted exactly when each program has a weight above 0" (
  weights_by_program: List<List<Weight>>,
  places: Whole,
) {
  var programs = List<Program>()
  for at, drawn in weights_by_program {
    var weights = Map<Name, Whole>()
    for subject, weight in drawn { weights["subject {subject}"] = weight }
    programs.push(Program { name: "P{at}", weights, general: places })
  }

  source = Intake { programs, applicants: [] }.to_json()
  if weights_by_program.find_where(drawn => drawn.sum() == 0) is some(at) {
    expect verdict_on(source) == "program P{at} has no weight above 0"
  } else {
    expect verdict_on(source) == "accepted"
  }
}
