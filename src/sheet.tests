import ./samples { small_season }

const in_no_order = """
  number,program,reply,declined
  5,,withdraw,History
  3,History,decline,
  1,Medicine,accept,
  2,Nursing,,History
  4,,,
  """

test "entries are in the intake's order" {
  expect entries(small_season(), sheet_rows.decode(in_no_order)) == [
    Entry { offer: 0, reply: :accept },
    Entry { offer: 1, declined: 2 },
    Entry { offer: 2, reply: :decline },
    Entry {},
    Entry { reply: :withdraw, declined: 2 },
  ]
}

fn refusal_of(rows: [Row]) -> Text? {
  _ = entries(small_season(), rows) catch BadSheet(error) { return error.message }
  none
}

// Ben is applicant 2, and chose Nursing and then History.
fn refusal(bens_row: Str) -> Text? {
  refusal_of(sheet_rows.decode(in_no_order.replace("2,Nursing,,History", bens_row)))
}

test "each applicant needs exactly one row, and nobody else may have one" {
  expect refusal("") == "applicant 2 has no row"
  expect refusal("2,,,\n02,,,") == "applicant 2 appears twice"
  expect refusal("2,,,\n6,,withdraw,") == "applicant 6 isn't in the intake"
}

test "only an offer can be accepted or declined" {
  reply = each("accept", "decline")
  expect refusal("2,,{reply},{each("", "History")}") == "applicant 2 has no offer to {reply}"
}

test "programs have to be choices, with the offer above the declined one, whatever the reply" {
  reply = each("", "accept", "decline", "withdraw")
  for program in ["Medicine", "Law"] {
    expect refusal("2,{program},{reply},")
      == "applicant 2 is offered a program that they didn't choose: {program}"
    expect refusal("2,Nursing,{reply},{program}")
      == "applicant 2 declined a program that they didn't choose: {program}"
  }

  for offer in ["Nursing", "History"] {
    expect refusal("2,{offer},{reply},Nursing")
      == "applicant 2 is offered {offer}, which isn't above the program that they declined"
  }
}

test "anything under place needs a program, whatever the reply" {
  place = each("general", "unknown", " ")
  var rows = sheet_rows.decode(in_no_order)
  rows[4] = Row { ..rows[4], place, reply: each(replies.Reply.all) }
  expect refusal_of(rows) == "applicant 4 has \"{place}\" under place, but nothing under program"
}

test "a program that wasn't chosen is named without its mark" {
  expect refusal("2,'=Law,,") == "applicant 2 is offered a program that they didn't choose: =Law"
  expect refusal("2,,,'=Law") == "applicant 2 declined a program that they didn't choose: =Law"
}
