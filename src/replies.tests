const choices: List<Size> = [7, 3, 9, 1]

test "a reply to an offer decides what stays open, whatever was declined before" {
  entry = Entry { offer: 3, declined: each(none, some(Size(1))) }
  expect entry.open_choices(choices) == [7, 3]
  expect Entry { ..entry, reply: :accept }.open_choices(choices) == [3]
  expect Entry { ..entry, reply: :decline }.open_choices(choices) == [7]
  expect Entry { ..entry, reply: :withdraw }.open_choices(choices).is_empty()
}

test "with no offer, all that's above the declined program stays open" {
  expect Entry {}.open_choices(choices) == choices
  expect Entry { declined: 9 }.open_choices(choices) == [7, 3]
  expect Entry { declined: 7 }.open_choices(choices).is_empty()
  expect Entry { reply: :withdraw }.open_choices(choices).is_empty()
}

test "an offer is held until it's declined or the applicant withdraws" {
  expect Entry { offer: 3, reply: each(:accept, :empty) }.held_offer() == 3
  expect Entry { offer: 3, reply: each(:decline, :withdraw) }.held_offer() is none
}

test "the next entry remembers the latest program declined, and any other reply" {
  entry = Entry { offer: 3, declined: 1 }
  expect entry.next(7) == Entry { offer: 7, declined: 1 }
  expect Entry { ..entry, reply: :decline }.next(7) == Entry { offer: 7, declined: 3 }
  expect Entry { ..entry, reply: :accept }.next(3) == Entry { ..entry, reply: :accept }
  expect Entry { ..entry, reply: :withdraw }.next(none) == Entry { reply: :withdraw, declined: 1 }
}
