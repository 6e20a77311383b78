import random { Rng }
import ./replies { Reply }
import ./samples { Person, Places, World }

const one_place = Places { general: 1, rural: 0, veteran: 0 }

fn person(points: u8, choices: List<samples.UpToTwo>, is_rural: Bool = false) -> Person {
  Person { is_rural, is_veteran: false, choices, points: [points; 3] }
}

fn first_round(world: World) -> Round {
  Round.of(world.market(), List.filled(world.people.size, Entry {}))
}

fn Round.next_entries(self) -> List<Entry> {
  List.filled_by(@entries.size, applicant => @next_entry(applicant))
}

test "with no replies yet, a round is plain deferred acceptance" (world: World) {
  expect first_round(world).outcome == deferred.admit(world.market())
}

test "a withdrawal lets one applicant move up, and another in" {
  world = World {
    programs: [one_place; 3],
    people: [person(9, [0]), person(8, [0, 1]), person(7, [1]), person(6, [0, 2])],
  }

  var entries = first_round(world).next_entries()
  entries[0].reply = :withdraw
  round = Round.of(world.market(), entries)
  expect round.places == [none, 0, 3, 6]
  expect List.filled_by(4, applicant => round.change(applicant)) == [none, :up, :new, none]
  expect round.market.rank_of(1, 0) == 1
}

test "someone who accepted moves to a general place, and frees the reserved one" {
  world = World {
    programs: [Places { ..one_place, rural: 1 }; 3],
    people: [person(9, [0]), person(8, [0], is_rural: true), person(7, [0], is_rural: true)],
  }

  round = Round.of(world.market(), [
    Entry { offer: 0, reply: :decline },
    Entry { offer: 0, reply: :accept },
    Entry {},
  ])
  expect round.places == [none, 0, 1]
  expect round.change(1) is none
}

test "a round that would take offers back is refused, though a lower choice has room" {
  world = World {
    programs: [one_place; 3],
    people: [person(5, [1, 2]), person(6, [0, 2]), person(9, [0]), person(9, [1])],
  }

  entries: List<Entry> = [
    Entry { offer: 1 },
    Entry { offer: 0, reply: :accept },
    Entry {},
    Entry {},
  ]
  expect Round.of(world.market(), entries) fails OffersLost {
    losses: [Loss { applicant: 0, program: 1 }, Loss { applicant: 1, program: 0 }],
  }
}

fn reply_at_random(edit entry: Entry, edit rng: Rng) {
  if rng.below(8) == 0 {
    entry.reply = :withdraw
  } else if entry.offer is not none and entry.reply == :empty {
    entry.reply = [Reply.empty, :accept, :decline][rng.below(3)]
  }
}

test "withdrawals, first replies and added places lose no offer, and silence changes nothing" (
  start: World,
  seed: Int,
) {
  var world = copy start, rng = random.new(seed), round = first_round(start)
  for _ in 0..4 {
    var entries = round.next_entries()
    expect Round.of(world.market(), entries).places == round.places

    for edit entry in entries { reply_at_random(edit entry, edit rng) }
    edit places = world.programs[rng.below(3)]
    if rng.below(2) == 0 { places.general = 2 } else { places.rural = 2 }
    round = Round.of(world.market(), entries)
  }
}
