import ./audit { Audit }
import ./deferred
import ./intake { parse }
import ./offer_list
import ./replies { Entry }
import ./round { Round }
import ./season { Season }

type Applicants = Int where 0 <= it <= 80
type Programs = Int where 0 <= it <= 14

test "an invented intake is valid, and reads back the same" (
  applicants: Applicants,
  programs: Programs,
  seed: Int,
) {
  made = invent(applicants, programs, seed)
  expect parse(made.to_json()) == made
}

expect not invent(20, 3, 1).to_json().contains("minimum")

test "the seed decides the intake" {
  expect invent(20, 3, 1) == invent(20, 3, 1)
  expect invent(20, 3, 1) != invent(20, 3, 2)
}

test "the old rounds' only fault is passing people over, and deferred acceptance has none" {
  season = Season.of(invent(300, 6, each(0..10)))
  before = Audit.of(season.market, season.old_outcome())
  expect not before.passed_over.is_empty()
  expect Audit { ..before, passed_over: [] }.is_clean()
  expect Audit.of(season.market, deferred.admit(season.market)).is_clean()
}

fn sorted_offers(made: Intake) -> Text {
  season = Season.of(made)
  round = Round.of(season.market, List.filled(season.intake.applicants.size, Entry {}))
  offer_list.text(season, round, has_replies: false).lines().sorted().join("\n")
}

test "the order of applicants and programs in the file doesn't matter" {
  seed = each(0..10)
  made = invent(300, 6, seed)
  var shuffled = copy made, rng = random.new(seed)
  rng.shuffle(edit shuffled.applicants)
  rng.shuffle(edit shuffled.programs)
  expect sorted_offers(shuffled) == sorted_offers(made)
}
