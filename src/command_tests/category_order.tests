// The order of the `categories` list matters, and that of keys or an applicant's categories
// doesn't.
import json { Tree }
import random { Rng }
import server/scenarios { run_command }
import ../intake { Applicant, Intake, Name }
import ../invented { invent }
import ./helpers { applicant, essay, printed, program, run_on, with_tool }

// Dev wins the general place, and whichever reserved place Ana takes shuts out Ben or Cleo.
fn law_applicants(anas_categories: List<Name>) -> List<Applicant> {
  [
    applicant(1, "Ana", essay(90), ["Law"], anas_categories),
    applicant(2, "Ben", essay(80), ["Law"], ["rural"]),
    applicant(3, "Cleo", essay(70), ["Law"], ["veteran"]),
    applicant(4, "Dev", essay(95), ["Law"], ["rural"]),
  ]
}

// The same JSON, with the keys of every object in a random order.
fn with_keys_shuffled(tree: Tree, edit rng: Rng) -> Text {
  match tree {
    :list(items) => "[{items.map(item => with_keys_shuffled(item, edit rng)).join(",")}]"
    :object(fields) => {
      var members = List<Text>()
      for at, name in fields.names {
        members.push("{json.encode(name)}:{with_keys_shuffled(fields.values[at], edit rng)}")
      }

      rng.shuffle(edit members)
      "\{{members.join(",")}}"
    }
    else => tree.json()
  }
}

test "the list of categories decides which reserved place someone takes" with scenarios {
  input = Intake {
    programs: [
      each(
        program("Law", 1, [("veteran", 1), ("rural", 1)]),
        program("Law", 1, [("rural", 1), ("veteran", 1)]),
      ),
    ],
    applicants: each(law_applicants(["veteran", "rural"]), law_applicants(["rural", "veteran"])),
  }

  rural_first = """
    number,name,program,place
    1,Ana,Law,rural
    2,Ben,,
    3,Cleo,Law,veteran
    4,Dev,Law,general
    """
  veteran_first = """
    number,name,program,place
    1,Ana,Law,veteran
    2,Ben,Law,rural
    3,Cleo,,
    4,Dev,Law,general
    """
  with_tool(() => {
    expect run_on("offers", Intake { ..input, categories: ["rural", "veteran"] })
      == printed(rural_first)
    expect run_on("offers", Intake { ..input, categories: ["veteran", "rural"] })
      == printed(veteran_first)
  })
}

test "explain gives the cutoffs in the order of the list of categories" with scenarios {
  eli = applicant(5, "Eli", essay(60), ["Law", "History"], ["disability", "rural", "veteran"])
  input = Intake {
    categories: ["veteran", "disability", "rural"],
    programs: [
      program("Law", 1, [("disability", 0), ("rural", 1), ("veteran", 1)]),
      program("History", 0, [("rural", 1), ("veteran", 1)]),
    ],
    applicants: law_applicants(["rural", "veteran"]) + [eli],
  }

  expected = """
    Ana (no. 1): Law (choice 1), veteran place

    Ben (no. 2): Law (choice 1), rural place

    Cleo (no. 3): no place
      Not admitted to Law (choice 1), at rank 4 with 70 points:
        the general cutoff was rank 1 with 95 points
        the veteran cutoff was rank 2 with 90 points

    Dev (no. 4): Law (choice 1), general place

    Eli (no. 5): History (choice 2), veteran place
      Not admitted to Law (choice 1), at rank 5 with 60 points:
        the general cutoff was rank 1 with 95 points
        the veteran cutoff was rank 2 with 90 points
        there are no disability places
        the rural cutoff was rank 3 with 80 points
    """
  with_tool(() => { expect run_on("explain", input) == printed(expected) })
}

test "in compare, both outcomes follow the list of categories" with scenarios {
  input = Intake {
    categories: ["rural", "veteran"],
    programs: [
      program("Medicine", 2),
      program("Law", 0, [("veteran", 1), ("rural", 1)]),
      program("History", 0, [("veteran", 1), ("rural", 1)]),
    ],
    applicants: [
      applicant(1, "Ana", essay(95), ["Medicine", "Law"], ["rural"]),
      applicant(2, "Ben", essay(90), ["Medicine", "Law"], ["veteran"]),
      applicant(3, "Cleo", essay(80), ["Law", "History"], ["veteran", "rural"]),
      applicant(4, "Dev", essay(70), ["Law"], ["rural"]),
      applicant(5, "Eli", essay(60), ["Law"], ["veteran"]),
    ],
  }

  expected = """
                                        Old rounds  Deferred acceptance
    Applicants with a place                      5                    4
    Applicants with their first choice           4                    4
    Applicants with no place                     0                    1
    Applicants with several places               0                    0
    Places given to the ineligible               0                    0
    Capacities exceeded                          0                    0
    Applicants wrongly passed over               1                    0

    Old rounds: the rules are broken
      Cleo (no. 3) was passed over for Law (choice 1), at rank 3 with 80 points:
        the last rural place went to rank 4 with 70 points
      Cleo (no. 3) was passed over for Law (choice 1), at rank 3 with 80 points:
        the last veteran place went to rank 5 with 60 points

    Deferred acceptance: every rule is kept

    Differences: 1 better off, 1 worse off, 0 moved within a program
      Cleo (no. 3) is better off:
        History (choice 2), rural place -> Law (choice 1), rural place
      Dev (no. 4) is worse off:
        Law (choice 1), rural place -> no place
    """
  with_tool(() => { expect run_on("compare", input) == printed(expected) })
}

test "no command cares about the order of any keys, or of an applicant's categories" (seed: Int)
    with scenarios {
  var made = invent(150, 3, seed), rng = random.new(seed)
  rng.shuffle(edit made.categories)
  tidy = made.to_json()

  for edit applicant in made.applicants { rng.shuffle(edit applicant.categories) }
  tree = Tree.read_json(made.to_json()) else panic("an intake is JSON")
  shuffled = with_keys_shuffled(tree, edit rng)

  with_tool(() => {
    for command in ["offers -", "explain -", "compare -"] {
      result = run_command(command, input: tidy)
      expect result.exit_code == 0
      expect run_command(command, input: shuffled) == result
    }
  })
}
