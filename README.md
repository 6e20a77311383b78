# admissions
This command gives out a university's places. Applicants list the programs that they want in order, and
each program has general places and may have places that are reserved for a group. From a file of those,
called the intake, it works out each applicant's offer and explains each rejection. As replies come in,
it runs later rounds to fill the places that were given up.

It replaces the vacancy rounds of an old Python module, legacy/admissions.py, which takes applicants off
every waiting list once they enroll. So someone who takes their second choice in round one can lose their
first to a weaker applicant in round two. This command still calls that module for the rankings, but holds
each offer tentatively until nobody else can displace it. That method is called deferred acceptance.

It's proved that nobody is wrongly passed over, going by the old module's rankings. Reading the files,
ranking and printing are only tested. [What's proved](#whats-proved) has the details.

## An example
Run `stet build` in this folder, which needs Python 3.11 or later and a C compiler. It writes the command
to tmp/main, along with tmp/main.foreign, which has to stay beside it.

In [examples/small.json](examples/small.json), five applicants want four places. `offers` prints the first
round's offers as a CSV sheet:

    $ tmp/main offers examples/small.json
    number,name,program,place
    1,Ana,Medicine,general
    2,Ben,Nursing,general
    3,Cleo,History,general
    4,Dev,Nursing,rural
    5,Eli,,

`explain` prints a letter for each applicant, or for just one, with the cutoffs that they missed:

    $ tmp/main explain examples/small.json --applicant 3
    Cleo (no. 3): History (choice 2), general place
      Not admitted to Nursing (choice 1), at rank 3 with 145 points:
        the general cutoff was rank 2 with 165 points

The office saves the sheet, adds a `reply` column and fills it in. Here Ana and Dev accept, Ben withdraws,
and Cleo holds her offer while she waits for a better one:

    $ cat examples/replies.csv
    number,name,program,place,reply
    1,Ana,Medicine,general,accept
    2,Ben,Nursing,general,withdraw
    3,Cleo,History,general,
    4,Dev,Nursing,rural,accept
    5,Eli,,,

`--after` runs the next round from that sheet. Cleo moves up to Ben's place, and Eli is offered hers:

    $ tmp/main offers examples/small.json --after examples/replies.csv
    number,name,program,place,reply,declined,change
    1,Ana,Medicine,general,accept,,
    2,Ben,,,withdraw,,
    3,Cleo,Nursing,general,,,up
    4,Dev,Nursing,rural,accept,,
    5,Eli,History,general,,,new

For that round's letters, give `explain` the same replies:

    $ tmp/main explain examples/small.json --after examples/replies.csv --applicant 5
    Eli (no. 5): History (choice 2), general place
      Not admitted to Nursing (choice 1), at rank 5 with 125 points:
        the general cutoff was rank 3 with 145 points
        the rural cutoff was rank 4 with 125 points (a tie goes to the lower application number)

## Comparing it with the old module
`compare` checks both the old outcome and the new one against the rules, and lists the differences.
`invent` makes up an intake to try that on, and `-` reads an intake from standard input.

    tmp/main compare examples/small.json
    tmp/main invent --applicants 1000 --programs 12 --seed 1 | tmp/main compare -

In that invented intake, the old rounds wrongly pass over 131 applicants, and deferred acceptance
none. It also places 598 where they place 608, since some who move up displace people who have no
choices left.

## Output, exit codes and speed
The CSV is plain UTF-8, with no byte-order mark. To use it in a spreadsheet, import it as UTF-8, with
the application numbers as text. If you just open it, accents may be garbled and long numbers rounded.
A name gets a `'` wherever a spreadsheet might start a formula, which can be in front of it or inside it.
So `=Ana` is printed as `'=Ana`, and `a;=b` as `a;'=b`.

The command exits with 0 even if `compare` finds breaches, with 1 if the old module fails or crashes,
with 2 for wrong input or options, with 3 if output was lost, and with 4 if a later round would take
an offer back.

With up to six choices each, a command takes 3 to 6 seconds for 100,000 applicants, and about a
minute and a few gigabytes for a million. Longer lists cost more, above all in `compare`, which has
to run the old rounds. If 20,000 applicants each rank 100 programs, `offers` takes about 15 seconds
and `compare` about 100. A later round takes about as long as the first.

## The intake
An intake is JSON, as in [examples/small.json](examples/small.json). Numbers are whole, and not negative.
- `categories` lists the groups that places can be reserved for, once each. Its order is the
  university's policy for all programs: an applicant takes a program's general place if it would have
  them, and otherwise the first reserved place that would, in this order.
- A program has a `name`, `weights` by subject, its number of `general` places, and any `reserved`
  places by category and `minimum`. At least one of its weights has to be above 0.
- An applicant has an application `number`, a `name`, `scores` by subject, any `categories`, and
  `choices` from the most wanted program to the least.

The order of an object's keys means nothing, and nor does the order of an applicant's `categories`.

Each application number counts as one person, so someone who applies twice can get two places. When
`offers`, `explain` or `compare` succeeds, it warns on standard error of each applicant who has exactly
the name and scores of an earlier one, whatever their choices, categories or replies:

    admissions: applicants 1 and 6 have the same name and scores

They might be namesakes, so the output and the exit code don't change. The lines follow the intake's
order, and the first number is that of the first such entry. A second entry with another spelling or
score goes unnoticed.

A program ranks its applicants by their points, the weighted sum of their scores. A tie goes to the
lower application number.

A minimum, such as `"minimum": 130`, is in that program's own points, and exactly the minimum is enough.
Someone with fewer isn't eligible for any of its places, in any round, even if some stay empty. They
keep their rank, and their other choices count as usual. Their letter gives that one reason:

    Dev (no. 4): no place
      Not admitted to Nursing (choice 1), at rank 4 with 125 points:
        the minimum was 130 points

The old rounds know nothing of minimums. `compare` counts each place that they give below one under
"Places given to the ineligible", and gives its holder's points and the minimum. Someone who loses such
a place may be listed as worse off.

## Later rounds
Add a `reply` column to the CSV that `offers` printed, fill it in, and give it to `offers` or `explain`.
`offers` then prints the next sheet, with `reply`, `declined` and `change` (`new` or `up`) added.
Print that to a new file, since `>` would empty the last sheet before it's read.

| Reply | The choices that stay open |
|-|-|
| `accept` | the offered program |
| `decline` | those above the offered program |
| `withdraw` | none |
| empty, with an offer | the offered program and those above it |
| empty, with no offer | those above the `declined` program, or all if there's none |

All places are given out afresh among the open choices, so even someone who accepted may move to
another kind of place in their program. Ranks and choice numbers stay those of the whole intake.

An offer is held if its reply is `accept` or empty. The intake may change between rounds, but if that
would leave a holder without a place, the command only lists those holders, on standard error.
That goes for a new minimum too.

If someone backs out after accepting, change their reply to `withdraw`. Changing it to `decline` reopens
their better choices, where they may displace someone who now holds an offer. That stops the round, with a
message that names the other person and not them.

The sheet needs the columns `number`, `program` and `reply`, and one row for each applicant, even a
late one. Keep `declined` too, or programs that were given up open again. `name` and `place` are only
checked, other columns are ignored, and the order of rows and columns doesn't matter. Leave each `'` that
`offers` added to a name.

To catch slips, `offers` and `explain` refuse a sheet that has any of these:
- A `name` that isn't exactly what `offers` would print for that row's number. So a name that's
  corrected in the intake has to be corrected on the sheet. The column is optional and an empty name
  passes, but then swapped numbers go unnoticed, as they do between namesakes.
- A row with something under `place` and nothing under `program`. That column is optional too, and a
  program with an empty `place` passes. An offer isn't protected if both cells are cleared, if its
  program is cleared on a sheet with no `place` column, or if an older sheet is given.
- A heading that differs from `number`, `name`, `program`, `place`, `reply` or `declined` only by
  capitals or by spaces around it, even beside the right one, or one of those six twice. A column with
  any other misspelling is still ignored.

A sheet that's cut off just before its last reply reads as if that reply were empty, if `reply` is its last
column. Nothing warns of that, so check the last row of a sheet that may be incomplete.

## What's proved
A proof covers every possible intake, while a test covers only those that were tried. Here in short
is what's proved.

No application gets two places, no program gives out more places than it has, and a place goes only to
someone who asked for its program and is eligible for it. If an applicant would rather have another
program, each of its places that they're eligible for is held by someone ranked above them. Each cutoff or
minimum that's found for a letter is one that the applicant really missed. The same goes for a later round,
among the choices that the replies leave open, and anyone who holds an offer on the sheet that's given keeps
that program or gets a better one, or else the round is refused.

The points and rankings come from the old module, and are only tested. So are reading the files and
printing the results. The rest of this page gives the exact scope.

The proofs begin once the files have been decoded, and end where results are put into words. They take
Python's points and rankings as given, and no run checks that a ranking follows the points.

**The outcome,** for any places, choices and rankings (src/rules.stet and src/optimal.stet). Someone who
misses a program's minimum is eligible for none of its places.
- Deferred acceptance ends, without a panic. Nobody gets two places, a place in a program that they
  didn't choose or a place that they aren't eligible for, and no capacity is exceeded.
- No applicant prefers a program where a place that they're eligible for is empty, or is held by
  someone ranked lower.
- Nobody is left with nothing if a program that they chose has more general places than it has
  applicants ahead of them, unless they miss its minimum.
- Within a program, each applicant has the first kind of place that would have them: general, and
  then reserved in the order of the `categories` list. Of all the outcomes that keep that order and
  the rules, every applicant gets their best place, and only one outcome does that. One that ignores
  the order can place more people (see NOTES.md).

**Every round** (src/replies.stet, src/round.stet and src/sheet.stet). These go by the sheet that's given,
so an offer or a reply that's been erased from it isn't protected.
- The outcome keeps all of the rules above for the open choices, with the whole intake's places,
  categories and rankings. With no sheet, every choice is open.
- Every holder has the program that they were offered or a better one, and nobody is placed outside
  their open choices.
- A round is refused exactly when that outcome leaves a holder without a place. Just those holders are
  found, once each and in the intake's order.
- The rows are accepted exactly when there's one for each applicant and no other, any name is that
  applicant's, they name only that applicant's choices, any offer is above any `declined` program, and
  only offers have a `place` or are accepted or declined. The round goes by each applicant's own row.
  That the check adds and removes each `'` just where `offers` puts one is only tested.
- On the next sheet, everyone who was placed holds an offer of that program, and nobody else holds one.
  A closed choice stays closed, as long as the applicant's list of choices doesn't change. That the
  sheet keeps their other choices open is only tested.

**What it's worked out from** (src/faithful.stet):
- An intake is accepted exactly when no program, application number or choice is repeated, the
  `categories` list names none twice, every program and category that's named exists, no category is
  called "general", every program has a weight above 0, and no score is missing. No command gives out
  places from an intake that breaks one of those.
- The places, categories and choices are that intake's, and each program's reserved places are in the
  order of its `categories` list, whatever the order of the keys in `reserved`.
- The rankings are those that Python returned for that intake, rank by rank, and so is the old outcome
  that `compare` checks, enrollment by enrollment.
- An applicant counts as missing a minimum exactly when the program has one, and the points that Python
  returned for them there are fewer. No round places them in that program.

**The reports:**
- `offers`, `explain` and `compare` all work from the outcome above, and each letter is written from
  that applicant's own place and reasons.
- For each open choice that an applicant would rather have, one true reason is found for each kind of
  place that they're eligible for. A cutoff is the rank of the lowest-ranked holder of such a place.
  If they missed that program's minimum, that's the only reason found, and it's found for nobody else.
- The check of an outcome, old or new, passes exactly when nobody has several places, has one that
  they aren't eligible for or was passed over, and no capacity is exceeded. It lists each such breach
  once, and nothing else. It doesn't judge the order of kinds of place. Where `compare` reports an
  ineligible holder, it picks the minimum as the reason exactly when they missed that program's. That
  the reason is then printed is only tested.
- Each count for `compare`'s table is true of its outcome. The differences have just those whose
  places differ, once each, and say truly who is better or worse off. Anyone who had a place and has
  none now is there, as worse off.
- The search for second entries finds just those with the name and scores of an earlier applicant, once
  each and in the intake's order, and pairs each with the first such entry.

## What's checked on every run
Each run checks that the input is consistent, that Python ranks exactly those who applied
to each program, once each, that its enrollments name applicants and places that exist, and that no
holder is left without a place.

## What's only tested
- The Python module gives the right points and order, and so does src/old_module.py, which calls it. A good
  answer from Python is never refused, and the old rounds get the reserved places in the list's order.
- The intake's JSON and the sheet's CSV are decoded correctly, and the sheet's headings are checked.
- An invented intake is valid, and its seed decides it.
- A command acts on the `--after` and `--applicant` that it's given.
- Results are put into the right words. That covers names, points, the CSV's rows, the table's columns, which
  complaints are printed, and the totals on the "Differences" line. It also covers the next sheet's `reply`,
  `declined` and `change`, a letter's last line, and the number in the line for a missed minimum.
- A command prints a warning for each second entry that's found, and only if it succeeds.
- The exit codes are right, and a refused round prints a line for each holder who would lose an offer.
- Withdrawals, first replies and added places never get a round refused, and a sheet that's fed back
  untouched gives the same places.
- Nothing panics outside deferred acceptance, and a crash in Python is reported as one.
- The outcome doesn't depend on the order of applicants or programs in the file, and can't be improved by
  misstating one's choices.
- Nothing printed changes if any object's keys, or an applicant's categories, are reordered.

## Running the proofs and tests
`stet prove --thorough` checks the proofs, and `stet test --thorough --scripts` runs all of the tests. A
module's tests are beside it in src/, and those of whole commands are in src/command_tests/, by subject.
The scripts in test/ try the old module and the built program, including this page's example.

test/end_to_end.py works out every line of `offers`, `explain` and `compare` for itself, including the
warnings, and compares them with the built program's. It does that for 50,000 invented applicants, and
for 5,000 with many ties, shuffled application numbers and categories, and programs that have no places
of some kinds. A third intake is like the second, with minimums that some reach exactly or miss by a
point. It takes the first through one later round and the others through four, and each through a refusal.
