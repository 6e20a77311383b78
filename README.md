# admissions
Gives out a university's places by deferred acceptance, in place of an old Python module's vacancy
rounds, and checks that nobody is wrongly passed over.

The old module, legacy/admissions.py, takes applicants off every waiting list once they enroll. So
someone who takes their second choice in round one can lose their first to a weaker applicant in
round two. This command still calls that module for the rankings, but holds each offer tentatively
until nobody else can displace it.

## Running it
`stet build` writes tmp/main, and tmp/main.foreign, which has to stay beside it. Building needs
Python 3.11 or later and a C compiler.

    tmp/main offers examples/small.json    # each applicant's place, as CSV
    tmp/main explain examples/small.json   # the cutoffs that each applicant missed
    tmp/main compare examples/small.json   # checks both outcomes, and lists the differences
    tmp/main invent --applicants 1000 --programs 12 --seed 1 | tmp/main compare -

In that invented intake, the old rounds wrongly pass over 131 applicants, and deferred acceptance
none. It also places 598 where they place 608, since some who move up displace people who have no
choices left. One applicant's explanation looks like this:

    $ tmp/main explain examples/small.json --applicant 3
    Cleo (no. 3): History (choice 2), general place
      Not admitted to Nursing (choice 1), at rank 3 with 145 points:
        the general cutoff was rank 2 with 165 points

The CSV is plain UTF-8, with no byte-order mark. To use it in a spreadsheet, import it as UTF-8, with
the application numbers as text. If you just open it, accents may be garbled and long numbers rounded.

The command exits with 0 even if `compare` finds breaches, with 1 if the old module fails or crashes,
with 2 for wrong input or options, and with 3 if output was lost.

With up to six choices each, a command takes 3 to 6 seconds for 100,000 applicants, and about a
minute and a few gigabytes for a million. Longer lists cost more, above all in `compare`, which has
to run the old rounds. If 20,000 applicants each rank 100 programs, `offers` takes about 15 seconds
and `compare` about 100.

## The input
It's JSON, as in [examples/small.json](examples/small.json). Numbers are whole, and not negative.
- `categories` lists the groups that places can be reserved for, once each. Its order is the
  university's policy for all programs: an applicant takes a program's general place if it would have
  them, and otherwise the first reserved place that would, in this order.
- A program has a `name`, `weights` by subject, its number of `general` places, and any `reserved`
  places by category. At least one of its weights has to be above 0.
- An applicant has an application `number`, a `name`, `scores` by subject, any `categories`, and
  `choices` from the most wanted program to the least.

The order of an object's keys means nothing, and nor does the order of an applicant's `categories`.

A program ranks its applicants by their points, the weighted sum of their scores. A tie goes to the
lower application number.

## What's proved
**The outcome,** for any places, choices and rankings (defined in src/rules.stet and src/optimal.stet):
- Deferred acceptance ends, without a panic. Nobody gets two places, a place in a program that they
  didn't choose or a reserved place that they aren't eligible for, and no capacity is exceeded.
- No applicant prefers a program where a place that they're eligible for is empty, or is held by
  someone ranked lower.
- Nobody is left with nothing if a program that they chose has more general places than it has
  applicants ahead of them.
- Within a program, each applicant has the first kind of place that would have them: general, and
  then reserved in the order of the `categories` list. Of all the outcomes that keep that order and
  the rules, every applicant gets their best place, and only one outcome does that. One that ignores
  the order can place more people (see NOTES.md).

**What it's worked out from** (src/faithful.stet), once the JSON has been decoded:
- An intake is accepted exactly when no program, application number or choice is repeated, the
  `categories` list names none twice, every program and category that's named exists, no category is
  called "general", every program has a weight above 0, and no score is missing. No command gives out
  places from an intake that breaks one of those.
- The places, categories and choices are that intake's, and each program's reserved places are in the
  order of its `categories` list, whatever the order of the keys in `reserved`.
- The rankings are those that Python returned for that intake, rank by rank, and so is the old outcome
  that `compare` checks, enrollment by enrollment.

**The reports,** up to where they're put into words:
- `offers`, `explain` and `compare` all work from the outcome above, and `--applicant` picks the
  decision of the applicant who has that number.
- For each program that an applicant would rather have, one true reason is found for each kind of
  place that they're eligible for. A cutoff is the rank of the lowest-ranked holder of such a place.
- The check of an outcome, old or new, passes exactly when nobody has several places, has one that
  they aren't eligible for or was passed over, and no capacity is exceeded. It lists each such breach
  once, and nothing else. It doesn't judge the order of kinds of place.
- Each count for `compare`'s table is true of its outcome. The differences have just those whose
  places differ, once each, and say truly who is better or worse off. Anyone who had a place and has
  none now is there, as worse off.

**Checked on every run:** that the input is consistent, that Python ranks exactly those who applied
to each program, once each, and that its enrollments name applicants and places that exist.

**Only tested:**
- The Python module and src/old_module.py, which calls it, including the points and the order that
  they give. So is that a good answer from Python is never refused, and that the old rounds get the
  reserved places in the list's order.
- Decoding the file, and inventing applicants.
- Putting results into words: names, points, the CSV's rows, the table's columns, which complaints
  are printed, and the totals on the "Differences" line.
- That nothing panics outside deferred acceptance, and that a crash in Python is reported as one.
- That the outcome doesn't depend on the order of applicants or programs in the file, and can't be
  improved by misstating one's choices.
- That nothing printed changes if any object's keys, or an applicant's categories, are reordered.

test/end_to_end.py works out every line of `offers`, `explain` and `compare` for itself, and compares
them with the built program's. It does that for 50,000 invented applicants, and for 5,000 with many
ties, shuffled application numbers and categories, and programs that have no places of some kinds.
