# Notes

## Open questions
None. REVIEWS.md lists the gaps that the owner has chosen to leave.

## Rules that must always hold
1. Nobody gets two places. Each application number counts as one person.
2. A reserved place goes only to someone who is eligible for it, and nobody is placed in a program
   that they didn't ask for.
3. No program gives out more places of any kind than it has.
4. Nobody is wrongly passed over: no applicant prefers a program where a place that they're eligible
   for is empty, or is held by someone ranked lower.
5. Every rejection is explained by a true cutoff or minimum, which the applicant really missed.
6. The check of an outcome reports every breach of rules 1 to 4, and nothing else.
7. The rankings are the old module's, unchanged, and so is the old outcome that's checked. The places,
   categories and choices are the intake's.
8. Within a program, an applicant takes a general place if it would have them, and otherwise the
   first reserved place that would, in the order of the `categories` list. Of the outcomes that
   keep rules 1 to 4 and that order, each applicant gets their best place.
9. `compare`'s totals and differences are true of the two outcomes.
10. Reordering the keys of any object in an accepted file changes nothing that any command prints.
11. No places are given out from a file in which a program has no weight above 0.
12. No round prints an outcome in which a holder has less than the program that they were offered.
13. Nobody is placed outside their open choices.
14. In a later round, rules 1 to 5 and 8 hold with each applicant wanting only their open choices, in
    the intake's order. The rankings stay those of the whole intake.
15. Someone with fewer points than a program's minimum is eligible for none of its places, and `offers`
    and `explain` never place them there, in any round. They still count in its ranks.
16. A letter gives the minimum as its reason only if the applicant really missed it.
17. A program with no minimum, or one of 0, rules nobody out by their points.
18. No round is run from a sheet with a row that names someone other than its number's applicant, or
    has a place without a program.
19. A sheet that `offers` printed is never refused by the checks for slips while only its replies have
    been filled in and the intake is unchanged, whatever the names.
20. When `offers`, `explain` or `compare` succeeds, it warns of just those applicants who have exactly the
    name and scores of an earlier one. A warning changes neither the output nor the exit code.

## Other rules
- A reserved place that no eligible applicant wants stays empty, even while others are turned away.
- General places come first, so reserved places come on top of those that their group wins in open
  competition. Nobody is moved from one category's place to another's to make room for someone
  ranked lower.
- `explain` and `compare` list a program's kinds of place in rule 8's order, and the old rounds are
  given the reserved places in that order too.
- Applicants prefer programs, not kinds of place. Missing a program's general place and getting its
  reserved one is no rejection, and `compare` counts a change of kind as neither better nor worse.
- `compare` goes by each applicant's best old place, even one that broke a rule. A program that they
  didn't choose counts as below those that they did, and above no place. Someone who only loses extra
  places is "left with their best place", a total that's printed only if it isn't 0.
- All of a program's places use the same ranking and the same minimum.
- Like any number in the intake, a minimum can't be `null`, be written as `130.0` or be above
  9,223,372,036,854,775,807.
- A held offer is no exception to a minimum. If a new minimum or a corrected score puts a holder below
  it, the round is refused, unless they move up to a better choice.
- If an old place is both below a minimum and in a category that its holder isn't in, `compare` gives only
  the minimum.
- An explanation covers only the open choices above the applicant's place, and names nobody else.
- A whole file is refused for an unknown field, program or category, a repeated program, application
  number or choice, a missing score that a chosen program weighs, a category called "general", or a
  name that's blank or has control characters or direction marks. Names have to match exactly, so
  "General" is an ordinary category.
- A file whose `categories` list names one twice is refused. An applicant may repeat one of their own.
- A file is refused if any program has no weight above 0, even one with no places or no applicants.
- An applicant may choose nothing, and a program may have no places.
- In the CSV, a name that a spreadsheet would run as a formula gets a `'` in front.
- The CSV is plain UTF-8, with no byte-order mark.
- The old module isn't rewritten for speed, even though `compare` can take minutes on long lists.
- A sheet's headings, replies and programs have to match exactly, so `Accept`, ` accept` and a
  program without the `'` that `offers` gave it are refused. A number is digits alone, and 007 is 7.
- In the check for a nearly right heading, any white space counts as a space, even a tab or a no-break one.
- Only a cell with nothing in it is empty, so a lone space under `name` or `place` counts as something.
- A sheet is UTF-8 with commas, and every row has as many cells as the headings. Blank lines are
  skipped, but a row of empty cells is refused for having no number. The sheet can't be `-`.
- The row of someone who withdrew is checked like any other, and keeps its `declined` program.
- Only the last sheet counts, so a reply can be changed. Clearing an `accept` or a `withdraw` reopens
  choices, and the round is refused if that would cost a holder their place.
- Letters and the lines about lost offers name programs as the intake does, with no `'` added.
- A bad intake is reported before a bad sheet, and a lost offer before an unknown `--applicant`.
- For a warning, every subject counts, even one that no program weighs, and a missing score isn't a 0.
- Warnings follow the output and cover the whole intake, even with `--applicant`. A command that fails,
  even by losing its output, prints none.
