# Notes

## Open questions
None.

## Rules that must always hold
1. Nobody gets two places. Each application number counts as one person.
2. A place goes only to someone who is eligible for it. That's anyone who chose its program, is in its
   category if it's reserved, and has at least the program's minimum of points if there is one.
3. No program gives out more places of any kind than it has.
4. Nobody is wrongly passed over: no applicant prefers a program where a place that they're eligible
   for is empty, or is held by someone ranked lower.
5. Within a program, an applicant takes a general place if it would have them, and otherwise the
   first reserved place that would, in the order of the `categories` list. Of the outcomes that
   keep rules 1 to 4 and that order, each applicant gets their best place.
6. Every rejection is explained by a true cutoff or minimum, which the applicant really missed.
7. In a later round, rules 1 to 6 hold with each applicant wanting only their open choices, in the
   intake's order. So nobody is placed outside their open choices.
8. No round prints an outcome in which a holder has less than the program that they were offered.
9. The places, categories and choices are the intake's. The rankings are the old module's for the whole
   intake, in every round, so they count even those who miss a minimum or have withdrawn.
10. `compare` checks the old module's own outcome and the new one. It reports every breach of rules 1 to 4
    and nothing else, and its totals and differences are true of the two outcomes.
11. Reordering the keys of any object in an accepted file changes nothing that any command prints.
12. No places are given out from a file in which a program has no weight above 0, even a program with no
    places or no applicants.
13. No round is run from a sheet with a row that names someone other than its number's applicant, or
    has a place without a program.
14. A sheet that `offers` printed is never refused by the checks for slips while only its replies have
    been filled in and the intake is unchanged, whatever the names.
15. When `offers`, `explain` or `compare` succeeds, it warns of just those applicants who have exactly the
    name and scores of an earlier one. A warning changes neither the output nor the exit code.

## Other rules
### The intake
- A whole file is refused for an unknown field, or for a name that's blank or has control characters or
  direction marks.
- Names have to match exactly, so "General" is an ordinary category.
- No number, not even a minimum, can be `null`, be written as `130.0` or be above 9,223,372,036,854,775,807.
- An applicant may choose nothing or repeat one of their own categories, and a program may have no places.

### Places
- All of a program's places use the same ranking.
- A reserved place that no eligible applicant wants stays empty, even while others are turned away.
- Reserved places come on top of those that their group wins in open competition. Nobody is moved from one
  category's place to another's to make room for someone ranked lower.

### Sheets
- A sheet's replies and programs have to match exactly, so `Accept`, ` accept` and a program without each
  `'` that `offers` gave it are refused. A number is digits alone, and 007 is 7.
- In the check for a nearly right heading, any white space counts as a space, even a tab or a no-break one.
- Only a cell with nothing in it is empty, so a lone space under `name` or `place` counts as something.
- A sheet is UTF-8 with commas, and every row has as many cells as the headings. Blank lines are
  skipped, but a row of empty cells is refused for having no number. The sheet can't be `-`.
- The row of someone who withdrew is checked like any other, and keeps its `declined` program.
- Only the last sheet counts, so a reply can be changed. Clearing an `accept` or a `withdraw` reopens
  choices, and the round is refused if that would cost a holder their place.

### Letters and `compare`
- A letter covers only the open choices above the applicant's place, and names nobody else.
- `explain` and `compare` list a program's kinds of place in rule 5's order.
- Applicants prefer programs, not kinds of place. Missing a program's general place and getting its
  reserved one is no rejection, and `compare` counts a change of kind as neither better nor worse.
- `compare` goes by each applicant's best old place, even one that broke a rule. A program that they
  didn't choose counts as below those that they did, and above no place. Someone who only loses extra
  places is "left with their best place", a total that's printed only if it isn't 0.
- If an old place is both below a minimum and in a category that its holder isn't in, `compare` gives only
  the minimum.

### Messages
- Letters and the lines about lost offers name programs as the intake does, with no `'` added.
- A bad intake is reported before a bad sheet, and a lost offer before an unknown `--applicant`.
- For a warning, every subject counts, even one that no program weighs, and a missing score isn't a 0.
- Warnings follow the output and cover the whole intake, even with `--applicant`. A command that loses its
  output prints none.
