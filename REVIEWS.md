# Reviews
Since these reviews, gaps 1, 2, 5, 9 and 10 have been dealt with, within the limits that README.md gives.
The owner has chosen to leave the others as they are.

## 2027-01-08, at 207e1be: no bug found
Tried on the built program:
- 600 random small intakes, each through up to four rounds, against a model written for this review.
  Every place, letter, next sheet, refusal and count in `compare`'s table agreed. They had ties,
  minimums met exactly or missed by a point, points past 64 bits, names like formulas or headings,
  shuffled sheets, and minimums, scores and places that changed between rounds.
- Minimums at and past their limits, and repeated JSON keys. Intakes and sheets that were empty, cut
  short, doubled or not UTF-8, a sheet inside a cell, a linked intake, the program's own output piped
  back in, a full disk, and Python killed during a call.
- A million applicants with minimums: under 40 s for a first, later or refused round, and 73 s for
  `compare`. 100,000 who all tie, come worst first, or share 20,000 programs or 50 categories: 20 s at
  most. 1,000 who each rank 1,000 programs: 3 s, but 40 s for `compare`, as NOTES.md allows.

### For the owner to decide
None of these is a bug by the rules as written, but each could hurt someone. All exit with 0 and no
warning. The intake is examples/small.json unless another is given.

1. **A cleared `program` cell takes an offer back.** After round one, give Nursing a minimum of 130.
   The round is rightly refused, since Dev would lose Nursing. Clear his `program` cell, and it's
   printed, with no place for him. Should a sheet be checked against the one that was printed?
2. **A misspelled `declined` heading is ignored.** Ben declined Nursing, and has the row `2,,,Nursing`
   under `number,program,reply,declined`. With `Declined`, or a space after the heading, he's offered
   Nursing again, and the next sheet forgets that he declined. A misspelled `reply` heading is refused.
   Should this one be too?
3. **A lost reply counts as no reply.** Dev and Eli both withdraw, but the sheet is cut just after the
   last comma of Eli's row, the last one. Eli is offered Nursing. Should an empty reply on a last line
   with no line ending be refused?
4. **Reordering choices can reopen a declined program,** since a sheet keeps only the latest. Someone
   who wants Law, Art and Music declines Music, and Art a round later. Change their choices to Law,
   Music, Art, and they're offered Music again. May choices change between rounds?
5. **`compare` blames the old rounds for minimums that they never saw** (NOTES.md's open question).
   With Nursing's minimum at 130, it says "Dev (no. 4) isn't eligible for Nursing (choice 1), rural
   place". Dev is rural, and the report never mentions a minimum, so it reads as if he weren't. Should
   that line give the reason?
6. **Nothing checks that Python's order follows its points.** Today it does. In a copy whose old module
   sorted worst first, Ben's 165 points missed a cutoff of 125, and `compare` said "every rule is
   kept". Should each run check the order, in case that module is ever changed?

## 2027-01-08, at 38c619c: a second look, and no bug found
Tried on the built program, where the review above didn't look:
- Odd options, and `invent` with no applicants or programs. Decoy Python modules and settings, an empty
  environment, a moved or linked program, closed streams, and 24 runs at once. Signals, a 35 s pause and
  an intake overwritten in mid-run. No signal left partial output or a running Python.
- 255,000 names as programs, categories and subjects, through three sheets: mixes of up to four quotes,
  signs and separators, and nearly every Unicode character. Sheets with stray quotes, bare CRs or
  semicolons, and JSON with half a surrogate pair or a million digits or brackets, were all refused.
- 200 random intakes through eight later rounds, with replies, added places, and minimums that were
  lowered or removed. No round was refused, and no holder got less.
- 100,000 applicants with 40 subjects, 254 categories or long program names, or who displace each other
  in one chain: 23 s at most. A million with 15 subjects, in a 1.3 GB file: 83 s and 4 GB for `offers`.

Harmless: if main.foreign is missing, the message says so, but the exit code is 2, as for wrong input.

### For the owner to decide
These follow the six above, and aren't bugs by the rules as written either. The intake is
examples/small.json unless another is given.

7. **Changing `accept` to `decline` can stop a round, and the message names someone else.** After round
   one, Ben withdraws and Cleo accepts History, so Eli is offered Nursing. On the next sheet, change
   Cleo's reply to `decline`. That reopens Nursing for her, and the command exits with 4, saying only
   "applicant 5 would lose the offer of Nursing". `withdraw` works. NOTES.md warns of this only for a
   cleared reply. Should README.md say to use `withdraw` for someone who backs out?
8. **An out-of-date sheet takes an offer back,** as in 1, but with no cell erased. Dev withdraws on the
   first sheet, and round two offers Eli Nursing. Then give Nursing a minimum of 130. With the second
   sheet the round is rightly refused. With the first again, it exits with 0, and Eli has no place.
   Should the command keep track of which sheet is the latest?
9. **A sheet's names aren't checked, so a reply can go to the wrong person.** Dev accepts, in the row
   `4,Dev,Nursing,rural,accept`. Then swap his and Eli's numbers in the intake. It exits with 0, Eli has
   accepted Nursing, and Dev has nothing. Should a `name` that differs from the intake's be reported?
10. **Someone who applies under two numbers gets two places.** Copy Ana's entry as no. 6. She gets
    Medicine and Nursing, Cleo is left with nothing, and `compare` says "every rule is kept". Should
    entries that differ only in their number be reported?
