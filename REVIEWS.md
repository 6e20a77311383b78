# Reviews

## 2027-01-08, at 207e1be: no bug found
Tried on the built program:
- 600 random small intakes, each through up to four rounds, against a model written for this review.
  Every place, letter, next sheet, refusal and count in `compare`'s table agreed. They had ties,
  minimums met exactly or missed by a point, points past 64 bits, names like formulas or headings,
  shuffled sheets, and minimums, scores and places that changed between rounds.
- Minimums at and past their limits, and repeated JSON keys. Intakes and sheets that were empty, cut
  short, doubled or not UTF-8, a sheet inside a cell, a linked intake, the program's own output piped
  back in, a full disk, and Python killed during a call.
- A million applicants with minimums: under 40 s for a first, later or refused round, and 73 s for
  `compare`. 100,000 who all tie, come worst first, or share 20,000 programs or 50 categories: 20 s at
  most. 1,000 who each rank 1,000 programs: 3 s, but 40 s for `compare`, as NOTES.md allows.

### For the owner to decide
None of these is a bug by the rules as written, but each could hurt someone. All exit with 0 and no
warning. The intake is examples/small.json unless another is given.

1. **A cleared `program` cell takes an offer back.** After round one, give Nursing a minimum of 130.
   The round is rightly refused, since Dev would lose Nursing. Clear his `program` cell, and it's
   printed, with no place for him. Should a sheet be checked against the one that was printed?
2. **A misspelled `declined` heading is ignored.** Ben declined Nursing, and has the row `2,,,Nursing`
   under `number,program,reply,declined`. With `Declined`, or a space after the heading, he's offered
   Nursing again, and the next sheet forgets that he declined. A misspelled `reply` heading is refused.
   Should this one be too?
3. **A lost reply counts as no reply.** Dev and Eli both withdraw, but the sheet is cut just after the
   last comma of Eli's row, the last one. Eli is offered Nursing. Should an empty reply on a last line
   with no line ending be refused?
4. **Reordering choices can reopen a declined program,** since a sheet keeps only the latest. Someone
   who wants Law, Art and Music declines Music, and Art a round later. Change their choices to Law,
   Music, Art, and they're offered Music again. May choices change between rounds?
5. **`compare` blames the old rounds for minimums that they never saw** (NOTES.md's open question).
   With Nursing's minimum at 130, it says "Dev (no. 4) isn't eligible for Nursing (choice 1), rural
   place". Dev is rural, and the report never mentions a minimum, so it reads as if he weren't. Should
   that line give the reason?
6. **Nothing checks that Python's order follows its points.** Today it does. In a copy whose old module
   sorted worst first, Ben's 165 points missed a cutoff of 125, and `compare` said "every rule is
   kept". Should each run check the order, in case that module is ever changed?
