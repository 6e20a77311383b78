# Notes

## Open questions
- **Should a reserved place that no eligible applicant wants go to someone else?** SPEC.md says that
  reserved places go only to eligible applicants, so it stays empty, even while others are turned away.
- **Which place does an applicant take when several in one program would have them?** A general
  place first, then the reserved ones in the order that the program lists them. So reserved places
  come on top of those that their group wins in open competition. Someone in two categories isn't
  moved from one to the other to make room for a lower-ranked applicant.

## Rules that must always hold
1. Nobody gets two places.
2. A reserved place goes only to someone who is eligible for it, and nobody is placed in a program
   that they didn't ask for.
3. No program gives out more places of any kind than it has.
4. Nobody is wrongly passed over: no applicant prefers a program where a place that they're eligible
   for is empty, or is held by someone ranked lower.
5. Every rejection is explained by a true cutoff, which the applicant really missed.
6. The check of an outcome reports every breach of rules 1 to 4, and nothing else.
7. The rankings are the old module's, unchanged.
