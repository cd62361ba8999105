# Notes

## Open questions about the spec
- **Are "the cutoffs used" critical values or significance levels?** Papers give either, so both
  will be accepted.
- **What does a table look like?** The spec gives no format. A table is a CSV file with one row for
  each estimate.

## Rules that must always hold
1. No author is wrongly accused: an entry is called impossible only when no unrounded values could
   produce it.
2. No contradiction within an entry slips through: it passes only when one set of unrounded values
   produces all of its figures at once.
3. A trailing zero is stated precision: 0.50 says more than 0.5.
4. Each contradiction names the printed figures involved, and the ranges that it shows really fail
   to meet, even as they're rounded for the report.
5. An explanation is offered only if the entry would pass with that mistake undone, and it never
   changes the verdict.
6. A cell that can't be read is never skipped or guessed at.
