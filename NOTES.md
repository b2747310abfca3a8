# Notes

## Open questions about the spec
None.

## Rules that must always hold
1. I'm never told to use a method that loses to repeating last season's figures, on the shared cases
   or on its own, whatever its rivals skipped and however the rows are ordered. With `--horizons`,
   that goes for each horizon, on its cases. It also goes for the method given to `--prefer`.
2. Methods are ranked, and set against the baseline, only on the same products, dates and lead times.
   Every case that they and the baseline share is scored, against the sales of its own product and
   date, unless it's outside the horizons.
3. Nobody gets credit for hindsight. A prediction issued after the fact is never scored, and the
   baseline only repeats sales that were known when the prediction was made.
4. The error totals are exactly what plain arithmetic gives. Every printed error and percentage is
   the exact figure, rounded with a half going away from zero.
5. An override is only blamed if it was further from the sales than the figure that it replaced.
6. Nothing vanishes, unless the run stops and says what's wrong. Each prediction is compared or
   counted as left out, exactly once. Each method that I don't exclude is either one of some group's
   methods, or named as having nothing to score.
7. A file that visibly changed while it was read never gives me mixed scores. A rewrite that puts
   the file's time back may stay unseen.
8. A horizon's advice and totals are just what I'd get from files holding only its lead times,
   whatever is predicted at other leads and however the rows are ordered.
9. My preference never gets me advice with over 5% more absolute error, on the shared cases, than I'd
   have had without it.
10. My preference changes only the advice, and never the counts, the tables of lead times, the CSV's
    totals or the section on overrides.
11. A `date` that doesn't begin its period always stops the run, wherever it is in either kind of
    file, and whether or not I pipe that file in.

## Other rules
### Reading the files
- Column names may be in any case. No method may be named `last-season`.
- A byte-order mark is skipped at the start of any row, so exports can be joined under one header.
- A number with more than three places is rounded, with a half going away from zero.
- Weeks begin on the weekday of the first date in the sales file.
- A malformed row stops the run, and no scores are printed. So does a product in two groups, or with
  two rows of sales for one date.
- A file's time of change is that of its contents, so new permissions don't stop a run. If several
  files changed, the first that was opened is named.

### Options
- `--exclude` has to name a method that's in the files, even if only outside the horizons.
- If the last `--prefer` is also given to `--exclude`, that's refused before any file is read.
- A number in `--horizons` may have leading zeros, which aren't printed. Spaces aren't allowed.

### Scoring
- If a method has several predictions for a case, the latest issued counts, along with its override.
  Two from the same day stop the run, unless they're left out as late, after the last sales,
  without sales, excluded or outside the horizons. A prediction is counted under the first of those
  reasons that applies.
- A group's methods are those with at least one prediction in it that's in time and has sales.
- A tie between methods goes to the smaller squared error, and then to the first name. A preferred
  method that would lose such a tie is kept, with the note "preferred to".
- An override counts as issued on its row's date of issue. It's scored even where the methods can't
  be compared, and isn't counted if it equals the method's figure.

### The output
- A group's notes are in this order: "preferred to", "loses at lead" with the single lead times at
  which the advised method loses, each method that "loses when its unmatched predictions count" by
  name, and "most predictions are unmatched". A group with one of the third kind doesn't say "no
  method beats it".
- Only groups with the same methods share a table of lead times.
- A figure that rounds to zero keeps its sign, as in `-0.00` or `+0.0%`.
- In the line on methods with nothing to score, a control character in a name is shown as U+FFFD.
- With `--csv`, a group or a horizon with no cases has no rows, and a name that starts like a
  spreadsheet formula gets a `'` before it.
