# Reviews

## 2027-01-07, at a407f27 (after `--prefer`)
I found no wrong score, count or advice. There's one small bug, in an exit code.

### Bug
1. **Lost help text exits with 101.** Input: `scorecard --help >/dev/full`, or `--help >&-`. The right
   exit code is 3, which README.md gives for output that was lost, and which a lost report does get.
   It prints "The program couldn't write its standard output." and exits with 101. No score is affected.

### Gaps that could hurt, for the owner to decide
Each is as README.md or NOTES.md says. I ran them all. The small ones use `--period month`.
1. **A preference can cost far more than 5% if a third method skips cases.** Products a and b each
   sold 200 last year and 100 now. `ml` says 140 and 100, `ets` says 142 and 190, and `vendor` says 160
   for a alone. `--prefer ets` gives `ets`, "preferred to ml (MAE 40.00)", with no other note. On the
   two cases that both predicted, `ets` has an error of 132 against 40. The ticket's rule says "on the
   shared cases", but its "must hold" doesn't. With `--exclude vendor`, the advice is `ml`.
2. **A preferred method can be dropped within 5%, and the row doesn't say why.** Both products sold
   130 and then 100. `ml` says 121 and 121, and `ets` says 143 and 100. That's 43 against 42, yet
   `--prefer ets` gives `ml` with no note, since `ets` has more squared error than the baseline. This
   is question 1 in NOTES.md.
3. **A sales export without its zeros can get a loser advised.** Product a sold 20 and then 10, and b
   sold 0 both times. A method says 10 and 50. With b's rows the advice is `last-season`. Without them
   it's the method, at -100.0%, and the only sign is "1 with no sales for the product and date".
4. **A file that's cut inside its last number is scored as if whole.** Cut the last 2 bytes off
   example/sales.csv, so that 19 reads as 1. The MAE for clothes goes from 6.50 to 11.00, with no warning.
5. **A rewrite that keeps the size and puts the time back gives mixed scores.** Done during a run on
   185 MB, it gave an absolute error of 2589016 and exit code 0. The old file gives 2983650, and the new
   one 2471618.
6. **A misspelled `override` column is ignored.** Name it `overrides` in example/forecasts.csv, and the
   report says "There are none to score."

### What else I tried
- About 30,000 generated runs against a Python model of my own, some 700 of them with 300 or 700
  products. It checked the CSV's totals and mark, the counts and line numbers of what's left out, the
  Use column, "preferred to", `as above` and the overrides by method. They mixed all three periods, six
  orders of rows, horizons, `--prefer`, `--exclude`, gaps, reissued and repeated predictions, the turn
  of a century, numbers at the limits, quotes, CRLF, byte-order marks and names that look like rows.
  None differed.
- About 75,000 files with one or two small corruptions. Each was refused, or scored just as the same
  rows are when they're quoted and their columns reversed. A lone CR at the very end counts as a line end.
- `--prefer` at 40, 42 and 42.001 against 40, given twice, empty, and with `--exclude`. Other options
  at their limits, control characters in names, a file given twice, and the CSV piped back in.
- A file appended to, cut, removed, renamed over or relinked during a run. Each stopped the run.
- 5,000 forecast files, 3,000 lead times, a million repeated rows, 100,000 methods and 100,000 groups.
  All took under 6 s, except 100,000 groups in 52 horizons, at 12 s and 4.9 GB. The slowest with
  100,000 methods took 3.7 s, when each product had its own and the rows were shuffled.
