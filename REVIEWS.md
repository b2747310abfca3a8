# Reviews

## 2027-01-07, at a407f27 (after `--prefer`)
I found no wrong score, count or advice. There's one small bug, in an exit code.

### Bug
1. **Lost help text exits with 101.** Input: `scorecard --help >/dev/full`, or `--help >&-`. The right
   exit code is 3, which README.md gives for output that was lost, and which a lost report does get.
   It prints "The program couldn't write its standard output." and exits with 101. No score is affected.

### Gaps that could hurt, for the owner to decide
Each is as README.md or NOTES.md says. I ran them all. The small ones use `--period month`.
1. **A preference can cost far more than 5% if a third method skips cases.** Products a and b each
   sold 200 last year and 100 now. `ml` says 140 and 100, `ets` says 142 and 190, and `vendor` says 160
   for a alone. `--prefer ets` gives `ets`, "preferred to ml (MAE 40.00)", with no other note. On the
   two cases that both predicted, `ets` has an error of 132 against 40. The ticket's rule says "on the
   shared cases", but its "must hold" doesn't. With `--exclude vendor`, the advice is `ml`.
2. **A preferred method can be dropped within 5%, and the row doesn't say why.** Both products sold
   130 and then 100. `ml` says 121 and 121, and `ets` says 143 and 100. That's 43 against 42, yet
   `--prefer ets` gives `ml` with no note, since `ets` has more squared error than the baseline. This
   is question 1 in NOTES.md.
3. **A sales export without its zeros can get a loser advised.** Product a sold 20 and then 10, and b
   sold 0 both times. A method says 10 and 50. With b's rows the advice is `last-season`. Without them
   it's the method, at -100.0%, and the only sign is "1 with no sales for the product and date".
4. **A file that's cut inside its last number is scored as if whole.** Cut the last 2 bytes off
   example/sales.csv, so that 19 reads as 1. The MAE for clothes goes from 6.50 to 11.00, with no warning.
5. **A rewrite that keeps the size and puts the time back gives mixed scores.** Done during a run on
   185 MB, it gave an absolute error of 2589016 and exit code 0. The old file gives 2983650, and the new
   one 2471618.
6. **A misspelled `override` column is ignored.** Name it `overrides` in example/forecasts.csv, and the
   report says "There are none to score."

### What else I tried
- About 30,000 generated runs against a Python model of my own, some 700 of them with 300 or 700
  products. It checked the CSV's totals and mark, the counts and line numbers of what's left out, the
  Use column, "preferred to", `as above` and the overrides by method. They mixed all three periods, six
  orders of rows, horizons, `--prefer`, `--exclude`, gaps, reissued and repeated predictions, the turn
  of a century, numbers at the limits, quotes, CRLF, byte-order marks and names that look like rows.
  None differed.
- About 75,000 files with one or two small corruptions. Each was refused, or scored just as the same
  rows are when they're quoted and their columns reversed. A lone CR at the very end counts as a line end.
- `--prefer` at 40, 42 and 42.001 against 40, given twice, empty, and with `--exclude`. Other options
  at their limits, control characters in names, a file given twice, and the CSV piped back in.
- A file appended to, cut, removed, renamed over or relinked during a run. Each stopped the run.
- 5,000 forecast files, 3,000 lead times, a million repeated rows, 100,000 methods and 100,000 groups.
  All took under 6 s, except 100,000 groups in 52 horizons, at 12 s and 4.9 GB. The slowest with
  100,000 methods took 3.7 s, when each product had its own and the rows were shuffled.

## 2027-01-07, at 0f75161 (a second look)
This one looked at which files are refused, the printed tables, and the gaps not listed above. I found
one bug that can give wrong advice, and one in a last digit. Lost help text still exits with 101.

### Bugs
1. **Monthly sales can be scored though their first date doesn't begin a month.** Run these with
   `--period month`. The sales are an export that began on 25 January, so it has a week of that month.

       product,group,date,units        method,product,issued,date,units
       a,g,2025-01-25,20               ml,a,2025-12-15,2026-01-01,150
       a,g,2026-01-01,100

   The right answer is exit code 1 and "line 2: date 2025-01-25 isn't the first day of a month".
   NOTES.md calls such a date a mistake in either kind of file, and the same bytes get that answer
   through a pipe, as `<(cat sales.csv)`. From the file, it takes the 20 for all of January, advises
   `ml` at -37.5% and exits with 0, with no warning. If the whole month sold 95, `ml` loses, 50 to 5.

   It also accepted 5,000 products in order of date that all began on the 25th, and 100 products in
   order of product whose 24 months were all dated the 15th, or all the month's last day. With 5,000
   products, those last two were refused.
2. **The RMSE can be printed below the MAE.** A product sold 120 and then 100, and a method says
   110.555. With one case the two are equal, so both should read 10.56. It prints an MAE of 10.56 and
   an RMSE of 10.55. Some percentages that end in a half go down too. No advice or CSV total is affected.

### Gaps that could hurt, for the owner to decide
Each is as README.md or NOTES.md says, and I ran them all. In 2 and 3, product a sold 120 in January
2025 and 100 in January 2026, with `--period month`.
1. **A feed that dies between rows is scored as if whole.** Put the `vendor` rows of
   example/forecasts.csv first, and pipe in only the first 25 lines. It says "Compared 24 of 24", and
   advises `vendor` for drinks, where the whole file gives `smoothing`.
2. **A method can drop out without being named.** `ml` says 115 for `a`, and `ets` says 100 for `A`.
   The advice is `ml`, and `ets` appears nowhere. The only sign is "1 with no sales for the product and
   date", which is also where every ordinary prediction of the future is counted.
3. **A reissue hides a harmful override.** On 1 December `ml` says 105, overridden to 500. On the 20th
   it says 105 again, with no override. The section on overrides says "There are none to score."
4. **A missing `--period` isn't noticed.** Weekly files get lead times in days, so with
   `--horizons 1-4,5-` a prediction from one week ahead is scored under `5-`. And with daily sales of
   10, a perfect monthly forecast of 310 is set against the 1st alone, and gets "no method beats it".

### What else I tried
- About 55,000 small runs and 370 with 600 to 3,000 products, on one to four cores, against a new
  Python model that also says whether a file must be refused. Half had a mistake, often in the first or
  last row. They had files split by method, issue, product or date, each with its own order and
  columns, a few rows out of place, unknown products, and notes with a row inside their quotes. The
  exit code, totals, mark, counts and list of harmed products differed only by bug 1. Another 200
  agreed under valgrind, which has no AVX-512.
- Every MAE, RMSE, bias, percentage and verdict in the tables of lead times of 7,500 reports, pooled
  and `--by-group`, against exact arithmetic. They differed only by bug 2.
- 21.6 million daily predictions, as a file for each of 10,000 products (4.6 s and 1.6 GB), and as
  7,200 files by day and group (1.7 s). With the sales newest first, or `ulimit -n 256`, the totals
  were the same. The low limit prints a needless "Raise ulimit -n" to standard error.
- During a run, a chmod or a new hard link didn't stop it. A touch did, as did renaming over the file
  a copy with the same size and time.
- CR line ends, UTF-16, an unquoted inch mark, a folder, an empty file and the files in the wrong
  order were each refused with a message.
