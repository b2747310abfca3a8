# Forecast Scorecard

Scores competing demand forecasts against what sold, by lead time. It recommends a method for each
product group, if one beats repeating last season's figures, and shows where manual overrides made
matters worse.

    stet build -o tmp/scorecard
    tmp/scorecard example/sales.csv example/forecasts.csv --period month

Part of what that prints:

    Compared 48 of 49 predictions.
      1 rejected as issued after the fact, in example/forecasts.csv (first on line 50)

    Recommendations
    Group    Use          Cases    MAE  vs baseline  Note
    clothes  last-season      8   6.50               no method beats it
    drinks   smoothing       16  11.69       -71.4%

    By lead time in months, for all groups
    Lead  Cases  Method         MAE   RMSE    Bias  vs baseline
       1     12  last-season  29.42  40.26  -28.25
                 smoothing     8.67  11.01   -2.17       -70.5%  beats
                 vendor       17.92  24.23   -4.75       -39.1%  beats

    Group    Method     Overrides  Worse  Better  Added error   Change  Worse at lead
    drinks   smoothing          3      3       0       128.00  +278.3%  1

A *case* is one product, date and lead time. MAE is the mean absolute error, RMSE is the root of the
mean squared error, and a positive bias means that the forecasts ran high. All three are in units.
The percentages are changes in absolute error, so minus is good.

## The files
Give it one CSV file of sales, and one or more of forecasts. Columns are found by name, others are
ignored, and rows may be in any order.

| File | Columns |
|-|-|
| Sales | `product`, `group`, `date`, `units` |
| Forecasts | `method`, `product`, `issued`, `date`, `units`, and if you like `override` |

- Dates are written as 2026-03-01. `date` is the **first** day of the day, week or month that the row
  is about, and `issued` is the day on which the prediction was made.
- A forecast's `units` is the method's own figure. `override` is what a planner changed it to, or
  empty.
- Numbers are written as 12, -3 or 0.25. They're kept to a thousandth, and are under a billion.
- The sales have to reach a season further back than the forecasts, and to include their zeros.

| Option | |
|-|-|
| `--period day`, `week` or `month` | What a row covers. The default is a day |
| `--season N` | Periods in a season. The default is 364 days, 52 weeks or 12 months |
| `--exclude METHOD` | Leave a method out, such as one that has too few predictions. May be repeated |
| `--by-group` | Give each group its own table of lead times |
| `--top N` | List this many of the products that overrides harmed, in place of 10 |
| `--csv` | Print the exact totals by group, lead time and method, in place of the report |

It exits with 1 for a mistake in a file, 2 for a wrong option or an unreadable file, and 3 if its
output was lost.

## How it scores
- **Lead time** is 1 for a prediction issued in the period before its own, 2 for the one before
  that, and so on. One issued on its `date` or later is rejected.
- **The baseline** repeats the sales of one season before. If those weren't all in on the day of
  issue, it goes back as many seasons as that takes.
- **A case counts** only if it has sales, a baseline, and a prediction from each of its group's
  methods. The report says how many predictions were left out, and why.
- **The recommendation** is the method with the least absolute error over all lead times, of those
  that have less than the baseline and no more squared error.
- **An override** is set against the figure that it replaced. Methods are scored on their own figures.

On four cores, 27 million predictions for 5,000 products (1.2 GB) take under 2 seconds and 0.7 GB of
memory, or 3 seconds if the rows are shuffled. The vector loop is in src/totals.stet, beside its
plain version.

## What's proved, and what isn't
Proved:
- The vector loop's totals of absolute error, squared error and bias are exactly the plain loop's.
- Given a group's totals, the method that's picked has less absolute error than the baseline and no
  more squared error. If any method has, one is picked, and none of them has less absolute error.
- A prediction is rejected just when it was issued on its `date` or later, and is then kept out of
  the scoring.
- At a given lead time, the baseline only repeats sales from before the period of issue.
- At each lead time, a group's methods and its baseline are scored on one list of cases, and each
  method's figure for a case is one that it gave for that case. That it gave one is checked on every
  run.
- An override counts as worse just when it's further from the sales than the figure it replaced.

Only tested: reading the files, matching a prediction with its sale, its lead time and its baseline,
choosing the latest prediction, that no shared case is missed, adding up over lead times, groups and
overrides, the counts of what was left out, and all that's printed. The tests compare the whole
command with a plain model on generated files (src/model.tests), and with Python's exact integers on
5,000 products (test/large.py).
