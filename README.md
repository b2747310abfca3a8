# Forecast Scorecard

Forecast Scorecard is a command for planners who have several sales forecasts, and need to know which
one to trust. You give it the predictions and what actually sold. It scores each forecasting method by
*lead time*, which is how far ahead a prediction was made, and sets it against a *baseline* that just
repeats last season's sales. For each product group it recommends a method, if any beats the baseline.
It also shows where manual overrides made matters worse.

## Try it
With Stet installed, run these in the project's folder. The first builds the command, and the second
scores two methods on three products.

    stet build -o tmp/scorecard
    tmp/scorecard example/sales.csv example/forecasts.csv --period month

That prints:

    The baseline is last season's sales. A season is 12 months.
    Compared 48 of 49 predictions.
      1 rejected as issued after the fact, in example/forecasts.csv (first on line 50)

    Recommendations
    Group    Use          Cases    MAE  vs baseline  Note
    clothes  last-season      8   6.50               no method beats it
    drinks   smoothing       16  11.69       -71.4%

    By lead time in months, for all groups
    Lead  Cases  Method         MAE   RMSE    Bias  vs baseline
       1     12  last-season  29.42  40.26  -28.25
                 smoothing     8.67  11.01   -2.17       -70.5%  beats
                 vendor       17.92  24.23   -4.75       -39.1%  beats
       2     12  last-season  29.42  40.26  -28.25
                 smoothing    12.25  15.08   -0.08       -58.4%  beats
                 vendor       38.75  50.81  +13.08       +31.7%  loses
     all     24  last-season  29.42  40.26  -28.25
                 smoothing    10.46  13.20   -1.13       -64.4%  beats
                 vendor       28.33  39.80   +4.17        -3.7%  beats

    Overrides
    3 of 5 made matters worse, and 2 better. Their MAE is 35.60, against 13.80 without them.

    Group    Method     Overrides  Worse  Better  Added error   Change  Worse at lead
    drinks   smoothing          3      3       0       128.00  +278.3%  1
    clothes  smoothing          2      0       2       -19.00   -82.6%

    Products that overrides harmed most (1 of 1)
    Product  Group   Overrides  Worse  Better  Added error   Change
    cola     drinks          3      3       0       128.00  +278.3%

So use `smoothing` for drinks, where it has 71.4% less error than the baseline, and stop overriding it
there. For clothes, neither method is better than repeating last year.

A *case* is one product, date and lead time. MAE is the mean absolute error, RMSE is the root of the
mean squared error, and a positive bias means that the forecasts ran high. All three are in units.
The percentages are changes in absolute error, so minus is good. Every error and percentage is the
exact figure, rounded with a half going away from zero.

## The files
Give it one CSV file of sales, and one or more of forecasts. Columns are found by name, others are
ignored, and rows may be in any order.

| File | Columns |
|-|-|
| Sales | `product`, `group`, `date`, `units` |
| Forecasts | `method`, `product`, `issued`, `date`, `units`, and if you like `override` |

- Dates are written as 2026-03-01. `date` is the **first** day of the day, week or month that the row
  is about, and any other day stops the run. `issued` is the day on which the prediction was made.
- A forecast's `units` is the method's own figure. `override` is what a planner changed it to, or
  empty.
- Numbers are written as 12, -3 or 0.25. They're kept to a thousandth, and are under a billion.
- The sales have to reach a season further back than the forecasts, and to include their zeros.
- Check that your exports are whole, and that `--period` is right. It can't notice a file that was
  cut off after a row or inside its last number, or weekly rows that it's told are daily. A misspelled
  `override` column is ignored like any other.

| Option | What it does |
|-|-|
| `--period day`, `week` or `month` | What a row covers. The default is a day |
| `--season N` | Periods in a season. The default is 364 days, 52 weeks or 12 months |
| `--horizons LIST` | Advise on each of these ranges of lead time by itself, as in `1-2,3,7-` |
| `--exclude METHOD` | Leave a method out, such as one that has too few predictions. May be repeated |
| `--prefer METHOD` | Keep advising the method that you use now, unless a rival is clearly better |
| `--by-group` | Give each group its own table of lead times |
| `--top N` | List this many of the products that overrides harmed, in place of 10 |
| `--csv` | Print the exact totals by group, lead time and method, in place of the report |

It exits with 1 for a mistake in a file, 2 for a wrong option or a file that's unreadable or changed,
and 3 if its output was lost. That includes the help, and the count of what was left out, which `--csv`
prints to standard error. A closed pipe, as with `| head`, ends it quietly with 141.

If a file's size or time of change differs between its first opening and the end of all the reading,
no scores are printed, and the message says that it `changed while it was being read`. The same goes
for one that's removed, or replaced by renaming. These changes go unseen, and can give mixed scores:
- One that keeps the size and puts the time back, as `touch -r` can.
- One that keeps the size and comes within a tick of the disk's clock of the change before it. That's
  a few milliseconds, or 2 seconds on FAT.
- One that the system reports late, such as a write through a memory mapping or from another machine.
- One that began before the run, and is still under way or paused. A half-written file looks whole.
- Any change to what feeds a pipe.

## How it scores
- **Lead time** is 1 for a prediction issued in the period before its own, 2 for the one before
  that, and so on. One issued on its `date` or later is rejected.
- **The baseline** repeats the sales of one season before. If those weren't all in on the day of
  issue, it goes back as many seasons as that takes.
- **A case counts** only if it has sales, a baseline, and a prediction from each of its group's
  methods. The report says how many predictions were left out, and why.
- **The recommendation** is the method with the least absolute error over all lead times, of those
  that have less than the baseline and no more squared error. `--prefer` can keep yours in its place.
- **A method's own cases** are all those with sales, a baseline and its prediction, whether or not
  its rivals matched them. It isn't recommended if it has more absolute or more squared error than
  the baseline over those, and a note says so if it had beaten the baseline on the shared ones.
- **An override** is set against the figure that it replaced. Methods are scored on their own figures.

## What's missing
The report begins by counting the predictions that were left out, with a line for each reason that
has any. `--csv` prints those lines to standard error. On large files, they might include these:

      182,000 for dates after the last sales
      182,684 with no sales for the product and date
    No predictions to score from ets, old.

- **`for dates after the last sales`** has each prediction that's in time, and is for a date after the
  latest one anywhere in the sales file, whatever its product, method or lead time. These are
  ordinary predictions of the future.
- **`with no sales for the product and date`** has those for earlier dates, or the latest, that have
  no row of sales. A missing row is unknown, and not zero. If this count is large, check that the
  export kept its zeros, and that both files spell the products alike.
- **`No predictions to score from`** names each method that isn't excluded, and has no prediction
  that's in time, has sales and (with `--horizons`) is in a horizon. Such a method hasn't lost, since
  it was never compared. Names have to match exactly, so a product `A` gets none of the sales of `a`.
  With no such method, there's no line.

## Planning horizons
If you order a month ahead and buy further out, ask for advice on each:

    tmp/scorecard example/sales.csv example/forecasts.csv --period month --horizons 1,2-

    Recommendations
    Group    Leads  Use          Cases    MAE  vs baseline  Note
    clothes  1      last-season      4   6.50               no method beats it
    clothes  2-     last-season      4   6.50               no method beats it
    clothes  all    as above         8   6.50         same
    drinks   1      smoothing        8   8.75       -78.6%
    drinks   2-     smoothing        8  14.63       -64.2%
    drinks   all    as above        16  11.69       -71.4%

- **A horizon** is `N`, `N-M`, or `N-` for N and beyond, with numbers from 1 to 1000000. Each begins
  after the one before ends, and there may be gaps.
- **Each is judged as if the forecast files held only its lead times.** So it has its own methods,
  cases, pick, notes and tables of lead times. A vendor who forecasts only 4 weeks no longer leaves
  the later weeks unscored, if they're in a horizon of their own.
- **`as above`** shows what following the advice gives, for a group with cases in two or more
  horizons. It covers their shared cases, each with the errors of what's advised there.
- **A prediction in no horizon** is counted as left out, and its override isn't scored. Its row is
  still checked for mistakes. The counts, and the section on overrides, cover all horizons together.
- **With `--csv`,** each row ends with its horizon's `first_lead` and `last_lead`, which is empty for
  `N-`. Each horizon with cases has its own `all` rows and its own mark. There's no `as above`.

## Keeping the method in use
If you'd rather not change methods for a small gain, name the one that you use now. In these files,
`ets` has 5% more error than `ml` for tea, and 10% more for wine:

    tmp/scorecard example/close/sales.csv example/close/forecasts.csv --period month --prefer ets

    Recommendations
    Group  Use  Cases    MAE  vs baseline  Note
    tea    ets      2  21.00       -58.0%  preferred to ml (MAE 20.00)
    wine   ml       2  20.00       -60.0%

- **Yours is kept** where another method would be advised, if its absolute error on the shared cases
  is at most 5% more than that method's. The exact totals count, so against 40, 42 stays and 42.001
  doesn't. This is settled for each group, and with `--horizons` for each horizon.
- **It isn't kept if it loses to the baseline,** however close it is. That means more absolute or
  more squared error, on the shared cases or on its own. A tie with the baseline is enough.
- **Where it's kept,** the row is about your method, and the notes begin with the one that would have
  been advised. `as above` uses your method's errors, and with `--csv` it gets the mark.
- **Nothing else changes,** including a row that says `last-season` or `-`, or where yours isn't one
  of the methods.
- **METHOD has to be in the forecast files,** even if only in predictions that are left out, and
  can't also be given to `--exclude`. If the option is given twice, the last one counts.

## Speed
It's quickest if every forecast file is in order of `issued`, `product` and `date`, and ends its rows
with `units`, or with `units` and `override`. Such files are scored as they're read, side by side. A
row takes several times as long if it has over 60 bytes before its `units`, or a number of over 8.
These times are for 26 million predictions of 10,000 products (1.2 GB, already in the system's cache)
on four cores. The findings are the same in every case.

| The forecast files | Time | Memory |
|-|-|-|
| In order of issue, product and date | 0.15 s | 16 MB |
| In order of product, issue and date | 0.3 s | 37 MB |
| With a quote or a line break inside a name | 0.7 s | 180 MB |
| With `units` in another column, long numbers, or the methods' rows interleaved | 1 to 1.5 s | 16 MB |
| Shuffled | 2.5 to 3 s | 720 MB |

Pipes, and files that are in no one order, are kept in memory as well. A row or a stretch of blank
lines of over 16 KB can have the same effect.

Three horizons take about 1.4 times as long as none on the first kind of file, and thirteen about 2.7
times. Memory and the report's length grow with the number of groups times the number of horizons.

## What's proved, and what isn't
A rule that's *proved* has been checked by the compiler for every input. One that's *only tested* has
held on the examples and generated files that were tried.

### What you can rely on
- You're never told to use a method that has more error than the baseline over all lead times.
- Naming your own method with `--prefer` never costs over 5% more absolute error on the shared cases.
- The methods and the baseline are compared on the same cases, and their totals are exact.
- A prediction that was issued after the fact is never scored.
- An override is only blamed if it was further from the sales than the figure that it's set against.

These are proved of the code that the command runs, but a stage at a time, and only of runs that don't
crash. No one proof goes all the way from your files to the report. Several rules rest on these jobs,
which are only tested:
- Reading and checking the options.
- Finding the columns and cells, and keeping each number with its own row.
- Gathering each batch from all the files and cores, and scoring each of its products once. A *batch*
  is the predictions from one period of issue for some products, which are scored together.
- Labeling totals with their method, group and horizon, keeping the methods in order of name, and
  pairing up the totals from different cores.
- Writing the notes, and laying out all that's printed.

The next four sections give each proved rule in full, with its limits. With `--horizons`, what's said
of a group goes for that group in each horizon, and "all lead times" are that horizon's.

### The advice
The *shared cases* are those with sales, a baseline and a prediction from all of a group's methods. A
method *loses* if it has more absolute or more squared error than the baseline over all lead times, on
the shared cases or on its own. It's *trusted* if it doesn't lose, and has less absolute error than the
baseline on the shared cases.

**A loser is never recommended,** in the report's "Use" column or by the CSV's mark. If any method is
trusted, the report names a trusted one with the least absolute error on the shared cases, unless it
keeps your preferred one. How ties are broken is only tested, and so is that the CSV marks the same
method as the report.

**A preference never costs over 5% on the shared cases.** The report keeps your method just when it
doesn't lose, some method is trusted, and yours has at most 5% more absolute error than the best
trusted one. On other cases it may cost more. The same limit for the CSV's mark is only tested, and so
is that a preference changes nothing but the advice.

**The `as above` row never has more absolute error than the baseline.** Its cases and the baseline's
error are exact sums over the horizons. With no preference, its error is the sum of each horizon's
least, among the baseline and the trusted methods. With one, it's at most 5% more than that, assuming
that no total of absolute errors is negative. Which groups get the row is only tested, and so is that
with a preference its error is the sum of the advised methods' errors.

**An override is only blamed if it's further from the sales** than the figure that it's set against.
That figure and those sales come from one and the same case. It's only tested that this is the
override's own case, that no override is missed, and that their effects are added up correctly.

### A fair comparison
**Everyone is scored on the same cases.** The baseline and each of a group's methods are totaled over
one list of cases, each with its own figure. If a method first appears later in the files, the cases
that lack it are taken out of the comparison.

**No shared case is missed.** Each one in a batch is scored, in its product's group. Finding the
methods that `--exclude` names is only tested.

**The latest prediction counts,** of those that a method has for a case in the batch. Refusing two from
the same day is only tested.

**Hindsight is never scored.** A prediction that's kept for scoring was issued before its `date`, and
has the lead time that its dates give. None that was in time is rejected as late.

**A prediction meets its own product's sales.** A name finds the product of that name, if there is one,
and no two products share one. It's only tested that each row of the sales file is entered, under its
own period.

**The right period's sales are used.** The baseline's are from the latest period that's a whole number
of seasons back and before the period of issue. Periods are numbered without gaps. Which days start a
week or a month is only tested, since the proofs take that from the code.

**A horizon keeps to its lead times.** No two horizons overlap. A prediction at another lead time can't
be one of a horizon's shared cases or of a method's own cases there, or bring a method into its
comparison. It's only tested that a horizon's findings as a whole equal those from files with only its
lead times.

### Exact figures
**The totals are exact.** A group's three totals at a lead time are what plain arithmetic gives on its
cases, whatever the size or number of the errors. So are their sums over lead times, over groups with
the same methods, and over cores.

**A method's own cases are totaled exactly.** Each case with sales, a baseline and the method's
prediction counts once for it, whatever its rivals skipped. None is lost when a rival first appears, or
when cores' totals are added.

**Rounding is exact.** From a total and a count, a mean or an RMSE is rounded to the nearest hundredth.
From two totals, a percentage is rounded to the nearest tenth. A half goes away from zero. It's only
tested that each printed figure is worked out that way from the right totals, and that its digits and
sign are written correctly.

**The vector code never misreads a number.** If it gives a value for a cell of one to eight bytes, the
cell is a number, and has that value. Refusing an empty cell is only tested, and so is the plain
parser, which reads every other number.

### Nothing goes unnoticed
**No prediction vanishes within a stage.** The quick reader counts each line that it passes and that
isn't blank. Each row that a reader counts is kept for scoring, or counted as left out. Scoring and
adding up keep that count. Cutting the files into chunks is only tested, and so is which reason is
given for a row that's left out.

**That none vanishes between the stages is checked on every run.** The rows that were read have to
equal the predictions that were compared plus those that were left out. Neither side is worked out from
the other. If they differ, the command stops with a panic, and it's proved that there are then no
scores to print.

**No method drops out unnamed.** Of the methods that were read, those listed as having nothing to score
are just the ones that aren't excluded and aren't among any group's methods. It's only tested that
every row's method is noted as read, and that the names are in order.

**A date that doesn't begin its period is refused** in any row of forecasts that's checked in full. The
date that the quick reader of sales has in hand always begins one. It's only tested that this stops the
run for every row of either kind of file, through a pipe too.

**That a changed file stops the run is only tested.** All that's proved is that each file is put on the
list to be watched before it's opened.

## For programmers
NOTES.md has the rules that must always hold. A change has to pass `stet prove --thorough`, and then
`stet test --thorough --scripts`.

### The words in the code
The scoring works on 16 lead times at once, and most of these words come from that.

- Lead times are cut into **blocks** of 16, and block 0 has leads 1 to 16. Each lead time in a block
  has a **lane** of a vector, and a **tile** is a figure for each lane.
- A **run** is what one method predicted on one day for one product, in consecutive lanes of one block.
- Products are numbered in order of name, and cut into **bands** of 256. A **slot** is one period of
  issue and one band, and its **batch** has all of its runs. A prediction can only replace or rival one
  in the same batch, so each batch is scored by itself.
- A **contest** is a batch's runs for one product and block, lined up with the sales and the baseline,
  and narrowed to one horizon's lanes. A run **stands** in the lanes where it has sales and is a
  rival's latest. A group's **rivals** are the methods that are compared in it.
- A **sheet** has a group's running totals for one block in one horizon, with a column for each rival.
  Each contest adds its shared cases to one sheet.
- A **card** has a group's finished scores in one horizon, and is made from its sheets. The advice and
  the report only see cards. A **pool** adds up the cards that share a table.

### From a file to the report
A prediction goes through these modules of src/, from top to bottom. Each kind of file has a quick
reader, which declines anything that's wrong or unusual. A slower one then takes over, and reports any
mistake.

| Step | Module | What it does |
|-|-|-|
| 1. Start | main, settings | Turn the options into `Rules`, and later print |
| | horizons | Reads the ranges of lead time, and says which lanes each has |
| | findings | Runs steps 2 to 7, and checks what comes of them |
| 2. Open the files | source, tables | Read a regular file in chunks for the quick readers, or any file in pieces |
| | cells, rows | Split a row into cells, and read its names, dates and numbers |
| | calendar, quantity | Number the periods, and keep amounts as whole thousandths |
| | watch | Notices a file that changes during the reading |
| 3. Read the sales | ledger, sales | Are the quick reader and the slower one. `Sales` finds a product by name |
| | history, figures | Keep a product's sales, and give them out a tile at a time |
| 4. Read a prediction | in_order, pile | Score files that are in order as they're read, or else keep every prediction first |
| | scanner | Checks one row in full |
| | trails, pattern, dates, numbers | Match the rows after it, and parse their numbers, with vectors |
| | forecasts, batches | File the prediction in a run of its slot's batch |
| 5. Score it | tally | Takes a batch apart into contests |
| | sorting, product_runs | Put the runs in order of product, and then in the order of scoring |
| | contests, standings | Line the runs up with the sales, and settle which of them stand |
| | groups, sheets, totals | Add the errors on the shared cases to the running totals |
| | excess | Sets a method against the baseline on its own cases |
| | overrides | Sets an override against the figure that it replaced |
| 6. Or leave it out | left_out | Counts it under its reason, and checks that the counts add up |
| | repeats | Finds two predictions for a case from the same day |
| 7. Add up | results, scorecard, scores | Turn each core's totals into cards, and merge those |
| 8. Advise | advice | Chooses each card's method, and says how its words relate |
| 9. Write it out | report, pools, rounding | Lay out the report, with its shared tables and rounded figures |
| | export | Writes the CSV |

coverage, lines and src/proofs/ have definitions and lemmas for the proofs, and none of that runs. The
proofs/ folder at the top has the prover's saved searches.

### Where each rule is proved
| Rule | Its claims are on |
|-|-|
| A loser is never recommended | `advice_row`, `csv_text`, `winner_of` |
| A preference's 5% | `advice_row`, `pick_for` |
| The `as above` row | `follow_advice` |
| Blaming an override | `add_effects`, `Effect.of` |
| The same cases | `Sheet`, `Group.add`, `GroupCard.merge` |
| No shared case is missed | `Tally.add` |
| The latest prediction | `latest_prediction_counts`, `Group.add` |
| Hindsight | `Forecasts.add`, `Trail.read` |
| Its own product's sales | `Sales`, `Trail.read`, `Contest.new` |
| The right period | `History.units`, `History.tile`, `Contest.baseline`, `periods_follow_days`, which take `Calendar.starts_period` as given |
| A horizon's lead times | `Horizons`, `Tally`, `Tally.add_contest`, `ignores_other_leads` |
| Exact totals | `Sheet`, `Group.card`, `sum_over`, `pools`, `GroupCard.merge` |
| Own cases | `Group.add`, `Group.add_rival`, `Group.card`, `GroupCard.merge` |
| Rounding | `rounded_mean`, `rounded_root`, `rounded_percent` |
| Reading a number | `word_of`, `parse_whole`, `parse_two_places`, `parse_any` |
| No prediction vanishes | `Scanner.scan`, `read_piece`, `Tally.add`, `Results.merge`, `findings.of` |
| No method drops out | `unscored_among` |
| A date begins its period | `Row.check_start`, `Columns.checked_forecast`, ledger's `Reader` |
| Each file is watched | The top of src/main.stet |

### The tests
A module's own tests are beside it, in its .tests file. These cover more of the program:

| Where | What it tests |
|-|-|
| src/command/, src/main.tests | The whole command, on a simulated machine, with a file for each subject |
| src/command/against_model.tests | The command against a model (src/model.tests), with and without horizons and a preference |
| src/findings.tests | The findings against a plain version's (src/plain.tests), on generated files of many orders and layouts, with mistakes (src/samples.tests) |
| src/findings/ | Odd rows, dates inside their periods, each horizon against a run on only its rows, and a file that's rewritten before each of a run's file operations in turn |
| src/report.tests | Totals on and beside a half |
| test/run.sh | The built command on the examples above, and with pipes and lost output |
| test/large.py, test/review.py | Its totals against Python's exact integers, on 5,000 products and on a yearly review |
| test/growth.py | That runs with very many methods, horizons or blank lines finish in time |

`PROGRAM=$PWD/tmp/scorecard slow/review.sh` runs the yearly review at full size. The model, the plain
version and the scripts each do their own scoring. Keep them apart from the code and from each other,
so that one slip can't change both sides of a comparison.
