// These tests run the real main on a simulated machine.
import sim
import server/scenarios { CommandResult, run_command, start_command, write_file }
import ./command/helpers {
  ahead, expect_output, expect_report, expect_totals, januaries, model_file, monthly, output_of,
  rising_sales, sales_file, says, soaring_sales, spring, stopped, with_worked_example,
}
import ./model

// Each file is a name and its text.
pub fn with_files(files: [(Str, Str)], scene: fn()) {
  scenarios.run(main, autostart: false, files: files.map(file => (file.0, file.1.bytes)), scene)
}

const accounts = """
  Compared 5 of 11 predictions.
    1 rejected as issued after the fact, in vendor.csv (first on line 2)
    1 for dates after the last sales
    1 replaced by a later one at the same lead time
    1 not matched by every method in the group
    2 with no sales from last season

  """

test "the totals of a worked example" with scenarios {
  stdout = """
    group,lead,method,cases,absolute,squared,bias,recommended
    bakery,1,last-season,1,2,4,-2,
    bakery,1,model,1,3,9,3,
    bakery,all,last-season,1,2,4,-2,
    bakery,all,model,1,3,9,3,
    drinks,1,last-season,1,4,16,-4,
    drinks,1,model,1,1.5,2.25,-1.5,
    drinks,1,vendor,1,6,36,6,
    drinks,2,last-season,1,4,16,-4,
    drinks,2,model,1,5,25,5,
    drinks,2,vendor,1,4,16,4,
    drinks,all,last-season,2,8,32,-8,
    drinks,all,model,2,6.5,27.25,3.5,yes
    drinks,all,vendor,2,10,52,10,

    """
  with_worked_example(() => {
    expect run_command("{monthly} --csv") == CommandResult { stdout, stderr: accounts }
  })
}

test "the report of a worked example" with scenarios {
  rest = """
    Recommendations
    Group   Use          Cases   MAE  vs baseline  Note
    bakery  last-season      1  2.00               no method beats it
    drinks  model            2  3.25       -18.8%  loses at lead 2

    By lead time in months, for bakery
    Lead  Cases  Method        MAE  RMSE   Bias  vs baseline
       1      1  last-season  2.00  2.00  -2.00
                 model        3.00  3.00  +3.00       +50.0%  loses
     all      1  last-season  2.00  2.00  -2.00
                 model        3.00  3.00  +3.00       +50.0%  loses

    By lead time in months, for drinks
    Lead  Cases  Method        MAE  RMSE   Bias  vs baseline
       1      1  last-season  4.00  4.00  -4.00
                 model        1.50  1.50  -1.50       -62.5%  beats
                 vendor       6.00  6.00  +6.00       +50.0%  loses
       2      1  last-season  4.00  4.00  -4.00
                 model        5.00  5.00  +5.00       +25.0%  loses
                 vendor       4.00  4.00  +4.00         same  ties
     all      2  last-season  4.00  4.00  -4.00
                 model        3.25  3.69  +1.75       -18.8%  beats
                 vendor       5.00  5.10  +5.00       +25.0%  loses

    Overrides
    2 of 3 made matters worse, and 1 better. Their MAE is 3.67, against 3.17 without them.

    Group   Method  Overrides  Worse  Better  Added error  Change  Worse at lead
    bakery  model           1      1       0         1.00  +33.3%  1
    drinks  model           2      1       1         0.50   +7.7%  1

    Products that overrides harmed most (1 of 2)
    Product  Group   Overrides  Worse  Better  Added error  Change
    bun      bakery          1      1       0         1.00  +33.3%

    """
  stdout = "The baseline is last season's sales. A season is 12 months.\n{accounts}\n{rest}"
  with_worked_example(() => {
    expect run_command("{monthly} --top 1") == CommandResult { stdout }
  })
}

test "groups with the same rivals share a table, unless each is asked for" with scenarios {
  with_worked_example(() => {
    expect run_command("{monthly} --exclude vendor").stdout.contains("months, for all groups\n")
    expect run_command("{monthly} --exclude vendor --by-group").stdout.count("By lead time") == 2
  })
}

test "the report says why a group has nothing to compare" with scenarios {
  with_worked_example(() => {
    expect run_command("{monthly} --season 5").stdout.contains("no sales from last season\n")
    expect run_command("{monthly} --exclude model").stdout.contains("no predictions to score\n")

    write_file("stray.csv", "method,product,issued,date,units\nstray,tea,2025-03-01,2026-03-01,14")
    expect run_command("{monthly} stray.csv").stdout.contains("unmatched, and stray has fewest\n")
  })
}

test "a method isn't recommended because a rival skipped its bad cases" with scenarios {
  sales: List<Text> = [rising_sales("tea", "p0 p1 p2 p3 p4 p5 p6 p7 p8 p9")]
  forecasts: List<Text> = [
    says("ml", "110", "p0 p1 p2 p3"),
    says("ml", "200", "p4 p5 p6 p7 p8 p9"),
    says("vendor", "115", "p0 p1 p2 p3"),
  ]
  report = """
    Compared 8 of 14 predictions.
      6 not matched by every method in the group

    Recommendations
    Group  Use     Cases   MAE  vs baseline  Note
    tea    vendor      4  5.00       -50.0%  ml loses when its unmatched predictions count

    By lead time in months, for tea
    Lead  Cases  Method         MAE   RMSE    Bias  vs baseline
       1      4  last-season  10.00  10.00  -10.00
                 ml            0.00   0.00    0.00      -100.0%  beats
                 vendor        5.00   5.00   +5.00       -50.0%  beats
     all      4  last-season  10.00  10.00  -10.00
                 ml            0.00   0.00    0.00      -100.0%  beats
                 vendor        5.00   5.00   +5.00       -50.0%  beats
    """
  expect_report(sales, forecasts, report)
}

test "last season is advised if the only winner loses at a lead time of its own" with scenarios {
  sales: List<Text> = [rising_sales("tea", "a", [3, 4])]
  forecasts: List<Text> = [
    says("ml", "112", "a"),
    says("ml", "140", "a", 4),
    says("vendor", "130", "a"),
  ]
  report = """
    Compared 2 of 3 predictions.
      1 not matched by every method in the group

    Recommendations
    Group  Use          Cases    MAE  vs baseline  Note
    tea    last-season      1  10.00               ml loses when its unmatched predictions count

    By lead time in months, for tea
    Lead  Cases  Method         MAE   RMSE    Bias  vs baseline
       1      1  last-season  10.00  10.00  -10.00
                 ml            2.00   2.00   +2.00       -80.0%  beats
                 vendor       20.00  20.00  +20.00      +100.0%  loses
     all      1  last-season  10.00  10.00  -10.00
                 ml            2.00   2.00   +2.00       -80.0%  beats
                 vendor       20.00  20.00  +20.00      +100.0%  loses
    """
  expect_report(sales, forecasts, report)
}

test "each method that loses on its own cases has a note, in order" with scenarios {
  sales: List<Text> = [rising_sales("tea", "a b c d e f g", [3, 4])]
  forecasts: List<Text> = [
    says("zeta", "110", "a") + says("zeta", "110", "a", 4) + says("zeta", "150", "b c d e f g"),
    says("arima", "111", "a") + says("arima", "111", "a", 4) + says("arima", "60", "b"),
    says("vendor", "110", "a") + says("vendor", "121", "a", 4),
  ]
  report = """
    Compared 6 of 13 predictions.
      7 not matched by every method in the group

    Recommendations
    Group  Use     Cases   MAE  vs baseline  Note
    tea    vendor      2  5.50       -45.0%  loses at lead 2; arima loses when its unmatched predictions count; zeta loses when its unmatched predictions count; most predictions are unmatched, and vendor has fewest

    By lead time in months, for tea
    Lead  Cases  Method         MAE   RMSE    Bias  vs baseline
       1      1  last-season  10.00  10.00  -10.00
                 arima         1.00   1.00   +1.00       -90.0%  beats
                 vendor        0.00   0.00    0.00      -100.0%  beats
                 zeta          0.00   0.00    0.00      -100.0%  beats
       2      1  last-season  10.00  10.00  -10.00
                 arima         1.00   1.00   +1.00       -90.0%  beats
                 vendor       11.00  11.00  +11.00       +10.0%  loses
                 zeta          0.00   0.00    0.00      -100.0%  beats
     all      2  last-season  10.00  10.00  -10.00
                 arima         1.00   1.00   +1.00       -90.0%  beats
                 vendor        5.50   7.78   +5.50       -45.0%  beats
                 zeta          0.00   0.00    0.00      -100.0%  beats
    """
  expect_report(sales, forecasts, report)
}

test "a tie is enough on a method's own cases, and a thousandth more isn't" with scenarios {
  sales: List<Text> = [
    rising_sales("tea", "a") + "b,tea,2025-03-01,50\nb,tea,2026-03-01,50\n",
    rising_sales("wine", "c") + "d,wine,2025-03-01,50\nd,wine,2026-03-01,50\n",
  ]
  forecasts: List<Text> = [
    says("ml", "110", "a c") + says("ml", "60", "b") + says("ml", "60.001", "d"),
    says("vendor", "115", "a c"),
  ]
  totals = """
    tea,1,last-season,1,10,100,-10,
    tea,1,ml,1,0,0,0,
    tea,1,vendor,1,5,25,5,
    tea,all,last-season,1,10,100,-10,
    tea,all,ml,1,0,0,0,yes
    tea,all,vendor,1,5,25,5,
    wine,1,last-season,1,10,100,-10,
    wine,1,ml,1,0,0,0,
    wine,1,vendor,1,5,25,5,
    wine,all,last-season,1,10,100,-10,
    wine,all,ml,1,0,0,0,
    wine,all,vendor,1,5,25,5,yes
    """
  expect_totals(sales, forecasts, totals)
}

test "more squared error on its own cases is enough to rule a method out" with scenarios {
  sales: List<Text> = [rising_sales("tea", "a b c")]
  forecasts: List<Text> = [
    says("ml", "110", "a b"),
    says("ml", "128", "c"),
    says("vendor", "115", "a"),
  ]
  totals = """
    tea,1,last-season,1,10,100,-10,
    tea,1,ml,1,0,0,0,
    tea,1,vendor,1,5,25,5,
    tea,all,last-season,1,10,100,-10,
    tea,all,ml,1,0,0,0,
    tea,all,vendor,1,5,25,5,yes
    """
  expect_totals(sales, forecasts, totals)
}

test "own cases leave out what's replaced, overridden, late, unsold or new" with scenarios {
  sales: List<Text> = [rising_sales("tea", "a b c"), "new,tea,2026-03-01,110\n"]
  forecasts: List<Text> = [
    says("ml", "110", "a") + says("vendor", "115", "a"),
    "ml,b,2026-02-03,2026-03-01,900,\nml,b,2026-02-10,2026-03-01,111,900\n",
    "ml,c,2026-03-01,2026-03-01,900,\n",
    says("ml", "900", "c", 4) + says("ml", "900", "new"),
  ]
  totals = """
    tea,1,last-season,1,10,100,-10,
    tea,1,ml,1,0,0,0,
    tea,1,vendor,1,5,25,5,
    tea,all,last-season,1,10,100,-10,
    tea,all,ml,1,0,0,0,yes
    tea,all,vendor,1,5,25,5,
    """
  expect_totals(sales, forecasts, totals)
}

test "doing well on its own cases neither qualifies a method nor ranks it" with scenarios {
  sales: List<Text> = [rising_sales("tea", "a b c"), rising_sales("wine", "d e f")]
  forecasts: List<Text> = [
    says("ml", "121", "a") + says("ml", "116", "d") + says("ml", "110", "b c e f"),
    says("vendor", "130", "a") + says("vendor", "115", "d"),
  ]
  totals = """
    tea,1,last-season,1,10,100,-10,
    tea,1,ml,1,11,121,11,
    tea,1,vendor,1,20,400,20,
    tea,all,last-season,1,10,100,-10,
    tea,all,ml,1,11,121,11,
    tea,all,vendor,1,20,400,20,
    wine,1,last-season,1,10,100,-10,
    wine,1,ml,1,6,36,6,
    wine,1,vendor,1,5,25,5,
    wine,all,last-season,1,10,100,-10,
    wine,all,ml,1,6,36,6,
    wine,all,vendor,1,5,25,5,yes
    """
  expect_totals(sales, forecasts, totals)
}

test "own cases still count from before a rival turned up" with scenarios {
  sales: List<Text> = [rising_sales("tea", "a", [3, 4, 5])]
  forecasts: List<Text> = [
    says("ml", "200", "a") + says("seasonal", "112", "a"),
    "ml,a,2026-03-10,2026-04-01,110,\nseasonal,a,2026-03-10,2026-04-01,113,\n",
    "ml,a,2026-04-10,2026-05-01,110,\nseasonal,a,2026-04-10,2026-05-01,113,\n",
    "vendor,a,2026-04-10,2026-05-01,115,\n",
  ]
  totals = """
    tea,1,last-season,1,10,100,-10,
    tea,1,ml,1,0,0,0,
    tea,1,seasonal,1,3,9,3,
    tea,1,vendor,1,5,25,5,
    tea,all,last-season,1,10,100,-10,
    tea,all,ml,1,0,0,0,
    tea,all,seasonal,1,3,9,3,yes
    tea,all,vendor,1,5,25,5,
    """
  expect_totals(sales, forecasts, totals)
}

test "each horizon has its own pick, and a last row shows what following them gives"
    with scenarios {
  forecasts: List<Text> = [
    ahead("ml", "a", "111 113 130 140"),
    ahead("seasonal", "a", "115 105 114 104"),
  ]
  report = """
    Compared 8 of 8 predictions.

    Recommendations
    Group  Leads  Use       Cases   MAE  vs baseline  Note
    tea    1-2    ml            2  2.00       -80.0%
    tea    3-     seasonal      2  5.00       -50.0%
    tea    all    as above      4  3.50       -65.0%

    By lead time in months, for tea, at lead 1-2
    Lead  Cases  Method         MAE   RMSE    Bias  vs baseline
       1      1  last-season  10.00  10.00  -10.00
                 ml            1.00   1.00   +1.00       -90.0%  beats
                 seasonal      5.00   5.00   +5.00       -50.0%  beats
       2      1  last-season  10.00  10.00  -10.00
                 ml            3.00   3.00   +3.00       -70.0%  beats
                 seasonal      5.00   5.00   -5.00       -50.0%  beats
     all      2  last-season  10.00  10.00  -10.00
                 ml            2.00   2.24   +2.00       -80.0%  beats
                 seasonal      5.00   5.00    0.00       -50.0%  beats

    By lead time in months, for tea, at lead 3-
    Lead  Cases  Method         MAE   RMSE    Bias  vs baseline
       3      1  last-season  10.00  10.00  -10.00
                 ml           20.00  20.00  +20.00      +100.0%  loses
                 seasonal      4.00   4.00   +4.00       -60.0%  beats
       4      1  last-season  10.00  10.00  -10.00
                 ml           30.00  30.00  +30.00      +200.0%  loses
                 seasonal      6.00   6.00   -6.00       -40.0%  beats
     all      2  last-season  10.00  10.00  -10.00
                 ml           25.00  25.50  +25.00      +150.0%  loses
                 seasonal      5.00   5.10   -1.00       -50.0%  beats
    """
  expect_report([rising_sales("tea", "a", spring)], forecasts, report, "--horizons 1-2,3-")
}

test "a group's methods, and the groups that share a table, are settled by horizon" with scenarios {
  sales: List<Text> = [
    rising_sales("tea", "a", spring),
    rising_sales("wine", "b", spring),
    rising_sales("yarn", "c", spring),
  ]
  forecasts: List<Text> = [
    ahead("ml", "a", "114 112 121") + ahead("vendor", "a", "109"),
    ahead("ml", "b", "130 95 125") + ahead("vendor", "b", "100"),
    ahead("ml", "c", "112") + ahead("vendor", "c", "113"),
  ]
  report = """
    Compared 10 of 10 predictions.

    Recommendations
    Group  Leads  Use          Cases    MAE  vs baseline  Note
    tea    1      vendor           1   1.00       -90.0%
    tea    2-3    ml               2   6.50       -35.0%  loses at lead 3
    tea    all    as above         3   4.67       -53.3%
    wine   1      last-season      1  10.00               no method beats it
    wine   2-3    last-season      2  10.00               no method beats it
    wine   all    as above         3  10.00         same
    yarn   1      ml               1   2.00       -80.0%
    yarn   2-3    -                0                      no predictions to score

    By lead time in months, for all groups, at lead 1
    Lead  Cases  Method         MAE   RMSE    Bias  vs baseline
       1      3  last-season  10.00  10.00  -10.00
                 ml            8.67  11.83   +8.67       -13.3%  loses
                 vendor        4.67   6.06   -2.67       -53.3%  beats
     all      3  last-season  10.00  10.00  -10.00
                 ml            8.67  11.83   +8.67       -13.3%  loses
                 vendor        4.67   6.06   -2.67       -53.3%  beats

    By lead time in months, for tea, wine, at lead 2-3
    Lead  Cases  Method         MAE   RMSE    Bias  vs baseline
       2      2  last-season  10.00  10.00  -10.00
                 ml            8.50  10.70   -6.50       -15.0%  loses
       3      2  last-season  10.00  10.00  -10.00
                 ml           13.00  13.15  +13.00       +30.0%  loses
     all      4  last-season  10.00  10.00  -10.00
                 ml           10.75  11.99   +3.25        +7.5%  loses
    """
  expect_report(sales, forecasts, report, "--horizons 1,2-3")
}

test "a method's own cases only count against it in their horizon" with scenarios {
  sales: List<Text> = [rising_sales("tea", "a b c", spring)]
  forecasts: List<Text> = [
    ahead("ml", "a", "110 110") + ahead("ml", "b", "112 200") + ahead("ml", "c", "112 200"),
    ahead("vendor", "a", "115 115") + says("vendor", "115", "b c"),
  ]
  report = """
    Compared 8 of 10 predictions.
      2 not matched by every method in the group

    Recommendations
    Group  Leads  Use       Cases   MAE  vs baseline  Note
    tea    1      ml            3  1.33       -86.7%
    tea    2      vendor        1  5.00       -50.0%  ml loses when its unmatched predictions count
    tea    all    as above      4  2.25       -77.5%

    By lead time in months, for tea, at lead 1
    Lead  Cases  Method         MAE   RMSE    Bias  vs baseline
       1      3  last-season  10.00  10.00  -10.00
                 ml            1.33   1.63   +1.33       -86.7%  beats
                 vendor        5.00   5.00   +5.00       -50.0%  beats
     all      3  last-season  10.00  10.00  -10.00
                 ml            1.33   1.63   +1.33       -86.7%  beats
                 vendor        5.00   5.00   +5.00       -50.0%  beats

    By lead time in months, for tea, at lead 2
    Lead  Cases  Method         MAE   RMSE    Bias  vs baseline
       2      1  last-season  10.00  10.00  -10.00
                 ml            0.00   0.00    0.00      -100.0%  beats
                 vendor        5.00   5.00   +5.00       -50.0%  beats
     all      1  last-season  10.00  10.00  -10.00
                 ml            0.00   0.00    0.00      -100.0%  beats
                 vendor        5.00   5.00   +5.00       -50.0%  beats
    """
  expect_report(sales, forecasts, report, "--horizons 1,2 --by-group")
}

test "a horizon with no cases has a row, but no table and no part in the last row" with scenarios {
  forecasts: List<Text> = [ahead("ml", "a", "130 100")]
  report = """
    Compared 2 of 2 predictions.

    Recommendations
    Group  Leads  Use          Cases    MAE  vs baseline  Note
    tea    1      last-season      1  10.00               no method beats it
    tea    2      last-season      1  10.00               no method beats it
    tea    9-12   -                0                      no predictions to score
    tea    all    as above         2  10.00         same

    By lead time in months, for tea, at lead 1
    Lead  Cases  Method         MAE   RMSE    Bias  vs baseline
       1      1  last-season  10.00  10.00  -10.00
                 ml           20.00  20.00  +20.00      +100.0%  loses
     all      1  last-season  10.00  10.00  -10.00
                 ml           20.00  20.00  +20.00      +100.0%  loses

    By lead time in months, for tea, at lead 2
    Lead  Cases  Method         MAE   RMSE    Bias  vs baseline
       2      1  last-season  10.00  10.00  -10.00
                 ml           10.00  10.00  -10.00         same  ties
     all      1  last-season  10.00  10.00  -10.00
                 ml           10.00  10.00  -10.00         same  ties
    """
  expect_report([rising_sales("tea", "a", spring)], forecasts, report, "--horizons 1,2,9-12")
}

test "a prediction outside the horizons is only counted, unless it has an earlier reason"
    with scenarios {
  forecasts = """
    ml,a,2026-02-03,2026-03-01,150,
    ml,a,2026-02-10,2026-03-01,112,118
    ml,a,2026-02-03,2026-04-01,111,
    ml,a,2026-02-10,2026-04-01,112,900
    ml,a,2026-02-10,2026-04-01,113,
    ml,a,2026-02-10,2026-05-01,116,111
    vendor,a,2026-02-10,2026-06-01,110,
    old,a,2026-02-10,2026-04-01,110,
    ml,a,2026-02-10,2026-07-01,110,
    ml,a,2026-03-01,2026-03-01,110,
    """
  report = """
    The baseline is last season's sales. A season is 12 months.
    Compared 2 of 10 predictions.
      1 rejected as issued after the fact, in f.csv (first on line 11)
      1 for dates after the last sales
      1 from an excluded method
      4 at a lead time outside the horizons
      1 replaced by a later one at the same lead time
    No predictions to score from vendor.

    Recommendations
    Group  Leads  Use       Cases   MAE  vs baseline  Note
    tea    1      ml            1  2.00       -80.0%
    tea    3      ml            1  6.00       -40.0%
    tea    all    as above      2  4.00       -60.0%

    By lead time in months, for tea, at lead 1
    Lead  Cases  Method         MAE   RMSE    Bias  vs baseline
       1      1  last-season  10.00  10.00  -10.00
                 ml            2.00   2.00   +2.00       -80.0%  beats
     all      1  last-season  10.00  10.00  -10.00
                 ml            2.00   2.00   +2.00       -80.0%  beats

    By lead time in months, for tea, at lead 3
    Lead  Cases  Method         MAE   RMSE    Bias  vs baseline
       3      1  last-season  10.00  10.00  -10.00
                 ml            6.00   6.00   +6.00       -40.0%  beats
     all      1  last-season  10.00  10.00  -10.00
                 ml            6.00   6.00   +6.00       -40.0%  beats

    Overrides
    1 of 2 made matters worse, and 1 better. Their MAE is 4.50, against 4.00 without them.

    Group  Method  Overrides  Worse  Better  Added error  Change  Worse at lead
    tea    ml              2      1       1         1.00  +12.5%  1

    Products that overrides harmed most (1 of 1)
    Product  Group  Overrides  Worse  Better  Added error  Change
    a        tea            2      1       1         1.00  +12.5%
    """
  expect_output(
    [rising_sales("tea", "a", spring)],
    [forecasts],
    "--horizons 1,3-3 --exclude old",
    report,
  )
}

test "the totals go by group and then horizon, and each horizon has its own mark" with scenarios {
  sales: List<Text> = [rising_sales("tea", "a", spring), rising_sales("wine", "b", spring)]
  forecasts: List<Text> = [
    ahead("ml", "b", "111 125 125"),
    ahead("ml", "a", "112 113 114 115.5") + ahead("vendor", "a", "111 111"),
  ]
  totals = """
    group,lead,method,cases,absolute,squared,bias,recommended,first_lead,last_lead
    tea,1,last-season,1,10,100,-10,,1,1
    tea,1,ml,1,2,4,2,,1,1
    tea,1,vendor,1,1,1,1,,1,1
    tea,all,last-season,1,10,100,-10,,1,1
    tea,all,ml,1,2,4,2,,1,1
    tea,all,vendor,1,1,1,1,yes,1,1
    tea,2,last-season,1,10,100,-10,,2,3
    tea,2,ml,1,3,9,3,,2,3
    tea,2,vendor,1,1,1,1,,2,3
    tea,all,last-season,1,10,100,-10,,2,3
    tea,all,ml,1,3,9,3,,2,3
    tea,all,vendor,1,1,1,1,yes,2,3
    tea,4,last-season,1,10,100,-10,,4,
    tea,4,ml,1,5.5,30.25,5.5,,4,
    tea,all,last-season,1,10,100,-10,,4,
    tea,all,ml,1,5.5,30.25,5.5,yes,4,
    wine,1,last-season,1,10,100,-10,,1,1
    wine,1,ml,1,1,1,1,,1,1
    wine,all,last-season,1,10,100,-10,,1,1
    wine,all,ml,1,1,1,1,yes,1,1
    wine,2,last-season,1,10,100,-10,,2,3
    wine,2,ml,1,15,225,15,,2,3
    wine,3,last-season,1,10,100,-10,,2,3
    wine,3,ml,1,15,225,15,,2,3
    wine,all,last-season,2,20,200,-20,,2,3
    wine,all,ml,2,30,450,30,,2,3
    """
  expect_output(sales, forecasts, "--horizons 1,2-3,4- --csv", totals)
}

test "wrong horizons are refused, and so is a mistake in a row outside them" with scenarios {
  with_worked_example(() => {
    for list in ["1-3,3-5", "", "0", "-3", "2-,3"] {
      refused = run_command("{monthly} --horizons={list}")
      expect (refused.exit_code, refused.stdout) == (2, "")
        and refused.stderr.contains("--horizons")
    }

    write_file("model.csv", model_file.replace(",19,", ",lots,"))
    result = run_command("{monthly} --horizons 1")
    expect (result.exit_code, result.stdout) == (1, "") and result.stderr.contains("lots")
  })
}

test "a preferred method stays at 5% more error, and goes at a thousandth beyond" with scenarios {
  sales: List<Text> = [soaring_sales("tea", "a"), soaring_sales("wine", "b")]
  forecasts: List<Text> = [
    ahead("ets", "a", "171 129") + ahead("ml", "a", "170 130"),
    ahead("ets", "b", "171 128.999") + ahead("ml", "b", "170 130"),
  ]
  report = """
    Compared 8 of 8 predictions.

    Recommendations
    Group  Use  Cases    MAE  vs baseline  Note
    tea    ets      2  21.00       -58.0%  preferred to ml (MAE 20.00)
    wine   ml       2  20.00       -60.0%

    By lead time in months, for all groups
    Lead  Cases  Method         MAE   RMSE    Bias  vs baseline
       1      2  last-season  50.00  50.00  -50.00
                 ets          21.00  21.00  +21.00       -58.0%  beats
                 ml           20.00  20.00  +20.00       -60.0%  beats
       2      2  last-season  50.00  50.00  -50.00
                 ets          21.00  21.00  -21.00       -58.0%  beats
                 ml           20.00  20.00  -20.00       -60.0%  beats
     all      4  last-season  50.00  50.00  -50.00
                 ets          21.00  21.00   -0.00       -58.0%  beats
                 ml           20.00  20.00    0.00       -60.0%  beats
    """
  expect_report(sales, forecasts, report, "--prefer ets")
}

test "a row is as before if mine wins or is missing, or no method is advised" with scenarios {
  sales: List<Text> = [
    soaring_sales("beer", "a") + soaring_sales("cola", "b"),
    soaring_sales("soap", "c") + soaring_sales("tea", "d"),
  ]
  forecasts: List<Text> = [
    ahead("ets", "a", "155 155") + ahead("ml", "a", "159 141"),
    ahead("ml", "b", "159 141"),
    ahead("ets", "c", "240 240") + ahead("ml", "c", "210 90"),
    says("ets", "150", "d") + says("ml", "150", "d", 4),
  ]
  report = """
    Compared 10 of 12 predictions.
      2 not matched by every method in the group

    Recommendations
    Group  Use          Cases    MAE  vs baseline  Note
    beer   ets              2   5.00       -90.0%
    cola   ml               2   9.00       -82.0%
    soap   last-season      2  50.00               no method beats it
    tea    -                0                      most predictions are unmatched, and ets has fewest

    By lead time in months, for beer, soap
    Lead  Cases  Method         MAE   RMSE    Bias  vs baseline
       1      2  last-season  50.00  50.00  -50.00
                 ets          47.50  63.74  +47.50        -5.0%  loses
                 ml           34.50  42.90  +34.50       -31.0%  beats
       2      2  last-season  50.00  50.00  -50.00
                 ets          47.50  63.74  +47.50        -5.0%  loses
                 ml           34.50  42.90  -34.50       -31.0%  beats
     all      4  last-season  50.00  50.00  -50.00
                 ets          47.50  63.74  +47.50        -5.0%  loses
                 ml           34.50  42.90    0.00       -31.0%  beats

    By lead time in months, for cola
    Lead  Cases  Method         MAE   RMSE    Bias  vs baseline
       1      1  last-season  50.00  50.00  -50.00
                 ml            9.00   9.00   +9.00       -82.0%  beats
       2      1  last-season  50.00  50.00  -50.00
                 ml            9.00   9.00   -9.00       -82.0%  beats
     all      2  last-season  50.00  50.00  -50.00
                 ml            9.00   9.00    0.00       -82.0%  beats
    """
  expect_report(sales, forecasts, report, each("--prefer ets", ""))
}

test "a preferred method is set against the best of its rivals, even in a tie" with scenarios {
  sales: List<Text> = [
    soaring_sales("beer", "a"),
    soaring_sales("tea", "b"),
    soaring_sales("wine", "c"),
  ]
  forecasts: List<Text> = [
    ahead("ets", "a", "170.5 170.5")
      + ahead("ml", "a", "170 170")
      + ahead("vendor", "a", "171 171"),
    ahead("ets", "b", "171 171") + ahead("ml", "b", "170 170") + ahead("vendor", "b", "172 172"),
    ahead("ets", "c", "150 150") + ahead("ml", "c", "150 150") + ahead("vendor", "c", "150 150"),
  ]
  report = """
    Compared 18 of 18 predictions.

    Recommendations
    Group  Use     Cases    MAE  vs baseline  Note
    beer   vendor      2  21.00       -58.0%  preferred to ml (MAE 20.00)
    tea    ml          2  20.00       -60.0%
    wine   vendor      2   0.00      -100.0%  preferred to ets (MAE 0.00)

    By lead time in months, for all groups
    Lead  Cases  Method         MAE   RMSE    Bias  vs baseline
       1      3  last-season  50.00  50.00  -50.00
                 ets          13.83  16.94  +13.83       -72.3%  beats
                 ml           13.33  16.33  +13.33       -73.3%  beats
                 vendor       14.33  17.56  +14.33       -71.3%  beats
       2      3  last-season  50.00  50.00  -50.00
                 ets          13.83  16.94  +13.83       -72.3%  beats
                 ml           13.33  16.33  +13.33       -73.3%  beats
                 vendor       14.33  17.56  +14.33       -71.3%  beats
     all      6  last-season  50.00  50.00  -50.00
                 ets          13.83  16.94  +13.83       -72.3%  beats
                 ml           13.33  16.33  +13.33       -73.3%  beats
                 vendor       14.33  17.56  +14.33       -71.3%  beats
    """
  expect_report(sales, forecasts, report, "--prefer vendor")
}

// ets is close to ml over leads 1 and 2, and far behind after that.
fn close_at_first() -> List<Text> {
  [ahead("ets", "a", "160 202 180 170"), ahead("ml", "a", "180 120 160 140")]
}

test "a preference is settled by horizon, and the notes and last row follow it" with scenarios {
  report = """
    Compared 8 of 8 predictions.

    Recommendations
    Group  Leads  Use       Cases    MAE  vs baseline  Note
    tea    1-2    ets           2  31.00       -38.0%  preferred to ml (MAE 30.00); loses at lead 2
    tea    3-     ml            2  10.00       -80.0%
    tea    all    as above      4  20.50       -59.0%

    By lead time in months, for tea, at lead 1-2
    Lead  Cases  Method         MAE   RMSE    Bias  vs baseline
       1      1  last-season  50.00  50.00  -50.00
                 ets          10.00  10.00  +10.00       -80.0%  beats
                 ml           30.00  30.00  +30.00       -40.0%  beats
       2      1  last-season  50.00  50.00  -50.00
                 ets          52.00  52.00  +52.00        +4.0%  loses
                 ml           30.00  30.00  -30.00       -40.0%  beats
     all      2  last-season  50.00  50.00  -50.00
                 ets          31.00  37.44  +31.00       -38.0%  beats
                 ml           30.00  30.00    0.00       -40.0%  beats

    By lead time in months, for tea, at lead 3-
    Lead  Cases  Method         MAE   RMSE    Bias  vs baseline
       3      1  last-season  50.00  50.00  -50.00
                 ets          30.00  30.00  +30.00       -40.0%  beats
                 ml           10.00  10.00  +10.00       -80.0%  beats
       4      1  last-season  50.00  50.00  -50.00
                 ets          20.00  20.00  +20.00       -60.0%  beats
                 ml           10.00  10.00  -10.00       -80.0%  beats
     all      2  last-season  50.00  50.00  -50.00
                 ets          25.00  25.50  +25.00       -50.0%  beats
                 ml           10.00  10.00    0.00       -80.0%  beats
    """
  options = "--horizons 1-2,3- --prefer ets"
  expect_report([soaring_sales("tea", "a", spring)], close_at_first(), report, options)
}

test "the CSV's mark moves to the method that was preferred last" with scenarios {
  totals = """
    group,lead,method,cases,absolute,squared,bias,recommended,first_lead,last_lead
    tea,1,last-season,1,50,2500,-50,,1,2
    tea,1,ets,1,10,100,10,,1,2
    tea,1,ml,1,30,900,30,,1,2
    tea,2,last-season,1,50,2500,-50,,1,2
    tea,2,ets,1,52,2704,52,,1,2
    tea,2,ml,1,30,900,-30,,1,2
    tea,all,last-season,2,100,5000,-100,,1,2
    tea,all,ets,2,62,2804,62,yes,1,2
    tea,all,ml,2,60,1800,0,,1,2
    tea,3,last-season,1,50,2500,-50,,3,
    tea,3,ets,1,30,900,30,,3,
    tea,3,ml,1,10,100,10,,3,
    tea,4,last-season,1,50,2500,-50,,3,
    tea,4,ets,1,20,400,20,,3,
    tea,4,ml,1,10,100,-10,,3,
    tea,all,last-season,2,100,5000,-100,,3,
    tea,all,ets,2,50,1300,50,,3,
    tea,all,ml,2,20,200,0,yes,3,
    """
  options = "--horizons 1-2,3- --prefer ml --prefer ets --csv"
  expect_output([soaring_sales("tea", "a", spring)], close_at_first(), options, totals)
}

test "a method may be preferred even if its predictions are all left out" with scenarios {
  forecasts: List<Text> = [
    ahead("ets", "a", "171 129") + ahead("ml", "a", "170 130"),
    "old,a,2026-03-05,2026-03-01,150,\n",
  ]
  report = """
    Compared 4 of 5 predictions.
      1 rejected as issued after the fact, in f.csv (first on line 6)
    No predictions to score from old.

    Recommendations
    Group  Use  Cases    MAE  vs baseline  Note
    tea    ml       2  20.00       -60.0%

    By lead time in months, for tea
    Lead  Cases  Method         MAE   RMSE    Bias  vs baseline
       1      1  last-season  50.00  50.00  -50.00
                 ets          21.00  21.00  +21.00       -58.0%  beats
                 ml           20.00  20.00  +20.00       -60.0%  beats
       2      1  last-season  50.00  50.00  -50.00
                 ets          21.00  21.00  -21.00       -58.0%  beats
                 ml           20.00  20.00  -20.00       -60.0%  beats
     all      2  last-season  50.00  50.00  -50.00
                 ets          21.00  21.00    0.00       -58.0%  beats
                 ml           20.00  20.00    0.00       -60.0%  beats
    """
  expect_report([soaring_sales("tea", "a")], forecasts, report, "--prefer old")
}

test "a preferred method has to be in the files, and can't be excluded" with scenarios {
  with_worked_example(() => {
    for name in ["arima", "Model", "last-season", ""] {
      expect run_command("{monthly} --prefer={name}")
        == stopped(2, "--prefer: no method is named \"{name}\"")
    }

    expect run_command("{monthly} --prefer model --exclude vendor --exclude model")
      == stopped(2, `--prefer: "model" is also given to --exclude`)

    // Only the last one counts.
    expect run_command("{monthly} --prefer arima --prefer vendor --prefer model --exclude vendor")
      == run_command("{monthly} --exclude vendor")

    // These have no sales, or are outside the horizon.
    write_file(
      "old.csv",
      "method,product,issued,date,units\n"
        + "gone,mop,2026-02-01,2026-03-01,1\nfar,tea,2025-06-01,2026-03-01,1\n",
    )
    command = "{monthly} old.csv --horizons 1"
    result = run_command("{command} --prefer {each("gone", "far")}")
    expect result.exit_code == 0 and result == run_command(command)
  })
}

test "a preferred method that's close isn't kept if it loses to last season" with scenarios {
  sales: List<Text> = [
    soaring_sales("absolute", "a"),
    soaring_sales("own", "b", [3, 4, 5]),
    soaring_sales("squared", "c"),
    soaring_sales("tie", "d"),
  ]
  forecasts: List<Text> = [
    ahead("ets", "a", "201 201") + ahead("ml", "a", "199 199"),
    ahead("ets", "b", "171 171 300") + ahead("ml", "b", "170 170"),
    ahead("ets", "c", "150 231") + ahead("ml", "c", "190 190"),
    ahead("ets", "d", "200 200") + ahead("ml", "d", "199 199"),
  ]
  advice = """
    Group     Use  Cases    MAE  vs baseline  Note
    absolute  ml       2  49.00        -2.0%
    own       ml       2  20.00       -60.0%  ets loses when its unmatched predictions count
    squared   ml       2  40.00       -20.0%
    tie       ets      2  50.00         same  preferred to ml (MAE 49.00)
    """
  expect output_of(sales, forecasts, "--prefer ets").contains("\n{advice}\n\n")
}

test "a preferred method goes if it loses by squared error alone, and stays if it ties"
    with scenarios {
  sales = """
    a,tea,2025-03-01,130
    a,tea,2026-03-01,100
    b,tea,2025-03-01,130
    b,tea,2026-03-01,100
    c,wine,2025-03-01,141
    c,wine,2026-03-01,100
    """
  forecasts: List<Text> = [
    says("ml", "121", "a b") + says("ml", "140", "c"),
    says("ets", "143", "a") + says("ets", "100", "b") + says("ets", "59", "c"),
  ]
  report = """
    Compared 6 of 6 predictions.

    Recommendations
    Group  Use  Cases    MAE  vs baseline  Note
    tea    ml       2  21.00       -30.0%
    wine   ets      1  41.00         same  preferred to ml (MAE 40.00)

    By lead time in months, for all groups
    Lead  Cases  Method         MAE   RMSE    Bias  vs baseline
       1      3  last-season  33.67  34.06  +33.67
                 ets          28.00  34.30   +0.67       -16.8%  loses
                 ml           27.33  28.76  +27.33       -18.8%  beats
     all      3  last-season  33.67  34.06  +33.67
                 ets          28.00  34.30   +0.67       -16.8%  loses
                 ml           27.33  28.76  +27.33       -18.8%  beats
    """
  expect_report([sales], forecasts, report, "--prefer ets")
}

test "predictions of the future are counted apart from those whose sales are missing"
    with scenarios {
  sales = """
    a,g,2026-02-01,12
    a,g,2025-01-01,20
    a,g,2025-02-01,20
    a,g,2026-01-01,10
    b,g,2025-01-01,3
    """
  forecasts = """
    ml,a,2025-12-15,2026-01-01,11,
    ml,a,2025-12-15,2026-02-01,15,
    ml,a,2025-12-15,2026-03-01,12,
    ml,b,2025-12-15,2026-01-01,50,
    ml,b,2025-12-15,2026-02-01,50,
    ml,b,2025-12-15,2026-03-01,50,
    ml,new,2025-12-15,2026-02-01,5,
    ml,new,2025-12-15,2026-03-01,5,
    ml,new,2025-12-15,2026-04-01,5,
    ml,a,2026-03-01,2026-03-01,12,
    """
  report = """
    Compared 2 of 10 predictions.
      1 rejected as issued after the fact, in f.csv (first on line 11)
      4 for dates after the last sales
      3 with no sales for the product and date

    Recommendations
    Group  Use  Cases   MAE  vs baseline  Note
    g      ml       2  2.00       -77.8%

    By lead time in months, for g
    Lead  Cases  Method         MAE   RMSE    Bias  vs baseline
       1      1  last-season  10.00  10.00  +10.00
                 ml            1.00   1.00   +1.00       -90.0%  beats
       2      1  last-season   8.00   8.00   +8.00
                 ml            3.00   3.00   +3.00       -62.5%  beats
     all      2  last-season   9.00   9.06   +9.00
                 ml            2.00   2.24   +2.00       -77.8%  beats
    """
  expect_report([sales], [forecasts], report)
}

test "a method whose products aren't in the sales is named" with scenarios {
  forecasts = "ml,a,2025-12-15,2026-01-01,115,\nets,A,2025-12-15,2026-01-01,100,\n"
  report = """
    Compared 1 of 2 predictions.
      1 with no sales for the product and date
    No predictions to score from ets.

    Recommendations
    Group  Use  Cases    MAE  vs baseline  Note
    g      ml       1  15.00       -25.0%

    By lead time in months, for g
    Lead  Cases  Method         MAE   RMSE    Bias  vs baseline
       1      1  last-season  20.00  20.00  +20.00
                 ml           15.00  15.00  +15.00       -25.0%  beats
     all      1  last-season  20.00  20.00  +20.00
                 ml           15.00  15.00  +15.00       -25.0%  beats
    """
  expect_report([januaries], [forecasts], report)
}

test "with --csv, a method with nothing to score is named on standard error" with scenarios {
  stdout = """
    group,lead,method,cases,absolute,squared,bias,recommended
    g,1,last-season,1,20,400,20,
    g,1,ml,1,15,225,15,
    g,all,last-season,1,20,400,20,
    g,all,ml,1,15,225,15,yes

    """
  (name, shown) = each(("vendor", "vendor"), ("\"two\nlines\"", "two\u{fffd}lines"))
  stderr = """
    Compared 1 of 2 predictions.
      1 with no sales for the product and date
    No predictions to score from {shown}.

    """
  with_worked_example(() => {
    write_file("s.csv", "product,group,date,units\n{januaries}")
    write_file(
      "f.csv",
      "method,product,issued,date,units\n"
        + "ml,a,2025-12-15,2026-01-01,115\n{name},A,2025-12-15,2026-01-01,100\n",
    )
    expect run_command("s.csv f.csv --period month --csv") == CommandResult { stdout, stderr }
  })
}

test "methods with nothing to score are named in order, unless they're excluded" with scenarios {
  forecasts = """
    vendor,a,2025-11-15,2026-01-01,100,
    ml,a,2025-12-15,2026-01-01,115,
    old,a,2026-01-02,2026-01-01,100,
    ets,a,2025-12-15,2026-02-01,100,
    arima,a,2025-12-15,2026-01-01,100,
    arima,a,2025-12-15,2026-02-01,100,
    far,b,2025-10-15,2026-01-01,7,
    """
  report = """
    Compared 1 of 7 predictions.
      1 rejected as issued after the fact, in f.csv (first on line 4)
      2 for dates after the last sales
      1 from an excluded method
      1 at a lead time outside the horizons
      1 with no sales from last season
    No predictions to score from ets, old, vendor.

    Recommendations
    Group  Leads  Use  Cases    MAE  vs baseline  Note
    g      1      ml       1  15.00       -25.0%
    g      3      -        0                      no sales from last season

    By lead time in months, for g, at lead 1
    Lead  Cases  Method         MAE   RMSE    Bias  vs baseline
       1      1  last-season  20.00  20.00  +20.00
                 ml           15.00  15.00  +15.00       -25.0%  beats
     all      1  last-season  20.00  20.00  +20.00
                 ml           15.00  15.00  +15.00       -25.0%  beats
    """
  sales: List<Text> = [januaries, "b,g,2026-01-01,7\n"]
  expect_report(sales, [forecasts], report, "--horizons 1,3 --exclude arima")
}

test "an RMSE or a percentage that ends in a half is rounded away from zero" with scenarios {
  sales: List<Text> = [
    januaries,
    "b,h,2025-01-01,2100\nb,h,2026-01-01,100\nc,i,2025-01-01,2100\nc,i,2026-01-01,100\n",
  ]
  forecasts = """
    ml,a,2025-12-15,2026-01-01,110.555,
    ml,b,2025-12-15,2026-01-01,149,
    ml,c,2025-12-15,2026-01-01,2100,163
    """
  report = """
    The baseline is last season's sales. A season is 12 months.
    Compared 3 of 3 predictions.

    Recommendations
    Group  Use          Cases      MAE  vs baseline  Note
    g      ml               1    10.56       -47.2%
    h      ml               1    49.00       -97.6%
    i      last-season      1  2000.00               no method beats it

    By lead time in months, for g
    Lead  Cases  Method         MAE   RMSE    Bias  vs baseline
       1      1  last-season  20.00  20.00  +20.00
                 ml           10.56  10.56  +10.56       -47.2%  beats
     all      1  last-season  20.00  20.00  +20.00
                 ml           10.56  10.56  +10.56       -47.2%  beats

    By lead time in months, for h
    Lead  Cases  Method           MAE     RMSE      Bias  vs baseline
       1      1  last-season  2000.00  2000.00  +2000.00
                 ml             49.00    49.00    +49.00       -97.6%  beats
     all      1  last-season  2000.00  2000.00  +2000.00
                 ml             49.00    49.00    +49.00       -97.6%  beats

    By lead time in months, for i
    Lead  Cases  Method           MAE     RMSE      Bias  vs baseline
       1      1  last-season  2000.00  2000.00  +2000.00
                 ml           2000.00  2000.00  +2000.00         same  ties
     all      1  last-season  2000.00  2000.00  +2000.00
                 ml           2000.00  2000.00  +2000.00         same  ties

    Overrides
    0 of 1 made matters worse, and 1 better. Their MAE is 63.00, against 2000.00 without them.

    Group  Method  Overrides  Worse  Better  Added error  Change  Worse at lead
    i      ml              1      0       1    -1,937.00  -96.9%
    """
  expect_output(sales, [forecasts], "--by-group", report)
}

test "the command agrees with a plain model" (period: Unit) with scenarios {
  world = model.any_world(period.name)
  (totals, summary) = world.expected()
  with_worked_example(() => {
    write_file("s.csv", world.sales_file())
    write_file("f.csv", world.forecast_file())
    command = "s.csv f.csv --period {period.name} --season {world.season}"
    result = run_command("{command} --csv")
    expect result.stdout == totals and result.stderr.starts_with(summary)
    expect run_command(command).stdout.contains(world.expected_overrides())
  })
}

test "the command agrees with a plain model in horizons" (period: Unit) with scenarios {
  world = model.any_world(period.name)
  horizons = sim.one_of(["1,2", "1,2-", "1-2", "1-", "1", "2-9", "1,3", "3-"])
  (totals, summary, outside) = world.expected_in(horizons)
  with_worked_example(() => {
    write_file("s.csv", world.sales_file())
    write_file("f.csv", world.forecast_file())
    command = "s.csv f.csv --period {period.name} --season {world.season} --horizons {horizons}"
    result = run_command("{command} --csv")
    expect result.stdout == totals and result.stderr.starts_with(summary)
    expect result.stderr.lines().filter(line => line.contains("outside")).join("") == outside
    expect run_command(command).stdout.contains(world.within(horizons).expected_overrides())
  })
}

test "the command agrees with the model on what's missing, whatever else is left out" (period: Unit)
    with scenarios {
  world = model.any_patchy_world(period.name)
  horizons = sim.one_of(["1-", "1", "2-", "1,2", "3-"])
  exclude = world.guesses.first_items(Sim.below(2)).map(g => g.method)
  with_worked_example(() => {
    write_file("s.csv", world.sales_file())
    write_file("f.csv", world.forecast_file())
    var command = "s.csv f.csv --period {period.name} --season {world.season}"
    if horizons != "1-" { command.add(" --horizons {horizons}") }
    for method in exclude { command.add(" --exclude {method}") }

    counts = run_command("{command} --csv").stderr
    unsold = counts.lines().filter(line => line.contains("last sales") or line.contains("product"))
    expect unsold.join("\n") == world.expected_unsold().join("\n")
    expect counts.lines()[1..].filter(line => not line.starts_with("  ")).join("\n")
      == world.expected_unscored(horizons, exclude)
    expect run_command(command).stdout.contains(".\n{counts}\nRecommendations\n")
  })
}

// The report's sections, apart from the recommendations.
fn without_advice(report: Str) -> List<Text> {
  report.split_text("\n\n")
    .filter(part => not part.starts_with("Recommendations\n"))
    .map(part => "{part}")
}

test "a preference agrees with the model, and changes only the advice" (
  period: Unit,
  has_horizons: Bool,
) with scenarios {
  world = model.any_close_race(period.name)
  horizons = sim.one_of(["1,2-", "1-2", "2"])
  totals = if has_horizons { world.expected_in(horizons).0 } else { world.expected().0 }
  prefer = if world.prefer is some(method) { " --prefer {method}" } else { "" }
  with_worked_example(() => {
    write_file("s.csv", world.sales_file())
    write_file("f.csv", world.forecast_file())
    var command = "s.csv f.csv --period {period.name} --season {world.season}"
    if has_horizons { command.add(" --horizons {horizons}") }

    (before, after) = (run_command("{command} --csv"), run_command("{command}{prefer} --csv"))
    expect after == CommandResult { stdout: totals, stderr: before.stderr }
    expect after.stdout.replace(",yes", ",") == before.stdout.replace(",yes", ",")
    expect without_advice(run_command("{command}{prefer}").stdout)
      == without_advice(run_command(command).stdout)
  })
}

test "an excluded method no longer narrows the comparison" with scenarios {
  with_worked_example(() => {
    result = run_command("{monthly} --csv --exclude model")
    expect result.stdout.contains("drinks,all,vendor,3,10,52,10,")
    expect result.stderr.contains("5 from an excluded method")
  })
}

test "a name can't run as a formula in a spreadsheet" with scenarios {
  with_worked_example(() => {
    write_file("sales.csv", sales_file.replace("bakery", "=cmd()"))
    expect run_command("{monthly} --csv").stdout.contains("\n'=cmd(),all,model,1,3,9,3,\n")
  })
}

test "each mistake has its message and exit code" with scenarios {
  with_worked_example(() => {
    expect run_command("sales.csv x") == stopped(2, "x: no such file or folder")
    expect run_command("model.csv sales.csv")
      == stopped(1, "model.csv: line 1: there's no column named group")
    expect run_command("{monthly} --exclude modle")
      == stopped(2, `--exclude: no method is named "modle"`)
    expect run_command("sales.csv model.csv model.csv").stderr.contains("has two predictions for")
    expect run_command(each("sales.csv", "{monthly} --season 0")).exit_code == 2
    expect run_command("--help").stdout.contains("usage")
  })
}

test "monthly sales that begin in the middle of a month are refused" with scenarios {
  mid_months = List.filled_by(12, i => "a,g,2025-{(i + 1).zero_pad(2)}-15,100\n").join("")
  (first_date, rows) = each(
    ("2025-01-25", "a,g,2025-01-25,20\na,g,2026-01-01,100\n"),
    ("2025-01-15", "{mid_months}a,g,2026-01-15,100\n"),
  )
  with_worked_example(() => {
    write_file("s.csv", "product,group,date,units\n{rows}")
    write_file("f.csv", "method,product,issued,date,units\nml,a,2025-12-15,2026-01-01,150\n")
    expect run_command("s.csv f.csv --period month")
      == stopped(1, "s.csv: line 2: date {first_date} isn't the first day of a month")
  })
}

test "a file that's overwritten during a run is never scored as a mix" with scenarios {
  rows = List.filled_by(200, i => "m{i},tea,2026-02-20,2026-03-01,11\n").join("")

  // The quick reader declines the first row, so the file is read from start to end, in several
  // pieces.
  before = "method,product,issued,date,units\nm0,\"12\"\" pizza\",2026-02-20,2026-03-01,9\n{rows}"
  after = before.replace(",11\n", ",22\n")
  command = "sales.csv f.csv --period month --csv"
  with_worked_example(() => {
    var wholes = List<CommandResult>(), stops = 0
    for version in [before, after] {
      write_file("f.csv", version)
      wholes.push(run_command(command))
    }

    for operation in 1..Int.max_value() {
      write_file("f.csv", before)
      (result, change) = sim.pause_at_file_operation(
        operation,
        1m,
        () => run_command(command),
        _ => write_file("f.csv", after),
      )
      if change is none { break }
      if wholes.has(result) { continue }
      expect result == stopped(2, "f.csv: changed while it was being read")
      stops += 1
    }

    expect stops > 0
  })
}

test "damaged input gives a result or a message, and never a crash" (
  is_in_sales: Bool,
  position: u16,
  new_byte: u8?,
) with scenarios {
  var input = copy (if is_in_sales { sales_file } else { model_file }).bytes
  index = Int(position) % input.size
  if new_byte is some(byte) { input[index] = byte } else { input.truncate(index) }
  with_worked_example(() => {
    write_file(if is_in_sales { "sales.csv" } else { "model.csv" }, input)
    result = run_command(monthly)
    expect result.exit_code == 0 or (result.exit_code == 1 and result.stdout.is_empty())
  })
}

test "a reader that goes away ends the tool with 141" with scenarios {
  with_worked_example(() => {
    process = start_command(monthly)
    process.close_output()
    expect process.wait_for_exit(1m) == 141
  })
}
