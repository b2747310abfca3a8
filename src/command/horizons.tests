// --horizons
import server/scenarios { run_command, write_file }
import ./helpers {
  ahead, expect_output, expect_report, model_file, monthly, rising_sales, says, spring,
  with_worked_example,
}

test "each horizon has its own pick, and a last row shows what following them gives"
    with scenarios {
  forecasts: List<Text> = [
    ahead("ml", "a", "111 113 130 140"),
    ahead("seasonal", "a", "115 105 114 104"),
  ]
  report = """
    Compared 8 of 8 predictions.

    Recommendations
    Group  Leads  Use       Cases   MAE  vs baseline  Note
    tea    1-2    ml            2  2.00       -80.0%
    tea    3-     seasonal      2  5.00       -50.0%
    tea    all    as above      4  3.50       -65.0%

    By lead time in months, for tea, at lead 1-2
    Lead  Cases  Method         MAE   RMSE    Bias  vs baseline
       1      1  last-season  10.00  10.00  -10.00
                 ml            1.00   1.00   +1.00       -90.0%  beats
                 seasonal      5.00   5.00   +5.00       -50.0%  beats
       2      1  last-season  10.00  10.00  -10.00
                 ml            3.00   3.00   +3.00       -70.0%  beats
                 seasonal      5.00   5.00   -5.00       -50.0%  beats
     all      2  last-season  10.00  10.00  -10.00
                 ml            2.00   2.24   +2.00       -80.0%  beats
                 seasonal      5.00   5.00    0.00       -50.0%  beats

    By lead time in months, for tea, at lead 3-
    Lead  Cases  Method         MAE   RMSE    Bias  vs baseline
       3      1  last-season  10.00  10.00  -10.00
                 ml           20.00  20.00  +20.00      +100.0%  loses
                 seasonal      4.00   4.00   +4.00       -60.0%  beats
       4      1  last-season  10.00  10.00  -10.00
                 ml           30.00  30.00  +30.00      +200.0%  loses
                 seasonal      6.00   6.00   -6.00       -40.0%  beats
     all      2  last-season  10.00  10.00  -10.00
                 ml           25.00  25.50  +25.00      +150.0%  loses
                 seasonal      5.00   5.10   -1.00       -50.0%  beats
    """
  expect_report([rising_sales("tea", "a", spring)], forecasts, report, "--horizons 1-2,3-")
}

test "a group's methods, and the groups that share a table, are settled by horizon" with scenarios {
  sales: List<Text> = [
    rising_sales("tea", "a", spring),
    rising_sales("wine", "b", spring),
    rising_sales("yarn", "c", spring),
  ]
  forecasts: List<Text> = [
    ahead("ml", "a", "114 112 121") + ahead("vendor", "a", "109"),
    ahead("ml", "b", "130 95 125") + ahead("vendor", "b", "100"),
    ahead("ml", "c", "112") + ahead("vendor", "c", "113"),
  ]
  report = """
    Compared 10 of 10 predictions.

    Recommendations
    Group  Leads  Use          Cases    MAE  vs baseline  Note
    tea    1      vendor           1   1.00       -90.0%
    tea    2-3    ml               2   6.50       -35.0%  loses at lead 3
    tea    all    as above         3   4.67       -53.3%
    wine   1      last-season      1  10.00               no method beats it
    wine   2-3    last-season      2  10.00               no method beats it
    wine   all    as above         3  10.00         same
    yarn   1      ml               1   2.00       -80.0%
    yarn   2-3    -                0                      no predictions to score

    By lead time in months, for all groups, at lead 1
    Lead  Cases  Method         MAE   RMSE    Bias  vs baseline
       1      3  last-season  10.00  10.00  -10.00
                 ml            8.67  11.83   +8.67       -13.3%  loses
                 vendor        4.67   6.06   -2.67       -53.3%  beats
     all      3  last-season  10.00  10.00  -10.00
                 ml            8.67  11.83   +8.67       -13.3%  loses
                 vendor        4.67   6.06   -2.67       -53.3%  beats

    By lead time in months, for tea, wine, at lead 2-3
    Lead  Cases  Method         MAE   RMSE    Bias  vs baseline
       2      2  last-season  10.00  10.00  -10.00
                 ml            8.50  10.70   -6.50       -15.0%  loses
       3      2  last-season  10.00  10.00  -10.00
                 ml           13.00  13.15  +13.00       +30.0%  loses
     all      4  last-season  10.00  10.00  -10.00
                 ml           10.75  11.99   +3.25        +7.5%  loses
    """
  expect_report(sales, forecasts, report, "--horizons 1,2-3")
}

test "a method's own cases only count against it in their horizon" with scenarios {
  sales: List<Text> = [rising_sales("tea", "a b c", spring)]
  forecasts: List<Text> = [
    ahead("ml", "a", "110 110") + ahead("ml", "b", "112 200") + ahead("ml", "c", "112 200"),
    ahead("vendor", "a", "115 115") + says("vendor", "115", "b c"),
  ]
  report = """
    Compared 8 of 10 predictions.
      2 not matched by every method in the group

    Recommendations
    Group  Leads  Use       Cases   MAE  vs baseline  Note
    tea    1      ml            3  1.33       -86.7%
    tea    2      vendor        1  5.00       -50.0%  ml loses when its unmatched predictions count
    tea    all    as above      4  2.25       -77.5%

    By lead time in months, for tea, at lead 1
    Lead  Cases  Method         MAE   RMSE    Bias  vs baseline
       1      3  last-season  10.00  10.00  -10.00
                 ml            1.33   1.63   +1.33       -86.7%  beats
                 vendor        5.00   5.00   +5.00       -50.0%  beats
     all      3  last-season  10.00  10.00  -10.00
                 ml            1.33   1.63   +1.33       -86.7%  beats
                 vendor        5.00   5.00   +5.00       -50.0%  beats

    By lead time in months, for tea, at lead 2
    Lead  Cases  Method         MAE   RMSE    Bias  vs baseline
       2      1  last-season  10.00  10.00  -10.00
                 ml            0.00   0.00    0.00      -100.0%  beats
                 vendor        5.00   5.00   +5.00       -50.0%  beats
     all      1  last-season  10.00  10.00  -10.00
                 ml            0.00   0.00    0.00      -100.0%  beats
                 vendor        5.00   5.00   +5.00       -50.0%  beats
    """
  expect_report(sales, forecasts, report, "--horizons 1,2 --by-group")
}

test "a horizon with no cases has a row, but no table and no part in the last row" with scenarios {
  forecasts: List<Text> = [ahead("ml", "a", "130 100")]
  report = """
    Compared 2 of 2 predictions.

    Recommendations
    Group  Leads  Use          Cases    MAE  vs baseline  Note
    tea    1      last-season      1  10.00               no method beats it
    tea    2      last-season      1  10.00               no method beats it
    tea    9-12   -                0                      no predictions to score
    tea    all    as above         2  10.00         same

    By lead time in months, for tea, at lead 1
    Lead  Cases  Method         MAE   RMSE    Bias  vs baseline
       1      1  last-season  10.00  10.00  -10.00
                 ml           20.00  20.00  +20.00      +100.0%  loses
     all      1  last-season  10.00  10.00  -10.00
                 ml           20.00  20.00  +20.00      +100.0%  loses

    By lead time in months, for tea, at lead 2
    Lead  Cases  Method         MAE   RMSE    Bias  vs baseline
       2      1  last-season  10.00  10.00  -10.00
                 ml           10.00  10.00  -10.00         same  ties
     all      1  last-season  10.00  10.00  -10.00
                 ml           10.00  10.00  -10.00         same  ties
    """
  expect_report([rising_sales("tea", "a", spring)], forecasts, report, "--horizons 1,2,9-12")
}

test "a prediction outside the horizons is only counted, unless it has an earlier reason"
    with scenarios {
  forecasts = """
    ml,a,2026-02-03,2026-03-01,150,
    ml,a,2026-02-10,2026-03-01,112,118
    ml,a,2026-02-03,2026-04-01,111,
    ml,a,2026-02-10,2026-04-01,112,900
    ml,a,2026-02-10,2026-04-01,113,
    ml,a,2026-02-10,2026-05-01,116,111
    vendor,a,2026-02-10,2026-06-01,110,
    old,a,2026-02-10,2026-04-01,110,
    ml,a,2026-02-10,2026-07-01,110,
    ml,a,2026-03-01,2026-03-01,110,
    """
  report = """
    The baseline is last season's sales. A season is 12 months.
    Compared 2 of 10 predictions.
      1 rejected as issued after the fact, in f.csv (first on line 11)
      1 for dates after the last sales
      1 from an excluded method
      4 at a lead time outside the horizons
      1 replaced by a later one at the same lead time
    No predictions to score from vendor.

    Recommendations
    Group  Leads  Use       Cases   MAE  vs baseline  Note
    tea    1      ml            1  2.00       -80.0%
    tea    3      ml            1  6.00       -40.0%
    tea    all    as above      2  4.00       -60.0%

    By lead time in months, for tea, at lead 1
    Lead  Cases  Method         MAE   RMSE    Bias  vs baseline
       1      1  last-season  10.00  10.00  -10.00
                 ml            2.00   2.00   +2.00       -80.0%  beats
     all      1  last-season  10.00  10.00  -10.00
                 ml            2.00   2.00   +2.00       -80.0%  beats

    By lead time in months, for tea, at lead 3
    Lead  Cases  Method         MAE   RMSE    Bias  vs baseline
       3      1  last-season  10.00  10.00  -10.00
                 ml            6.00   6.00   +6.00       -40.0%  beats
     all      1  last-season  10.00  10.00  -10.00
                 ml            6.00   6.00   +6.00       -40.0%  beats

    Overrides
    1 of 2 made matters worse, and 1 better. Their MAE is 4.50, against 4.00 without them.

    Group  Method  Overrides  Worse  Better  Added error  Change  Worse at lead
    tea    ml              2      1       1         1.00  +12.5%  1

    Products that overrides harmed most (1 of 1)
    Product  Group  Overrides  Worse  Better  Added error  Change
    a        tea            2      1       1         1.00  +12.5%
    """
  expect_output(
    [rising_sales("tea", "a", spring)],
    [forecasts],
    "--horizons 1,3-3 --exclude old",
    report,
  )
}

test "the totals go by group and then horizon, and each horizon has its own mark" with scenarios {
  sales: List<Text> = [rising_sales("tea", "a", spring), rising_sales("wine", "b", spring)]
  forecasts: List<Text> = [
    ahead("ml", "b", "111 125 125"),
    ahead("ml", "a", "112 113 114 115.5") + ahead("vendor", "a", "111 111"),
  ]
  totals = """
    group,lead,method,cases,absolute,squared,bias,recommended,first_lead,last_lead
    tea,1,last-season,1,10,100,-10,,1,1
    tea,1,ml,1,2,4,2,,1,1
    tea,1,vendor,1,1,1,1,,1,1
    tea,all,last-season,1,10,100,-10,,1,1
    tea,all,ml,1,2,4,2,,1,1
    tea,all,vendor,1,1,1,1,yes,1,1
    tea,2,last-season,1,10,100,-10,,2,3
    tea,2,ml,1,3,9,3,,2,3
    tea,2,vendor,1,1,1,1,,2,3
    tea,all,last-season,1,10,100,-10,,2,3
    tea,all,ml,1,3,9,3,,2,3
    tea,all,vendor,1,1,1,1,yes,2,3
    tea,4,last-season,1,10,100,-10,,4,
    tea,4,ml,1,5.5,30.25,5.5,,4,
    tea,all,last-season,1,10,100,-10,,4,
    tea,all,ml,1,5.5,30.25,5.5,yes,4,
    wine,1,last-season,1,10,100,-10,,1,1
    wine,1,ml,1,1,1,1,,1,1
    wine,all,last-season,1,10,100,-10,,1,1
    wine,all,ml,1,1,1,1,yes,1,1
    wine,2,last-season,1,10,100,-10,,2,3
    wine,2,ml,1,15,225,15,,2,3
    wine,3,last-season,1,10,100,-10,,2,3
    wine,3,ml,1,15,225,15,,2,3
    wine,all,last-season,2,20,200,-20,,2,3
    wine,all,ml,2,30,450,30,,2,3
    """
  expect_output(sales, forecasts, "--horizons 1,2-3,4- --csv", totals)
}

test "wrong horizons are refused, and so is a mistake in a row outside them" with scenarios {
  with_worked_example(() => {
    for list in ["1-3,3-5", "", "0", "-3", "2-,3"] {
      refused = run_command("{monthly} --horizons={list}")
      expect (refused.exit_code, refused.stdout) == (2, "")
        and refused.stderr.contains("--horizons")
    }

    write_file("model.csv", model_file.replace(",19,", ",lots,"))
    result = run_command("{monthly} --horizons 1")
    expect (result.exit_code, result.stdout) == (1, "") and result.stderr.contains("lots")
  })
}
