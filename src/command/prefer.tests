// --prefer
import server/scenarios { run_command, write_file }
import ./helpers {
  ahead, expect_output, expect_report, monthly, output_of, says, soaring_sales, spring, stopped,
  with_worked_example,
}

// ets is close to ml over leads 1 and 2, and far behind after that.
fn close_at_first() -> List<Text> {
  [ahead("ets", "a", "160 202 180 170"), ahead("ml", "a", "180 120 160 140")]
}

test "a preferred method stays at 5% more error, and goes at a thousandth beyond" with scenarios {
  sales: List<Text> = [soaring_sales("tea", "a"), soaring_sales("wine", "b")]
  forecasts: List<Text> = [
    ahead("ets", "a", "171 129") + ahead("ml", "a", "170 130"),
    ahead("ets", "b", "171 128.999") + ahead("ml", "b", "170 130"),
  ]
  report = """
    Compared 8 of 8 predictions.

    Recommendations
    Group  Use  Cases    MAE  vs baseline  Note
    tea    ets      2  21.00       -58.0%  preferred to ml (MAE 20.00)
    wine   ml       2  20.00       -60.0%

    By lead time in months, for all groups
    Lead  Cases  Method         MAE   RMSE    Bias  vs baseline
       1      2  last-season  50.00  50.00  -50.00
                 ets          21.00  21.00  +21.00       -58.0%  beats
                 ml           20.00  20.00  +20.00       -60.0%  beats
       2      2  last-season  50.00  50.00  -50.00
                 ets          21.00  21.00  -21.00       -58.0%  beats
                 ml           20.00  20.00  -20.00       -60.0%  beats
     all      4  last-season  50.00  50.00  -50.00
                 ets          21.00  21.00   -0.00       -58.0%  beats
                 ml           20.00  20.00    0.00       -60.0%  beats
    """
  expect_report(sales, forecasts, report, "--prefer ets")
}

test "a row is as before if mine wins or is missing, or no method is advised" with scenarios {
  sales: List<Text> = [
    soaring_sales("beer", "a") + soaring_sales("cola", "b"),
    soaring_sales("soap", "c") + soaring_sales("tea", "d"),
  ]
  forecasts: List<Text> = [
    ahead("ets", "a", "155 155") + ahead("ml", "a", "159 141"),
    ahead("ml", "b", "159 141"),
    ahead("ets", "c", "240 240") + ahead("ml", "c", "210 90"),
    says("ets", "150", "d") + says("ml", "150", "d", 4),
  ]
  report = """
    Compared 10 of 12 predictions.
      2 not matched by every method in the group

    Recommendations
    Group  Use          Cases    MAE  vs baseline  Note
    beer   ets              2   5.00       -90.0%
    cola   ml               2   9.00       -82.0%
    soap   last-season      2  50.00               no method beats it
    tea    -                0                      most predictions are unmatched, and ets has fewest

    By lead time in months, for beer, soap
    Lead  Cases  Method         MAE   RMSE    Bias  vs baseline
       1      2  last-season  50.00  50.00  -50.00
                 ets          47.50  63.74  +47.50        -5.0%  loses
                 ml           34.50  42.90  +34.50       -31.0%  beats
       2      2  last-season  50.00  50.00  -50.00
                 ets          47.50  63.74  +47.50        -5.0%  loses
                 ml           34.50  42.90  -34.50       -31.0%  beats
     all      4  last-season  50.00  50.00  -50.00
                 ets          47.50  63.74  +47.50        -5.0%  loses
                 ml           34.50  42.90    0.00       -31.0%  beats

    By lead time in months, for cola
    Lead  Cases  Method         MAE   RMSE    Bias  vs baseline
       1      1  last-season  50.00  50.00  -50.00
                 ml            9.00   9.00   +9.00       -82.0%  beats
       2      1  last-season  50.00  50.00  -50.00
                 ml            9.00   9.00   -9.00       -82.0%  beats
     all      2  last-season  50.00  50.00  -50.00
                 ml            9.00   9.00    0.00       -82.0%  beats
    """
  expect_report(sales, forecasts, report, each("--prefer ets", ""))
}

test "a preferred method is set against the best of its rivals, even in a tie" with scenarios {
  sales: List<Text> = [
    soaring_sales("beer", "a"),
    soaring_sales("tea", "b"),
    soaring_sales("wine", "c"),
  ]
  forecasts: List<Text> = [
    ahead("ets", "a", "170.5 170.5")
      + ahead("ml", "a", "170 170")
      + ahead("vendor", "a", "171 171"),
    ahead("ets", "b", "171 171") + ahead("ml", "b", "170 170") + ahead("vendor", "b", "172 172"),
    ahead("ets", "c", "150 150") + ahead("ml", "c", "150 150") + ahead("vendor", "c", "150 150"),
  ]
  report = """
    Compared 18 of 18 predictions.

    Recommendations
    Group  Use     Cases    MAE  vs baseline  Note
    beer   vendor      2  21.00       -58.0%  preferred to ml (MAE 20.00)
    tea    ml          2  20.00       -60.0%
    wine   vendor      2   0.00      -100.0%  preferred to ets (MAE 0.00)

    By lead time in months, for all groups
    Lead  Cases  Method         MAE   RMSE    Bias  vs baseline
       1      3  last-season  50.00  50.00  -50.00
                 ets          13.83  16.94  +13.83       -72.3%  beats
                 ml           13.33  16.33  +13.33       -73.3%  beats
                 vendor       14.33  17.56  +14.33       -71.3%  beats
       2      3  last-season  50.00  50.00  -50.00
                 ets          13.83  16.94  +13.83       -72.3%  beats
                 ml           13.33  16.33  +13.33       -73.3%  beats
                 vendor       14.33  17.56  +14.33       -71.3%  beats
     all      6  last-season  50.00  50.00  -50.00
                 ets          13.83  16.94  +13.83       -72.3%  beats
                 ml           13.33  16.33  +13.33       -73.3%  beats
                 vendor       14.33  17.56  +14.33       -71.3%  beats
    """
  expect_report(sales, forecasts, report, "--prefer vendor")
}

test "a preferred method that's close isn't kept if it loses to last season" with scenarios {
  sales: List<Text> = [
    soaring_sales("absolute", "a"),
    soaring_sales("own", "b", [3, 4, 5]),
    soaring_sales("squared", "c"),
    soaring_sales("tie", "d"),
  ]
  forecasts: List<Text> = [
    ahead("ets", "a", "201 201") + ahead("ml", "a", "199 199"),
    ahead("ets", "b", "171 171 300") + ahead("ml", "b", "170 170"),
    ahead("ets", "c", "150 231") + ahead("ml", "c", "190 190"),
    ahead("ets", "d", "200 200") + ahead("ml", "d", "199 199"),
  ]
  advice = """
    Group     Use  Cases    MAE  vs baseline  Note
    absolute  ml       2  49.00        -2.0%
    own       ml       2  20.00       -60.0%  ets loses when its unmatched predictions count
    squared   ml       2  40.00       -20.0%
    tie       ets      2  50.00         same  preferred to ml (MAE 49.00)
    """
  expect output_of(sales, forecasts, "--prefer ets").contains("\n{advice}\n\n")
}

test "a preferred method goes if it loses by squared error alone, and stays if it ties"
    with scenarios {
  sales = """
    a,tea,2025-03-01,130
    a,tea,2026-03-01,100
    b,tea,2025-03-01,130
    b,tea,2026-03-01,100
    c,wine,2025-03-01,141
    c,wine,2026-03-01,100
    """
  forecasts: List<Text> = [
    says("ml", "121", "a b") + says("ml", "140", "c"),
    says("ets", "143", "a") + says("ets", "100", "b") + says("ets", "59", "c"),
  ]
  report = """
    Compared 6 of 6 predictions.

    Recommendations
    Group  Use  Cases    MAE  vs baseline  Note
    tea    ml       2  21.00       -30.0%
    wine   ets      1  41.00         same  preferred to ml (MAE 40.00)

    By lead time in months, for all groups
    Lead  Cases  Method         MAE   RMSE    Bias  vs baseline
       1      3  last-season  33.67  34.06  +33.67
                 ets          28.00  34.30   +0.67       -16.8%  loses
                 ml           27.33  28.76  +27.33       -18.8%  beats
     all      3  last-season  33.67  34.06  +33.67
                 ets          28.00  34.30   +0.67       -16.8%  loses
                 ml           27.33  28.76  +27.33       -18.8%  beats
    """
  expect_report([sales], forecasts, report, "--prefer ets")
}

test "a preference is settled by horizon, and the notes and last row follow it" with scenarios {
  report = """
    Compared 8 of 8 predictions.

    Recommendations
    Group  Leads  Use       Cases    MAE  vs baseline  Note
    tea    1-2    ets           2  31.00       -38.0%  preferred to ml (MAE 30.00); loses at lead 2
    tea    3-     ml            2  10.00       -80.0%
    tea    all    as above      4  20.50       -59.0%

    By lead time in months, for tea, at lead 1-2
    Lead  Cases  Method         MAE   RMSE    Bias  vs baseline
       1      1  last-season  50.00  50.00  -50.00
                 ets          10.00  10.00  +10.00       -80.0%  beats
                 ml           30.00  30.00  +30.00       -40.0%  beats
       2      1  last-season  50.00  50.00  -50.00
                 ets          52.00  52.00  +52.00        +4.0%  loses
                 ml           30.00  30.00  -30.00       -40.0%  beats
     all      2  last-season  50.00  50.00  -50.00
                 ets          31.00  37.44  +31.00       -38.0%  beats
                 ml           30.00  30.00    0.00       -40.0%  beats

    By lead time in months, for tea, at lead 3-
    Lead  Cases  Method         MAE   RMSE    Bias  vs baseline
       3      1  last-season  50.00  50.00  -50.00
                 ets          30.00  30.00  +30.00       -40.0%  beats
                 ml           10.00  10.00  +10.00       -80.0%  beats
       4      1  last-season  50.00  50.00  -50.00
                 ets          20.00  20.00  +20.00       -60.0%  beats
                 ml           10.00  10.00  -10.00       -80.0%  beats
     all      2  last-season  50.00  50.00  -50.00
                 ets          25.00  25.50  +25.00       -50.0%  beats
                 ml           10.00  10.00    0.00       -80.0%  beats
    """
  options = "--horizons 1-2,3- --prefer ets"
  expect_report([soaring_sales("tea", "a", spring)], close_at_first(), report, options)
}

test "the CSV's mark moves to the method that was preferred last" with scenarios {
  totals = """
    group,lead,method,cases,absolute,squared,bias,recommended,first_lead,last_lead
    tea,1,last-season,1,50,2500,-50,,1,2
    tea,1,ets,1,10,100,10,,1,2
    tea,1,ml,1,30,900,30,,1,2
    tea,2,last-season,1,50,2500,-50,,1,2
    tea,2,ets,1,52,2704,52,,1,2
    tea,2,ml,1,30,900,-30,,1,2
    tea,all,last-season,2,100,5000,-100,,1,2
    tea,all,ets,2,62,2804,62,yes,1,2
    tea,all,ml,2,60,1800,0,,1,2
    tea,3,last-season,1,50,2500,-50,,3,
    tea,3,ets,1,30,900,30,,3,
    tea,3,ml,1,10,100,10,,3,
    tea,4,last-season,1,50,2500,-50,,3,
    tea,4,ets,1,20,400,20,,3,
    tea,4,ml,1,10,100,-10,,3,
    tea,all,last-season,2,100,5000,-100,,3,
    tea,all,ets,2,50,1300,50,,3,
    tea,all,ml,2,20,200,0,yes,3,
    """
  options = "--horizons 1-2,3- --prefer ml --prefer ets --csv"
  expect_output([soaring_sales("tea", "a", spring)], close_at_first(), options, totals)
}

test "a method may be preferred even if its predictions are all left out" with scenarios {
  forecasts: List<Text> = [
    ahead("ets", "a", "171 129") + ahead("ml", "a", "170 130"),
    "old,a,2026-03-05,2026-03-01,150,\n",
  ]
  report = """
    Compared 4 of 5 predictions.
      1 rejected as issued after the fact, in f.csv (first on line 6)
    No predictions to score from old.

    Recommendations
    Group  Use  Cases    MAE  vs baseline  Note
    tea    ml       2  20.00       -60.0%

    By lead time in months, for tea
    Lead  Cases  Method         MAE   RMSE    Bias  vs baseline
       1      1  last-season  50.00  50.00  -50.00
                 ets          21.00  21.00  +21.00       -58.0%  beats
                 ml           20.00  20.00  +20.00       -60.0%  beats
       2      1  last-season  50.00  50.00  -50.00
                 ets          21.00  21.00  -21.00       -58.0%  beats
                 ml           20.00  20.00  -20.00       -60.0%  beats
     all      2  last-season  50.00  50.00  -50.00
                 ets          21.00  21.00    0.00       -58.0%  beats
                 ml           20.00  20.00    0.00       -60.0%  beats
    """
  expect_report([soaring_sales("tea", "a")], forecasts, report, "--prefer old")
}

test "a preferred method has to be in the files, and can't be excluded" with scenarios {
  with_worked_example(() => {
    for name in ["arima", "Model", "last-season", ""] {
      expect run_command("{monthly} --prefer={name}")
        == stopped(2, "--prefer: no method is named \"{name}\"")
    }

    expect run_command("{monthly} --prefer model --exclude vendor --exclude model")
      == stopped(2, `--prefer: "model" is also given to --exclude`)

    // Only the last one counts.
    expect run_command("{monthly} --prefer arima --prefer vendor --prefer model --exclude vendor")
      == run_command("{monthly} --exclude vendor")

    // These have no sales, or are outside the horizon.
    write_file(
      "old.csv",
      "method,product,issued,date,units\n"
        + "gone,mop,2026-02-01,2026-03-01,1\nfar,tea,2025-06-01,2026-03-01,1\n",
    )
    command = "{monthly} old.csv --horizons 1"
    result = run_command("{command} --prefer {each("gone", "far")}")
    expect result.exit_code == 0 and result == run_command(command)
  })
}
