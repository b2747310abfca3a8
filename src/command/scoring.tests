// Which sales a prediction is set against, and which method comes out best.
import server/scenarios { CommandResult, run_command }
import ../main { with_files }
import ./helpers { expect_totals }

test "by the day, the baseline is 364 days back and not a year" with scenarios {
  sales = """
    product,group,date,units
    a,g,2025-03-02,90
    a,g,2025-03-03,30
    a,g,2026-03-02,20
    """
  forecasts = "method,product,issued,date,units\nml,a,2026-02-27,2026-03-02,24\n"
  stdout = """
    The baseline is last season's sales. A season is 364 days.
    Compared 1 of 1 prediction.

    Recommendations
    Group  Use  Cases   MAE  vs baseline  Note
    g      ml       1  4.00       -60.0%

    By lead time in days, for g
    Lead  Cases  Method         MAE   RMSE    Bias  vs baseline
       3      1  last-season  10.00  10.00  +10.00
                 ml            4.00   4.00   +4.00       -60.0%  beats
     all      1  last-season  10.00  10.00  +10.00
                 ml            4.00   4.00   +4.00       -60.0%  beats

    Overrides
    There are none to score.

    """
  with_files([("sales.csv", sales), ("forecasts.csv", forecasts)], () => {
    expect run_command("sales.csv forecasts.csv") == CommandResult { stdout }
  })
}

test "lead times go by the sales' weeks, and each file's late rows have a line" with scenarios {
  sales = "product,group,date,units\na,g,2025-01-05,50\na,g,2026-01-04,40\n"
  ml = """
    method,product,issued,date,units
    ml,a,2026-01-03,2026-01-04,42
    ml,a,2025-12-27,2026-01-04,46
    ml,a,2026-01-04,2026-01-04,40
    """
  vendor = """
    method,product,issued,date,units
    vendor,a,2026-01-10,2026-01-04,40
    vendor,a,2025-12-28,2026-01-04,37
    vendor,a,2025-12-21,2026-01-04,36
    """
  stdout = """
    The baseline is last season's sales. A season is 52 weeks.
    Compared 4 of 6 predictions.
      1 rejected as issued after the fact, in ml.csv (first on line 4)
      1 rejected as issued after the fact, in vendor.csv (first on line 2)

    Recommendations
    Group  Use     Cases   MAE  vs baseline  Note
    g      vendor      2  3.50       -65.0%

    By lead time in weeks, for g
    Lead  Cases  Method         MAE   RMSE    Bias  vs baseline
       1      1  last-season  10.00  10.00  +10.00
                 ml            2.00   2.00   +2.00       -80.0%  beats
                 vendor        3.00   3.00   -3.00       -70.0%  beats
       2      1  last-season  10.00  10.00  +10.00
                 ml            6.00   6.00   +6.00       -40.0%  beats
                 vendor        4.00   4.00   -4.00       -60.0%  beats
     all      2  last-season  10.00  10.00  +10.00
                 ml            4.00   4.47   +4.00       -60.0%  beats
                 vendor        3.50   3.54   -3.50       -65.0%  beats

    Overrides
    There are none to score.

    """
  with_files([("sales.csv", sales), ("ml.csv", ml), ("vendor.csv", vendor)], () => {
    expect run_command("sales.csv ml.csv vendor.csv --period week") == CommandResult { stdout }
  })
}

test "the baseline goes back another season if the last one's sales weren't in" with scenarios {
  sales = "a,g,2026-01-01,70\na,g,2026-03-01,95\na,g,2026-05-01,100\n"
  forecasts = "ml,a,2026-04-10,2026-05-01,108,\nml,a,2026-03-10,2026-05-01,110,\n"
  totals = """
    g,1,last-season,1,5,25,-5,
    g,1,ml,1,8,64,8,
    g,2,last-season,1,30,900,-30,
    g,2,ml,1,10,100,10,
    g,all,last-season,2,35,925,-35,
    g,all,ml,2,18,164,18,yes
    """
  expect_totals([sales], [forecasts], totals, "--season 2")
}

test "a tie between methods goes to the smaller squared error, and then to the first name"
    with scenarios {
  sales = """
    a,g,2025-01-01,120
    a,g,2026-01-01,100
    b,g,2025-01-01,120
    b,g,2026-01-01,100
    """
  forecasts = """
    vendor,a,2025-12-15,2026-01-01,105,
    vendor,b,2025-12-15,2026-01-01,95,
    ml,a,2025-12-15,2026-01-01,105,
    ml,b,2025-12-15,2026-01-01,105,
    arima,a,2025-12-15,2026-01-01,101,
    arima,b,2025-12-15,2026-01-01,109,
    """
  totals = """
    g,1,last-season,2,40,800,40,
    g,1,arima,2,10,82,10,
    g,1,ml,2,10,50,10,
    g,1,vendor,2,10,50,0,
    g,all,last-season,2,40,800,40,
    g,all,arima,2,10,82,10,
    g,all,ml,2,10,50,10,yes
    g,all,vendor,2,10,50,0,
    """
  expect_totals([sales], [forecasts], totals)
}
