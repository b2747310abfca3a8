// The counts of the predictions that were left out, and the methods that had nothing to score.
import server/scenarios { CommandResult, run_command, write_file }
import ./helpers { expect_report, januaries, monthly, with_worked_example }

test "predictions of the future are counted apart from those whose sales are missing"
    with scenarios {
  sales = """
    a,g,2026-02-01,12
    a,g,2025-01-01,20
    a,g,2025-02-01,20
    a,g,2026-01-01,10
    b,g,2025-01-01,3
    """
  forecasts = """
    ml,a,2025-12-15,2026-01-01,11,
    ml,a,2025-12-15,2026-02-01,15,
    ml,a,2025-12-15,2026-03-01,12,
    ml,b,2025-12-15,2026-01-01,50,
    ml,b,2025-12-15,2026-02-01,50,
    ml,b,2025-12-15,2026-03-01,50,
    ml,new,2025-12-15,2026-02-01,5,
    ml,new,2025-12-15,2026-03-01,5,
    ml,new,2025-12-15,2026-04-01,5,
    ml,a,2026-03-01,2026-03-01,12,
    """
  report = """
    Compared 2 of 10 predictions.
      1 rejected as issued after the fact, in f.csv (first on line 11)
      4 for dates after the last sales
      3 with no sales for the product and date

    Recommendations
    Group  Use  Cases   MAE  vs baseline  Note
    g      ml       2  2.00       -77.8%

    By lead time in months, for g
    Lead  Cases  Method         MAE   RMSE    Bias  vs baseline
       1      1  last-season  10.00  10.00  +10.00
                 ml            1.00   1.00   +1.00       -90.0%  beats
       2      1  last-season   8.00   8.00   +8.00
                 ml            3.00   3.00   +3.00       -62.5%  beats
     all      2  last-season   9.00   9.06   +9.00
                 ml            2.00   2.24   +2.00       -77.8%  beats
    """
  expect_report([sales], [forecasts], report)
}

test "an excluded method no longer narrows the comparison" with scenarios {
  with_worked_example(() => {
    result = run_command("{monthly} --csv --exclude model")
    expect result.stdout.contains("drinks,all,vendor,3,10,52,10,")
    expect result.stderr.contains("5 from an excluded method")
  })
}

test "a method whose products aren't in the sales is named" with scenarios {
  forecasts = "ml,a,2025-12-15,2026-01-01,115,\nets,A,2025-12-15,2026-01-01,100,\n"
  report = """
    Compared 1 of 2 predictions.
      1 with no sales for the product and date
    No predictions to score from ets.

    Recommendations
    Group  Use  Cases    MAE  vs baseline  Note
    g      ml       1  15.00       -25.0%

    By lead time in months, for g
    Lead  Cases  Method         MAE   RMSE    Bias  vs baseline
       1      1  last-season  20.00  20.00  +20.00
                 ml           15.00  15.00  +15.00       -25.0%  beats
     all      1  last-season  20.00  20.00  +20.00
                 ml           15.00  15.00  +15.00       -25.0%  beats
    """
  expect_report([januaries], [forecasts], report)
}

test "with --csv, a method with nothing to score is named on standard error" with scenarios {
  stdout = """
    group,lead,method,cases,absolute,squared,bias,recommended
    g,1,last-season,1,20,400,20,
    g,1,ml,1,15,225,15,
    g,all,last-season,1,20,400,20,
    g,all,ml,1,15,225,15,yes

    """
  (name, shown) = each(("vendor", "vendor"), ("\"two\nlines\"", "two\u{fffd}lines"))
  stderr = """
    Compared 1 of 2 predictions.
      1 with no sales for the product and date
    No predictions to score from {shown}.

    """
  with_worked_example(() => {
    write_file("s.csv", "product,group,date,units\n{januaries}")
    write_file(
      "f.csv",
      "method,product,issued,date,units\n"
        + "ml,a,2025-12-15,2026-01-01,115\n{name},A,2025-12-15,2026-01-01,100\n",
    )
    expect run_command("s.csv f.csv --period month --csv") == CommandResult { stdout, stderr }
  })
}

test "methods with nothing to score are named in order, unless they're excluded" with scenarios {
  forecasts = """
    vendor,a,2025-11-15,2026-01-01,100,
    ml,a,2025-12-15,2026-01-01,115,
    old,a,2026-01-02,2026-01-01,100,
    ets,a,2025-12-15,2026-02-01,100,
    arima,a,2025-12-15,2026-01-01,100,
    arima,a,2025-12-15,2026-02-01,100,
    far,b,2025-10-15,2026-01-01,7,
    """
  report = """
    Compared 1 of 7 predictions.
      1 rejected as issued after the fact, in f.csv (first on line 4)
      2 for dates after the last sales
      1 from an excluded method
      1 at a lead time outside the horizons
      1 with no sales from last season
    No predictions to score from ets, old, vendor.

    Recommendations
    Group  Leads  Use  Cases    MAE  vs baseline  Note
    g      1      ml       1  15.00       -25.0%
    g      3      -        0                      no sales from last season

    By lead time in months, for g, at lead 1
    Lead  Cases  Method         MAE   RMSE    Bias  vs baseline
       1      1  last-season  20.00  20.00  +20.00
                 ml           15.00  15.00  +15.00       -25.0%  beats
     all      1  last-season  20.00  20.00  +20.00
                 ml           15.00  15.00  +15.00       -25.0%  beats
    """
  sales: List<Text> = [januaries, "b,g,2026-01-01,7\n"]
  expect_report(sales, [forecasts], report, "--horizons 1,3 --exclude arima")
}
