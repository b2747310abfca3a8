// A method isn't advised if it loses to the baseline on its own cases.
import server/scenarios
import ./helpers { expect_report, expect_totals, rising_sales, says }

test "a method isn't recommended because a rival skipped its bad cases" with scenarios {
  sales: List<Text> = [rising_sales("tea", "p0 p1 p2 p3 p4 p5 p6 p7 p8 p9")]
  forecasts: List<Text> = [
    says("ml", "110", "p0 p1 p2 p3"),
    says("ml", "200", "p4 p5 p6 p7 p8 p9"),
    says("vendor", "115", "p0 p1 p2 p3"),
  ]
  report = """
    Compared 8 of 14 predictions.
      6 not matched by every method in the group

    Recommendations
    Group  Use     Cases   MAE  vs baseline  Note
    tea    vendor      4  5.00       -50.0%  ml loses when its unmatched predictions count

    By lead time in months, for tea
    Lead  Cases  Method         MAE   RMSE    Bias  vs baseline
       1      4  last-season  10.00  10.00  -10.00
                 ml            0.00   0.00    0.00      -100.0%  beats
                 vendor        5.00   5.00   +5.00       -50.0%  beats
     all      4  last-season  10.00  10.00  -10.00
                 ml            0.00   0.00    0.00      -100.0%  beats
                 vendor        5.00   5.00   +5.00       -50.0%  beats
    """
  expect_report(sales, forecasts, report)
}

test "last season is advised if the only winner loses at a lead time of its own" with scenarios {
  sales: List<Text> = [rising_sales("tea", "a", [3, 4])]
  forecasts: List<Text> = [
    says("ml", "112", "a"),
    says("ml", "140", "a", 4),
    says("vendor", "130", "a"),
  ]
  report = """
    Compared 2 of 3 predictions.
      1 not matched by every method in the group

    Recommendations
    Group  Use          Cases    MAE  vs baseline  Note
    tea    last-season      1  10.00               ml loses when its unmatched predictions count

    By lead time in months, for tea
    Lead  Cases  Method         MAE   RMSE    Bias  vs baseline
       1      1  last-season  10.00  10.00  -10.00
                 ml            2.00   2.00   +2.00       -80.0%  beats
                 vendor       20.00  20.00  +20.00      +100.0%  loses
     all      1  last-season  10.00  10.00  -10.00
                 ml            2.00   2.00   +2.00       -80.0%  beats
                 vendor       20.00  20.00  +20.00      +100.0%  loses
    """
  expect_report(sales, forecasts, report)
}

test "each method that loses on its own cases has a note, in order" with scenarios {
  sales: List<Text> = [rising_sales("tea", "a b c d e f g", [3, 4])]
  forecasts: List<Text> = [
    says("zeta", "110", "a") + says("zeta", "110", "a", 4) + says("zeta", "150", "b c d e f g"),
    says("arima", "111", "a") + says("arima", "111", "a", 4) + says("arima", "60", "b"),
    says("vendor", "110", "a") + says("vendor", "121", "a", 4),
  ]
  report = """
    Compared 6 of 13 predictions.
      7 not matched by every method in the group

    Recommendations
    Group  Use     Cases   MAE  vs baseline  Note
    tea    vendor      2  5.50       -45.0%  loses at lead 2; arima loses when its unmatched predictions count; zeta loses when its unmatched predictions count; most predictions are unmatched, and vendor has fewest

    By lead time in months, for tea
    Lead  Cases  Method         MAE   RMSE    Bias  vs baseline
       1      1  last-season  10.00  10.00  -10.00
                 arima         1.00   1.00   +1.00       -90.0%  beats
                 vendor        0.00   0.00    0.00      -100.0%  beats
                 zeta          0.00   0.00    0.00      -100.0%  beats
       2      1  last-season  10.00  10.00  -10.00
                 arima         1.00   1.00   +1.00       -90.0%  beats
                 vendor       11.00  11.00  +11.00       +10.0%  loses
                 zeta          0.00   0.00    0.00      -100.0%  beats
     all      2  last-season  10.00  10.00  -10.00
                 arima         1.00   1.00   +1.00       -90.0%  beats
                 vendor        5.50   7.78   +5.50       -45.0%  beats
                 zeta          0.00   0.00    0.00      -100.0%  beats
    """
  expect_report(sales, forecasts, report)
}

test "a tie is enough on a method's own cases, and a thousandth more isn't" with scenarios {
  sales: List<Text> = [
    rising_sales("tea", "a") + "b,tea,2025-03-01,50\nb,tea,2026-03-01,50\n",
    rising_sales("wine", "c") + "d,wine,2025-03-01,50\nd,wine,2026-03-01,50\n",
  ]
  forecasts: List<Text> = [
    says("ml", "110", "a c") + says("ml", "60", "b") + says("ml", "60.001", "d"),
    says("vendor", "115", "a c"),
  ]
  totals = """
    tea,1,last-season,1,10,100,-10,
    tea,1,ml,1,0,0,0,
    tea,1,vendor,1,5,25,5,
    tea,all,last-season,1,10,100,-10,
    tea,all,ml,1,0,0,0,yes
    tea,all,vendor,1,5,25,5,
    wine,1,last-season,1,10,100,-10,
    wine,1,ml,1,0,0,0,
    wine,1,vendor,1,5,25,5,
    wine,all,last-season,1,10,100,-10,
    wine,all,ml,1,0,0,0,
    wine,all,vendor,1,5,25,5,yes
    """
  expect_totals(sales, forecasts, totals)
}

test "more squared error on its own cases is enough to rule a method out" with scenarios {
  sales: List<Text> = [rising_sales("tea", "a b c")]
  forecasts: List<Text> = [
    says("ml", "110", "a b"),
    says("ml", "128", "c"),
    says("vendor", "115", "a"),
  ]
  totals = """
    tea,1,last-season,1,10,100,-10,
    tea,1,ml,1,0,0,0,
    tea,1,vendor,1,5,25,5,
    tea,all,last-season,1,10,100,-10,
    tea,all,ml,1,0,0,0,
    tea,all,vendor,1,5,25,5,yes
    """
  expect_totals(sales, forecasts, totals)
}

test "own cases leave out what's replaced, overridden, late, unsold or new" with scenarios {
  sales: List<Text> = [rising_sales("tea", "a b c"), "new,tea,2026-03-01,110\n"]
  forecasts: List<Text> = [
    says("ml", "110", "a") + says("vendor", "115", "a"),
    "ml,b,2026-02-03,2026-03-01,900,\nml,b,2026-02-10,2026-03-01,111,900\n",
    "ml,c,2026-03-01,2026-03-01,900,\n",
    says("ml", "900", "c", 4) + says("ml", "900", "new"),
  ]
  totals = """
    tea,1,last-season,1,10,100,-10,
    tea,1,ml,1,0,0,0,
    tea,1,vendor,1,5,25,5,
    tea,all,last-season,1,10,100,-10,
    tea,all,ml,1,0,0,0,yes
    tea,all,vendor,1,5,25,5,
    """
  expect_totals(sales, forecasts, totals)
}

test "doing well on its own cases neither qualifies a method nor ranks it" with scenarios {
  sales: List<Text> = [rising_sales("tea", "a b c"), rising_sales("wine", "d e f")]
  forecasts: List<Text> = [
    says("ml", "121", "a") + says("ml", "116", "d") + says("ml", "110", "b c e f"),
    says("vendor", "130", "a") + says("vendor", "115", "d"),
  ]
  totals = """
    tea,1,last-season,1,10,100,-10,
    tea,1,ml,1,11,121,11,
    tea,1,vendor,1,20,400,20,
    tea,all,last-season,1,10,100,-10,
    tea,all,ml,1,11,121,11,
    tea,all,vendor,1,20,400,20,
    wine,1,last-season,1,10,100,-10,
    wine,1,ml,1,6,36,6,
    wine,1,vendor,1,5,25,5,
    wine,all,last-season,1,10,100,-10,
    wine,all,ml,1,6,36,6,
    wine,all,vendor,1,5,25,5,yes
    """
  expect_totals(sales, forecasts, totals)
}

test "own cases still count from before a rival turned up" with scenarios {
  sales: List<Text> = [rising_sales("tea", "a", [3, 4, 5])]
  forecasts: List<Text> = [
    says("ml", "200", "a") + says("seasonal", "112", "a"),
    "ml,a,2026-03-10,2026-04-01,110,\nseasonal,a,2026-03-10,2026-04-01,113,\n",
    "ml,a,2026-04-10,2026-05-01,110,\nseasonal,a,2026-04-10,2026-05-01,113,\n",
    "vendor,a,2026-04-10,2026-05-01,115,\n",
  ]
  totals = """
    tea,1,last-season,1,10,100,-10,
    tea,1,ml,1,0,0,0,
    tea,1,seasonal,1,3,9,3,
    tea,1,vendor,1,5,25,5,
    tea,all,last-season,1,10,100,-10,
    tea,all,ml,1,0,0,0,
    tea,all,seasonal,1,3,9,3,yes
    tea,all,vendor,1,5,25,5,
    """
  expect_totals(sales, forecasts, totals)
}
