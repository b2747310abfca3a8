// The layout of the report and of the CSV.
import server/scenarios { CommandResult, run_command, write_file }
import ../main { with_files }
import ./helpers { expect_output, januaries, monthly, sales_file, with_worked_example }

const accounts = """
  Compared 5 of 11 predictions.
    1 rejected as issued after the fact, in vendor.csv (first on line 2)
    1 for dates after the last sales
    1 replaced by a later one at the same lead time
    1 not matched by every method in the group
    2 with no sales from last season

  """

test "the totals of a worked example" with scenarios {
  stdout = """
    group,lead,method,cases,absolute,squared,bias,recommended
    bakery,1,last-season,1,2,4,-2,
    bakery,1,model,1,3,9,3,
    bakery,all,last-season,1,2,4,-2,
    bakery,all,model,1,3,9,3,
    drinks,1,last-season,1,4,16,-4,
    drinks,1,model,1,1.5,2.25,-1.5,
    drinks,1,vendor,1,6,36,6,
    drinks,2,last-season,1,4,16,-4,
    drinks,2,model,1,5,25,5,
    drinks,2,vendor,1,4,16,4,
    drinks,all,last-season,2,8,32,-8,
    drinks,all,model,2,6.5,27.25,3.5,yes
    drinks,all,vendor,2,10,52,10,

    """
  with_worked_example(() => {
    expect run_command("{monthly} --csv") == CommandResult { stdout, stderr: accounts }
  })
}

test "the report of a worked example" with scenarios {
  rest = """
    Recommendations
    Group   Use          Cases   MAE  vs baseline  Note
    bakery  last-season      1  2.00               no method beats it
    drinks  model            2  3.25       -18.8%  loses at lead 2

    By lead time in months, for bakery
    Lead  Cases  Method        MAE  RMSE   Bias  vs baseline
       1      1  last-season  2.00  2.00  -2.00
                 model        3.00  3.00  +3.00       +50.0%  loses
     all      1  last-season  2.00  2.00  -2.00
                 model        3.00  3.00  +3.00       +50.0%  loses

    By lead time in months, for drinks
    Lead  Cases  Method        MAE  RMSE   Bias  vs baseline
       1      1  last-season  4.00  4.00  -4.00
                 model        1.50  1.50  -1.50       -62.5%  beats
                 vendor       6.00  6.00  +6.00       +50.0%  loses
       2      1  last-season  4.00  4.00  -4.00
                 model        5.00  5.00  +5.00       +25.0%  loses
                 vendor       4.00  4.00  +4.00         same  ties
     all      2  last-season  4.00  4.00  -4.00
                 model        3.25  3.69  +1.75       -18.8%  beats
                 vendor       5.00  5.10  +5.00       +25.0%  loses

    Overrides
    2 of 3 made matters worse, and 1 better. Their MAE is 3.67, against 3.17 without them.

    Group   Method  Overrides  Worse  Better  Added error  Change  Worse at lead
    bakery  model           1      1       0         1.00  +33.3%  1
    drinks  model           2      1       1         0.50   +7.7%  1

    Products that overrides harmed most (1 of 2)
    Product  Group   Overrides  Worse  Better  Added error  Change
    bun      bakery          1      1       0         1.00  +33.3%

    """
  stdout = "The baseline is last season's sales. A season is 12 months.\n{accounts}\n{rest}"
  with_worked_example(() => {
    expect run_command("{monthly} --top 1") == CommandResult { stdout }
  })
}

test "groups with the same rivals share a table, unless each is asked for" with scenarios {
  with_worked_example(() => {
    expect run_command("{monthly} --exclude vendor").stdout.contains("months, for all groups\n")
    expect run_command("{monthly} --exclude vendor --by-group").stdout.count("By lead time") == 2
  })
}

test "the report says why a group has nothing to compare" with scenarios {
  with_worked_example(() => {
    expect run_command("{monthly} --season 5").stdout.contains("no sales from last season\n")
    expect run_command("{monthly} --exclude model").stdout.contains("no predictions to score\n")

    write_file("stray.csv", "method,product,issued,date,units\nstray,tea,2025-03-01,2026-03-01,14")
    expect run_command("{monthly} stray.csv").stdout.contains("unmatched, and stray has fewest\n")
  })
}

test "an RMSE or a percentage that ends in a half is rounded away from zero" with scenarios {
  sales: List<Text> = [
    januaries,
    "b,h,2025-01-01,2100\nb,h,2026-01-01,100\nc,i,2025-01-01,2100\nc,i,2026-01-01,100\n",
  ]
  forecasts = """
    ml,a,2025-12-15,2026-01-01,110.555,
    ml,b,2025-12-15,2026-01-01,149,
    ml,c,2025-12-15,2026-01-01,2100,163
    """
  report = """
    The baseline is last season's sales. A season is 12 months.
    Compared 3 of 3 predictions.

    Recommendations
    Group  Use          Cases      MAE  vs baseline  Note
    g      ml               1    10.56       -47.2%
    h      ml               1    49.00       -97.6%
    i      last-season      1  2000.00               no method beats it

    By lead time in months, for g
    Lead  Cases  Method         MAE   RMSE    Bias  vs baseline
       1      1  last-season  20.00  20.00  +20.00
                 ml           10.56  10.56  +10.56       -47.2%  beats
     all      1  last-season  20.00  20.00  +20.00
                 ml           10.56  10.56  +10.56       -47.2%  beats

    By lead time in months, for h
    Lead  Cases  Method           MAE     RMSE      Bias  vs baseline
       1      1  last-season  2000.00  2000.00  +2000.00
                 ml             49.00    49.00    +49.00       -97.6%  beats
     all      1  last-season  2000.00  2000.00  +2000.00
                 ml             49.00    49.00    +49.00       -97.6%  beats

    By lead time in months, for i
    Lead  Cases  Method           MAE     RMSE      Bias  vs baseline
       1      1  last-season  2000.00  2000.00  +2000.00
                 ml           2000.00  2000.00  +2000.00         same  ties
     all      1  last-season  2000.00  2000.00  +2000.00
                 ml           2000.00  2000.00  +2000.00         same  ties

    Overrides
    0 of 1 made matters worse, and 1 better. Their MAE is 63.00, against 2000.00 without them.

    Group  Method  Overrides  Worse  Better  Added error  Change  Worse at lead
    i      ml              1      0       1    -1,937.00  -96.9%
    """
  expect_output(sales, [forecasts], "--by-group", report)
}

test "a name can't run as a formula in a spreadsheet" with scenarios {
  with_worked_example(() => {
    write_file("sales.csv", sales_file.replace("bakery", "=cmd()"))
    expect run_command("{monthly} --csv").stdout.contains("\n'=cmd(),all,model,1,3,9,3,\n")
  })
}

test "--top lists the most harmed products, and a tie goes to the first name" with scenarios {
  sales = """
    d,g,2025-01-01,120
    d,g,2026-01-01,100
    c,g,2025-01-01,120
    c,g,2026-01-01,100
    b,g,2025-01-01,120
    b,g,2026-01-01,100
    a,g,2025-01-01,120
    a,g,2026-01-01,100
    """
  forecasts = """
    ml,d,2025-12-15,2026-01-01,105,120
    ml,c,2025-12-15,2026-01-01,105,110
    ml,b,2025-12-15,2026-01-01,95,90
    ml,a,2025-12-15,2026-01-01,105,105
    """
  report = """
    The baseline is last season's sales. A season is 12 months.
    Compared 4 of 4 predictions.

    Recommendations
    Group  Use  Cases   MAE  vs baseline  Note
    g      ml       4  5.00       -75.0%

    By lead time in months, for g
    Lead  Cases  Method         MAE   RMSE    Bias  vs baseline
       1      4  last-season  20.00  20.00  +20.00
                 ml            5.00   5.00   +2.50       -75.0%  beats
     all      4  last-season  20.00  20.00  +20.00
                 ml            5.00   5.00   +2.50       -75.0%  beats

    Overrides
    3 of 3 made matters worse, and 0 better. Their MAE is 13.33, against 5.00 without them.

    Group  Method  Overrides  Worse  Better  Added error   Change  Worse at lead
    g      ml              3      3       0        25.00  +166.7%  1

    Products that overrides harmed most (2 of 3)
    Product  Group  Overrides  Worse  Better  Added error   Change
    d        g              1      1       0        15.00  +300.0%
    b        g              1      1       0         5.00  +100.0%
    """
  expect_output([sales], [forecasts], "--top 2", report)
}

test "a spreadsheet's export is read as it is, and its totals are written exactly" with scenarios {
  sales = "\u{feff}Date,Store,UNITS,Product,Group\r\n"
    + "2025-01-01,north,12,\"nuts, salted\",=snacks\r\n\r\n"
    + "2026-01-01,north,-2,\"nuts, salted\",=snacks\r\n"
  forecasts = "Units,Date,Issued,Product,Method\n1.0005,2026-01-01,2025-12-15,\"nuts, salted\",ml"
  stdout = """
    group,lead,method,cases,absolute,squared,bias,recommended
    '=snacks,1,last-season,1,14,196,14,
    '=snacks,1,ml,1,3.001,9.006001,3.001,
    '=snacks,all,last-season,1,14,196,14,
    '=snacks,all,ml,1,3.001,9.006001,3.001,yes

    """
  with_files([("sales.csv", sales), ("forecasts.csv", forecasts)], () => {
    expect run_command("sales.csv forecasts.csv --period month --csv")
      == CommandResult { stdout, stderr: "Compared 1 of 1 prediction.\n" }
  })
}
