import system { FakeDisk }
import ./batches { Run, Slot }
import ./helpers { table_of }
import ./tables { BadInput }
import ./sales

with Fs, Disk, FileInfo, FileControl = FakeDisk.new()

fn pile_of(lines: Str, piece_bytes: Size = 1000) -> Pile {
  sold = sales.read(table_of("product,group,date,units\np,g,1970-01-08,5\n"), :week)
  read(
    table_of("method,product,issued,date,units,override\n{lines}", piece_bytes),
    Forecasts(9),
    sold,
  )
}

test "each prediction is filed or counted, wherever the pieces end" {
  lines = """
    b,p,1970-01-01,1970-01-08,4,
    a,p,1970-01-08,1970-01-08,5,
    a,p,1969-12-31,1970-01-08,6,7.5
    a,p,1970-01-09,1970-01-08,5,
    a,p,1970-01-01,1970-01-15,5,
    b,unknown,1970-01-01,1970-01-08,5,
    b,p,1970-01-07,1970-01-08,3,
    """
  Pile { forecasts, rows, first_late_line } = pile_of(lines, each(0, 40, 1000))
  expect rows == 7
  expect forecasts.left_out.late == 2 and first_late_line == 3
  expect forecasts.left_out.future == 1 and forecasts.left_out.without_sales == 1
  expect forecasts.methods.keys() == ["b", "a"] and forecasts.filed.size == 2
  expect forecasts.filed[Slot { issue: -1, band: 0 }].runs.map(
    run => "{run.method} {run.issued} {run.lanes}"
  ) == ["0 0 1", "0 6 1"]

  batch = forecasts.filed[Slot { issue: -2, band: 0 }]
  expect batch.runs
    == [Run { product: 0, method: 1, issued: -1, block: 0, lanes: 2, overridden: 2 }]
  expect batch.units.get(0) == 6000 and batch.overrides.get(0) == 7500
}

test "the first mistake in the file is the one reported" {
  bad = each(
    "last-season,p,1970-01-01,1970-01-08,4,",
    "a,p,1970-01-01,1970-01-09,4,",
    "a,p,yesterday,1970-01-08,4,",
    "a,p,1970-01-01,1970-01-08,,4",
    "a,p,1970-01-01,1970-01-08,4,more",
    "a,p,1970-01-01,1970-01-08,4",
  )
  expect pile_of("a,p,1970-01-01,1970-01-08,4,\n{bad}\nworse\n", each(0, 1000)) fails BadInput {
    line: some(3),
    ..,
  }
}
