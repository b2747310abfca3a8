import system { FakeDisk }
import ./helpers { table_of }
import ./rows { BadInput }

with Fs, Disk, FileInfo, FileControl = FakeDisk.new()

fn batch_of(lines: Str, piece_bytes: Size = 1000) -> Batch {
  sold = sales.read(table_of("product,group,date,units\np,g,1970-01-08,5\n"), :week)
  read(table_of("method,product,issued,date,units,override\n{lines}", piece_bytes), sold)
}

test "each prediction is filed or counted, wherever the pieces end" {
  lines = """
    b,p,1970-01-01,1970-01-08,4,
    a,p,1970-01-08,1970-01-08,5,
    a,p,1969-12-31,1970-01-08,6,7.5
    a,p,1970-01-09,1970-01-08,5,
    a,p,1970-01-01,1970-01-15,5,
    b,unknown,1970-01-01,1970-01-08,5,
    b,p,1970-01-07,1970-01-08,3,
    """
  Batch { forecasts, first_late_line } = batch_of(lines, each(0, 40, 1000))
  expect forecasts.late == 2 and first_late_line == 3 and forecasts.without_sales == 2
  expect forecasts.methods.keys() == ["b", "a"] and forecasts.filed.size == 2
  expect forecasts.filed[Slot { group: 0, lead: 1, method: 0 }].map(each => each.issued) == [0, 6]
  expect forecasts.filed[Slot { group: 0, lead: 2, method: 1 }]
    == [Prediction { sale: 0, issued: -1, units: 6000, final: 7500 }]
}

test "the first mistake in the file is the one reported" {
  bad = each(
    "last-season,p,1970-01-01,1970-01-08,4,",
    "a,p,1970-01-01,1970-01-09,4,",
    "a,p,yesterday,1970-01-08,4,",
    "a,p,1970-01-01,1970-01-08,,4",
    "a,p,1970-01-01,1970-01-08,4,more",
    "a,p,1970-01-01,1970-01-08,4",
  )
  expect batch_of("a,p,1970-01-01,1970-01-08,4,\n{bad}\nworse\n", each(0, 1000)) fails BadInput {
    line: some(3),
    ..,
  }
}
