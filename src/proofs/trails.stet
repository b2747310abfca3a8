// The lemmas behind the claims in trails.stet.
part of trails

proof fn Trail.row_is_in_time(
  self,
  pattern: Pattern,
  first: Int,
  at: Int,
  i: Int,
  label: Label,
  sales: Sales,
) {
  require @starts_in_time(sales.calendar), @is_at_product(pattern, first, label.product, sales)
  require 0 <= i < @dates.size, pattern.has_row(@bytes, at, @dates[i])
  require label.issued == @first_row.issued.number, label.lead == @lead + i
  claim @spells(at, label, sales)

  shape = pattern.shape()
  FirstRow { issued, date, issued_at } = @first_row
  pattern.heads_are_alike(@bytes, first, at)
  prove shape.are_alike(@bytes, @start, at)
  prove every k in 0..10 { @bytes[@start + issued_at + k] == @bytes[at + issued_at + k] }

  reads_alike(@bytes, @start + issued_at, at + issued_at)
  reads_as_later(
    @bytes,
    @start + shape.date_at,
    at + shape.date_at,
    date.date,
    @dates,
    i,
    sales.calendar.unit,
  )
  if date_at(@bytes, at + shape.date_at) is some(later) {
    later_is_in_time(sales.calendar, issued, date, i, Day(later))
  }
}

proof fn Trail.files_more(
  self,
  pattern: Pattern,
  labels: [Label],
  before: [Label],
  first: Label,
  count: Int,
  method: u32,
  sales: Sales,
) {
  spec rows = labels.size - before.size
  spec at = line_after(@bytes, @start, rows)
  spec all = labels + first.series(count)

  require @starts_in_time(sales.calendar), @is_at_product(pattern, at, first.product, sales)
  require @is_filed(labels, before, rows, method, sales),
    count >= 0,
    pattern.has_rows(@bytes, at, @dates, count)
  require first.issued == @first_row.issued.number, first.lead == @lead, first.method == method

  claim @is_filed(all, before, rows + count, method, sales)

  prove every i in labels.size..all.size {
    @spells(line_after(@bytes, @start, i - before.size), all[i], sales)
  } by {
    lines_add_up(@bytes, @start, rows, i - labels.size)
    @row_is_in_time(
      pattern,
      at,
      line_after(@bytes, at, i - labels.size),
      i - labels.size,
      all[i],
      sales,
    )
  }
}
