// The lemmas behind the claims in pattern.stet.
part of pattern

proof fn ends_line(ending: Ending, bytes: [u8], start: Int, at: Int) {
  claim if is_within_line(bytes, start, at) and ending.is_in(bytes, at) {
    next_line(bytes, start) == at + ending.size
  }
}

proof fn head_is_one_line(pattern: Pattern, bytes: [u8], at: Int, date: u64) {
  require pattern.has_row(bytes, at, date), has_no_line_feed(date)
  claim is_within_line(bytes, at, at + pattern.shape().size)
}

proof fn none_is_blank(pattern: Pattern, bytes: [u8], start: Int, dates: [u64], count: Int) {
  require count >= 0,
    pattern.has_rows(bytes, start, dates, count),
    every date in dates { has_no_line_feed(date) }
  decreases count
  claim rows_among(bytes, start, count) == count

  if count > 0 { none_is_blank(pattern, bytes, start, dates, count - 1) }
}
