fn closed(low: Int, high: Int) -> Range { Range.between(Fraction.whole(low), Fraction.whole(high)) }
fn open_end(n: Int) -> End { End { value: Fraction.whole(n), is_open: true } }

test "closed ranges meet if they share a number" (a: i8, b: i8, c: i8, d: i8) {
  expect closed(a, b).meets(closed(c, d)) == (max(a, c) <= min(b, d))
}

test "ranges that touch don't meet at an open end" {
  expect closed(0, 1).meets(closed(1, 2))
  expect not closed(0, 1).meets(Range { low: open_end(1) })
  expect not Range { high: open_end(1) }.meets(closed(1, 1))
  expect not closed(1, 1).meets(Range { high: open_end(1) })
  expect Range {}.meets(closed(1, 1))
}
