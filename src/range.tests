import big { Integer }
import ./helpers { range_in }

fn closed(low: Int, high: Int) -> Range { Range.between(Fraction.whole(low), Fraction.whole(high)) }
fn open_end(n: Int) -> End { End { value: Fraction.whole(n), is_open: true } }
fn united(ranges: [Range]) -> Text { union(ranges).map(range => range.words()).join(", ") }

test "closed ranges meet if they share a number" (a: i8, b: i8, c: i8, d: i8) {
  expect closed(a, b).meets(closed(c, d)) == (max(a, c) <= min(b, d))
}

test "ranges that touch don't meet at an open end" {
  expect closed(0, 1).meets(closed(1, 2))
  expect not closed(0, 1).meets(Range { low: open_end(1) })
  expect not Range { high: open_end(1) }.meets(closed(1, 1))
  expect not closed(1, 1).meets(Range { high: open_end(1) })
  expect Range {}.meets(closed(1, 1))
}

test "a hull covers both ranges" {
  expect closed(0, 2).hull(closed(1, 3)).words() == "0 to 3"
  expect closed(0, 2).hull(Range { low: open_end(0) }).words() == "at least 0"
  expect Range { high: open_end(2) }.hull(closed(0, 1)).words() == "less than 2"
}

test "a union joins the ranges that have no gap between them, and sorts the rest" {
  above_one = Range { low: open_end(1) }
  expect united([above_one, closed(1, 1)]) == "at least 1"
  expect united([above_one, Range { high: open_end(1) }]) == "less than 1, more than 1"
  expect united([closed(4, 5), closed(3, 2), closed(0, 1)]) == "0 to 1, 4 to 5"
  expect united([closed(4, 5), closed(0, 1), closed(1, 4)]) == "0 to 5"
}

test "rounding outward only widens a range, and keeps an open end that it doesn't move" {
  third = Fraction.whole(1).mediant(Fraction.whole(0)).mediant(Fraction.whole(0))
  expect Range.between(third.negated(), third).rounded_outward(2).words() == "-0.34 to 0.34"
  open = Range { low: open_end(0), high: End { value: third, is_open: true } }
  expect open.rounded_outward(1).words() == "more than 0 and at most 0.4"
  expect closed(1, 1).words() == "exactly 1"
  expect Range {}.words() == "anything"
}

data DrawnEnd { units: i32, exponent: i8, is_open: Bool }

fn DrawnEnd.end(self) -> End {
  End { value: Fraction.decimal(Integer.from_int(@units), @exponent / 16), is_open: @is_open }
}

fn is_same_end(first: End?, second: End?) -> Bool {
  (some(a), some(b)) = (first, second) else return first == second
  a.value.compare(b.value) == 0 and a.is_open == b.is_open
}

test "a range's words say exactly what its ends are" (low: DrawnEnd?, high: DrawnEnd?) {
  range = Range { low: low?.end(), high: high?.end() }
  said = range_in(range.words())
  expect is_same_end(said.low, range.low) and is_same_end(said.high, range.high)
}
