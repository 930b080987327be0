expect Exact.of(0.1).times_int(3).equals(Exact.of(0.3))
expect Exact.of(0.1).plus(Exact.of(0.2)).is_below(Exact.of(0.1 + 0.2))
expect Exact.of(-0.0).is_zero()

expect [0.0052, -1e-300, 0.5, 10.001].map(value => Exact.of(value).leading_zeros())
  == [2, 299, 0, 0]

test "a number is written out in full" {
  expect Exact.of(-1234.5).unsigned_text() == "1,234.5"
  expect Exact.of(1.5e-7).unsigned_text() == "0.00000015"
  expect Exact.of(1.2e21).unsigned_text() == "1,200,000,000,000,000,000,000"
}

test "rounding goes by the decimal, and not by the float below it" {
  expect Exact.of(1.005).rounded(2).unsigned_text() == "1.01"
  expect Exact.of(-2.5).rounded(0).equals(Exact.whole(-3))
  expect Exact.of(7.0).rounded(2).unsigned_text() == "7.00"
}

test "the widest distance doesn't overflow" {
  largest = Exact.of(F64.max_value())
  expect Exact.of(-F64.max_value()).distance_to(largest).equals(largest.times_int(2))
}

test "every finite float reads back from its digits" (bits: u64, drawn: F64) {
  for value in [F64.from_bits(bits), drawn] {
    if not value.is_finite() { continue }
    number = Exact.of(value)
    expect number.unsigned_text().replace(",", "").to_float() == value.abs()
    expect number.is_below(Exact.whole(0)) == (value < 0.0)
  }
}

test "arithmetic agrees with whole numbers of tenths and hundredths" (tenths: i16, cents: i16) {
  a = Exact.of(F64(tenths) / 10.0)
  b = Exact.of(F64(cents) / 100.0)
  a_cents = Int(tenths) * 10
  expect a.is_below(b) == (a_cents < cents)
  expect a.plus(b).times_int(100).equals(Exact.whole(a_cents + cents))
  expect a.distance_to(b).times_int(100).equals(Exact.whole((a_cents - cents).abs()))
  expect a.times(b).times_int(10_000).equals(Exact.whole(a_cents * cents))
}

test "arithmetic with divisors agrees with whole fractions" (tenths: i8, whole: i8, m: u8, n: u8) {
  (a_top, a_bottom, b_top, b_bottom) = (Int(tenths), (Int(m) + 1) * 10, Int(whole), Int(n) + 1)
  a = Exact.of(F64(tenths) / 10.0).over(Int(m) + 1)
  b = Exact.whole(whole).over(b_bottom)
  (left, right, common) = (a_top * b_bottom, b_top * a_bottom, a_bottom * b_bottom)
  expect a.compare(b) == (left - right).sign()
  expect a.plus(b).times_int(common).equals(Exact.whole(left + right))
  expect a.distance_to(b).times_int(common).equals(Exact.whole((left - right).abs()))
  expect a.times(b).hundredth().times_int(common * 100).equals(Exact.whole(a_top * b_top))
  if right != 0 {
    expect a.divided_by(b, 3) == Exact.whole(left).divided_by(Exact.whole(right), 3)
  }
}

expect Exact.whole(2).over(3).rounded(4).unsigned_text() == "0.6667"
expect Exact.whole(-1).over(8).rounded(2).equals(Exact.of(-0.13))
