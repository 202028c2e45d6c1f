fn rounded(part: F64) -> Text { part.to_fixed(part_decimals(part)) }

test "a part keeps six digits however small it is, and has no zeros to spare" {
  expect [200.0 / 3, 3.2, 0.000006, 1.0 / 300_000, 1_234_567.89].map(rounded)
    == ["66.6667", "3.20", "0.000006", "0.00000333333", "1234568"]
}

// This is the most that 30 branches can lose in 100 events.
type WholePart = Int where 0 <= it <= 2_999_999_999_997_000

test "a whole part, as under plain terms, is written in full" (part: WholePart) {
  expect rounded(quotient(Nat.from_u64(u64(part)), Nat.from_u64(1))) == "{part}"
}

test "parts that are too large for an F64 still give a share" {
  large = Nat.from_u64(7).pow(2_000)
  expect percent_of_whole(large, large.mul(Nat.from_u64(8))) == 12.5
}

test "a share of nothing is 0, and one that's halfway between two hundredths isn't nudged" {
  expect percent_of_whole(Nat.from_u64(0), Nat.from_u64(0)) == 0
  (part, whole) = (Nat.from_u64(119), Nat.from_u64(4_000))
  expect percent_of_whole(part, whole) == 2.975 and 100 * quotient(part, whole) < 2.975
}
