import ../share/worksheet { Loss, Price }

// Multiplying every weight by the same number changes no share, and no tie.
fn check_against_std(amount: Money, weights: [Int]) {
  for power in [0, 1, 200] {
    factor = Nat.from_u64(999_983).pow(power)
    scaled = weights.map(weight => factor.mul(Nat.from_u64(u64(weight))))
    expect split(amount, scaled) == amount.split_by_weights(weights)
  }
}

// Weights this small give many ties.
type Small = Int where 0 <= it <= 3

test "cents that are left over go where split_by_weights puts them" (
  cents: u8,
  weights: List<Small>,
) {
  check_against_std(Money.units(cents), weights.map(weight => Int(weight)))
}

test "any price is split by any losses as split_by_weights does it" (
  price: Price,
  losses: List<Loss>,
) {
  check_against_std(price, losses.map(loss => Int(loss)))
}

test "a difference in the hundredth digit decides who gets a cent" {
  large = Nat.from_u64(10).pow(100)
  expect split(0.01, [copy large, large.add(Nat.from_u64(1))]) == some([0, 0.01])
  expect split(0.01, [copy large, large]) == some([0.01, 0])
}
