// Splits money by weights of any size. `Money.split_by_weights` does the same for those that fit in
// an Int, which exact parts often don't.
import big { Nat }
import ../share/worksheet { Money }

// Each share is rounded down. The cents that are left go to the shares that lost most by that, and
// in a tie to the earlier. Returns none if the amount is negative, or if every weight is 0.
pub fn split(amount: Money, weights: [Nat]) -> List<Money>? {
  spec values = weights.map(weight => weight.value())
  claim (result is not none) == (amount >= 0 and values.sum() > 0)
  claim if result is some(shares) { is_pro_rata(shares, amount, values) }

  // Nobody is paid to take part, and a weight of 0 gets nothing.
  claim if result is some(shares) {
    every i in 0..values.size { shares[i] >= 0 and (values[i] > 0 or shares[i] == 0) }
  }

  whole = sum(weights)
  if amount < 0 or whole.is_zero() { return none }

  var cents = List<Int>(), lost = List<Nat>(), left = amount.units
  for done, weight in weights {
    invariant cents.size == done and lost.size == done and cents.sum() + left == amount.units

    // Each share is short of its exact amount by lost ÷ whole of a cent.
    invariant every i in 0..done {
      cents[i] >= 0
        and lost[i].value() < whole.value()
        and cents[i] * whole.value() + lost[i].value() == amount.units * values[i]
    }

    invariant cents.sum() * whole.value() + lost.sum(it => it.value())
      == amount.units * values[..done].sum()

    (share, rest) = rounded_down(amount.units, weight, whole)
    cents.push(share)
    lost.push(rest)
    left -= share
  }

  // Those fractions add up to the cents that are left.
  prove lost.sum(it => it.value()) == left * whole.value()
  prove lost.sum(it => it.value()) >= 0
  while left > 0 {
    invariant cents.size == values.size and lost.size == values.size
    invariant left >= 0 and cents.sum() + left == amount.units

    // So while a cent is left, some share is still short of its exact amount.
    invariant lost.sum(it => it.value()) >= left * whole.value()
    invariant every i in 0..values.size {
      short = amount.units * values[i] - cents[i] * whole.value()
      cents[i] >= 0 and -whole.value() < short < whole.value() and lost[i].value() == max(short, 0)
    }

    next = first_largest(lost)
    cents[next] += 1
    lost[next] = Nat.zero()
    left -= 1
  }

  cents.map(share => Money.units(share))
}

pub fn sum(numbers: [Nat]) -> Nat {
  claim result.value() == numbers.sum(number => number.value())

  var total = Nat.zero()
  for number in numbers { total = total.add(number) }
  total
}

// Returns cents × weight ÷ whole, and the remainder.
fn rounded_down(cents: Int, weight: Nat, whole: Nat) -> (Int, Nat) {
  claim result.0 >= 0 and result.1.value() < whole.value()
  claim result.0 * whole.value() + result.1.value() == cents * weight.value()

  division = weight.mul(Nat.from_u64(u64(cents))).div_rem(whole) else panic("the whole isn't 0")
  share = division.quotient.to_u64() else panic("a share is no more than the amount")
  (Int(share), division.remainder)
}

fn first_largest(numbers: [Nat]) -> Int {
  require not numbers.is_empty()
  claim 0 <= result < numbers.size
  claim every number in numbers { number.value() <= numbers[result].value() }
  claim every number in numbers[..result] { number.value() < numbers[result].value() }

  var largest = 0
  for i, number in numbers {
    if number.compare(numbers[largest]) > 0 { largest = i }
  }

  largest
}

// ## What the claims mean

// The charges add up to the price, and each is less than a cent from price × part ÷ whole.
pub spec fn is_pro_rata(charges: [Money], price: Money, parts: [Int]) -> Bool {
  whole = parts.sum()
  charges.size == parts.size
    and charges.sum(charge => charge.units) == price.units
    and (every i in 0..parts.size {
      price.units * parts[i] - whole < charges[i].units * whole < price.units * parts[i] + whole
    })
}
