// Amounts of money, and dividing them without losing a cent.

pub type Money = Decimal(2)

// An amount as people enter and read it, such as 1250.50.
pub type Amount = Money where it >= 0, "can't be negative"

// An amount as it's worked with.
pub type Cents = Int where it >= 0

// Divides `amount` in proportion to `weights`. Odd cents go to the shares that rounding cut the
// most, and to the earlier share in a tie.
pub fn split(amount: Cents, weights: [Cents]) -> List<Cents> {
  require weights.any(weight => weight > 0)
  claim result.size == weights.size and result.sum() == amount

  claim if amount <= weights.sum() {
    every at, share in result { share <= weights[at] }
  }

  // Each share is less than a cent from its exact value.
  spec whole = weights.sum()
  claim every at, share in result {
    (share - 1) * whole < amount * weights[at] < (share + 1) * whole
  }

  shares = Money.units(amount).split_by_weights(weights) else panic("a weight is positive")
  shares.map(share => share.units)
}

// Returns `amounts`, scaled down in proportion if they come to more than `most`.
pub fn scale_to_fit(amounts: [Cents], most: Cents) -> List<Cents> {
  proved require amounts.sum() <= Int.max_value()
  claim result.size == amounts.size and result.sum() == min(amounts.sum(), most)
  claim every at, scaled in result { scaled <= amounts[at] }
  claim never panics

  if amounts.sum() <= most { amounts } else { split(most, amounts) }
}

// Keeps the amounts that are marked, and has 0 for the others.
pub fn keep_marked(marks: [Bool], amounts: [Cents]) -> List<Cents> {
  require marks.size == amounts.size

  List.filled_by(amounts.size, at => Cents(if marks[at] { amounts[at] } else { 0 }))
}

expect split(100, [1, 1, 1]) == [34, 33, 33]
expect split(10, [1, 0, 2]) == [3, 0, 7]
expect split(3, [Int.max_value(), Int.max_value()]) == [2, 1]
expect scale_to_fit([30, 10], 50) == [30, 10]
expect scale_to_fit([30, 10], 20) == [15, 5]
expect scale_to_fit([], 0) == []
expect keep_marked([true, false, true], [1, 2, 3]) == [1, 0, 3]
