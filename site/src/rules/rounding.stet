// Rounds a recipe to whole steps of a scale, without changing its total.

// An ingredient's part of a recipe. Kept exact, these outgrow an Int.
pub type Portion = i128 where it >= 0

// Shares out `total` steps in proportion to `portions`. Every share is rounded down, and the steps
// that are left go to those that lost most.
pub fn apportion(total: Size, portions: [Portion]) -> List<Int> {
  require portions.sum() > 0
  claim result.size == portions.size and result.sum() == total

  // No share is negative, or as much as one step away from its exact value.
  claim every i in 0..result.size {
    result[i] >= 0
      and -portions.sum() < total * portions[i] - result[i] * portions.sum() < portions.sum()
  }

  claim is_closest(result, total, portions)

  sum: i128 = portions.sum()

  // What each share is short by is counted in `sum`ths of a step.
  var shares = List<Int>(), shortfalls = List<i128>()
  for at, portion in portions {
    invariant shares.size == at and are_rounded(shares, shortfalls, total, portions)
    invariant shares.sum() * sum + shortfalls.sum() == total * portions[..at].sum()

    due = i128(total) * portion
    shares.push(Int(due / sum))
    shortfalls.push(due % sum)
  }

  while shares.sum() < total {
    invariant shares.size == portions.size and are_rounded(shares, shortfalls, total, portions)
    invariant shortfalls.sum() == (total - shares.sum()) * sum and shares.sum() <= total
    invariant every i in 0..shares.size {
      every j in 0..shares.size { shortfalls[i] - shortfalls[j] <= sum }
    }

    shortest = position_of_largest(shortfalls)
    shares[shortest] += 1
    shortfalls[shortest] -= sum
  }

  shares
}

// Moving a step from any share to another would bring the two no nearer to their exact values.
pub spec fn is_closest(shares: [Int], total: Int, portions: [Portion]) -> Bool {
  sum = portions.sum()
  shares.size == portions.size and every i in 0..shares.size {
    every j in 0..shares.size {
      (total * portions[i] - shares[i] * sum) - (total * portions[j] - shares[j] * sum) <= sum
    }
  }
}

spec fn are_rounded(shares: [Int], shortfalls: [i128], total: Int, portions: [Portion]) -> Bool {
  sum = portions.sum()
  shortfalls.size == shares.size and shares.size <= portions.size and every i in 0..shares.size {
    shares[i] >= 0
      and shortfalls[i] == total * portions[i] - shares[i] * sum
      and -sum < shortfalls[i] < sum
  }
}

// The first of several equal numbers wins.
fn position_of_largest(numbers: [i128]) -> Size {
  require numbers.size > 0
  claim result < numbers.size and every number in numbers { number <= numbers[result] }

  var largest: Size = 0
  for at, number in numbers {
    if number > numbers[largest] { largest = at }
  }

  largest
}

expect apportion(100, [1, 1, 1]) == [34, 33, 33]
expect apportion(10, [14, 0, 27, 59]) == [1, 0, 3, 6]

// Rounding each of these to the nearest step would give 4 in all.
expect apportion(2, [1, 1, 1, 1]) == [1, 1, 0, 0]
