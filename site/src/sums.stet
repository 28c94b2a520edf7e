// Facts about sums, for proofs.

// Only the number at `at` may have grown, and by no more than `extra`.
pub proof fn gains_at_most(at: Int, extra: Int, before: [Int], after: [Int]) {
  require before.size == after.size
  require every i in 0..after.size {
    after[i] <= before[i] + (if i == at { extra } else { 0 })
  }

  claim after.sum() <= before.sum() + (if 0 <= at < after.size { extra } else { 0 })

  if after.size > 0 {
    gains_at_most(at, extra, before[..after.size - 1], after[..after.size - 1])
  }
}

// Some of a list's items, each taken once, add up to no more than all of them.
pub proof fn part_is_no_more<T: Exact>(part: [T], whole: [T], weight: fn(T) -> Int) {
  require every j in 0..part.size {
    every i in 0..j { not identical(part[i], part[j]) }
  }

  require every item in part {
    any other in whole { identical(item, other) }
  }

  require every item in whole { weight(item) >= 0 }
  claim part.sum(weight) <= whole.sum(weight)

  if part.last() is some(last) and whole.find_where(item => identical(item, last)) is some(at) {
    part_is_no_more(part[..part.size - 1], whole.without(at), weight)
  }
}
