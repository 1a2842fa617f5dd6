// Why giving in rounds takes each unit from the highest part, and only runs out when it has to.

part of rounding

// Whether these are different positions in a list of this size.
spec fn are_positions(positions: [Int], size: Int) -> Bool {
  every j, position in positions {
    0 <= position < size and every i in 0..j { positions[i] != position }
  }
}

// Whether `count` is the lowest number that a part may be shown as.
spec fn is_least(count: Int, portion: Int, total: Int, whole: Int) -> Bool {
  count >= 1
    and is_high_enough(count, portion, total, whole)
    and (count == 1 or not is_high_enough(count - 1, portion, total, whole))
}

// Whether a part that could still give has given as much as any other, or else is just one unit
// behind a part whose turn came first.
spec fn gave_in_turn(
  counts: [Int],
  plain: [Int],
  least: [Int],
  portions: [Portion],
  total: Int,
) -> Bool {
  plain.size == counts.size and least.size == counts.size and every i, giver in counts {
    every j, keeper in counts {
      if giver < plain[i] and keeper > least[j] and plain[j] - keeper < plain[i] - giver {
        plain[j] - keeper + 1 == plain[i] - giver
          and excess(plain[j], portions, j, total) - excess(plain[i], portions, i, total)
            <= portions.sum() / 1_000_000_000
      }
    }
  }
}

proof fn turns_take_from_highest(
  counts: [Int],
  plain: [Int],
  least: [Int],
  portions: [Portion],
  total: Int,
) {
  require gave_in_turn(counts, plain, least, portions, total), portions.size == counts.size
  require portions.sum() > 0, follows_largest_remainders(plain, portions, total)
  require every at, count in counts {
    count <= max(plain[at], 1) and is_least(least[at], portions[at], total, portions.sum())
  }

  claim takes_from_highest(counts, plain, portions, total)
}

// If even the lowest numbers add up to too much, so do any others.
proof fn nothing_is_lower(least: [Int], portions: [Portion], total: Int) {
  require least.size == portions.size, least.sum() > total, portions.sum() > 0
  require every at, count in least { is_least(count, portions[at], total, portions.sum()) }

  claim every other: List<Int> { not shows_every_part(other, portions, total) } by {
    if shows_every_part(other, portions, total) {
      prove every at, count in least { count <= other[at] }
    }
  }
}
