// Shows shares as whole numbers that add up to a total.

part of composition

// Each part's name and its share in whole units, such as percent for a total of 100. The numbers
// add up to exactly `total`, and a small part may get 0.
pub fn Composition.round(self, total: Int) -> List<(Text, Int)> fails Problem {
  claim fails == (total < 0)
  claim if succeeds {
    result.size == @parts.size() and result.sum(((_, count)) => count) == total
  }

  claim if succeeds {
    every at, (name, count) in result {
      name == @parts.name_at(at)
        and count >= 0
        and rounding.is_near_quota(count, @ratios.portions(), at, total)
        and rounding.keeps_whole_quota(count, @ratios.portions(), at, total)
    }
  }

  claim if succeeds {
    rounding.follows_largest_remainders(
      result.map(((_, count)) => count),
      @ratios.portions(),
      total,
    )
  }

  if total < 0 { fail :negative_total }
  counts = rounding.apportion(@ratios.portions(), @ratios.logs, total)
  @parts.paired_with(counts)
}

// The same as `round`, but a part that would get 0 gets 1, and the other parts give up those units.
// It fails if the total is less than the number of parts, or if a part would have to be shown as
// more than one unit below its share.
pub fn Composition.round_at_least_one(self, total: Int) -> List<(Text, Int)> fails Problem {
  claim if succeeds {
    result.size == @parts.size()
      and every at, (name, count) in result { name == @parts.name_at(at) and count >= 1 }
  }

  claim if succeeds {
    rounding.shows_every_part(result.map(((_, count)) => count), @ratios.portions(), total)
  }

  // It's only refused if there's no such answer.
  claim if fails and @ratios.portions() returns portions {
    every counts: List<Int> { not rounding.shows_every_part(counts, portions, total) }
  }

  claim if @round(total) returns plain and plain.all(((_, count)) => count != 0) {
    succeeds and result == plain
  }

  claim if succeeds and @round(total) returns plain {
    rounding.takes_from_highest(
      result.map(((_, count)) => count),
      plain.map(((_, count)) => count),
      @ratios.portions(),
      total,
    )
  }

  if total < 0 { fail :negative_total }
  if total < @parts.size() { fail :fewer_units_than_parts(@parts.size()) }
  portions = @ratios.portions()
  plain = rounding.apportion(portions, @ratios.logs, total)
  counts = rounding.raise_zeros(plain, portions, @ratios.logs, total) else fail :no_units_to_spare
  @parts.paired_with(counts)
}

// A row in whole units for each group and each part, with a group's followed by those within it.
// A group's members add up to exactly its number, and the outermost rows to exactly `total`.
pub fn Composition.subtotals(self, grouping: Grouping, total: Int) -> List<Row> fails Problem {
  claim fails == (total < 0 or not fits(grouping, @parts))
  claim if succeeds {
    subtotals.add_up(result, total) and every row in result { row.units >= 0 }
  }

  claim if succeeds {
    tree_of(grouping, @parts).is_shown_by(result, @ratios.portions(), total)
  }

  if total < 0 { fail :negative_total }
  tree_of(grouping, @parts).rows(@ratios, total)
}

// Prints as "rent 66.7%, food 33.3%", with figures that add up to exactly 100.0.
pub Composition is Shown {
  fn text(self) -> Text {
    claim if @round(1000) returns tenths { result == percent.listed(tenths) }

    percent.listed(@round(1000) catch _ { panic("1000 isn't negative") })
  }
}
