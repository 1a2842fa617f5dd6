import composition { Composition, Problem }
import ./helpers { of }

fn shown(amounts: [F64], total: Int) -> List<Int> {
  of(amounts).round_at_least_one(total).map(((_, count)) => count)
}

fn plain(amounts: [F64], total: Int) -> List<Int> {
  of(amounts).round(total).map(((_, count)) => count)
}

test "a trace of salt shows as 1, and only in this rounding" {
  soil = Composition([("sand", 612.0), ("silt", 247.0), ("clay", 138.0), ("salt", 3.0)])
  expect soil.round_at_least_one(100) == [("sand", 61), ("silt", 24), ("clay", 14), ("salt", 1)]
  expect soil.round(100) == [("sand", 61), ("silt", 25), ("clay", 14), ("salt", 0)]
}

test "with no 0 to raise, the numbers are plain rounding's" {
  expect shown([612.0, 247.0, 138.0, 3.0], 1000) == [612, 247, 138, 3]
  expect plain([612.0, 247.0, 138.0, 3.0], 1000) == [612, 247, 138, 3]
  expect shown([5.0], 1) == [1]
}

test "the parts that are furthest above their quotas give the units" {
  expect shown([456.0, 307.0, 228.0, 5.0, 4.0], 100) == [45, 30, 23, 1, 1]
  expect plain([456.0, 307.0, 228.0, 5.0, 4.0], 100) == [46, 31, 23, 0, 0]
}

test "a part that has only 1 keeps it" {
  expect shown([6.0, 4.0, 497.0, 493.0], 100) == [1, 1, 49, 49]
  expect plain([6.0, 4.0, 497.0, 493.0], 100) == [1, 0, 50, 49]
}

test "in a tie the smaller part gives, and then the later" {
  expect shown([498.0, 498.0, 4.0], 100) == [50, 49, 1]
  expect shown([298.0, 698.0, 4.0], 100) == [29, 70, 1]
  expect shown([698.0, 298.0, 4.0], 100) == [70, 29, 1]
}

test "the total needs a unit for each part" {
  expect shown([18.0, 9.0, 3.0], 3) == [1, 1, 1]
  expect shown([18.0, 9.0, 3.0], each(2, 0)) fails :fewer_units_than_parts(3)
  expect shown([18.0, 9.0, 3.0], -1) fails :negative_total
  expect "{Problem.fewer_units_than_parts(3)}"
    == "the total is less than the number of parts, 3, so they can't each show at least 1"
}

test "a zero that was replaced shows as 1" {
  minutes = [("sleep", 480.0), ("work", 510.0), ("care", 0.0), ("free", 450.0)]
  day = Composition.replacing_zeros(minutes, :amount(5.0), sample: "Monday")
  expect day.round_at_least_one(24) == [("sleep", 8), ("work", 8), ("care", 1), ("free", 7)]
  expect day.round(24) == [("sleep", 8), ("work", 8), ("care", 0), ("free", 8)]
}

test "a part may be one unit below its quota, and no more" {
  expect shown([990.0, 6.0, 4.0], 100) == [98, 1, 1]
  expect shown([990.0 + 1e-9, 6.0, 4.0], 100) fails :no_units_to_spare
  expect shown([997.0, 1.0, 1.0, 1.0], 100) fails :no_units_to_spare
  expect shown([997.0, 1.0, 1.0, 1.0], 1000) == [997, 1, 1, 1]
  expect "{Problem.no_units_to_spare}"
    == "showing every part as at least 1 would put a part more than one unit below its share"
}
