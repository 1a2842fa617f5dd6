// Why whole weights keep the proportions of the floats that they were made from.

part of weights

proof fn weights_keep_their_ratio(weight: Weight, top: Weight, size: F64, total: F64) {
  require 0.0 <= size <= 1.0, 1.0 <= total <= 1e15
  require stands_for(weight, size / total), stands_for(top, 1.0 / total)

  claim is_scaled_from(weight, top, size)

  errors_stay_small(
    F64(weight) / F64(heaviest),
    F64(top) / F64(heaviest),
    size / total,
    1.0 / total,
    size,
  )
}

proof fn errors_stay_small(part: F64, top: F64, exact_part: F64, exact_top: F64, size: F64) {
  require 0.0 <= part <= 1.0, 0.0 <= top <= 1.0, 0.0 <= exact_part <= 1.0, 0.0 <= exact_top <= 1.0
  require 0.0 <= size <= 1.0, fractions.is_in_proportion(exact_part, exact_top, size)
  require (part - exact_part).abs() <= 1e-18 + exact_part * 1e-15
  require (top - exact_top).abs() <= 1e-18 + exact_top * 1e-15

  claim (top * size - part).abs() <= 4e-18 + part * 5e-15
}

proof fn the_largest_is_above_average(top: Weight, total: F64, count: Size) {
  require 1.0 <= total <= F64(count), count <= 1 << 48, stands_for(top, 1.0 / total)

  claim is_above_average(top, count)
}
