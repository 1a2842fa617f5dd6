// Coordinates belong to the basis that made them.

import composition { Basis, Composition, Coordinates, Problem }
import ./helpers { contrast, matches, of, recorded_samples }

const spending_parts: List<Text> = ["rent", "food", "fun"]

fn spending() -> Composition {
  Composition([("rent", 900.0), ("food", 600.0), ("fun", 300.0)])
}

fn needs() -> Basis { Basis(spending_parts, [contrast(["rent", "food"], ["fun"])]) }

fn soil() -> Basis { Basis(["sand", "silt", "clay"]) }

expect "{Problem.another_basis}" == "these coordinates were made by another basis"

test "a basis that would swap the shares refuses them" {
  coordinates = Basis(["a", "b"]).coordinates(of([94.0, 6.0]))
  expect Basis(["b", "a"]).composition(coordinates) fails :another_basis
  expect "{Basis(["b", "a"], [contrast(["a"], ["b"])]).composition(coordinates)}"
    == "b 6.0%, a 94.0%"
}

test "the same basis converts them, however it was built" {
  coordinates = needs().coordinates(spending())
  expect coordinates.values.map(value => value.to_fixed(4)) == ["0.7315", "0.2867"]

  reordered = Basis(
    ["fun", "food", "rent"],
    [contrast(["food", "rent"], ["fun"]), contrast(["rent"], ["food"])],
  )
  expect reordered.composition(coordinates).round(1800)
    == [("fun", 300), ("food", 600), ("rent", 900)]
  for basis in [needs(), Basis(spending_parts)] {
    expect basis.composition(coordinates).round(1800)
      == [("rent", 900), ("food", 600), ("fun", 300)]
  }
}

test "other contrasts, another order of contrasts and other parts are refused" {
  basis = each(
    Basis(spending_parts, [contrast(["rent"], ["food", "fun"])]),
    Basis(spending_parts, [contrast(["rent"], ["food"]), contrast(["rent", "food"], ["fun"])]),
    soil(),
  )

  expect basis.composition(needs().coordinates(spending())) fails :another_basis
}

test "a copy with new values keeps its basis and its records" {
  amounts = [("rent", 900.0), ("food", 600.0), ("fun", 0.0)]
  original = needs().coordinates(Composition.replacing_zeros(amounts, :amount(50.0), sample: "jan"))
  var edited = copy original
  edited.values = [0.0, 0.0]
  back = needs().composition(edited)
  expect back.round(1800) == [("rent", 600), ("food", 600), ("fun", 600)]
  expect recorded_samples(back) == ["jan"] and back.replacements() == original.replacements()
  expect soil().composition(edited) fails :another_basis
}

test "bare values belong to no basis" {
  whole = each(needs(), soil()).composition(Coordinates([0.0, 0.0]))
  expect matches(whole, [1.0, 1.0, 1.0]) and whole.replacements().is_empty()
}

test "a wrong number of values is reported first, and then the basis" {
  var coordinates = needs().coordinates(spending())
  expect Basis(["a", "b"]).composition(coordinates) fails :wrong_coordinate_count(1)
  expect "{Problem.wrong_coordinate_count(1)}" == "the basis takes 1 coordinate"

  coordinates.values = [each(0.0, F64.nan(), 1e300)]
  expect needs().composition(coordinates) fails :wrong_coordinate_count(2)
  expect Basis(["a", "b"]).composition(coordinates) fails :another_basis
}

test "coordinates with no values still have a basis" {
  coordinates = Basis(["a"]).coordinates(of([5.0]))
  expect coordinates.values.is_empty()
  expect "{Basis(["a"]).composition(coordinates)}" == "a 100.0%"
  expect Basis(["b"]).composition(coordinates) fails :another_basis
}
