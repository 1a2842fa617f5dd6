import composition { Basis, Composition, Contrast, Coordinates }
import ./helpers {
  Count, WideSample, contrast, is_close, is_valid, matches, names, of, recorded_samples,
  with_a_zero,
}

fn plain_balance(whole: Composition, of_groups: Contrast) -> F64 {
  (r, s) = (F64(of_groups.numerator.size), F64(of_groups.denominator.size))
  var gap = 0.0
  for name in of_groups.numerator { gap += whole.share(name).ln() / r }
  for name in of_groups.denominator { gap -= whole.share(name).ln() / s }
  (r * s / (r + s)).sqrt() * gap
}

fn ordinary_distance(a: [F64], b: [F64]) -> F64 {
  var total = 0.0
  for at in 0..a.size { total += (a[at] - b[at]).powi(2) }
  total.sqrt()
}

test "a coordinate contrasts the chosen groups" {
  basis = Basis(["a", "b", "c"], [contrast(["a"], ["b"]), contrast(["c"], ["a", "b"])])
  values = basis.coordinates(Composition([("c", 8.0), ("b", 4.0), ("a", 1.0)])).values
  expect is_close(values[0], F64(0.5).sqrt() * F64(0.25).ln())
  expect is_close(values[1], F64(2.0 / 3.0).sqrt() * F64(4.0).ln())
}

test "the chosen contrasts come first, and the rest are filled in" {
  expect Basis(names[..5], [contrast(["d", "b"], ["e"])]).contrasts() == [
    contrast(["b", "d"], ["e"]),
    contrast(["a", "b", "d", "e"], ["c"]),
    contrast(["a"], ["b", "d", "e"]),
    contrast(["d"], ["b"]),
  ]
}

// Each digit in base 3 puts one of four parts in the numerator, the denominator or neither.
fn signs(code: Int) -> List<Int> { List.filled_by(4, at => code / Int(3).pow(at) % 3 - 1) }

fn contrast_of(signs: [Int]) -> Contrast {
  var groups = Contrast { numerator: [], denominator: [] }
  for at, sign in signs {
    if sign > 0 { groups.numerator.push(names[at]) }
    if sign < 0 { groups.denominator.push(names[at]) }
  }

  groups
}

fn is_apart_or_within(inner: [Int], outer: [Int]) -> Bool {
  var sides = Set<Int>()
  for at, sign in inner {
    if sign != 0 { sides.put(outer[at]) }
  }

  sides.size == 1
}

test "every choice of three contrasts among four parts is sound or is refused" {
  (x, y) = (of([1.0, 20.0, 3.0, 0.5]), of([7.0, 2.0, 11.0, 5.0]))
  all = List.filled_by(81, code => signs(code)).filter(row => row.has(1) and row.has(-1))
  for code in 0..all.size.pow(3) {
    rows = [all[code % 50], all[code / 50 % 50], all[code / 2500]]
    fits = [(0, 1), (0, 2), (1, 2)].all(((i, j)) => {
      is_apart_or_within(rows[i], rows[j]) or is_apart_or_within(rows[j], rows[i])
    })

    chosen = rows.map(row => contrast_of(row))
    basis = Basis(names[..4], chosen) catch :crossing_contrast(_) {
      expect not fits
      continue
    }

    expect fits and basis.contrasts() == chosen
    (u, v) = (basis.coordinates(x), basis.coordinates(y))
    expect is_close(ordinary_distance(u.values, v.values), x.distance(y))
    expect matches(basis.composition(u), [1.0, 20.0, 3.0, 0.5])
  }
}

type Side = Int where -1 <= it <= 1

// The rows' contrasts, but for any that doesn't fit with those before it.
fn fitting(rows: [[Side; 8]]) -> List<Contrast> {
  var chosen = List<Contrast>()
  for row in rows {
    more = chosen + [contrast_of(row.map(side => Int(side)))]
    _ = Basis(names, more) catch :crossing_contrast(_) | :empty_group(_) { continue }
    chosen = more
  }

  chosen
}

test "any basis keeps shares and distances" (rows: List<[Side; 8]>, a: [Count; 8], b: [Count; 8]) {
  chosen = fitting(rows)
  basis = Basis(names, chosen)
  expect basis.contrasts().size == 7 and basis.contrasts()[..chosen.size] == chosen

  (x, y) = (of(a.map(count => F64(count))), of(b.map(count => F64(count))))
  (u, v) = (basis.coordinates(x), basis.coordinates(y))
  for at, groups in basis.contrasts() {
    expect u.values[at].is_near(plain_balance(x, groups), 1e-13)
    expect basis.coordinates(x.add(y)).values[at].is_near(u.values[at] + v.values[at], 1e-13)
  }

  expect ordinary_distance(u.values, v.values).is_near(x.distance(y), 1e-13)
  expect matches(basis.composition(u), a.map(count => F64(count)))
}

fn is_refused(basis: Basis, coordinates: Coordinates) -> Bool {
  _ = basis.composition(coordinates) catch :another_basis { return true }
  false
}

fn with_groups_reversed(contrasts: [Contrast]) -> List<Contrast> {
  contrasts.map(groups => Contrast {
    numerator: groups.numerator.reversed(),
    denominator: groups.denominator.reversed(),
  })
}

test "each basis of four parts converts its own coordinates, and refuses all the others'" {
  all = List.filled_by(81, code => signs(code)).filter(row => row.has(1) and row.has(-1))
  var made = List<Coordinates>(), twins = List<Basis>()
  for code in 0..all.size.pow(3) {
    chosen = [all[code % 50], all[code / 50 % 50], all[code / 2500]].map(row => contrast_of(row))
    basis = Basis(names[..4], chosen) catch :crossing_contrast(_) { continue }
    made.push(basis.coordinates(of([1.0, 20.0, 3.0, 0.5])))
    twins.push(Basis(["c", "a", "d", "b"], with_groups_reversed(chosen)))
  }

  expect made.size == 720  // There are 120 trees, and 6 orders for each one's contrasts.
  for i, coordinates in made {
    for j, twin in twins { expect is_refused(twin, coordinates) == (i != j) }
  }
}

fn as_sets(basis: Basis) -> List<(Set<Text>, Set<Text>)> {
  basis.contrasts().map(groups => (Set.of(groups.numerator), Set.of(groups.denominator)))
}

type Place = Int where 0 <= it < 7

type Change =
  | reorder_parts(Place, Place)
  | reorder_groups
  | reorder_contrasts(Place, Place)
  | flip(Place)
  | leave_to_fill
  | rename(Place)

test "a basis that's changed step by step converts just while it's the same" (
  rows: List<[Side; 8]>,
  counts: [Count; 8],
  changes: List<Change>,
) {
  maker = Basis(names, fitting(rows))
  coordinates = maker.coordinates(of(counts.map(count => F64(count))))
  var parts = copy names, chosen = maker.contrasts()
  for change in changes {
    match change {
      :reorder_parts(i, j) => parts.swap(i, j + 1)
      :reorder_groups => chosen = with_groups_reversed(chosen)
      :reorder_contrasts(i, j) => chosen.swap(i, j)
      :flip(at) => chosen[at] = Contrast {
        numerator: chosen[at].denominator,
        denominator: chosen[at].numerator,
      }
      :leave_to_fill => chosen.truncate(6)
      :rename(at) => {
        name = copy parts[at]
        parts[at] = "{name}'"
        for edit groups in chosen {
          if groups.numerator.find(name) is some(i) { groups.numerator[i] = parts[at] }
          if groups.denominator.find(name) is some(i) { groups.denominator[i] = parts[at] }
        }
      }
    }

    basis = Basis(parts, chosen)
    chosen = basis.contrasts()
    if Set.of(parts) == Set.of(names) and as_sets(basis) == as_sets(maker) {
      back = basis.composition(coordinates)
      expect back.names() == parts and matches(back.keep(names), counts.map(count => F64(count)))
    } else {
      expect is_refused(basis, coordinates)
    }
  }
}

test "extreme shares come back too" (sample: WideSample) {
  basis = Basis(names[..4], [contrast(["c"], ["a", "b", "d"])])
  expect matches(basis.composition(basis.coordinates(sample.whole())), sample.amounts(), 1e-12)
}

test "any coordinates give valid shares or are refused" (values: [F64; 3]) {
  basis = Basis(names[..4])
  expect is_valid(basis.composition(Coordinates(values)) catch :too_extreme | :not_finite {
    return
  })
}

test "one part has no coordinates" {
  expect Basis(["a"]).coordinates(of([5.0])).values.is_empty()
  expect matches(Basis(["a"]).composition(Coordinates([])), [1.0])
}

test "the records travel with coordinates that are edited" {
  basis = Basis(names[..3])
  var coordinates = basis.coordinates(with_a_zero("Monday"))
  coordinates.values[0] += 1.0
  expect coordinates.replacements() == with_a_zero("Monday").replacements()
  expect recorded_samples(basis.composition(coordinates)) == ["Monday"]
}

expect Basis([]) fails :no_parts
expect Basis(names, [contrast(["a"], [])]) fails :empty_group(0)
expect Basis(names, [contrast(["a"], ["x"])]) fails :unknown_part("x")
expect Basis(names, [contrast(["a", "b"], ["b", "c"])]) fails :repeated_part("b")
expect Basis(names, [contrast(["a"], ["b"]), contrast(["b"], ["c"])]) fails :crossing_contrast(1)
expect Basis(["a", "b"]).coordinates(of([1.0])) fails :unmatched_part("b")
expect Basis(["a", "b"]).composition(Coordinates([])) fails :wrong_coordinate_count(1)
expect Basis(["a", "b"]).composition(Coordinates([F64.nan()])) fails :not_finite
expect Basis(["a", "b"]).composition(Coordinates([each(491.0, -1.7e308)])) fails :too_extreme

// A contrast isn't within one group of itself, whichever way round it's written.
expect Basis(names, [
  contrast(["a"], ["b"]),
  each(contrast(["a"], ["b"]), contrast(["b"], ["a"])),
]) fails :crossing_contrast(1)

test "a basis of any size has one coordinate fewer than it has parts, and keeps distances" {
  for count in 1..=40 {
    labels = List.filled_by(count, at => "part {at}")
    x = Composition(List.filled_by(count, at => (labels[at][..], F64(at + 1))))
    y = Composition(List.filled_by(count, at => (labels[at][..], F64(at * at % 7 + 1))))
    basis = Basis(labels)
    (u, v) = (basis.coordinates(x), basis.coordinates(y))
    expect u.values.size == count - 1
    expect is_close(ordinary_distance(u.values, v.values), x.distance(y))
    expect matches(basis.composition(u), List.filled_by(count, at => F64(at + 1)))
  }
}
