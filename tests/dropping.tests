import ./helpers { Position, WideSample, matches, names, of }

test "dropping a part rescales the others" (sample: WideSample, dropped: Position) {
  var amounts = sample.amounts(), kept = copy names[..4]
  _ = amounts.remove(dropped)
  _ = kept.remove(dropped)
  rest = sample.whole().drop(names[dropped])
  expect rest.names() == kept
  expect matches(rest, amounts)
  for a in kept {
    for b in kept { expect rest.ratio(a, b) == sample.whole().ratio(a, b) }
  }
}

test "dropping a part that dwarfs the others leaves them intact" {
  expect matches(of([1e290, 1.0, 3.0]).drop("a"), [1.0, 3.0])
}

test "parts are kept in the order that's asked for" {
  rest = of([1.0, 2.0, 3.0]).keep(["c", "a"])
  expect rest.names() == ["c", "a"]
  expect matches(rest, [3.0, 1.0])
}

expect of([1.0]).drop("a") fails :no_parts
expect of([1.0, 2.0]).drop("x") fails :unknown_part("x")
expect of([1.0, 2.0]).keep([]) fails :no_parts
expect of([1.0, 2.0]).keep(["a", "x"]) fails :unknown_part("x")
expect of([1.0, 2.0]).keep(["a", "a"]) fails :repeated_part("a")
