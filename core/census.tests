import sha256 { sha256 }

fn census_of(name: Int, count: Int, times: Int) -> Census {
  var once = Census.empty(), all = Census.empty()
  for at in 0..count { once.add(Census.of_sample(sha256("{name} {at}"))) }
  for _ in 0..times { all.add(once) }
  all
}

test "samples that aren't repeated aren't wasteful, and those that are there 30 times are" {
  count = each(1, 32, 1000)
  for name in 0..100 {
    expect not census_of(name, count, 1).is_wasteful()
    expect census_of(name, count, 30).is_wasteful()
  }
}

test "repeats can double without end" {
  var census = census_of(0, 10, 1)
  for _ in 0..200 { census.add(copy census) }
  expect census.is_wasteful()
}
