import composition { Group, Grouping, Problem }
import ./helpers { group }

expect Grouping([]) succeeds
expect Grouping([group("x", [])]) fails :no_members("x")
expect Grouping([group("x", ["a"]), group("x", ["b"])]) fails :repeated_group("x")
expect Grouping([group("x", ["a", "b"]), group("y", ["b", "c"])]) fails :repeated_member("b")
expect Grouping([group("x", ["a", "a"])]) fails :repeated_member("a")
expect Grouping([group("x", ["a", "y"]), group("y", ["b", "x"])]) fails :group_within_itself("x")
expect Grouping([group("x", ["x"])]) fails :group_within_itself("x")

test "a group that's only inside a cycle isn't blamed for it" {
  expect Grouping([
    group("z", ["a"]),
    group("x", ["y"]),
    group("y", ["z", "x"]),
  ]) fails :group_within_itself("y")
}

test "each failure's message names its culprit" {
  problem = each(
    Problem.no_members("pets"),
    :repeated_group("pets"),
    :repeated_member("pets"),
    :group_within_itself("pets"),
    :unknown_member("pets"),
    :group_named_as_part("pets"),
  )
  expect "{problem}".contains("\"pets\"")
}

fn is_within(inner: Str, outer: Str, groups: [Group], steps: Int) -> Bool {
  steps > 0 and groups.any(group => {
    group.name == outer
      and group.members.any(
        member => member == inner or is_within(inner, member, groups, steps - 1)
      )
  })
}

// Whether the groups really have this fault.
fn has_fault(groups: [Group], problem: Problem) -> Bool {
  match problem {
    :no_members(name) => groups.any(group => group.name == name and group.members.is_empty())
    :repeated_group(name) => groups.count(group => group.name == name) > 1
    :repeated_member(name) => groups.sum(group => group.members.count(member => member == name)) > 1
    :group_within_itself(name) => is_within(name, name, groups, groups.size)
    else => false
  }
}

test "three small groups are refused just if they have a fault, and for one that they have" {
  names: List<Str> = ["x", "y", "z", "a"]
  var lists: List<List<Str>> = [[]]
  for first in names {
    lists.push([first])
    for second in names { lists.push([first, second]) }
  }

  last = each("z", "x")
  for code in 0..lists.size.pow(3) {
    groups = [
      group("x", lists[code % lists.size]),
      group("y", lists[code / lists.size % lists.size]),
      group(last, lists[code / lists.size / lists.size]),
    ]
    _ = Grouping(groups) catch problem {
      expect has_fault(groups, problem)
      continue
    }

    for name in names {
      expect not has_fault(groups, :no_members(name))
      expect not has_fault(groups, :repeated_group(name))
      expect not has_fault(groups, :repeated_member(name))
      expect not has_fault(groups, :group_within_itself(name))
    }
  }
}
