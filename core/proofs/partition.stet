// Why a tree is built for just those contrasts that fit together, and has n - 1 branches.
//
// While it's built, it's a forest, and `roots` has the highest node above each part. Two parts have
// the same root only if a contrast has joined them, and each branch leaves one root fewer.

part of partition

pub spec fn is_group(parts: [Size], part_count: Int) -> Bool {
  parts.all_distinct(part => part) and every part in parts { part < part_count }
}

spec fn Partition.has_grown_from(self, before: Partition) -> Bool {
  @part_count == before.part_count and before.sizes.is_prefix_of(@sizes)
}

spec fn Branch.has(self, node: Int) -> Bool { @numerator == node or @denominator == node }

// Whether each branch has two different nodes that come before it, and that no other branch has.
spec fn is_forest(branches: [Branch], part_count: Int) -> Bool {
  every at, branch in branches {
    branch.numerator < part_count + at
      and branch.denominator < part_count + at
      and branch.numerator != branch.denominator
      and every before in 0..at {
        not branches[before].has(branch.numerator) and not branches[before].has(branch.denominator)
      }
  }
}

// Whether no branch has this node yet.
spec fn Partition.is_top(self, node: Int) -> Bool {
  claim if result { node < @sizes.size }

  node < @sizes.size and every branch in @branches { not branch.has(node) }
}

// Whether each of `made` is a top that's new or is one of `used`, and the other tops still are.
spec fn Partition.has_replaced_tops(self, before: Partition, used: [Size], made: [Size]) -> Bool {
  made.all_distinct(node => node)
    and made.all(node => @is_top(node) and (node >= before.sizes.size or used.has(node)))
    and every node: Size {
      if before.is_top(node) and not used.has(node) { @is_top(node) }
    }
}

spec fn unique(nodes: [Size]) -> [Size] {
  claim result.all_distinct(node => node)
  claim every node: Size { result.has(node) == nodes.has(node) }

  last = nodes.last() else return []
  before = unique(nodes[..nodes.size - 1])
  if before.has(last) { before } else { before + [last] }
}

spec fn roots_of(group: [Size], roots: [Size]) -> [Size] {
  unique(group.map(part => roots.get(part) else 0))
}

// The parts that have one of these nodes as their root.
spec fn parts_under(nodes: [Size], roots: [Size]) -> [Int] {
  claim result.all_distinct(part => part)
  claim every part in result { 0 <= part < roots.size and nodes.has(roots[part]) }
  claim every part, root in roots {
    if nodes.has(root) { result.has(part) }
  }

  last = roots.last() else return []
  before = parts_under(nodes, roots[..roots.size - 1])
  if nodes.has(last) { before + [roots.size - 1] } else { before }
}

spec fn total_size(nodes: [Size], sizes: [Size]) -> Int {
  nodes.sum(node => sizes.get(node) else 0)
}

// Whether each root's size is the number of parts that it has.
spec fn counts_parts(sizes: [Size], roots: [Size]) -> Bool {
  every root in roots {
    root < sizes.size and sizes[root] == parts_under([root], roots).size
  }
}

// Whether the group is made of whole trees.
spec fn is_closed(group: [Size], roots: [Size]) -> Bool {
  every part in group {
    every other, root in roots {
      if roots.get(part) == root { group.has(other) }
    }
  }
}

// Whether two parts have the same root just when one of these contrasts has them both.
spec fn joins_just(roots: [Size], done: [IndexedContrast]) -> Bool {
  every a in 0..roots.size {
    every b in 0..roots.size {
      (roots[a] == roots[b])
        == (a == b or done.any(contrast => contrast.parts().has(a) and contrast.parts().has(b)))
    }
  }
}

spec fn is_moved(parts: [Size], root: Size, before: [Size], after: [Size]) -> Bool {
  after.size == before.size and every part, now in after {
    now == if parts.has(part) { root } else { before[part] }
  }
}

// Whether these parts have become a tree of their own, and the other trees are as they were.
spec fn is_joined(parts: [Size], before: [Size], after: [Size]) -> Bool {
  after.size == before.size and every a in 0..after.size {
    every b in 0..after.size {
      (after[a] == after[b])
        == if parts.has(a) or parts.has(b) {
          parts.has(a) and parts.has(b)
        } else {
          before[a] == before[b]
        }
    }
  }
}

proof fn same_members_same_size<T: Exact>(a: [T], b: [T]) {
  require a.all_distinct(item => item), b.all_distinct(item => item)
  require a.all(item => b.has(item)), b.all(item => a.has(item))

  claim a.size == b.size

  pigeonhole(a, item => item, b)
  pigeonhole(b, item => item, a)
}

proof fn each_number_once(numbers: [Size], count: Size) {
  require is_group(numbers, count), every number in 0..count { numbers.has(number) }

  claim numbers.size == count

  pigeonhole_in_range(numbers, number => Int(number), 0, count)
  pigeonhole(range_list(0, count), number => number, numbers.map(number => Int(number)))
}

proof fn both_are_groups(contrast: IndexedContrast, part_count: Int) {
  require contrast.is_valid(part_count)

  claim is_group(contrast.numerator, part_count) and is_group(contrast.denominator, part_count)
  claim every part in contrast.numerator { not contrast.denominator.has(part) }
}

proof fn parts_start_apart(roots: [Size], sizes: [Size]) {
  require sizes.size == roots.size, every part, root in roots { root == part and sizes[part] == 1 }

  claim counts_parts(sizes, roots) and unique(roots).size == roots.size

  same_members_same_size(unique(roots), roots)
  prove every root in roots { parts_under([root], roots).size == 1 } by {
    same_members_same_size(parts_under([root], roots), [Int(root)])
  }
}

proof fn sizes_add_up(nodes: [Size], roots: [Size], sizes: [Size]) {
  require counts_parts(sizes, roots),
    nodes.all_distinct(node => node),
    nodes.all(node => roots.has(node))

  claim total_size(nodes, sizes) == parts_under(nodes, roots).size

  if nodes.last() is some(last) {
    others = nodes[..nodes.size - 1]
    sizes_add_up(others, roots, sizes)
    one_more_tree(nodes, others, last, roots)
  }
}

proof fn one_more_tree(nodes: [Size], others: [Size], last: Size, roots: [Size]) {
  require nodes == others + [last], not others.has(last)

  claim parts_under(nodes, roots).size
    == parts_under(others, roots).size + parts_under([last], roots).size

  if roots.size > 0 { one_more_tree(nodes, others, last, roots[..roots.size - 1]) }
}

// A group lies under its own roots, so it's all that's there just if the two are the same size.
proof fn closed_groups_fill_their_trees(
  group: [Size],
  nodes: [Size],
  roots: [Size],
  sizes: [Size],
) {
  require is_group(group, roots.size), counts_parts(sizes, roots), nodes.all_distinct(node => node)
  require every part in group { nodes.has(roots[part]) }
  require every node in nodes {
    any part in group { roots[part] == node }
  }

  claim (total_size(nodes, sizes) == group.size) == is_closed(group, roots)

  sizes_add_up(nodes, roots, sizes)
  under = parts_under(nodes, roots)
  pigeonhole(group, part => Int(part), under)
  if is_closed(group, roots) { same_members_same_size(group.map(part => Int(part)), under) }
}

proof fn moving_keeps_the_counts(
  contrast: IndexedContrast,
  root: Size,
  before: [Size],
  after: [Size],
  old_sizes: [Size],
  sizes: [Size],
) {
  require contrast.is_valid(before.size), is_moved(contrast.parts(), root, before, after)
  require is_closed(contrast.numerator, before), is_closed(contrast.denominator, before)
  require counts_parts(old_sizes, before), old_sizes.is_prefix_of(sizes)
  require old_sizes.size <= root < sizes.size, sizes[root] == contrast.parts().size

  claim counts_parts(sizes, after) and is_joined(contrast.parts(), before, after)

  prove is_closed(contrast.parts(), before)

  same_members_same_size(parts_under([root], after), contrast.parts().map(part => Int(part)))
  prove every node in after {
    if node != root {
      parts_under([node], after).size == parts_under([node], before).size
    }
  } by {
    prove every other in 0..after.size { (after[other] == node) == (before[other] == node) }
  }
}

proof fn moving_removes_roots(
  contrast: IndexedContrast,
  root: Size,
  before: [Size],
  after: [Size],
) {
  require contrast.is_valid(before.size),
    is_moved(contrast.parts(), root, before, after),
    not before.has(root)
  require is_closed(contrast.numerator, before), is_closed(contrast.denominator, before)

  claim unique(after).size
      + roots_of(contrast.numerator, before).size
      + roots_of(contrast.denominator, before).size
    == unique(before).size + 1

  both_are_groups(contrast, before.size)
  (top, bottom) = (roots_of(contrast.numerator, before), roots_of(contrast.denominator, before))

  // The groups are whole trees, so the roots that go are just those of their parts.
  prove every part, node in before { top.has(node) == contrast.numerator.has(part) }

  // The same goes for the denominator.
  prove every part, node in before { bottom.has(node) == contrast.denominator.has(part) }
  prove every node in top { before.has(node) and not bottom.has(node) }
  prove every node in after {
    not top.has(node) and not bottom.has(node) and (node == root or before.has(node))
  }

  prove every part, node in before { top.has(node) or bottom.has(node) or after[part] == node }
  same_members_same_size(unique(after) + top + bottom, unique(before) + [root])
}

proof fn sorting_keeps_the_fit(
  chosen: [IndexedContrast],
  indexes: [Int],
  sorted: [IndexedContrast],
) {
  require indexes.size == sorted.size, indexes.all_distinct(index => index)
  require every at, index in indexes { 0 <= index < chosen.size and sorted[at] == chosen[index] }
  require every index in 0..chosen.size { indexes.has(index) }

  claim fit_together(sorted) == fit_together(chosen)
}

// The next contrast's groups are made of whole trees just if it fits with all the smaller ones.
proof fn closed_groups_fit(roots: [Size], sorted: [IndexedContrast], step: Int) {
  require 0 <= step < sorted.size, joins_just(roots, sorted[..step]), fit_together(sorted[..step])
  require every contrast in sorted { contrast.is_valid(roots.size) }
  require every done in sorted[..step] { done.parts().size <= sorted[step].parts().size }

  claim if is_closed(sorted[step].numerator, roots) and is_closed(sorted[step].denominator, roots) {
    fit_together(sorted[..step + 1])
  } else {
    not fit_together(sorted)
  }

  next = sorted[step]
  closed_means_clear(roots, sorted[..step], next)
  prove every at in 0..step {
    if next.is_clear_of(sorted[at]) { sorted[at].is_clear_of(next) }
  } by {
    a_larger_one_is_not_inside(next, sorted[at], roots.size)
  }
}

proof fn closed_means_clear(roots: [Size], done: [IndexedContrast], next: IndexedContrast) {
  require joins_just(roots, done),
    next.is_valid(roots.size),
    every contrast in done { contrast.is_valid(roots.size) }

  claim (is_closed(next.numerator, roots) and is_closed(next.denominator, roots))
    == done.all(contrast => contrast.is_clear_of(next))
}

proof fn a_larger_one_is_not_inside(
  larger: IndexedContrast,
  smaller: IndexedContrast,
  part_count: Int,
) {
  require larger.is_valid(part_count),
    smaller.is_valid(part_count),
    smaller.parts().size <= larger.parts().size
  require larger.is_clear_of(smaller)

  claim smaller.is_clear_of(larger)

  if larger.parts().all(part => smaller.numerator.has(part)) {
    pigeonhole(larger.parts(), part => part, smaller.numerator)
  }

  if larger.parts().all(part => smaller.denominator.has(part)) {
    pigeonhole(larger.parts(), part => part, smaller.denominator)
  }
}

proof fn joining_one_more(before: [Size], after: [Size], sorted: [IndexedContrast], step: Int) {
  require 0 <= step < sorted.size,
    joins_just(before, sorted[..step]),
    is_joined(sorted[step].parts(), before, after)
  require is_closed(sorted[step].numerator, before), is_closed(sorted[step].denominator, before)

  claim joins_just(after, sorted[..step + 1])
}
