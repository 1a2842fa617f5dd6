// A binary tree over a whole's parts. Each branch contrasts the two groups of parts below it, and
// gives one coordinate, which is known as a balance or an isometric log-ratio.

part proofs/partition, proofs/outline

import ./parts { Parts }
import ./problem { Problem }
import ./ratios { Log, natural_log_of_step }

// A contrast that gives its parts by their positions, and not by their names.
pub data IndexedContrast { numerator: List<Size>, denominator: List<Size> }

// Its two children, as nodes.
type Branch { numerator: Size, denominator: Size }

// The first nodes are the parts, and the branches follow them, each after its children.
pub type Partition {
  pub readonly part_count: Size,
  branches: List<Branch>,
  // How many parts are below each node.
  sizes: List<Size>,
  // The branch that gives each coordinate.
  order: List<Size>,
}
  claim @sizes.size == @part_count + @branches.size and is_forest(@branches, @part_count)

// A tree in terms that don't depend on the order of its parts, or on how it was built. It takes
// room in proportion to the number of parts, which a list of the contrasts' groups wouldn't.
pub type Outline {
  // Each coordinate's numerator and denominator.
  sides: List<(Side, Side)>,
  // A part that's alone is on no side.
  only_part: Text?,
}

// One part, or all the parts that another coordinate contrasts.
type Side = part(Text) | coordinate(Size)

pub spec fn IndexedContrast.parts(self) -> [Size] { @numerator + @denominator }

// Whether neither group is empty, and no part is unknown or in the contrast twice.
pub spec fn IndexedContrast.is_valid(self, part_count: Int) -> Bool {
  @numerator.size > 0 and @denominator.size > 0 and is_group(@parts(), part_count)
}

// Whether this contrast lies within a single group of the other, or has no part in common with it.
pub spec fn IndexedContrast.is_clear_of(self, other: IndexedContrast) -> Bool {
  @parts().all(part => other.numerator.has(part))
    or @parts().all(part => other.denominator.has(part))
    or @parts().all(part => not other.parts().has(part))
}

pub spec fn fit_together(chosen: [IndexedContrast]) -> Bool {
  every i, a in chosen {
    every j, b in chosen { i == j or a.is_clear_of(b) or b.is_clear_of(a) }
  }
}

pub spec fn Partition.coordinate_count(self) -> Int { @order.size }

// Whether the parts have become one tree, and each branch gives one coordinate.
pub spec fn Partition.is_complete(self) -> Bool {
  @branches.size == @part_count - 1
    and @order.size == @branches.size
    and is_group(@order, @branches.size)
    and every branch in 0..@branches.size { @order.has(branch) }
}

// Builds a tree that has a branch for each chosen contrast, and whatever others it needs.
pub fn Partition.new(part_count: Size, chosen: [IndexedContrast]) -> Partition fails Problem {
  proved require part_count > 0, every contrast in chosen { contrast.is_valid(part_count) }

  claim succeeds == fit_together(chosen)
  claim if succeeds {
    result.part_count == part_count
      and result.coordinate_count() == part_count - 1
      and result.is_complete()
  }

  var tree = Partition { part_count, branches: [], sizes: List.filled(part_count, 1), order: [] }
  var roots = List.filled_by(part_count, part => Size(part))
  var order = List.filled(chosen.size, Size(0))
  proof parts_start_apart(roots, tree.sizes)

  // The tree grows upward, so a contrast has to come after those that are inside its groups.
  indexes = List.filled_by(chosen.size, index => index)
  by_size = indexes.sorted_by(at => chosen[at].numerator.size + chosen[at].denominator.size)
  spec sorted = by_size.map(index => chosen[index])
  proof sorting_keeps_the_fit(chosen, by_size, sorted)
  for step, index in by_size {
    invariant tree.part_count == part_count and roots.size == part_count
    invariant counts_parts(tree.sizes, roots)
      and tree.branches.size + unique(roots).size == part_count
    invariant every root in roots { tree.is_top(root) }
    invariant joins_just(roots, sorted[..step]) and fit_together(sorted[..step])
    invariant order.size == chosen.size
      and every branch in order { step == 0 and branch == 0 or branch < tree.branches.size }

    proof closed_groups_fit(roots, sorted, step)
    spec before = roots
    order[index] = tree.add_contrast(chosen[index], edit roots) else fail :crossing_contrast(index)
    proof joining_one_more(before, roots, sorted, step)
  }

  tops = Set.of(roots).into_list()
  proof same_members_same_size(tops, unique(roots))
  _ = tree.join_all(tops)
  var all = Set.of(order)
  for branch in reverse 0..tree.branches.size {
    invariant every other: Size {
      all.has(other) == (order.has(other) or branch <= other < tree.branches.size)
    }

    all.put(branch)
  }

  prove every branch: Size { all.has(branch) == (branch < tree.branches.size) }
  spec every_branch = all
  tree.order = all.into_list()
  prove every branch: Size { tree.order.has(branch) == every_branch.has(branch) }
  proof each_number_once(tree.order, tree.branches.size)
  tree
}

// Returns the new branch, and makes it the root of the contrast's parts. `roots` has the highest
// node above each part. Returns none if a group holds only some of an earlier contrast. Their
// coordinates would then depend on each other, and distances wouldn't be kept.
fn Partition.add_contrast(edit self, contrast: IndexedContrast, edit roots: List<Size>) -> Size? {
  proved require contrast.is_valid(roots.size), counts_parts(@sizes, roots)
  proved require every root in roots { @is_top(root) }

  claim if result is not none {
    every root in roots { @is_top(root) }
  }

  claim @part_count == old @part_count and roots.size == (old roots).size
  claim (result is not none)
    == (is_closed(contrast.numerator, old roots) and is_closed(contrast.denominator, old roots))
  claim if result is some(branch) {
    old @branches.size <= branch < @branches.size
      and counts_parts(@sizes, roots)
      and @branches.size + unique(roots).size == old @branches.size + unique(old roots).size
      and is_joined(contrast.parts(), old roots, roots)
  }

  spec sizes_before = @sizes
  spec roots_before = roots

  proof both_are_groups(contrast, roots.size)
  numerator = try @gather(contrast.numerator, roots)
  denominator = try @gather(contrast.denominator, roots)
  root = @join(numerator, denominator)
  prove every part, top in roots { contrast.parts().has(part) or @is_top(top) } by {
    prove roots_of(contrast.numerator, roots).has(top) == contrast.numerator.has(part)
    prove roots_of(contrast.denominator, roots).has(top) == contrast.denominator.has(part)
  }

  for part in contrast.numerator + contrast.denominator { roots[part] = root }

  proof moving_keeps_the_counts(contrast, root, roots_before, roots, sizes_before, @sizes)
  proof moving_removes_roots(contrast, root, roots_before, roots)
  @branches.size - 1
}

// Returns a node with exactly the group's parts below it, if the group is made of whole trees.
fn Partition.gather(edit self, group: [Size], roots: [Size]) -> Size? {
  proved require group.size > 0, is_group(group, roots.size), counts_parts(@sizes, roots)
  proved require every part in group { @is_top(roots[part]) }

  claim if result is some(node) { @has_replaced_tops(old self, roots_of(group, roots), [node]) }
  claim @has_grown_from(old self)
  claim (result is not none) == is_closed(group, roots)
  claim if result is some(node) {
    node < @sizes.size
      and @sizes[node] == group.size
      and @branches.size == old @branches.size + roots_of(group, roots).size - 1
  }

  nodes = Set.of(group.map(part => roots[part])).into_list()
  proof same_members_same_size(nodes, roots_of(group, roots))
  proof closed_groups_fill_their_trees(group, nodes, roots, @sizes)
  if nodes.sum(node => @sizes[node]) != group.size { return none }
  @join_all(nodes)
}

// Joins neighbors in rounds, which keeps the tree shallow.
fn Partition.join_all(edit self, take nodes: List<Size>) -> Size {
  proved require nodes.size > 0,
    nodes.all_distinct(node => node),
    every node in nodes { @is_top(node) }

  claim @has_replaced_tops(old self, old nodes, [result])
  claim @has_grown_from(old self) and @branches.size == old @branches.size + (old nodes).size - 1
  claim result < @sizes.size and @sizes[result] == total_size(old nodes, old @sizes)

  while nodes.size > 1 {
    decreases nodes.size
    invariant @has_replaced_tops(old self, old nodes, nodes)
    invariant @branches.size + nodes.size == old @branches.size + (old nodes).size
    invariant total_size(nodes, @sizes) == total_size(old nodes, old @sizes)

    spec start = self
    var joined = List<Size>()
    for pair in 0..nodes.size / 2 {
      invariant @has_grown_from(start) and @branches.size == start.branches.size + pair
      invariant @has_replaced_tops(start, nodes[..2 * pair], joined)
      invariant total_size(joined, @sizes) == total_size(nodes[..2 * pair], start.sizes)

      joined.push(@join(nodes[2 * pair], nodes[2 * pair + 1]))
    }

    if nodes.size % 2 == 1 { joined.push(nodes[nodes.size - 1]) }
    nodes = joined
  }

  nodes[0]
}

fn Partition.join(edit self, numerator: Size, denominator: Size) -> Size {
  proved require @is_top(numerator), @is_top(denominator), numerator != denominator

  claim @has_replaced_tops(old self, [numerator, denominator], [result])
  claim @has_grown_from(old self) and @branches.size == old @branches.size + 1
  claim result == old @sizes.size and @sizes == old @sizes + [@sizes[result]]
  claim @sizes[result] == @sizes[numerator] + @sizes[denominator]

  @branches.push(Branch { numerator, denominator })
  @sizes.push(@sizes[numerator] + @sizes[denominator])
  @sizes.size - 1
}

// Returns the contrast that gives each coordinate.
pub fn Partition.contrasts(self) -> List<IndexedContrast> {
  proved require @is_complete()

  claim result.size == @coordinate_count()
  claim every at, contrast in result {
    @is_group_under(contrast.numerator, @numerator_of(at))
      and @is_group_under(contrast.denominator, @denominator_of(at))
  }

  var below = List.filled_by(@part_count, part => List.filled(1, Size(part)))
  for at, branch in @branches {
    invariant below.size == @part_count + at
      and every node, group in below { @is_group_under(group, node) }

    below.push((below[branch.numerator] + below[branch.denominator]).sorted())
  }

  @order.map(at => IndexedContrast {
    numerator: below[@branches[at].numerator],
    denominator: below[@branches[at].denominator],
  })
}

pub fn Partition.outline(self, parts: Parts) -> Outline {
  proved require @is_complete(), parts.size() == @part_count

  claim @has_outline(parts, result)

  var coordinates = List.filled(@branches.size, Size(0))
  for coordinate, at in @order {
    invariant coordinates.size == @order.size
      and every done in 0..coordinate { coordinates[@order[done]] == done }

    coordinates[at] = coordinate
  }

  Outline {
    sides: @order.map(
      at => (
        side(@branches[at].numerator, parts, coordinates),
        side(@branches[at].denominator, parts, coordinates),
      )
    ),
    only_part: if parts.size() == 1 { parts.name_at(0) } else { none },
  }
}

fn side(node: Size, parts: Parts, coordinates: [Size]) -> Side {
  if node < parts.size() {
    :part(parts.name_at(node))
  } else {
    :coordinate(coordinates[node - parts.size()])
  }
}

// For groups of r and s parts, a balance is sqrt(rs / (r + s)) times the gap between their mean
// logs.
pub fn Partition.balances(self, logs: [Log]) -> List<F64> {
  require logs.size == @part_count

  claim result.size == @coordinate_count()

  var sums = logs.map(log => i128(log))
  for branch in @branches { sums.push(sums[branch.numerator] + sums[branch.denominator]) }

  @order.map(at => {
    branch = @branches[at]
    (r, s) = (@sizes[branch.numerator], @sizes[branch.denominator])
    gap = F64(sums[branch.numerator] * s - sums[branch.denominator] * r) / (F64(r) * F64(s))
    gap * balance_per_step(r, s)
  })
}

// Undoes `balances`, and returns logs whose mean is 0.
pub fn Partition.logs(self, balances: [F64]) -> List<F64> {
  require balances.size == @order.size

  claim result.size == @part_count

  var by_branch = List.filled(@branches.size, 0.0)
  for at, balance in balances { by_branch[@order[at]] = balance }

  var means = List.filled(@sizes.size, 0.0)
  for at, branch in reverse @branches {
    (r, s) = (@sizes[branch.numerator], @sizes[branch.denominator])
    gap = by_branch[at] / balance_per_step(r, s)
    mean = means[@part_count + at]
    means[branch.numerator] = mean + gap * F64(s) / F64(r + s)
    means[branch.denominator] = mean - gap * F64(r) / F64(r + s)
  }

  means[..@part_count]
}

fn balance_per_step(r: Size, s: Size) -> F64 {
  (F64(r) * F64(s) / F64(r + s)).sqrt() * natural_log_of_step
}
