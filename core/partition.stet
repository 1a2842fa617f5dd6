// A binary tree over a whole's parts. Each branch contrasts the two groups of parts below it, and
// gives one coordinate, which is known as a balance or an isometric log-ratio.

import ./problem { Problem }
import ./ratios { Log, natural_log_of_step }

// Two groups of parts, by position.
pub data Groups { numerator: List<Size>, denominator: List<Size> }

// Its two children, as nodes.
type Branch { numerator: Size, denominator: Size }

// The first nodes are the parts, and the branches follow them, each after its children.
pub type Partition {
  pub readonly part_count: Size,
  branches: List<Branch>,
  // How many parts are below each node.
  sizes: List<Size>,
  // The branch that gives each coordinate.
  order: List<Size>,
}

// Builds a tree that has a branch for each chosen contrast, and whatever others it needs. A group
// can't be empty, and no part can be in a contrast twice.
pub fn Partition.new(part_count: Size, chosen: [Groups]) -> Partition fails Problem {
  claim if succeeds { result.part_count == part_count }

  var tree = Partition { part_count, branches: [], sizes: List.filled(part_count, 1), order: [] }
  var roots = List.filled_by(part_count, part => Size(part))
  var order = List.filled(chosen.size, Size(0))

  // The tree grows upward, so a contrast has to come after those that are inside its groups.
  indexes = List.filled_by(chosen.size, index => index)
  for index in indexes.sorted_by(at => chosen[at].numerator.size + chosen[at].denominator.size) {
    groups = chosen[index]
    numerator = tree.gather(groups.numerator, roots) else fail :crossing_contrast(index)
    denominator = tree.gather(groups.denominator, roots) else fail :crossing_contrast(index)
    order[index] = tree.branches.size
    root = tree.join(numerator, denominator)
    for part in groups.numerator + groups.denominator { roots[part] = root }
  }

  _ = tree.join_all(Set.of(roots).into_list())
  var all = Set.of(order)
  for branch in reverse 0..tree.branches.size { all.put(branch) }
  tree.order = all.into_list()
  tree
}

// Returns a node with exactly the group's parts below it, given the highest node above each part.
// Returns none if the group holds only some of an earlier contrast. Their coordinates would then
// depend on each other, and distances wouldn't be kept.
fn Partition.gather(edit self, group: [Size], roots: [Size]) -> Size? {
  nodes = Set.of(group.map(part => roots[part])).into_list()
  if nodes.sum(node => @sizes[node]) != group.size { return none }
  @join_all(nodes)
}

// Joins neighbors in rounds, which keeps the tree shallow.
fn Partition.join_all(edit self, take nodes: List<Size>) -> Size {
  while nodes.size > 1 {
    decreases nodes.size

    var joined = List<Size>()
    for pair in 0..nodes.size / 2 { joined.push(@join(nodes[2 * pair], nodes[2 * pair + 1])) }
    if nodes.size % 2 == 1 { joined.push(nodes[nodes.size - 1]) }
    nodes = joined
  }

  nodes[0]
}

fn Partition.join(edit self, numerator: Size, denominator: Size) -> Size {
  @branches.push(Branch { numerator, denominator })
  @sizes.push(@sizes[numerator] + @sizes[denominator])
  @sizes.size - 1
}

// Returns the groups that each coordinate contrasts.
pub fn Partition.groups(self) -> List<Groups> {
  var below = List.filled_by(@part_count, part => List.filled(1, Size(part)))
  for branch in @branches {
    below.push((below[branch.numerator] + below[branch.denominator]).sorted())
  }

  @order.map(at => Groups {
    numerator: below[@branches[at].numerator],
    denominator: below[@branches[at].denominator],
  })
}

// For groups of r and s parts, a balance is sqrt(rs / (r + s)) times the gap between their mean
// logs.
pub fn Partition.balances(self, logs: [Log]) -> List<F64> {
  require logs.size == @part_count

  var sums = logs.map(log => i128(log))
  for branch in @branches { sums.push(sums[branch.numerator] + sums[branch.denominator]) }

  @order.map(at => {
    branch = @branches[at]
    (r, s) = (@sizes[branch.numerator], @sizes[branch.denominator])
    gap = F64(sums[branch.numerator] * s - sums[branch.denominator] * r) / (F64(r) * F64(s))
    gap * balance_per_step(r, s)
  })
}

// Undoes `balances`, and returns logs whose mean is 0.
pub fn Partition.logs(self, balances: [F64]) -> List<F64> {
  require balances.size == @order.size

  claim result.size == @part_count

  var by_branch = List.filled(@branches.size, 0.0)
  for at, balance in balances { by_branch[@order[at]] = balance }

  var means = List.filled(@sizes.size, 0.0)
  for at, branch in reverse @branches {
    (r, s) = (@sizes[branch.numerator], @sizes[branch.denominator])
    gap = by_branch[at] / balance_per_step(r, s)
    mean = means[@part_count + at]
    means[branch.numerator] = mean + gap * F64(s) / F64(r + s)
    means[branch.denominator] = mean - gap * F64(r) / F64(r + s)
  }

  means[..@part_count]
}

fn balance_per_step(r: Size, s: Size) -> F64 {
  (F64(r) * F64(s) / F64(r + s)).sqrt() * natural_log_of_step
}
