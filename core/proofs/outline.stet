// Why two trees have equal outlines just if they have the same parts and the same contrasts.
//
// An outline has enough to rebuild each contrast, from the bottom up. And it has nothing more,
// because no two nodes of a tree have the same parts below them.

part of partition

pub spec fn Partition.numerator_of(self, coordinate: Int) -> Size {
  @branches.get(@order.get(coordinate) else 0)?.numerator else 0
}

pub spec fn Partition.denominator_of(self, coordinate: Int) -> Size {
  @branches.get(@order.get(coordinate) else 0)?.denominator else 0
}

// Whether the node is `top`, or is somewhere below it.
spec fn Partition.is_under(self, node: Int, top: Int) -> Bool {
  decreases max(top, 0)

  claim if result { node <= top }

  if node == top { return true }
  branch = @branches.get(top - @part_count) else return false
  @is_under(node, branch.numerator) or @is_under(node, branch.denominator)
}

// Whether the group has the parts below this node, and nothing else.
pub spec fn Partition.is_group_under(self, group: [Size], node: Int) -> Bool {
  every part: Size {
    group.has(part) == (part < @part_count and @is_under(part, node))
  }
}

// Whether the part with this name is below the node.
pub spec fn Partition.has_name(self, parts: Parts, node: Int, name: Str) -> Bool {
  parts.names.position(name) is some(part) and @is_under(part, node)
}

spec fn Partition.has_side(self, parts: Parts, node: Size, side: Side) -> Bool {
  match side {
    :part(name) => parts.names.position(name) == node
    :coordinate(at) => at < @order.size and node == @part_count + @order[at]
  }
}

pub spec fn Partition.has_outline(self, parts: Parts, outline: Outline) -> Bool {
  parts.size() == @part_count
    and (if outline.only_part is some(name) {
      @part_count == 1 and parts.names.has(name)
    } else {
      @part_count > 1
    })
    and outline.sides.size == @order.size
    and every at, (numerator, denominator) in outline.sides {
      @has_side(parts, @numerator_of(at), numerator)
        and @has_side(parts, @denominator_of(at), denominator)
    }
}

// A tree with its parts' names and its outline, as a basis holds them.
pub spec data Named { tree: Partition, parts: Parts, outline: Outline }

spec fn Named.is_valid(self) -> Bool { @tree.is_complete() and @tree.has_outline(@parts, @outline) }

spec fn have_same_names(a: Named, x: Int, b: Named, y: Int) -> Bool {
  every name: Text {
    a.tree.has_name(a.parts, x, name) == b.tree.has_name(b.parts, y, name)
  }
}

spec fn have_same_contrast(a: Named, b: Named, at: Int) -> Bool {
  have_same_names(a, a.tree.numerator_of(at), b, b.tree.numerator_of(at))
    and have_same_names(a, a.tree.denominator_of(at), b, b.tree.denominator_of(at))
}

// Whether the two have the same parts, in any order, and the same contrasts in the same order.
pub spec fn Named.is_same_as(self, other: Named) -> Bool {
  @tree.order.size == other.tree.order.size
    and (every name: Text { @parts.names.has(name) == other.parts.names.has(name) })
    and every at in 0..@tree.order.size { have_same_contrast(self, other, at) }
}

pub proof fn outlines_tell_trees_apart(a: Named, b: Named) {
  require a.is_valid(), b.is_valid()

  claim (a.outline == b.outline) == a.is_same_as(b)

  if a.outline == b.outline {
    prove every name in a.parts.names.value { b.parts.names.has(name) } by {
      an_outline_has_every_part(a, name)
    }

    prove every name in b.parts.names.value { a.parts.names.has(name) } by {
      an_outline_has_every_part(b, name)
    }

    prove every at in 0..a.tree.order.size { have_same_contrast(a, b, at) } by {
      an_outline_decides_each_contrast(a, b, at)
    }
  } else if a.is_same_as(b) {
    prove every at, sides in a.outline.sides { sides == b.outline.sides[at] } by {
      names_decide_a_side(a, a.tree.numerator_of(at), sides.0, b, b.tree.numerator_of(at))
      names_decide_a_side(a, a.tree.denominator_of(at), sides.1, b, b.tree.denominator_of(at))
    }
  }
}

// The branches have 2n - 2 different children, which leaves out only the last of the 2n - 1 nodes.
proof fn an_outline_has_every_part(named: Named, name: Str) {
  require named.is_valid(), named.parts.names.has(name)

  claim named.outline.only_part == name or any (numerator, denominator) in named.outline.sides {
    numerator is :part(one) and one == name or denominator is :part(other) and other == name
  }

  tree = named.tree
  children =
    tree.branches.map(branch => branch.numerator) + tree.branches.map(branch => branch.denominator)
  pigeonhole_in_range(children, node => Int(node), 0, children.size)
  if tree.part_count > 1 and named.parts.names.position(name) is some(part) {
    prove children.has(part)
    prove any branch in tree.branches { branch.has(part) }
    prove any at in 0..tree.order.size {
      tree.numerator_of(at) == part or tree.denominator_of(at) == part
    }
  }
}

proof fn an_outline_decides_each_contrast(a: Named, b: Named, at: Int) {
  require a.is_valid(), b.is_valid(), a.outline == b.outline, 0 <= at < a.tree.order.size
  decreases a.tree.order[at]

  claim have_same_contrast(a, b, at)

  (numerator, denominator) = a.outline.sides[at]
  if numerator is :coordinate(inner) { an_outline_decides_each_contrast(a, b, inner) }
  if denominator is :coordinate(inner) { an_outline_decides_each_contrast(a, b, inner) }
}

proof fn names_decide_a_side(a: Named, x: Size, side: Side, b: Named, y: Size) {
  require a.is_valid(), b.is_valid(), a.is_same_as(b), a.tree.has_side(a.parts, x, side)
  require y < b.tree.sizes.size, have_same_names(a, x, b, y)

  claim b.tree.has_side(b.parts, y, side)

  (tree, parts) = (b.tree, b.parts)

  // This node of b has the same parts as y, so it can only be y.
  twin: Int = match side {
    :part(name) => parts.names.position(name) else 0
    :coordinate(at) => tree.part_count + tree.order[at]
  }

  nodes_differ_in_their_parts(tree, min(twin, y), max(twin, y))
}

// Otherwise the lower node would be under both of the higher one's children.
proof fn nodes_differ_in_their_parts(tree: Partition, low: Int, high: Int) {
  require 0 <= low <= high < tree.sizes.size
  require every part in 0..tree.part_count { tree.is_under(part, low) == tree.is_under(part, high) }

  claim low == high

  if low < high and tree.branches.get(high - tree.part_count) is some(branch) {
    (one, other) = (branch.numerator, branch.denominator)
    nodes_above_one_are_nested(tree, tree.first_part(one), low, one)

    // The same goes for the other child.
    nodes_above_one_are_nested(tree, tree.first_part(other), low, other)

    // So one child would be under the other, and their parent would be too.
    nodes_above_one_are_nested(tree, low, one, other)
    the_way_up_is_by_the_parent(tree, one, high, low)
    the_way_up_is_by_the_parent(tree, other, high, low)
    the_way_up_is_by_the_parent(tree, one, high, other)
    the_way_up_is_by_the_parent(tree, other, high, one)
  }
}

spec fn Partition.first_part(self, node: Int) -> Int {
  require 0 <= node < @sizes.size
  decreases node

  claim 0 <= result < @part_count and @is_under(result, node)

  if node < @part_count { node } else { @first_part(@branches[node - @part_count].numerator) }
}

proof fn nodes_above_one_are_nested(tree: Partition, node: Int, a: Int, b: Int) {
  decreases max(a, 0)

  claim if tree.is_under(node, a) and tree.is_under(node, b) {
    tree.is_under(a, b) or tree.is_under(b, a)
  }

  if node != a and tree.branches.get(a - tree.part_count) is some(branch) {
    child = if tree.is_under(node, branch.numerator) {
      branch.numerator
    } else {
      branch.denominator
    }

    nodes_above_one_are_nested(tree, node, child, b)
    the_way_up_is_by_the_parent(tree, child, a, b)
  }
}

proof fn the_way_up_is_by_the_parent(tree: Partition, child: Int, parent: Int, top: Int) {
  require tree.branches.get(parent - tree.part_count) is some(own) and own.has(child)
  decreases max(top, 0)

  claim if child != top and tree.is_under(child, top) { tree.is_under(parent, top) }

  if tree.branches.get(top - tree.part_count) is some(branch) {
    the_way_up_is_by_the_parent(tree, child, parent, branch.numerator)
    the_way_up_is_by_the_parent(tree, child, parent, branch.denominator)
  }
}
