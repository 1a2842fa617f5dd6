// Why the rows add up. Listing a group puts its members straight after it, one level further in,
// where they can't be taken for the members of any other.

part of subtotals

spec fn entries_at(depth: Int, entries: [Entry]) -> [Entry] {
  first = entries.first() else return []
  if first.depth < depth { return [] }
  (if first.depth == depth { [first] } else { [] }) + entries_at(depth, entries[1..])
}

spec fn Nodes.is_near_quota(self, entry: Entry, total: Int) -> Bool {
  entry.node < @portions.size
    and is_rounded_quota(entry.units, @portions[entry.node], total, @portions[0])
}

spec fn Nodes.are_members_of(self, group: Entry, entries: [Entry]) -> Bool {
  group.node < @members.size
    and entries.map(entry => entry.node) == @members[group.node]
    and entries.sum(entry => entry.units) == group.units
}

// Whether each group that's listed will be followed by its members, once the rest are listed too.
spec fn Nodes.are_complete(self, listed: [Entry], rest: [Entry]) -> Bool {
  every at, group in listed {
    if group.node < @members.size {
      @are_members_of(group, entries_at(group.depth + 1, listed[at + 1..] + rest))
    }
  }
}

proof fn listing_one_more(
  nodes: Nodes,
  listed: [Entry],
  next: Entry,
  inner: [Entry],
  rest: [Entry],
) {
  require nodes.are_complete(listed, [next] + rest)
  require every entry in inner { entry.depth == next.depth + 1 }
  require rest.is_empty() or rest[0].depth <= next.depth
  require next.node >= nodes.members.size or nodes.are_members_of(next, inner)

  claim nodes.are_complete(listed + [next], inner + rest)

  members_come_first(inner, rest, next.depth + 1)
  prove every at, group in listed {
    entries_at(group.depth + 1, (listed + [next])[at + 1..] + (inner + rest))
      == entries_at(group.depth + 1, listed[at + 1..] + ([next] + rest))
  } by {
    members_are_skipped(listed[at + 1..], next, inner, rest, group.depth + 1)
  }
}

proof fn members_come_first(inner: [Entry], rest: [Entry], depth: Int) {
  require every entry in inner { entry.depth == depth }
  require rest.is_empty() or rest[0].depth < depth

  claim entries_at(depth, inner + rest) == inner

  if inner.size > 0 { members_come_first(inner[1..], rest, depth) }
}

proof fn members_are_skipped(
  before: [Entry],
  group: Entry,
  inner: [Entry],
  rest: [Entry],
  depth: Int,
) {
  require every entry in inner { entry.depth == group.depth + 1 }

  claim entries_at(depth, before + ([group] + (inner + rest)))
    == entries_at(depth, before + ([group] + rest))

  if before.size > 0 {
    members_are_skipped(before[1..], group, inner, rest, depth)
  } else if depth <= group.depth {
    deeper_entries_are_skipped(inner, rest, depth)
  }
}

proof fn deeper_entries_are_skipped(inner: [Entry], rest: [Entry], depth: Int) {
  require every entry in inner { entry.depth > depth }

  claim entries_at(depth, inner + rest) == entries_at(depth, rest)

  if inner.size > 0 { deeper_entries_are_skipped(inner[1..], rest, depth) }
}

proof fn members_have_its_portion(
  tree: Tree,
  parts: [Portion],
  portions: [i128],
  group: Int,
  members: [Size],
) {
  require 0 <= group < tree.first_part, portions.size == tree.holders.size
  require every node, portion in portions { portion == tree.portion_of(node, parts) }
  require is_permutation(members.map(node => Int(node)), tree.members_of(group))

  claim members.all(node => 0 < node < portions.size)
  claim members.sum(node => portions.get(node) else 0) == portions[group]

  portion_is_a_sum(tree, group + 1, group, parts)
  permutation_sum(
    members.map(node => Int(node)),
    tree.members_of(group),
    node => tree.portion_of(node, parts),
  )
}

proof fn portion_is_a_sum(tree: Tree, first: Int, group: Int, parts: [Portion]) {
  decreases tree.holders.size - first

  claim tree.portion_from(first, group, parts)
    == tree.members_from(first, group).sum(node => tree.portion_of(node, parts))

  if 0 <= first < tree.holders.size { portion_is_a_sum(tree, first + 1, group, parts) }
}

spec fn Tree.shown(self, entry: Entry) -> Row {
  Row {
    name: @names.get(entry.node) else "",
    depth: entry.depth,
    is_group: entry.node < @first_part,
    units: entry.units,
  }
}

proof fn rows_follow_entries(tree: Tree, entries: [Entry], rows: [Row], depth: Int) {
  require rows.size == entries.size, every at, row in rows { row == tree.shown(entries[at]) }

  claim rows_at(depth, rows) == entries_at(depth, entries).map(entry => tree.shown(entry))

  if rows.size > 0 { rows_follow_entries(tree, entries[1..], rows[1..], depth) }
}

proof fn outermost_rows(rows: [Row]) {
  require every row in rows { row.depth >= 0 }

  claim rows_at(0, rows) == rows.filter(row => row.depth == 0)

  if rows.size > 0 { outermost_rows(rows[1..]) }
}

proof fn members_make_rows(tree: Tree, nodes: Nodes, group: Entry, entries: [Entry], rows: [Row]) {
  require rows.size == entries.size, every at, row in rows { row == tree.shown(entries[at]) }
  require nodes.are_members_of(group, entries_at(group.depth + 1, entries))
  require is_permutation(
    nodes.members[group.node].map(node => Int(node)),
    tree.members_of(group.node),
  )

  claim tree.has_members(group.node, rows_at(group.depth + 1, rows))
  claim rows_at(group.depth + 1, rows).sum(row => row.units) == group.units

  rows_follow_entries(tree, entries, rows, group.depth + 1)
  members = entries_at(group.depth + 1, entries)
  same_names_and_units(tree, members, rows_at(group.depth + 1, rows), nodes.members[group.node])
  permutation_map(
    nodes.members[group.node].map(node => Int(node)),
    tree.members_of(group.node),
    node => tree.names.get(node) else "",
  )
}

proof fn same_names_and_units(tree: Tree, entries: [Entry], rows: [Row], nodes: [Size]) {
  require rows == entries.map(entry => tree.shown(entry)), nodes == entries.map(entry => entry.node)

  claim rows.map(row => row.name)
    == nodes.map(node => Int(node)).map(node => tree.names.get(node) else "")
  claim rows.sum(row => row.units) == entries.sum(entry => entry.units)
}

proof fn entries_make_rows(
  tree: Tree,
  parts: [Portion],
  nodes: Nodes,
  entries: [Entry],
  rows: [Row],
  total: Int,
) {
  require total >= 0,
    nodes.members.size == tree.first_part,
    nodes.portions.size == tree.holders.size
  require nodes.portions[0] == parts.sum(),
    every node, portion in nodes.portions { portion == tree.portion_of(node, parts) }
  require every group, list in nodes.members {
    is_permutation(list.map(node => Int(node)), tree.members_of(group))
  }

  require entries.size == rows.size + 1,
    every at, row in rows { row == tree.shown(entries[at + 1]) }
  require entries[0].node == 0, entries[0].depth == -1, entries[0].units == total
  require every at in 1..entries.size { entries[at].depth >= 0 and entries[at].node > 0 }
  require nodes.are_complete(entries, []),
    every entry in entries { nodes.is_near_quota(entry, total) }

  claim add_up(rows, total) and every row in rows { row.units >= 0 }
  claim tree.is_shown_by(rows, parts, total)

  outermost_rows(rows)
  members_make_rows(tree, nodes, entries[0], entries[1..], rows)
  prove every at, row in rows {
    tree.is_row_of(entries[at + 1].node, row, parts, total) and row.units >= 0
  }

  prove every at, row in rows {
    if row.is_group {
      tree.has_members(entries[at + 1].node, rows_at(row.depth + 1, rows[at + 1..]))
        and rows_at(row.depth + 1, rows[at + 1..]).sum(member => member.units) == row.units
    }
  } by {
    if row.is_group {
      members_make_rows(tree, nodes, entries[at + 1], entries[at + 2..], rows[at + 1..])
    }
  }
}
