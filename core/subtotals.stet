// Rounds groups and parts to whole numbers, so that each group's members add up to it.

part proofs/subtotals

import math
import ./ratios { Log, Ratios }
import ./rounding { Portion, is_rounded_quota }

// A line of subtotals. The depth is 0 for an outermost group or a lone part.
pub data Row { name: Text, depth: Int, is_group: Bool, units: Int }

// A whole and its groups. Node 0 is the whole, the groups come next, and the parts are last.
pub type Tree {
  pub readonly names: List<Text>,
  // The node that each is a member of, which is an earlier one. The whole has itself.
  pub readonly holders: List<Size>,
  pub readonly first_part: Size,
}
  claim @names.size == @holders.size and are_holders(@holders, @first_part)

// What rounding needs to know of each node.
type Nodes { portions: List<i128>, logs: List<Int>, members: List<List<Size>> }
  claim @portions.size > 0 and @members.size <= @portions.size and @portions[0] > 0
  claim every portion in @portions { 0 <= portion <= @portions[0] }
  claim every group, members in @members {
    members.all(node => 0 < node < @portions.size)
      and members.sum(node => @portions.get(node) else 0) == @portions[group]
  }

// A node with its depth and its number.
type Entry { node: Size, depth: Int, units: Int }

pub spec fn are_holders(holders: [Size], first_part: Int) -> Bool {
  1 <= first_part < holders.size
    and every node in 1..holders.size { holders[node] < min(node, first_part) }
}

// The rows at one depth, until the first that's further out. After a group, those are its members.
pub spec fn rows_at(depth: Int, rows: [Row]) -> [Row] {
  first = rows.first() else return []
  if first.depth < depth { return [] }
  (if first.depth == depth { [first] } else { [] }) + rows_at(depth, rows[1..])
}

// A group's members, from one node on.
pub spec fn Tree.members_from(self, first: Int, group: Int) -> [Int] {
  decreases @holders.size - first

  claim every node in result { first <= node < @holders.size }

  holder = @holders.get(first) else return []
  (if holder == group { [first] } else { [] }) + @members_from(first + 1, group)
}

pub spec fn Tree.members_of(self, group: Int) -> [Int] { @members_from(group + 1, group) }

// A part has its own portion, and a group has the sum of its members'.
pub spec fn Tree.portion_of(self, node: Int, parts: [Portion]) -> Int {
  if node < @first_part {
    @portion_from(node + 1, node, parts)
  } else {
    parts.get(node - @first_part) else 0
  }
}

// The portion of a group's members, from one node on.
spec fn Tree.portion_from(self, first: Int, group: Int, parts: [Portion]) -> Int {
  decreases @holders.size - first

  holder = @holders.get(first) else return 0
  own = if first < @first_part {
    @portion_from(first + 1, first, parts)
  } else {
    parts.get(first - @first_part) else 0
  }

  (if holder == group { own } else { 0 }) + @portion_from(first + 1, group, parts)
}

// Whether there's one row for each of a group's members, and no other.
pub spec fn Tree.has_members(self, group: Int, rows: [Row]) -> Bool {
  is_permutation(
    rows.map(row => row.name),
    @members_of(group).map(node => @names.get(node) else ""),
  )
}

// Whether a row is this node's, with a number that's within a unit of its quota.
pub spec fn Tree.is_row_of(self, node: Int, row: Row, parts: [Portion], total: Int) -> Bool {
  @names.get(node) == row.name
    and row.is_group == (node < @first_part)
    and is_rounded_quota(row.units, @portion_of(node, parts), total, parts.sum())
}

// Whether the outermost rows are the whole's members, each row is some node's, and a group's row is
// followed by those of its members.
pub spec fn Tree.is_shown_by(self, rows: [Row], parts: [Portion], total: Int) -> Bool {
  @has_members(0, rows_at(0, rows)) and every at, row in rows {
    any node in 1..@holders.size {
      @is_row_of(node, row, parts, total)
        and (not row.is_group or @has_members(node, rows_at(row.depth + 1, rows[at + 1..])))
    }
  }
}

// Whether the outermost rows add up to the total, and each group's members to its own number.
pub spec fn add_up(rows: [Row], total: Int) -> Bool {
  rows.filter(row => row.depth == 0).sum(row => row.units) == total and every at, group in rows {
    if group.is_group {
      rows_at(group.depth + 1, rows[at + 1..]).sum(row => row.units) == group.units
    }
  }
}

pub fn Tree.new(take names: List<Text>, take holders: List<Size>, first_part: Size) -> Tree {
  proved require names.size == holders.size, are_holders(holders, first_part)

  Tree { names, holders, first_part }
}

// Returns a row for each group and each part, with a group's followed by those within it.
pub fn Tree.rows(self, parts: Ratios, total: Int) -> List<Row> {
  require total >= 0, @first_part + parts.logs.size == @holders.size

  claim add_up(result, total) and every row in result { row.units >= 0 }
  claim @is_shown_by(result, parts.portions(), total)

  part_portions = parts.portions()
  (portions, members) = (@portions(part_portions), @members())
  prove every group, list in members {
    list.sum(node => portions.get(node) else 0) == portions[group]
  } by {
    members_have_its_portion(self, part_portions, portions, group, list)
  }

  nodes = Nodes { portions, logs: @logs(parts.logs), members }
  entries = nodes.entries(total)
  rows = entries[1..].map(entry => @row_of(entry))
  proof entries_make_rows(self, part_portions, nodes, entries, rows, total)
  rows
}

fn Tree.row_of(self, entry: Entry) -> Row {
  Row {
    name: @names[entry.node],
    depth: entry.depth,
    is_group: entry.node < @first_part,
    units: entry.units,
  }
}

// Lists the whole, at a depth of -1, and then all that's within it.
fn Nodes.entries(self, total: Int) -> List<Entry> {
  proved require total >= 0

  claim result.size > 0 and result[0] == Entry { node: 0, depth: -1, units: total }
  claim every at in 1..result.size { result[at].depth >= 0 and result[at].node > 0 }
  claim every entry in result { @is_near_quota(entry, total) }
  claim @are_complete(result, [])

  // The next entry is the last. Recursion would run out of stack for deeply nested groups.
  var pending: List<Entry> = [Entry { node: 0, depth: -1, units: total }]
  var listed = List<Entry>()
  while pending.pop() is some(entry) {
    invariant if listed.is_empty() {
      pending == [Entry { node: 0, depth: -1, units: total }]
    } else {
      listed[0] == Entry { node: 0, depth: -1, units: total }
        and every waiting in pending { waiting.depth >= 0 and waiting.node > 0 }
    }

    invariant every at in 1..listed.size { listed[at].depth >= 0 and listed[at].node > 0 }
    invariant every done in listed { @is_near_quota(done, total) }
    invariant every waiting in pending { @is_near_quota(waiting, total) }
    invariant every i in 0..pending.size {
      every j in 0..i { pending[j].depth <= pending[i].depth }
    }

    invariant @are_complete(listed, pending.reversed())

    spec before = listed
    spec rest = pending.reversed()
    listed.push(entry)
    if entry.node < @members.size {
      inner = @entries_within(entry, total)
      pending.append(inner.reversed())
      prove pending.reversed() == inner + rest
      proof listing_one_more(self, before, entry, inner, rest)
    } else {
      proof listing_one_more(self, before, entry, [], rest)
    }
  }

  listed
}

// Hands out a group's units to its members.
fn Nodes.entries_within(self, group: Entry, total: Int) -> List<Entry> {
  proved require group.node < @members.size, @is_near_quota(group, total)

  claim @are_members_of(group, result)
  claim every entry in result {
    entry.depth == group.depth + 1 and entry.node > 0 and @is_near_quota(entry, total)
  }

  members = @members[group.node]
  (portions, logs) = (members.map(node => @portions[node]), members.map(node => @logs[node]))
  counts = rounding.hand_out(group.units, portions, logs, total, @portions[0])
  List.filled_by(members.size, at => Entry {
    node: members[at],
    depth: group.depth + 1,
    units: counts[at],
  })
}

// A group's portion is exactly the sum of its members', so their quotas add up to its own.
fn Tree.portions(self, parts: [Portion]) -> List<i128> {
  proved require @first_part + parts.size == @holders.size

  claim result.size == @holders.size and result[0] == parts.sum()
  claim every node, portion in result {
    portion == @portion_of(node, parts) and 0 <= portion <= result[0]
  }

  var portions = List.filled(@first_part, i128(0)) + parts.map(portion => i128(portion))
  for node in reverse 1..@holders.size {
    invariant portions.size == @holders.size and portions[..node].sum() == parts.sum()
    invariant every portion in portions { 0 <= portion }
    invariant every done in node..portions.size { portions[done] <= parts.sum() }
    invariant every at in @first_part..portions.size { portions[at] == parts[at - @first_part] }
    invariant every group in 0..@first_part {
      portions[group] == @portion_from(max(node, group + 1), group, parts)
    }

    portions[@holders[node]] += portions[node]
  }

  portions
}

// The log of each node's size, for breaking ties. The sums are exact, since the rounding of a long
// chain of plain ones could add up to more than ties allow for.
fn Tree.logs(self, parts: [Log]) -> List<Int> {
  var sums = List.filled(@first_part, math.ExactSum.new())
  for at, log in parts {
    sums[@holders[@first_part + at]].add(ratios.ratio_of_log(log))
  }

  for node in reverse 1..@first_part { sums[@holders[node]].merge(sums[node]) }
  sums.map(sum => Int(ratios.log_of_ratio(sum.value(), 1.0))) + parts.map(log => Int(log))
}

// The members of the whole and of each group, in the order of their earliest parts.
fn Tree.members(self) -> List<List<Size>> {
  claim result.size == @first_part
  claim every group, nodes in result {
    is_permutation(nodes.map(node => Int(node)), @members_of(group))
  }

  var earliest =
    List.filled_by(@holders.size, node => if node < @first_part { @holders.size } else { node })
  var members = List.filled(@first_part, List<Size>())
  for node in reverse 1..@holders.size {
    invariant members.size == @first_part and every group, nodes in members {
      is_permutation(nodes.map(member => Int(member)), @members_from(max(node, group + 1), group))
    }

    holder = @holders[node]
    members[holder].push(node)
    earliest[holder] = min(earliest[holder], earliest[node])
  }

  members.map(nodes => nodes.sorted_by(node => earliest[node]))
}
