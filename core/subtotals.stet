// Rounds groups and parts to whole numbers, so that each group's members add up to it.

import math
import ./ratios { Log, Ratios }
import ./rounding { FineWeight }

// A line of subtotals. The depth is 0 for an outermost group or a lone part.
pub data Row { name: Text, depth: Int, is_group: Bool, units: Int }

// A whole and its groups. Node 0 is the whole, the groups come next, and the parts are last.
pub data Tree {
  names: List<Text>,
  // The node that each is a member of, which is an earlier one. The whole has itself.
  holders: List<Size>,
  first_part: Size,
}

// What rounding needs to know of each node.
type Nodes { weights: List<i128>, logs: List<Int>, members: List<List<Size>> }

// A node that has its number, and is yet to be listed.
type Entry { node: Size, depth: Int, units: Int }

// Returns a row for each group and each part, with a group's followed by those within it.
pub fn Tree.rows(self, parts: Ratios, total: Int) -> List<Row> {
  require total >= 0, @first_part + parts.logs.size == @holders.size

  nodes = Nodes { weights: @weights(parts.weights()), logs: @logs(parts.logs), members: @members() }

  // The next entry is the last. Recursion would run out of stack for deeply nested groups.
  var pending = nodes.entries_within(Entry { node: 0, depth: -1, units: total }, total).reversed()
  var rows = List<Row>()
  while pending.pop() is some(entry) {
    is_group = entry.node < @first_part
    rows.push(Row { name: @names[entry.node], depth: entry.depth, is_group, units: entry.units })
    if is_group {
      pending.append(nodes.entries_within(entry, total).reversed())
    }
  }

  rows
}

// Hands out a group's units to its members.
fn Nodes.entries_within(self, group: Entry, total: Int) -> List<Entry> {
  members = @members[group.node]
  (weights, logs) = (members.map(node => @weights[node]), members.map(node => @logs[node]))
  counts = rounding.hand_out(group.units, weights, logs, total, @weights[0])
  List.filled_by(members.size, at => Entry {
    node: members[at],
    depth: group.depth + 1,
    units: counts[at],
  })
}

// A group's weight is exactly the sum of its members', so their quotas add up to its own.
fn Tree.weights(self, parts: [FineWeight]) -> List<i128> {
  var weights = List.filled(@first_part, i128(0)) + parts.map(weight => i128(weight))
  for node in reverse 1..@holders.size { weights[@holders[node]] += weights[node] }
  weights
}

// The log of each node's size, for breaking ties. The sums are exact, since the rounding of a long
// chain of plain ones could add up to more than ties allow for.
fn Tree.logs(self, parts: [Log]) -> List<Int> {
  var sums = List.filled(@first_part, math.ExactSum.new())
  for at, log in parts {
    sums[@holders[@first_part + at]].add(ratios.ratio_of_log(log))
  }

  for node in reverse 1..@first_part { sums[@holders[node]].merge(sums[node]) }
  sums.map(sum => Int(ratios.log_of_ratio(sum.value(), 1.0))) + parts.map(log => Int(log))
}

// The members of the whole and of each group, in the order of their earliest parts.
fn Tree.members(self) -> List<List<Size>> {
  var earliest =
    List.filled_by(@holders.size, node => if node < @first_part { @holders.size } else { node })
  var members = List.filled(@first_part, List<Size>())
  for node in reverse 1..@holders.size {
    holder = @holders[node]
    members[holder].push(node)
    earliest[holder] = min(earliest[holder], earliest[node])
  }

  members.map(nodes => nodes.sorted_by(node => earliest[node]))
}
