// Why a history lists just the records that are due, unless SHA-256 has a collision.
//
// Two nodes with the same fingerprint hold the same records, since a node's message can be read
// back in only one way. So either of them can be left out.
//
// The search that lists the records ends, since opening a node leaves less extent to search. And it
// misses none, since each record can be followed down to a piece that the search left closed.

part of history

spec fn Node.listed(self) -> [Replacement] {
  match @content {
    :sample(records) => records
    :group(_, members) => listed_in(members)
  }
}

spec fn listed_in(nodes: [Frozen<Node>]) -> [Replacement] { nodes.flat_map(node => node.listed()) }

spec fn listed_by(node: Frozen<Node>?) -> [Replacement] {
  if node is some(present) { present.listed() } else { [] }
}

spec fn listed_in_bundles(bundles: [Bundle]) -> [Replacement] {
  listed_in(bundles.map(bundle => bundle.node))
}

spec fn listed_by_bundle(bundle: Bundle?) -> [Replacement] { listed_by(bundle?.node) }

// How many nodes it would have if none were shared.
spec fn Node.extent(self) -> Int {
  claim result >= 1

  match @content {
    :sample(_) => 1
    :group(_, members) => 1 + extent_of(members)
  }
}

spec fn extent_of(nodes: [Frozen<Node>]) -> Int {
  claim result >= 0

  nodes.sum(node => node.extent())
}

spec fn Node.is_like(self, other: Node) -> Bool {
  have_same_records(@listed(), other.listed()) and @extent() == other.extent()
}

spec fn has_records_of(records: [Replacement], others: [Replacement]) -> Bool {
  every record: Replacement {
    if has_record(others, record) { has_record(records, record) }
  }
}

proof fn records_are_in_some_node(nodes: [Frozen<Node>]) {
  claim every record: Replacement {
    has_record(listed_in(nodes), record) == any node in nodes { has_record(node.listed(), record) }
  }

  if nodes.size > 0 { records_are_in_some_node(nodes[..nodes.size - 1]) }
}

proof fn same_nodes_same_records(a: [Frozen<Node>], b: [Frozen<Node>]) {
  require every one in a {
    any other in b { identical(one, other) }
  }

  require every other in b {
    any one in a { identical(one, other) }
  }

  claim have_same_records(listed_in(a), listed_in(b))

  records_are_in_some_node(a)
  records_are_in_some_node(b)
}

// Whether this is the message that's hashed for a node's fingerprint.
spec fn describes(message: [u8], content: Content) -> Bool {
  match content {
    :sample(records) => spelled(by_part(records)).is_prefix_of(message)
    :group(kind, members) => message == ['g', u8(Int(kind))] + spelled_members(members)
  }
}

spec fn spelled_members(members: [Frozen<Node>]) -> [u8] {
  claim result.size == 32 * members.size

  last = members.last() else return []
  spelled_members(members[..members.size - 1]) + last.fingerprint[..]
}

spec fn spelled(records: [Replacement]) -> [u8] {
  claim result.size > 0 and result[0] == if records.is_empty() { '.' } else { 'r' }

  record = records.first() else return ['.']
  ['r'] + spelled_record(record) + spelled(records[1..])
}

spec fn spelled_record(record: Replacement) -> [u8] {
  spelled_text(record.sample)
    + spelled_text(record.part)
    + [u8(Int(record.unit))]
    + record.value.bits().le_bytes()[..]
}

spec fn spelled_text(text: Str) -> [u8] { u64(text.size).le_bytes()[..] + text.bytes }

// Walks down two nodes that have the same fingerprint, to the first ones whose messages differ.
spec fn collision_between(one: Node, other: Node) -> Collision? {
  if one.message != other.message { return Collision { one: one.message, other: other.message } }
  :group(_, mine) = one.content else return none
  :group(_, theirs) = other.content else return none
  collision_in_pairs(mine, theirs)
}

spec fn collision_in_pairs(a: [Frozen<Node>], b: [Frozen<Node>]) -> Collision? {
  (one, other) = (try a.last(), try b.last())
  collision_in_pairs(a[..a.size - 1], b[..b.size - 1]) else collision_between(one, other)
}

// The first collision between neighbors that have the same fingerprint.
spec fn collision_among(nodes: [Frozen<Node>]) -> Collision? {
  earlier = nodes[..max(nodes.size - 1, 0)]
  (one, other) = (try earlier.last(), try nodes.last())
  collision_among(earlier)
    else if one.fingerprint == other.fingerprint { collision_between(one, other) } else { none }
}

spec fn collision_in(histories: [History]) -> Collision? {
  claim if result is some(found) {
    found.is_real()
  } else {
    every history in histories { history.collision is none }
  }

  last = histories.last() else return none
  collision_in(histories[..histories.size - 1]) else last.collision
}

proof fn fingerprints_tell_records_apart(one: Node, other: Node) {
  require one.fingerprint == other.fingerprint
  decreases (one.extent(), 0)

  claim if collision_between(one, other) is some(found) {
    found.is_real()
  } else {
    one.is_like(other)
  }

  if one.message == other.message {
    if one.content is :sample(mine) and other.content is :sample(theirs) {
      records_read_back(by_part(mine), by_part(theirs), one.message)
    }

    if one.content is :group(_, mine) and other.content is :group(_, theirs) {
      members_read_back(mine, theirs)
    }
  }
}

proof fn members_read_back(a: [Frozen<Node>], b: [Frozen<Node>]) {
  require spelled_members(a) == spelled_members(b)
  decreases (extent_of(a), 1)

  claim if collision_in_pairs(a, b) is some(found) {
    found.is_real()
  } else {
    have_same_records(listed_in(a), listed_in(b)) and extent_of(a) == extent_of(b)
  }

  if a.size > 0 {
    last = a.size - 1
    prove spelled_members(a[..last]) == spelled_members(a)[..32 * last]
    prove spelled_members(b[..last]) == spelled_members(b)[..32 * last]
    prove a[last].fingerprint[..] == spelled_members(a)[32 * last..]
    prove b[last].fingerprint[..] == spelled_members(b)[32 * last..]
    members_read_back(a[..last], b[..last])
    fingerprints_tell_records_apart(a[last], b[last])
  }
}

proof fn records_read_back(a: [Replacement], b: [Replacement], message: [u8]) {
  require spelled(a).is_prefix_of(message), spelled(b).is_prefix_of(message)

  claim identical(a, b)

  if a.size > 0 and b.size > 0 {
    record_reads_back(a[0], b[0], message[1..])
    records_read_back(a[1..], b[1..], message[1 + spelled_record(a[0]).size..])
  }
}

proof fn record_reads_back(a: Replacement, b: Replacement, message: [u8]) {
  require spelled_record(a).is_prefix_of(message), spelled_record(b).is_prefix_of(message)

  claim identical(a, b)

  text_reads_back(a.sample, b.sample, message)
  text_reads_back(a.part, b.part, message[8 + a.sample.size..])
}

proof fn text_reads_back(a: Str, b: Str, message: [u8]) {
  require spelled_text(a).is_prefix_of(message), spelled_text(b).is_prefix_of(message)

  claim a == b
}

proof fn repeats_add_no_records(nodes: [Frozen<Node>]) {
  claim agree(
    listed_in(nodes.deduped_by(node => node.fingerprint)),
    listed_in(nodes),
    collision_among(nodes),
  )

  if nodes.size > 0 { repeats_add_no_records(nodes[..nodes.size - 1]) }
  if nodes.size > 1 and nodes[nodes.size - 2].fingerprint == nodes[nodes.size - 1].fingerprint {
    fingerprints_tell_records_apart(nodes[nodes.size - 2], nodes[nodes.size - 1])
    records_are_in_some_node(nodes[..nodes.size - 1])
  }
}

// Whether each of `wanted` is like one of the nodes.
spec fn covers(nodes: [Frozen<Node>], wanted: [Frozen<Node>]) -> Bool {
  every one in wanted {
    any node in nodes { node.is_like(one) }
  }
}

// Whether a search that has seen these nodes has opened all of `done` that it should.
spec fn has_opened(nodes: [Frozen<Node>], done: [Frozen<Node>], opening: Opening) -> Bool {
  every node in done {
    if node.opens(opening) and node.content is :group(_, members) { covers(nodes, members) }
  }
}

proof fn opening_leaves_less(before: [Frozen<Node>], after: [Frozen<Node>], at: Int) {
  require 0 <= at < before.size <= after.size, identical(after[..before.size], before)
  require extent_of(after[before.size..]) < before[at].extent()

  claim extent_of(after[at + 1..]) < extent_of(before[at..])

  prove identical(after[at + 1..], before[at + 1..] + after[before.size..])
}

// Once there's nothing left to open, each record is in a node that stayed closed. It can be
// followed down through the members, since each has less extent than its group.
proof fn pieces_have_every_record(
  nodes: [Frozen<Node>],
  opening: Opening,
  wanted: [Frozen<Node>],
  record: Replacement,
) {
  require has_opened(nodes, nodes, opening), covers(nodes, wanted)
  decreases extent_of(wanted)

  claim if has_record(listed_in(wanted), record) {
    any piece in nodes {
      not piece.opens(opening) and has_record(piece.listed(), record)
    }
  }

  if wanted.last() is some(last) {
    pieces_have_every_record(nodes, opening, wanted[..wanted.size - 1], record)
    prove every node in nodes {
      if node.is_like(last) and has_record(node.listed(), record) {
        any piece in nodes {
          not piece.opens(opening) and has_record(piece.listed(), record)
        }
      }
    } by {
      if node.is_like(last) and node.opens(opening) and node.content is :group(_, members) {
        pieces_have_every_record(nodes, opening, members, record)
      }
    }
  }
}
