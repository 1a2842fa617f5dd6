// Why two nodes with the same fingerprint hold the same records, unless SHA-256 has a collision.

part of history

spec fn Node.listed(self) -> [Replacement] {
  match @content {
    :sample(records) => records
    :group(_, members) => listed_in(members)
  }
}

spec fn listed_in(nodes: [Frozen<Node>]) -> [Replacement] { nodes.flat_map(node => node.listed()) }

spec fn listed_by(node: Frozen<Node>?) -> [Replacement] {
  if node is some(present) { present.listed() } else { [] }
}

// Whether this is the message that's hashed for a node's fingerprint.
spec fn describes(message: [u8], content: Content) -> Bool {
  match content {
    :sample(records) => spelled(by_part(records)).is_prefix_of(message)
    :group(kind, members) => message == ['g', u8(Int(kind))] + spelled_members(members)
  }
}

spec fn spelled_members(members: [Frozen<Node>]) -> [u8] {
  claim result.size == 32 * members.size

  last = members.last() else return []
  spelled_members(members[..members.size - 1]) + last.fingerprint[..]
}

spec fn spelled(records: [Replacement]) -> [u8] {
  claim result.size > 0 and result[0] == if records.is_empty() { '.' } else { 'r' }

  record = records.first() else return ['.']
  ['r'] + spelled_record(record) + spelled(records[1..])
}

spec fn spelled_record(record: Replacement) -> [u8] {
  spelled_text(record.sample)
    + spelled_text(record.part)
    + [u8(Int(record.unit))]
    + record.value.bits().le_bytes()[..]
}

spec fn spelled_text(text: Str) -> [u8] { u64(text.size).le_bytes()[..] + text.bytes }

// Walks down two nodes that have the same fingerprint, to the first ones whose messages differ.
spec fn collision_between(one: Node, other: Node) -> Collision? {
  if one.message != other.message { return Collision { one: one.message, other: other.message } }
  :group(_, mine) = one.content else return none
  :group(_, theirs) = other.content else return none
  collision_in_pairs(mine, theirs)
}

spec fn collision_in_pairs(a: [Frozen<Node>], b: [Frozen<Node>]) -> Collision? {
  (one, other) = (try a.last(), try b.last())
  collision_in_pairs(a[..a.size - 1], b[..b.size - 1]) else collision_between(one, other)
}

// The first collision between neighbors that have the same fingerprint.
spec fn collision_among(nodes: [Frozen<Node>]) -> Collision? {
  earlier = nodes[..max(nodes.size - 1, 0)]
  (one, other) = (try earlier.last(), try nodes.last())
  collision_among(earlier)
    else if one.fingerprint == other.fingerprint { collision_between(one, other) } else { none }
}

proof fn fingerprints_tell_records_apart(one: Node, other: Node) {
  require one.fingerprint == other.fingerprint

  claim agree(one.listed(), other.listed(), collision_between(one, other))

  if one.message == other.message {
    if one.content is :sample(mine) and other.content is :sample(theirs) {
      records_read_back(by_part(mine), by_part(theirs), one.message)
    }
  }
}

spec fn collision_in(histories: [History]) -> Collision? {
  claim if result is some(found) {
    found.is_real()
  } else {
    every history in histories { history.collision is none }
  }

  last = histories.last() else return none
  collision_in(histories[..histories.size - 1]) else last.collision
}

proof fn records_read_back(a: [Replacement], b: [Replacement], message: [u8]) {
  require spelled(a).is_prefix_of(message), spelled(b).is_prefix_of(message)

  claim identical(a, b)

  if a.size > 0 and b.size > 0 {
    record_reads_back(a[0], b[0], message[1..])
    records_read_back(a[1..], b[1..], message[1 + spelled_record(a[0]).size..])
  }
}

proof fn record_reads_back(a: Replacement, b: Replacement, message: [u8]) {
  require spelled_record(a).is_prefix_of(message), spelled_record(b).is_prefix_of(message)

  claim identical(a, b)

  text_reads_back(a.sample, b.sample, message)
  text_reads_back(a.part, b.part, message[8 + a.sample.size..])
}

proof fn text_reads_back(a: Str, b: Str, message: [u8]) {
  require spelled_text(a).is_prefix_of(message), spelled_text(b).is_prefix_of(message)

  claim a == b
}
