// Why two tries with the same fingerprint hold the same records, unless SHA-256 has a collision,
// and why a merge never runs out of bits to divide them by.

part of history

spec fn Trie.listed(self) -> [Replacement] {
  node = @root else return []
  match node.content {
    :sample(records) => records
    :fork(low, high) => low.listed() + high.listed()
  }
}

spec fn listed_in(tries: [Trie]) -> [Replacement] { tries.flat_map(trie => trie.listed()) }

// Whether this is the message that's hashed for a node's fingerprint.
spec fn describes(message: [u8], content: Content) -> Bool {
  match content {
    :sample(records) => spelled(by_part(records)).is_prefix_of(message)
    :fork(low, high) => message == ['f'] + spelled_half(low) + spelled_half(high)
  }
}

spec fn spelled_half(half: Trie) -> [u8] {
  if half.root is some(node) { ['1'] + node.fingerprint[..] } else { ['0'] }
}

spec fn spelled(records: [Replacement]) -> [u8] {
  claim result.size > 0 and result[0] == if records.is_empty() { '.' } else { 'r' }

  record = records.first() else return ['.']
  ['r'] + spelled_record(record) + spelled(records[1..])
}

spec fn spelled_record(record: Replacement) -> [u8] {
  spelled_text(record.sample)
    + spelled_text(record.part)
    + [u8(Int(record.unit))]
    + record.value.bits().le_bytes()[..]
}

spec fn spelled_text(text: Str) -> [u8] { u64(text.size).le_bytes()[..] + text.bytes }

// Walks down two tries that have the same fingerprint, to the first nodes whose messages differ.
spec fn collision_between(a: Trie, b: Trie) -> Collision? {
  (one, other) = (try a.root, try b.root)
  if one.message != other.message { return Collision { one: one.message, other: other.message } }
  :fork(a_low, a_high) = one.content else return none
  :fork(b_low, b_high) = other.content else return none
  collision_between(a_low, b_low) else collision_between(a_high, b_high)
}

proof fn fingerprints_tell_records_apart(a: Trie, b: Trie) {
  require spelled_half(a) == spelled_half(b)

  claim if collision_between(a, b) is some(found) {
    found.is_real()
  } else {
    have_same_records(a.listed(), b.listed())
  }

  if a.root is some(one) and b.root is some(other) and one.message == other.message {
    if one.content is :sample(mine) and other.content is :sample(theirs) {
      records_read_back(by_part(mine), by_part(theirs), one.message)
    }

    if one.content is :fork(a_low, a_high) and other.content is :fork(b_low, b_high) {
      fingerprints_tell_records_apart(a_low, b_low)
      fingerprints_tell_records_apart(a_high, b_high)
    }
  }
}

spec fn collision_in(histories: [History]) -> Collision? {
  claim if result is some(found) {
    found.is_real()
  } else {
    every history in histories { history.collision is none }
  }

  last = histories.last() else return none
  collision_in(histories[..histories.size - 1]) else last.collision
}

proof fn histories_hold_what_is_due(histories: [History]) {
  claim if collision_in(histories) is none {
    have_same_records(
      listed_in(histories.map(history => history.loose))
        + listed_in(histories.flat_map(history => history.bundles)),
      histories.flat_map(history => history.due),
    )
  }

  if histories.size > 0 { histories_hold_what_is_due(histories[..histories.size - 1]) }
}

proof fn records_read_back(a: [Replacement], b: [Replacement], message: [u8]) {
  require spelled(a).is_prefix_of(message), spelled(b).is_prefix_of(message)

  claim identical(a, b)

  if a.size > 0 and b.size > 0 {
    record_reads_back(a[0], b[0], message[1..])
    records_read_back(a[1..], b[1..], message[1 + spelled_record(a[0]).size..])
  }
}

proof fn record_reads_back(a: Replacement, b: Replacement, message: [u8]) {
  require spelled_record(a).is_prefix_of(message), spelled_record(b).is_prefix_of(message)

  claim identical(a, b)

  text_reads_back(a.sample, b.sample, message)
  text_reads_back(a.part, b.part, message[8 + a.sample.size..])
}

proof fn text_reads_back(a: Str, b: Str, message: [u8]) {
  require spelled_text(a).is_prefix_of(message), spelled_text(b).is_prefix_of(message)

  claim a == b
}

spec fn bit_of(fingerprint: [u8; 32], at: Int) -> Bool {
  0 <= at < 256 and ((fingerprint[at / 8] >> (at % 8)) & 1) == 1
}

spec fn follows(fingerprint: [u8; 32], path: [Bool]) -> Bool {
  every at, is_high in path { bit_of(fingerprint, at) == is_high }
}

// Whether each sample is where its fingerprint's bits lead, given the turns that lead to this trie.
spec fn Trie.belongs_at(self, path: [Bool]) -> Bool {
  node = @root else return true
  match node.content {
    :sample(_) => follows(node.fingerprint, path)
    :fork(low, high) =>
      path.size < 256 and low.belongs_at(path + [false]) and high.belongs_at(path + [true])
  }
}

spec fn all_belong_at_top(tries: [Trie]) -> Bool {
  every trie in tries { trie.belongs_at([]) }
}

proof fn different_fingerprints_part_ways(a: [u8; 32], b: [u8; 32], path: [Bool]) {
  claim if a != b and follows(a, path) and follows(b, path) { path.size < 256 }

  if path.size >= 256 and follows(a, path) and follows(b, path) {
    prove every at in 0..32 { a[at] == b[at] } by {
      prove every bit in 0..8 { bit_of(a, 8 * at + bit) == bit_of(b, 8 * at + bit) }
    }
  }
}
