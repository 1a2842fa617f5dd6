// The records of replaced zeros that a value carries, from every sample that it was computed from.
//
// A mean may stand on a great many samples, and then be subtracted from each of them, so results
// have to share their records. They're kept in an immutable binary trie, with a leaf for each
// sample. Every node has a fingerprint of its contents, and a merge skips what both sides have.
//
// No proof can show that SHA-256 never gives two messages the same fingerprint. What's proved is
// that a record can't be lost in any other way, since a merge that lost one could name the two.

part proofs/history

import sha256 { sha256_of }

pub type Unit = amount | share

// The record of one zero, and of the amount or the share that it became.
pub data Replacement { sample: Text, part: Text, unit: Unit, value: F64 }

pub Replacement is Shown {
  fn text(self) -> Text {
    "{@sample}: the {@unit.name} of {@part} was 0, and is taken as {@value}"
  }
}

pub type History {
  trie: Trie,
  // The records of every sample that went into this history, with repeats.
  pub readonly due: ProofOnly<List<Replacement>>,
  // The first collision that a merge has run into. None has ever been found, by anyone.
  pub readonly collision: ProofOnly<Collision?>,
}
  claim if @collision is some(found) {
    found.is_real()
  } else {
    have_same_records(@trie.listed(), @due)
  }

pub spec data Collision { one: List<u8>, other: List<u8> }

pub spec fn Collision.is_real(self) -> Bool {
  @one != @other and sha256_of(@one) == sha256_of(@other)
}

pub spec fn has_record(records: [Replacement], record: Replacement) -> Bool {
  any other in records { identical(other, record) }
}

pub spec fn have_same_records(a: [Replacement], b: [Replacement]) -> Bool {
  every record: Replacement { has_record(a, record) == has_record(b, record) }
}

type Trie { root: Frozen<Node>? }

type Node { fingerprint: [u8; 32], content: Content, message: ProofOnly<List<u8>> }
  claim @message.size <= 1 << 48
  claim @fingerprint == sha256_of(@message) and describes(@message, @content)

// A fork at depth n holds two or more samples, divided by bit n of their fingerprints.
type Content = sample(List<Replacement>) | fork(Trie, Trie)

pub fn History.empty() -> History {
  claim result.due.is_empty() and result.collision is none and result.records().is_empty()

  History { trie: Trie.empty(), due: proof_only([]), collision: proof_only(none) }
}

// The amounts only go into the fingerprint, so that two samples with one name aren't taken for one.
pub fn History.of_sample(amounts: [(Str, F64)], take records: List<Replacement>) -> History {
  proved require every record in records { record.sample == records[0].sample }

  claim identical(result.due, old records) and result.collision is none
  claim identical(result.records(), old records)

  if records.is_empty() { return History.empty() }
  var message = List<u8>()
  for at, record in records {
    invariant message + spelled(records[at..]) == spelled(records)

    message.push('r')
    add_text(edit message, record.sample)
    add_text(edit message, record.part)
    message.push(u8(Int(record.unit)))
    message.extend(record.value.bits().le_bytes())
  }

  message.push('.')
  for (part, amount) in amounts {
    invariant spelled(records).is_prefix_of(message)

    add_text(edit message, part)
    message.extend(amount.bits().le_bytes())
  }

  spec due = records
  History {
    trie: Trie.of(:sample(records), message),
    due: proof_only(due),
    collision: proof_only(none),
  }
}

fn add_text(edit message: List<u8>, text: Str) {
  claim message == old message + spelled_text(text)

  message.extend(u64(text.size).le_bytes())
  message.extend(text)
}

pub fn History.merged(self, other: History) -> History {
  claim identical(result.due, @due + other.due)
  claim if result.collision is none { @collision is none and other.collision is none }

  (trie, found) = @trie.merged(other.trie, 0)
  History {
    trie,
    due: proof_only(@due + other.due),
    collision: proof_only(@collision else other.collision else found),
  }
}

// Returns the records in order of their samples' names, and then as the parts were given.
pub fn History.records(self) -> List<Replacement> {
  claim if @collision is none { have_same_records(result, @due) }

  var records = List<Replacement>()
  @trie.add_records_to(edit records)
  records.sort_by(record => record.sample[..])
  records
}

fn Trie.empty() -> Trie { Trie { root: none } }

fn Trie.of(take content: Content, message: [u8]) -> Trie {
  proved require describes(message, content)

  fingerprint = sha256.sha256(message)
  Trie { root: Frozen.of(Node { fingerprint, content, message: proof_only(message) }) }
}

fn Trie.fork(take low: Trie, take high: Trie) -> Trie {
  claim identical(result.listed(), (old low).listed() + (old high).listed())

  var message = List<u8>()
  message.reserve(67)
  message.push('f')
  low.add_fingerprint_to(edit message)
  high.add_fingerprint_to(edit message)
  Trie.of(:fork(low, high), message)
}

fn Trie.add_fingerprint_to(self, edit message: List<u8>) {
  claim message == old message + spelled_half(self)

  message.push(if @root is none { '0' } else { '1' })
  if @root is some(node) { message.extend(node.fingerprint) }
}

// allow(deep-input): the depth is at most a fingerprint's 256 bits, and is about 20 in practice.
fn Trie.merged(self, other: Trie, depth: Int) -> (Trie, ProofOnly<Collision?>) {
  decreases 256 - depth

  claim if result.1 is some(found) {
    found.is_real()
  } else {
    have_same_records(result.0.listed(), @listed() + other.listed())
  }

  mine = @root else return (other, proof_only(none))
  theirs = other.root else return (self, proof_only(none))
  if mine.fingerprint == theirs.fingerprint {
    proof fingerprints_tell_records_apart(self, other)
    return (self, proof_only(collision_between(self, other)))
  }

  if depth >= 256 {
    panic("different fingerprints differ in one of their 256 bits")
  }

  (my_low, my_high) = halves(mine, depth)
  (their_low, their_high) = halves(theirs, depth)
  (low, found_low) = my_low.merged(their_low, depth + 1)
  (high, found_high) = my_high.merged(their_high, depth + 1)
  (Trie.fork(low, high), proof_only(found_low else found_high))
}

fn halves(node: Frozen<Node>, depth: Int) -> (Trie, Trie) {
  claim identical(result.0.listed() + result.1.listed(), Trie { root: node }.listed())

  match node.content {
    :fork(low, high) => (low, high)
    :sample(_) => {
      is_high = ((node.fingerprint[depth / 8] >> (depth % 8)) & 1) == 1
      leaf = Trie { root: node }
      if is_high { (Trie.empty(), leaf) } else { (leaf, Trie.empty()) }
    }
  }
}

fn Trie.add_records_to(self, edit records: List<Replacement>) {
  claim identical(records, old records + @listed())

  node = @root else return
  match node.content {
    :sample(own) => records.extend(own)
    :fork(low, high) => {
      low.add_records_to(edit records)
      high.add_records_to(edit records)
    }
  }
}
