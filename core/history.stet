// The records of replaced zeros that a value carries, from every sample that it was computed from.
//
// A mean may stand on a great many samples, and then be subtracted from each of them, so results
// have to share their records. They're kept in immutable binary tries, with a leaf for each sample.
// Every node has a fingerprint of its contents, and a merge skips what both sides have.
//
// A merge still costs time and memory for each sample that only one side has. That's too much to
// spend on every call when, say, each sample is moved from one group's mean to another's. So a
// mean's trie is kept whole, as a bundle beside the others, until the records are listed.
//
// No proof can show that SHA-256 never gives two messages the same fingerprint. What's proved is
// that a record can't be lost in any other way, since a merge that lost one could name the two.

part proofs/history

import sha256 { sha256_of }

pub type Unit = amount | share

// The record of one zero, and of the amount or the share that it became.
pub data Replacement { sample: Text, part: Text, unit: Unit, value: F64 }

pub Replacement is Shown {
  fn text(self) -> Text {
    "{@sample}: the {@unit.name} of {@part} was 0, and is taken as {@value}"
  }
}

// Fewer samples than this are quick enough to merge.
const smallest_bundle = 32

// Past this, the bundles are merged into one, so that a long loop can't pile them up.
const most_bundles = 64

// A mean of more values than this keeps no more bundles than this. That leaves room to combine it
// with another, which would otherwise merge them all on each call.
const most_in_large_mean = 24

// A sample may be in several of the tries.
pub type History {
  loose: Trie,
  bundles: List<Trie>,
  // The records of every sample that went into this history, with repeats.
  pub readonly due: ProofOnly<List<Replacement>>,
  // The first collision that a merge has run into. None has ever been found, by anyone.
  pub readonly collision: ProofOnly<Collision?>,
}
  claim if @collision is some(found) {
    found.is_real()
  } else {
    have_same_records(@loose.listed() + listed_in(@bundles), @due)
  }
  claim @loose.belongs_at([]) and all_belong_at_top(@bundles)

pub spec data Collision { one: List<u8>, other: List<u8> }

pub spec fn Collision.is_real(self) -> Bool {
  @one != @other and sha256_of(@one) == sha256_of(@other)
}

pub spec fn has_record(records: [Replacement], record: Replacement) -> Bool {
  any other in records { identical(other, record) }
}

pub spec fn have_same_records(a: [Replacement], b: [Replacement]) -> Bool {
  every record: Replacement { has_record(a, record) == has_record(b, record) }
}

type Trie { root: Frozen<Node>? }

type Node {
  fingerprint: [u8; 32],
  sample_count: Int,
  content: Content,
  message: ProofOnly<List<u8>>,
}
  claim @message.size <= 1 << 48
  claim @fingerprint == sha256_of(@message) and describes(@message, @content)

// A fork at depth n holds two or more samples, divided by bit n of their fingerprints.
type Content = sample(List<Replacement>) | fork(Trie, Trie)

pub fn History.empty() -> History {
  claim result.due.is_empty() and result.collision is none and result.records().is_empty()

  History { loose: Trie.empty(), bundles: [], due: proof_only([]), collision: proof_only(none) }
}

// The amounts only go into the fingerprint, so that two samples with one name aren't taken for one.
// It's the same for any order of the parts, and either sign of a zero.
pub fn History.of_sample(amounts: [(Str, F64)], take records: List<Replacement>) -> History {
  proved require every record in records { record.sample == records[0].sample }

  claim identical(result.due, old records) and result.collision is none
  claim identical(result.records(), old records)

  if records.is_empty() { return History.empty() }
  ordered = by_part(records)
  var message = List<u8>()
  for at, record in ordered {
    invariant message + spelled(ordered[at..]) == spelled(ordered)

    message.push('r')
    add_text(edit message, record.sample)
    add_text(edit message, record.part)
    message.push(u8(Int(record.unit)))
    message.extend(record.value.bits().le_bytes())
  }

  message.push('.')
  for (part, amount) in amounts.sorted_by(((name, _)) => name) {
    invariant spelled(ordered).is_prefix_of(message)

    add_text(edit message, part)
    message.extend(amount.abs().bits().le_bytes())
  }

  spec due = records
  History {
    loose: Trie.of(:sample(records), message),
    bundles: [],
    due: proof_only(due),
    collision: proof_only(none),
  }
}

fn by_part(records: [Replacement]) -> List<Replacement> {
  claim have_same_records(result, records)

  records.sorted_by(record => record.part[..])
}

fn add_text(edit message: List<u8>, text: Str) {
  claim message == old message + spelled_text(text)

  message.extend(u64(text.size).le_bytes())
  message.extend(text)
}

pub fn History.merged(self, other: History) -> History {
  claim identical(result.due, @due + other.due)
  claim if result.collision is none { @collision is none and other.collision is none }

  (loose, found_in_loose) = @loose.merged(other.loose, 0, proof_only([]))
  (bundles, found_in_bundles) = gathered(copy @bundles + other.bundles, most_bundles)
  History {
    loose,
    bundles,
    due: proof_only(@due + other.due),
    collision: proof_only(
      @collision else other.collision else found_in_loose else found_in_bundles
    ),
  }
}

// Merges the histories of a mean's samples. If it has many loose ones, they become a bundle.
pub fn History.of_mean(histories: [History]) -> History {
  claim identical(result.due, histories.flat_map(history => history.due))

  proof histories_hold_what_is_due(histories)
  var (loose, found_in_loose) = merge_all(histories.map(history => history.loose))
  var tries = histories.flat_map(history => history.bundles)
  if loose.sample_count() >= smallest_bundle { tries.push(replace(edit loose, Trie.empty())) }
  most = if histories.size > most_in_large_mean { most_in_large_mean } else { most_bundles }
  (bundles, found_in_bundles) = gathered(tries, most)
  History {
    loose,
    bundles,
    due: proof_only(histories.flat_map(history => history.due)),
    collision: proof_only(collision_in(histories) else found_in_loose else found_in_bundles),
  }
}

// The first collision that building this history or listing its records runs into.
pub spec fn History.first_collision(self) -> Collision? {
  claim if result is some(found) { found.is_real() }

  @collision else @as_one_trie().1
}

// Returns the records in order of their samples' names, and then as the parts were given.
pub fn History.records(self) -> List<Replacement> {
  // A trie is at most 256 deep, and the count would only overflow at 2^63 samples.
  claim never panics except ["deep recursion", Content.sample_count]
  claim terminates
  claim if @first_collision() is none { have_same_records(result, @due) }

  var records = List<Replacement>()
  @as_one_trie().0.add_records_to(edit records)
  records.sort_by(record => record.sample[..])
  records
}

fn History.as_one_trie(self) -> (Trie, ProofOnly<Collision?>) {
  claim if @bundles.is_empty() { identical(result.0, @loose) }
  claim if result.1 is some(found) {
    found.is_real()
  } else {
    have_same_records(result.0.listed(), @loose.listed() + listed_in(@bundles))
  }

  if @bundles.is_empty() { return (@loose, proof_only(none)) }
  merge_all([@loose] + @bundles)
}

// Returns each bundle once, or all of them as one if there are more than `most`.
fn gathered(bundles: [Trie], most: Size) -> (List<Trie>, ProofOnly<Collision?>) {
  proved require all_belong_at_top(bundles)

  claim all_belong_at_top(result.0)
  claim if result.1 is some(found) {
    found.is_real()
  } else {
    have_same_records(listed_in(result.0), listed_in(bundles))
  }

  var distinct = List<Trie>(), positions = Map<[u8; 32], Size>()
  var collision: ProofOnly<Collision?> = proof_only(none)
  for at, bundle in bundles {
    invariant all_belong_at_top(distinct)
    invariant every fingerprint, position in positions {
      position < distinct.size and distinct[position].root?.fingerprint == fingerprint
    }

    invariant if collision is some(found) {
      found.is_real()
    } else {
      have_same_records(listed_in(distinct), listed_in(bundles[..at]))
    }

    node = bundle.root else continue
    if positions.get(node.fingerprint) is some(position) {
      proof fingerprints_tell_records_apart(distinct[position], bundle)
      collision = proof_only(collision else collision_between(distinct[position], bundle))
    } else {
      positions[node.fingerprint] = distinct.size
      distinct.push(bundle)
    }
  }

  if distinct.size <= most { return (distinct, collision) }
  (all, found) = merge_all(distinct)
  ([all], proof_only(collision else found))
}

// Merges neighbors first. Taking the tries one by one would be quadratic if they were large, and
// each had one sample of its own.
fn merge_all(tries: [Trie]) -> (Trie, ProofOnly<Collision?>) {
  proved require all_belong_at_top(tries)
  decreases tries.size

  claim result.0.belongs_at([])
  claim if result.1 is some(found) {
    found.is_real()
  } else {
    have_same_records(result.0.listed(), listed_in(tries))
  }

  if tries.size <= 1 { return (tries.first() else Trie.empty(), proof_only(none)) }
  (early, found_early) = merge_all(tries[..tries.size / 2])
  (late, found_late) = merge_all(tries[tries.size / 2..])
  (all, found) = early.merged(late, 0, proof_only([]))
  (all, proof_only(found_early else found_late else found))
}

fn Trie.empty() -> Trie { Trie { root: none } }

fn Trie.of(take content: Content, message: [u8]) -> Trie {
  proved require describes(message, content)

  fingerprint = sha256.sha256(message)
  sample_count = content.sample_count()
  Trie {
    root: Frozen.of(Node { fingerprint, sample_count, content, message: proof_only(message) }),
  }
}

fn Content.sample_count(self) -> Int {
  match self {
    :sample(_) => 1
    :fork(low, high) => low.sample_count() + high.sample_count()
  }
}

fn Trie.sample_count(self) -> Int { @root?.sample_count else 0 }

fn Trie.fork(take low: Trie, take high: Trie) -> Trie {
  claim identical(result.listed(), (old low).listed() + (old high).listed())

  var message = List<u8>()
  message.reserve(67)
  message.push('f')
  low.add_fingerprint_to(edit message)
  high.add_fingerprint_to(edit message)
  Trie.of(:fork(low, high), message)
}

fn Trie.add_fingerprint_to(self, edit message: List<u8>) {
  claim message == old message + spelled_half(self)

  message.push(if @root is none { '0' } else { '1' })
  if @root is some(node) { message.extend(node.fingerprint) }
}

// `path` has the turns that lead to both tries, from the top.
// allow(deep-input): the depth is at most a fingerprint's 256 bits, and is about 20 in practice.
fn Trie.merged(
  self,
  other: Trie,
  depth: Int,
  path: ProofOnly<List<Bool>>,
) -> (Trie, ProofOnly<Collision?>) {
  proved require depth == path.size, @belongs_at(path), other.belongs_at(path)
  decreases 256 - depth

  claim terminates
  claim result.0.belongs_at(path)
  claim if result.1 is some(found) {
    found.is_real()
  } else {
    have_same_records(result.0.listed(), @listed() + other.listed())
  }

  mine = @root else return (other, proof_only(none))
  theirs = other.root else return (self, proof_only(none))
  if mine.fingerprint == theirs.fingerprint {
    proof fingerprints_tell_records_apart(self, other)
    return (self, proof_only(collision_between(self, other)))
  }

  proof different_fingerprints_part_ways(mine.fingerprint, theirs.fingerprint, path)
  (my_low, my_high) = halves(mine, depth, path)
  (their_low, their_high) = halves(theirs, depth, path)
  (low, found_low) = my_low.merged(their_low, depth + 1, proof_only(path + [false]))
  (high, found_high) = my_high.merged(their_high, depth + 1, proof_only(path + [true]))
  (Trie.fork(low, high), proof_only(found_low else found_high))
}

fn halves(node: Frozen<Node>, depth: Int, path: ProofOnly<List<Bool>>) -> (Trie, Trie) {
  proved require depth == path.size, depth < 256, Trie { root: node }.belongs_at(path)

  claim result.0.belongs_at(path + [false]) and result.1.belongs_at(path + [true])
  claim identical(result.0.listed() + result.1.listed(), Trie { root: node }.listed())

  match node.content {
    :fork(low, high) => (low, high)
    :sample(_) => {
      is_high = ((node.fingerprint[depth / 8] >> (depth % 8)) & 1) == 1
      leaf = Trie { root: node }
      if is_high { (Trie.empty(), leaf) } else { (leaf, Trie.empty()) }
    }
  }
}

fn Trie.add_records_to(self, edit records: List<Replacement>) {
  claim identical(records, old records + @listed())

  node = @root else return
  match node.content {
    :sample(own) => records.extend(own)
    :fork(low, high) => {
      low.add_records_to(edit records)
      high.add_records_to(edit records)
    }
  }
}
