// The records of replaced zeros that a value carries, from every sample that it was computed from.
//
// A mean may stand on a great many samples, and then be subtracted from each of them, so results
// have to share their records. They're kept in immutable tries, in which every node has a
// fingerprint of its contents, and a merge skips what both sides have.
//
// A merge still costs time and memory for each sample that only one side has. That's too much to
// spend on every call when, say, each sample is moved from one group's mean to another's. So a
// mean's trie is kept whole, as a bundle beside the others, until the records are listed.
//
// No proof can show that SHA-256 never gives two messages the same fingerprint. What's proved is
// that a record can't be lost in any other way, since a merge that lost one could name the two.

part nodes, tries, proofs/history

import sha256 { sha256_of }

pub type Unit = amount | share

// The record of one zero, and of the amount or the share that it became.
pub data Replacement { sample: Text, part: Text, unit: Unit, value: F64 }

pub Replacement is Shown {
  fn text(self) -> Text {
    "{@sample}: the {@unit.name} of {@part} was 0, and is taken as {@value}"
  }
}

// Past this, the bundles are merged into one, so that a long loop can't pile them up.
const most_bundles = 64

// A mean of more values than this keeps no more bundles than this. That leaves room to combine it
// with another, which would otherwise merge them all on each call.
const most_in_large_mean = 24

// A sample may be in several of the tries.
pub type History {
  loose: Frozen<Node>?,
  bundles: List<Frozen<Node>>,
  // The records of every sample that went into this history, with repeats.
  pub readonly due: ProofOnly<List<Replacement>>,
  // The first collision that a merge has run into. None has ever been found, by anyone.
  pub readonly collision: ProofOnly<Collision?>,
}
  claim agree(listed_by(@loose) + listed_in(@bundles), @due, @collision)

pub spec data Collision { one: List<u8>, other: List<u8> }

pub spec fn Collision.is_real(self) -> Bool {
  @one != @other and sha256_of(@one) == sha256_of(@other)
}

pub spec fn has_record(records: [Replacement], record: Replacement) -> Bool {
  any other in records { identical(other, record) }
}

pub spec fn have_same_records(a: [Replacement], b: [Replacement]) -> Bool {
  every record: Replacement { has_record(a, record) == has_record(b, record) }
}

// The first collision that a step has run into.
type Met = ProofOnly<Collision?>

// Whether the two have the same records, or else there's a real collision to blame.
spec fn agree(a: [Replacement], b: [Replacement], met: Collision?) -> Bool {
  if met is some(found) { found.is_real() } else { have_same_records(a, b) }
}

pub fn History.empty() -> History {
  claim result.due.is_empty() and result.collision is none and result.records().is_empty()

  History { loose: none, bundles: [], due: proof_only([]), collision: proof_only(none) }
}

pub fn History.of_sample(amounts: [(Str, F64)], take records: List<Replacement>) -> History {
  proved require every record in records { record.sample == records[0].sample }

  claim identical(result.due, old records) and result.collision is none
  claim identical(result.records(), old records)

  if records.is_empty() { return History.empty() }
  spec due = records
  History {
    loose: sample_node(amounts, records),
    bundles: [],
    due: proof_only(due),
    collision: proof_only(none),
  }
}

pub fn History.merged(self, other: History) -> History {
  claim identical(result.due, @due + other.due)
  claim if result.collision is none { @collision is none and other.collision is none }

  (loose, found_in_loose) = merged_loose(@loose, other.loose)
  (bundles, found_in_bundles) = gathered(copy @bundles + other.bundles, most_bundles)
  History {
    loose,
    bundles,
    due: proof_only(@due + other.due),
    collision: proof_only(
      @collision else other.collision else found_in_loose else found_in_bundles
    ),
  }
}

fn merged_loose(one: Frozen<Node>?, other: Frozen<Node>?) -> (Frozen<Node>?, Met) {
  mine = one else return (other, proof_only(none))
  theirs = other else return (one, proof_only(none))
  (both, met) = union(mine, theirs, 0)
  (both, met)
}

// Merges the histories of a mean's samples. If their loose samples fill more than a bucket, they
// become a bundle.
pub fn History.of_mean(histories: [History]) -> History {
  claim identical(result.due, histories.flat_map(history => history.due))

  var samples = List<Frozen<Node>>(), tries = List<Frozen<Node>>()
  for history in histories {
    tries.extend(history.bundles)
    trie = history.loose else continue
    if trie.sample_count > most_in_bucket {
      tries.push(trie)
    } else {
      add_opened(edit samples, trie, :bucket)
    }
  }

  (pool, found_in_loose) = distinct(samples)
  if pool.size > most_in_bucket { tries.push(trie_of(pool, 0)) }
  loose = if 1 <= pool.size <= most_in_bucket { some(trie_of(pool, 0)) } else { none }
  most = if histories.size > most_in_large_mean { most_in_large_mean } else { most_bundles }
  (bundles, found_in_bundles) = gathered(tries, most)
  History {
    loose,
    bundles,
    due: proof_only(histories.flat_map(history => history.due)),
    collision: proof_only(collision_in(histories) else found_in_loose else found_in_bundles),
  }
}

// The first collision that building this history or listing its records runs into.
pub spec fn History.first_collision(self) -> Collision? {
  claim if result is some(found) { found.is_real() }

  @collision else @as_one_trie().1
}

// Returns the records in order of their samples' names, and then as the parts were given.
pub fn History.records(self) -> List<Replacement> {
  // A trie is at most 256 deep, and the count would only overflow at 2^63 samples.
  claim never panics except ["deep recursion", group_node]
  claim terminates
  claim if @first_collision() is none { have_same_records(result, @due) }

  var records = List<Replacement>()
  if @as_one_trie().0 is some(trie) { trie.add_records_to(edit records) }
  records.sort_by(record => record.sample[..])
  records
}

fn History.as_one_trie(self) -> (Frozen<Node>?, Met) {
  claim agree(listed_by(result.0), listed_by(@loose) + listed_in(@bundles), result.1)

  if @bundles.is_empty() { return (@loose, proof_only(none)) }
  (bundled, found_in_bundles) = union_of_all(@bundles)
  (all, found) = merged_loose(@loose, bundled)
  (all, proof_only(found_in_bundles else found))
}

// Returns each bundle once, or all of them as one if there are more than `most`.
fn gathered(take bundles: List<Frozen<Node>>, most: Size) -> (List<Frozen<Node>>, Met) {
  claim agree(listed_in(result.0), listed_in(old bundles), result.1)

  (different, collision) = distinct(bundles)
  if different.size <= most { return (different, collision) }
  (all, found) = union_of_all(different)
  ([all], proof_only(collision else found))
}
