// The records of replaced zeros that a value carries, from every sample that it was computed from.
//
// A mean may stand on a great many samples, and then be subtracted from each of them, so results
// have to share their records. They're kept in immutable nodes, each of which has a fingerprint of
// its contents (nodes.stet). This is how the nodes fit together:
//
//   history = at most one loose trie, and at most one bundle
//   trie    = a sample | a bucket of a few samples | a fork of two tries      (tries.stet)
//   bundle  = a trie that's kept whole | a nest of other bundles              (bundles.stet)
//
// A new sample is a loose trie, and a call on two values takes the union of their loose tries. That
// skips what both have, but costs time and memory for each sample that only one has. It's too much
// to spend on every call when, say, each sample is moved from one group's mean to another's. So
// once a mean's samples fill more than a bucket, their trie is a bundle. A call only puts its
// values' bundles into a nest, which takes no time for their samples, and leaves any repeats.
//
// A loop could then pile up bundles of the same samples without end. A call that leaves too many
// repeats is wasteful (census.stet), and now and then one has to tidy them. Its operands can't
// remember that, so the call is slow however often it's repeated. That's why no number of bundles
// or records sets it off, but only a long chain of wasteful calls.
//
// Tidying and listing both take nodes apart, and find each different piece once (pieces.stet). For
// listing the pieces are the samples, and for tidying they're samples and large tries. All of the
// numbers that say what's few, large or long are in history_limits.stet.
//
// No proof can show that SHA-256 never gives two messages the same fingerprint. What's proved is
// that a record can't be lost in any other way, since a call that lost one could name the two.

part history_limits, nodes, tries, bundles, pieces, proofs/history

import sha256 { sha256_of }
import ./census { Census }

pub type Unit = amount | share

// The record of one zero, and of the amount or the share that it became.
pub data Replacement { sample: Text, part: Text, unit: Unit, value: F64 }

pub Replacement is Shown {
  fn text(self) -> Text {
    "{@sample}: the {@unit.name} of {@part} was 0, and is taken as {@value}"
  }
}

// A sample may be both loose and in the bundle.
pub type History {
  loose: Frozen<Node>?,
  bundle: Bundle?,
  // The records of every sample that went into this history, with repeats.
  pub readonly due: ProofOnly<List<Replacement>>,
  // The first collision that a call has run into. None has ever been found, by anyone.
  pub readonly collision: ProofOnly<Collision?>,
}
  claim agree(listed_by(@loose) + listed_by_bundle(@bundle), @due, @collision)

pub spec data Collision { one: List<u8>, other: List<u8> }

pub spec fn Collision.is_real(self) -> Bool {
  @one != @other and sha256_of(@one) == sha256_of(@other)
}

pub spec fn has_record(records: [Replacement], record: Replacement) -> Bool {
  any other in records { identical(other, record) }
}

pub spec fn have_same_records(a: [Replacement], b: [Replacement]) -> Bool {
  every record: Replacement { has_record(a, record) == has_record(b, record) }
}

// The first collision that a step has run into.
type Met = ProofOnly<Collision?>

// Whether the two have the same records, or else there's a real collision to blame.
spec fn agree(a: [Replacement], b: [Replacement], met: Collision?) -> Bool {
  if met is some(found) { found.is_real() } else { have_same_records(a, b) }
}

pub fn History.empty() -> History {
  claim result.due.is_empty() and result.collision is none and result.records().is_empty()

  History { loose: none, bundle: none, due: proof_only([]), collision: proof_only(none) }
}

pub fn History.of_sample(amounts: [(Str, F64)], take records: List<Replacement>) -> History {
  proved require every record in records { record.sample == records[0].sample }

  claim identical(result.due, old records) and result.collision is none
  claim identical(result.records(), old records)

  if records.is_empty() { return History.empty() }
  spec due = records
  History {
    loose: sample_node(amounts, records),
    bundle: none,
    due: proof_only(due),
    collision: proof_only(none),
  }
}

// The history of a call on two values, such as `add`.
pub fn History.of_pair(one: History, other: History) -> History {
  claim identical(result.due, one.due + other.due)
  claim if result.collision is none { one.collision is none and other.collision is none }

  (loose, met_in_loose) = union_of_loose(one.loose, other.loose)
  (bundle, met_in_bundles) = bundled(present(one.bundle, other.bundle), :pair)
  History {
    loose,
    bundle,
    due: proof_only(one.due + other.due),
    collision: proof_only(one.collision else other.collision else met_in_loose else met_in_bundles),
  }
}

fn union_of_loose(one: Frozen<Node>?, other: Frozen<Node>?) -> (Frozen<Node>?, Met) {
  mine = one else return (other, proof_only(none))
  theirs = other else return (one, proof_only(none))
  (both, met) = union(mine, theirs, 0)
  (both, met)
}

// The history of a mean. Its values' loose samples are pooled, and if they fill more than a bucket,
// they go into its bundle.
pub fn History.of_mean(histories: [History]) -> History {
  claim identical(result.due, histories.flat_map(history => history.due))

  var (samples, bundles) = samples_and_bundles(histories)
  var (loose, met_in_loose) = pooled(samples)
  if loose is some(pool) and not pool.fits_in_bucket() {
    bundles.push(Bundle.of_trie(pool))
    loose = none
  }

  (bundle, met_in_bundles) = bundled(bundles, call_for_mean(histories.size))
  History {
    loose,
    bundle,
    due: proof_only(histories.flat_map(history => history.due)),
    collision: proof_only(collision_in(histories) else met_in_loose else met_in_bundles),
  }
}

// Takes the small loose tries apart. A larger one is kept whole, so a mean takes no time for it.
fn samples_and_bundles(histories: [History]) -> (List<Frozen<Node>>, List<Bundle>) {
  claim if collision_in(histories) is none {
    have_same_records(
      listed_in(result.0) + listed_in_bundles(result.1),
      histories.flat_map(history => history.due),
    )
  }

  var samples = List<Frozen<Node>>(), bundles = List<Bundle>()
  for at, history in histories {
    invariant if collision_in(histories[..at]) is none {
      have_same_records(
        listed_in(samples) + listed_in_bundles(bundles),
        histories[..at].flat_map(earlier => earlier.due),
      )
    }

    if history.bundle is some(bundle) { bundles.push(bundle) }
    trie = history.loose else continue
    if trie.fits_in_bucket() {
      add_opened(edit samples, trie, :bucket)
    } else {
      bundles.push(Bundle.of_trie(trie))
    }
  }

  (samples, bundles)
}

// The first collision that building this history or listing its records runs into.
pub spec fn History.first_collision(self) -> Collision? {
  claim if result is some(found) { found.is_real() }

  if @collision is not none { return @collision }
  (_, met) = try @samples_if_found()
  met
}

// To a proof, this is none if the search runs out of memory, and so never returns.
fn History.samples_if_found(self) -> (List<Frozen<Node>>, Met)? { @samples() }

// Returns the records in order of their samples' names, and then as the parts were given.
pub fn History.records(self) -> List<Replacement> {
  claim never panics
  claim terminates
  claim if @first_collision() is none { have_same_records(result, @due) }
  claim if @bundle is none and @loose is none { result.is_empty() }
  claim if @bundle is none and @loose is some(node) and node.content is :sample(own) {
    if own.all(record => record.sample == own[0].sample) { identical(result, own) }
  }

  var records = List<Replacement>()
  (samples, _) = @samples()
  for at, sample in samples {
    invariant identical(records, listed_in(samples[..at]))

    if sample.content is :sample(own) { records.extend(own) }
  }

  records.sort_by(record => record.sample[..])
  records
}

fn History.samples(self) -> (List<Frozen<Node>>, Met) {
  pieces_of(present(@loose, @bundle?.node), :everything)
}

fn present<T: Owned + Copy>(one: T?, other: T?) -> List<T> {
  var items = List<T>()
  if one is some(item) { items.push(item) }
  if other is some(item) { items.push(item) }
  items
}
