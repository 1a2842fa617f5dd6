// A trie is a set of samples. It's one sample, a bucket of a few, or a fork, which at depth n
// divides its samples by bit n of their keys. So a set has one form however it was built, and a
// union can skip what both sides have.

part of history

fn Node.fits_in_bucket(self) -> Bool { @census.with_repeats <= most_in_bucket }

// Returns the trie of some samples, which may be in any order and have repeats.
fn pooled(take samples: List<Frozen<Node>>) -> (Frozen<Node>?, Met) {
  claim agree(listed_by(result.0), listed_in(old samples), result.1)

  (different, met) = distinct(samples)
  if different.is_empty() { return (none, met) }
  (trie_of(different, 0), met)
}

// The samples have to be as `distinct` leaves them, and have the same first `depth` bits.
// allow(deep-input): the depth is at most a key's 63 bits.
fn trie_of(samples: [Frozen<Node>], depth: Int) -> Frozen<Node> {
  require 0 <= depth <= key_bits
  decreases key_bits - depth

  claim terminates
  claim identical(result.listed(), listed_in(samples))

  if samples.size == 1 { return samples[0] }
  if samples.size <= most_in_bucket or depth == key_bits { return group_node(:bucket, samples) }
  (low, high) = halves(samples, depth)
  group_node(:fork, [trie_of(low, depth + 1), trie_of(high, depth + 1)])
}

fn halves(samples: [Frozen<Node>], depth: Int) -> ([Frozen<Node>], [Frozen<Node>]) {
  middle = samples.partition_point(sample => ((sample.key() >> (key_bits - 1 - depth)) & 1) == 0)
  (samples[..middle], samples[middle..])
}

// This costs time and memory for each bucket in which the two differ.
// allow(deep-input): the depth is at most a key's 63 bits.
fn union(one: Frozen<Node>, other: Frozen<Node>, depth: Int) -> (Frozen<Node>, Met) {
  claim terminates
  claim agree(result.0.listed(), one.listed() + other.listed(), result.1)

  if one.fingerprint == other.fingerprint {
    proof fingerprints_tell_records_apart(one, other)
    return (one, proof_only(collision_between(one, other)))
  }

  :group(:fork, [other_low, other_high]) =
    other.content else return with_samples(one, samples_in(other), depth)
  :group(:fork, [one_low, one_high]) =
    one.content else return with_samples(other, samples_in(one), depth)
  (low, met_low) = union(one_low, other_low, depth + 1)
  (high, met_high) = union(one_high, other_high, depth + 1)
  (group_node(:fork, [low, high]), proof_only(met_low else met_high))
}

fn samples_in(bucket: Frozen<Node>) -> List<Frozen<Node>> {
  var samples = List<Frozen<Node>>()
  add_opened(edit samples, bucket, :bucket)
  samples
}

// Returns the same trie if it has all of the samples, which a loop over them does most of the time.
// allow(deep-input): the depth is at most a key's 63 bits.
fn with_samples(trie: Frozen<Node>, samples: [Frozen<Node>], depth: Int) -> (Frozen<Node>, Met) {
  claim agree(result.0.listed(), trie.listed() + listed_in(samples), result.1)

  if samples.is_empty() { return (trie, proof_only(none)) }
  :group(:fork, [old_low, old_high]) =
    trie.content else return bucket_with_samples(trie, samples, depth)
  (new_low, new_high) = halves(samples, depth)
  (low, met_low) = with_samples(old_low, new_low, depth + 1)
  (high, met_high) = with_samples(old_high, new_high, depth + 1)
  if low.fingerprint == old_low.fingerprint and high.fingerprint == old_high.fingerprint {
    proof fingerprints_tell_records_apart(low, old_low)
    proof fingerprints_tell_records_apart(high, old_high)
    spec met = collision_between(low, old_low) else collision_between(high, old_high)
    return (trie, proof_only(met_low else met_high else met))
  }

  (group_node(:fork, [low, high]), proof_only(met_low else met_high))
}

fn bucket_with_samples(
  bucket: Frozen<Node>,
  samples: [Frozen<Node>],
  depth: Int,
) -> (Frozen<Node>, Met) {
  claim agree(result.0.listed(), bucket.listed() + listed_in(samples), result.1)

  var all = samples_in(bucket), has_grown = false, met: Met = proof_only(none)
  for index, sample in samples {
    invariant agree(listed_in(all), bucket.listed() + listed_in(samples[..index]), met)
    invariant has_grown or identical(listed_in(all), bucket.listed())

    at = all.partition_point(known => known.key() < sample.key())
    if at < all.size and all[at].fingerprint == sample.fingerprint {
      proof fingerprints_tell_records_apart(all[at], sample)
      proof records_are_in_some_node(all)
      met = proof_only(met else collision_between(all[at], sample))
    } else {
      all.insert(at, sample)
      has_grown = true
    }
  }

  (if has_grown { trie_of(all, depth) } else { bucket }, met)
}

// Unites neighbors first. Taking the tries one by one would be quadratic if they were large, and
// each had one sample of its own.
fn union_of_all(tries: [Frozen<Node>]) -> (Frozen<Node>, Met) {
  require tries.size > 0
  decreases tries.size

  claim agree(result.0.listed(), listed_in(tries), result.1)

  if tries.size == 1 { return (tries[0], proof_only(none)) }
  (early, met_early) = union_of_all(tries[..tries.size / 2])
  (late, met_late) = union_of_all(tries[tries.size / 2..])
  (all, met) = union(early, late, 0)
  (all, proof_only(met_early else met_late else met))
}
