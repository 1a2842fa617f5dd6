// The records of replaced zeros that a value carries, from every sample that it was computed from.
//
// A mean may stand on a great many samples, and then be subtracted from each of them, so results
// have to share their records. They're kept in an immutable binary trie, with a leaf for each
// sample. Every node has a fingerprint of its contents, and a merge skips what both sides have.

import sha256

pub type Unit = amount | share

// The record of one zero, and of the amount or the share that it became.
pub data Replacement { sample: Text, part: Text, unit: Unit, value: F64 }

pub Replacement is Shown {
  fn text(self) -> Text {
    "{@sample}: the {@unit.name} of {@part} was 0, and is taken as {@value}"
  }
}

type Fingerprint = [u8; 32]

pub type History { root: Frozen<Node>? }

type Node { fingerprint: Fingerprint, content: Content }

// A fork at depth n holds two or more samples, divided by bit n of their fingerprints.
type Content = sample(List<Replacement>) | fork(History, History)

pub fn History.empty() -> History { History { root: none } }

// The amounts only go into the fingerprint, so that two samples with one name aren't taken for one.
pub fn History.of_sample(amounts: [(Str, F64)], take records: List<Replacement>) -> History {
  claim identical(result.own_records(), old records)

  if records.is_empty() { return History.empty() }
  var hash = sha256.Sha256.new()
  hash.add("sample")
  add_field(edit hash, records[0].sample, F64(amounts.size))
  for (part, amount) in amounts { add_field(edit hash, part, amount) }
  for record in records { add_field(edit hash, record.unit.name, record.value) }
  History { root: Frozen.of(Node { fingerprint: hash.digest(), content: :sample(records) }) }
}

fn add_field(edit hash: sha256.Sha256, name: Str, value: F64) {
  hash.add(u64(name.size).le_bytes())
  hash.add(name)
  hash.add(value.bits().le_bytes())
}

// The records of a history that holds no more than one sample.
pub spec fn History.own_records(self) -> [Replacement] {
  if @root is some(node) and node.content is :sample(records) { records } else { [] }
}

pub fn History.merged(self, other: History) -> History { @merged_at(other, 0) }

// allow(deep-input): the depth is at most a fingerprint's 256 bits, and is about 20 in practice.
fn History.merged_at(self, other: History, depth: Int) -> History {
  decreases 256 - depth

  mine = @root else return other
  theirs = other.root else return self
  if mine.fingerprint == theirs.fingerprint { return self }
  if depth >= 256 {
    panic("different fingerprints differ in one of their 256 bits")
  }

  (my_low, my_high) = halves(mine, depth)
  (their_low, their_high) = halves(theirs, depth)
  (low, high) = (my_low.merged_at(their_low, depth + 1), my_high.merged_at(their_high, depth + 1))

  var hash = sha256.Sha256.new()
  hash.add("fork")
  hash.add(low.fingerprint())
  hash.add(high.fingerprint())
  History { root: Frozen.of(Node { fingerprint: hash.digest(), content: :fork(low, high) }) }
}

fn halves(node: Frozen<Node>, depth: Int) -> (History, History) {
  match node.content {
    :fork(low, high) => (low, high)
    :sample(_) => {
      is_high = ((node.fingerprint[depth / 8] >> (depth % 8)) & 1) == 1
      leaf = History { root: node }
      if is_high { (History.empty(), leaf) } else { (leaf, History.empty()) }
    }
  }
}

fn History.fingerprint(self) -> Fingerprint { @root?.fingerprint else [0; 32] }

// Returns the records in order of their samples' names, and then as the parts were given.
pub fn History.records(self) -> List<Replacement> {
  var records = List<Replacement>()
  @add_records_to(edit records)
  records.sort_by(record => record.sample[..])
  records
}

fn History.add_records_to(self, edit records: List<Replacement>) {
  node = @root else return
  match node.content {
    :sample(own) => records.extend(own)
    :fork(low, high) => {
      low.add_records_to(edit records)
      high.add_records_to(edit records)
    }
  }
}
