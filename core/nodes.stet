// Immutable nodes that each stand for some samples, and are known by a fingerprint.

part of history

type Node { fingerprint: [u8; 32], census: Census, content: Content, message: ProofOnly<List<u8>> }
  claim @message.size <= 1 << 48
  claim @fingerprint == sha256_of(@message) and describes(@message, @content)

type Content = sample(List<Replacement>) | group(Kind, List<Frozen<Node>>)

// A bucket's members are samples, a fork's are the two halves of a trie, and a nest's are bundles.
type Kind = bucket | fork | nest

// The amounts only go into the fingerprint, so that two samples with one name aren't taken for one.
// It's the same for any order of the parts, and either sign of a zero.
fn sample_node(amounts: [(Str, F64)], take records: List<Replacement>) -> Frozen<Node> {
  claim result.content is :sample(own) and identical(own, old records)

  ordered = by_part(records)
  var message = List<u8>()
  for at, record in ordered {
    invariant message + spelled(ordered[at..]) == spelled(ordered)

    message.push('r')
    add_text(edit message, record.sample)
    add_text(edit message, record.part)
    message.push(u8(Int(record.unit)))
    message.extend(record.value.bits().le_bytes())
  }

  message.push('.')
  for (part, amount) in amounts.sorted_by(((name, _)) => name) {
    invariant spelled(ordered).is_prefix_of(message)

    add_text(edit message, part)
    message.extend(amount.abs().bits().le_bytes())
  }

  fingerprint = sha256.sha256(message)
  Frozen.of(Node {
    fingerprint,
    census: Census.of_sample(fingerprint),
    content: :sample(records),
    message: proof_only(message),
  })
}

fn by_part(records: [Replacement]) -> List<Replacement> {
  claim have_same_records(result, records)

  records.sorted_by(record => record.part[..])
}

fn add_text(edit message: List<u8>, text: Str) {
  claim message == old message + spelled_text(text)

  message.extend(u64(text.size).le_bytes())
  message.extend(text)
}

fn group_node(kind: Kind, members: [Frozen<Node>]) -> Frozen<Node> {
  claim identical(result.listed(), listed_in(members))

  var message = List<u8>(), census = Census.empty()
  message.reserve(2 + 32 * members.size)
  message.push('g')
  message.push(u8(Int(kind)))
  for member in members {
    message.extend(member.fingerprint)
    census.add(member.census)
  }

  Frozen.of(Node {
    fingerprint: sha256.sha256(message),
    census,
    content: :group(kind, members),
    message: proof_only(message),
  })
}

const key_bits = 63

// The start of the fingerprint, which nodes are sorted by.
fn Node.key(self) -> Int {
  Int((@fingerprint.be64(0) else panic("it has 32 bytes")) >> (64 - key_bits))
}

// Sorts the nodes by their keys, and leaves out repeats.
fn distinct(take nodes: List<Frozen<Node>>) -> (List<Frozen<Node>>, Met) {
  claim agree(listed_in(result.0), listed_in(old nodes), result.1)

  nodes.sort_by_int(node => node.key())
  spec sorted = nodes
  proof same_nodes_same_records(sorted, old nodes)
  proof repeats_add_no_records(sorted)
  nodes.dedup_by(node => node.fingerprint)
  (nodes, proof_only(collision_among(sorted)))
}

// Adds the group's members if it's of this kind, and otherwise the node itself.
fn add_opened(edit nodes: List<Frozen<Node>>, node: Frozen<Node>, kind: Kind) {
  claim identical(listed_in(nodes), listed_in(old nodes) + node.listed())

  if node.content is :group(own, members) and own == kind {
    nodes.extend(members)
  } else {
    nodes.push(node)
  }
}
