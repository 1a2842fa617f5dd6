// A bundle is a trie that's kept whole, or a nest of other bundles. Putting bundles together takes
// no time for their samples, which may be in several of them until they're listed.

part of history

type Bundle {
  node: Frozen<Node>,
  // The longest chain of calls, up to the one that made this, that each added to a bundle and left
  // it wasteful.
  wasteful_calls: Int,
}

fn Bundle.of_trie(trie: Frozen<Node>) -> Bundle { Bundle { node: trie, wasteful_calls: 0 } }

// Returns one bundle for them all, which is tidied if the call has run out of patience.
fn bundled(bundles: [Bundle], call: Call) -> (Bundle?, Met) {
  claim agree(listed_by_bundle(result.0), listed_in_bundles(bundles), result.1)

  (nest, met) = nested(bundles.map(bundle => bundle.node), call.most_bundles)
  node = nest else return (none, met)
  wasteful_calls = wasteful_calls_behind(node, bundles)
  if wasteful_calls <= call.patience { return (Bundle { node, wasteful_calls }, met) }
  (tidy, met_tidying) = tidied(node)
  (Bundle { node: tidy, wasteful_calls: 0 }, proof_only(met else met_tidying))
}

// A call that only passes on one of the bundles that it was given doesn't lengthen the chain.
fn wasteful_calls_behind(node: Node, given: [Bundle]) -> Int {
  if not node.census.is_wasteful() { return 0 }
  var longest = 0
  for bundle in given { longest = max(longest, bundle.wasteful_calls) }
  has_grown = given.all(bundle => bundle.node.fingerprint != node.fingerprint)
  longest + Int(has_grown)
}

// Puts the bundles in one nest. Those that are nests are opened first, so a loop that keeps using
// the same few doesn't grow. More than `most` go into an inner nest, which later calls leave
// closed.
fn nested(take bundles: List<Frozen<Node>>, most: Size) -> (Frozen<Node>?, Met) {
  claim agree(listed_by(result.0), listed_in(old bundles), result.1)

  (different, met_outside) = distinct(bundles)
  if different.size <= 1 { return (different.first(), met_outside) }
  var opened = List<Frozen<Node>>()
  for bundle in different { add_opened(edit opened, bundle, :nest) }

  (members, met_inside) = distinct(opened)
  nest = group_node(:nest, members)
  (
    if members.size <= most { nest } else { group_node(:nest, [nest]) },
    proof_only(met_outside else met_inside),
  )
}

// Returns the same samples with few repeats. This can take time for each of them.
fn tidied(bundle: Frozen<Node>) -> (Frozen<Node>, Met) {
  claim agree(result.0.listed(), bundle.listed(), result.1)

  (pieces, met_inside) = pieces_of([bundle], largest_pooled)
  var tries = pieces.filter(piece => piece.content is not :sample(_))
  tries.push(trie_of(pieces.filter(piece => piece.content is :sample(_)), 0))
  proof records_are_in_some_node(pieces)
  proof records_are_in_some_node(pieces.filter(piece => piece.content is :sample(_)))
  proof records_are_in_some_node(pieces.filter(piece => piece.content is not :sample(_)))
  prove have_same_records(listed_in(tries), listed_in(pieces))
  nest = group_node(:nest, tries)
  if not nest.census.is_wasteful() { return (group_node(:nest, [nest]), met_inside) }

  // A trie that a loop keeps adding to is then beside the versions that are most like it.
  spec unsorted = tries
  tries.sort_by_int(trie => trie.census.with_repeats)
  proof same_nodes_same_records(tries, unsorted)
  (all, met) = union_of_all(tries)
  (all, proof_only(met_inside else met))
}

// Opens every nest, and every trie of up to `largest` samples. Returns each sample or larger trie
// that this finds once, in order of their keys.
fn pieces_of(roots: [Frozen<Node>], largest: Int) -> (List<Frozen<Node>>, Met) {
  claim never panics
  claim terminates
  claim agree(listed_in(result.0), listed_in(roots), result.1)
  claim every piece in result.0 { not piece.opens(largest) }
  claim if roots.size <= 1 and roots.all(root => not root.opens(largest)) {
    identical(result.0, roots)
  }

  // This doesn't recurse, since nests can be as deep as a loop is long.
  var seen = Seen { nodes: [], positions: Map(), met: proof_only(none) }, at = 0
  seen.add(roots)
  while at < seen.nodes.size {
    decreases extent_of(seen.nodes[at..])
    invariant 0 <= at <= seen.nodes.size
    invariant has_records_of(listed_in(roots), listed_in(seen.nodes))
    invariant if seen.met is none {
      covers(seen.nodes, roots) and has_opened(seen.nodes, seen.nodes[..at], largest)
    }

    invariant if roots.size <= 1 and roots.all(root => not root.opens(largest)) {
      identical(seen.nodes, roots)
    }

    proof records_are_in_some_node(seen.nodes)
    spec before = seen.nodes
    node = copy seen.nodes[at]
    if node.opens(largest) and node.content is :group(_, members) {
      seen.add(members)
      proof opening_leaves_less(before, seen.nodes, at)
    }

    at += 1
  }

  var pieces = seen.nodes.filter(node => not node.opens(largest))
  proof records_are_in_some_node(pieces)
  proof records_are_in_some_node(seen.nodes)
  prove every record: Replacement {
    if seen.met is none and has_record(listed_in(roots), record) {
      has_record(listed_in(pieces), record)
    }
  } by {
    if seen.met is none { pieces_have_every_record(seen.nodes, largest, roots, record) }
  }

  spec unsorted = pieces
  pieces.sort_by_int(node => node.key())
  proof same_nodes_same_records(pieces, unsorted)
  (pieces, seen.met)
}

fn Node.opens(self, largest: Int) -> Bool {
  @content is :group(kind, _) and (kind is :nest or @census.with_repeats <= largest)
}

// The different nodes that a search has come to, in that order.
type Seen { nodes: List<Frozen<Node>>, positions: Map<[u8; 32], Size>, met: Met }
  claim every fingerprint, position in @positions {
    position < @nodes.size and @nodes[position].fingerprint == fingerprint
  }
  claim if @met is some(found) { found.is_real() }

fn Seen.add(edit self, nodes: [Frozen<Node>]) {
  spec start = (old @nodes).size

  claim start <= @nodes.size and identical(@nodes[..start], old @nodes)
  claim extent_of(@nodes[start..]) <= extent_of(nodes)
  claim has_records_of(listed_in(nodes), listed_in(@nodes[start..]))
  claim if @met is none { old @met is none and covers(@nodes, nodes) }
  claim if start == 0 and nodes.size <= 1 { identical(@nodes, nodes) }

  for at, node in nodes {
    invariant start <= @nodes.size and identical(@nodes[..start], old @nodes)
    invariant extent_of(@nodes[start..]) <= extent_of(nodes[..at])
    invariant has_records_of(listed_in(nodes[..at]), listed_in(@nodes[start..]))
    invariant if @met is none { old @met is none and covers(@nodes, nodes[..at]) }
    invariant if start == 0 and at <= 1 { identical(@nodes, nodes[..at]) }
    invariant every fingerprint, position in @positions {
      position < @nodes.size and @nodes[position].fingerprint == fingerprint
    }

    invariant if @met is some(found) { found.is_real() }

    if @positions.get(node.fingerprint) is some(position) {
      proof fingerprints_tell_records_apart(@nodes[position], node)
      @met = proof_only(@met else collision_between(@nodes[position], node))
    } else {
      @positions[node.fingerprint] = @nodes.size
      @nodes.push(node)
    }
  }
}
