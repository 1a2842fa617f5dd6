// Takes nests and tries apart, to list their samples or to tidy them. A node that's in several of
// them is only visited once.

part of history

// What a search opens. The nodes that it comes to and leaves closed are the pieces.
type Opening = everything | all_but_large_tries

fn Node.opens(self, opening: Opening) -> Bool {
  :group(kind, _) = @content else return false
  match opening {
    :everything => true
    :all_but_large_tries => kind is :nest or @census.with_repeats <= largest_pooled
  }
}

// Returns each piece once, in order of their keys.
fn pieces_of(roots: [Frozen<Node>], opening: Opening) -> (List<Frozen<Node>>, Met) {
  claim never panics
  claim terminates
  claim agree(listed_in(result.0), listed_in(roots), result.1)
  claim every piece in result.0 { not piece.opens(opening) }
  claim if roots.size <= 1 and roots.all(root => not root.opens(opening)) {
    identical(result.0, roots)
  }

  // This doesn't recurse, since nests can be as deep as a loop is long.
  var seen = Seen { nodes: [], positions: Map(), met: proof_only(none) }, at = 0
  seen.add(roots)
  while at < seen.nodes.size {
    decreases extent_of(seen.nodes[at..])
    invariant 0 <= at <= seen.nodes.size
    invariant has_records_of(listed_in(roots), listed_in(seen.nodes))
    invariant if seen.met is none {
      covers(seen.nodes, roots) and has_opened(seen.nodes, seen.nodes[..at], opening)
    }

    invariant if roots.size <= 1 and roots.all(root => not root.opens(opening)) {
      identical(seen.nodes, roots)
    }

    proof records_are_in_some_node(seen.nodes)
    spec before = seen.nodes
    node = copy seen.nodes[at]
    if node.opens(opening) and node.content is :group(_, members) {
      seen.add(members)
      proof opening_leaves_less(before, seen.nodes, at)
    }

    at += 1
  }

  var pieces = seen.nodes.filter(node => not node.opens(opening))
  proof records_are_in_some_node(pieces)
  proof records_are_in_some_node(seen.nodes)
  prove every record: Replacement {
    if seen.met is none and has_record(listed_in(roots), record) {
      has_record(listed_in(pieces), record)
    }
  } by {
    if seen.met is none { pieces_have_every_record(seen.nodes, opening, roots, record) }
  }

  spec unsorted = pieces
  pieces.sort_by_int(node => node.key())
  proof same_nodes_same_records(pieces, unsorted)
  (pieces, seen.met)
}

// The different nodes that a search has come to, in that order.
type Seen { nodes: List<Frozen<Node>>, positions: Map<[u8; 32], Size>, met: Met }
  claim every fingerprint, position in @positions {
    position < @nodes.size and @nodes[position].fingerprint == fingerprint
  }
  claim if @met is some(found) { found.is_real() }

fn Seen.add(edit self, nodes: [Frozen<Node>]) {
  spec start = (old @nodes).size

  claim start <= @nodes.size and identical(@nodes[..start], old @nodes)
  claim extent_of(@nodes[start..]) <= extent_of(nodes)
  claim has_records_of(listed_in(nodes), listed_in(@nodes[start..]))
  claim if @met is none { old @met is none and covers(@nodes, nodes) }
  claim if start == 0 and nodes.size <= 1 { identical(@nodes, nodes) }

  for at, node in nodes {
    invariant start <= @nodes.size and identical(@nodes[..start], old @nodes)
    invariant extent_of(@nodes[start..]) <= extent_of(nodes[..at])
    invariant has_records_of(listed_in(nodes[..at]), listed_in(@nodes[start..]))
    invariant if @met is none { old @met is none and covers(@nodes, nodes[..at]) }
    invariant if start == 0 and at <= 1 { identical(@nodes, nodes[..at]) }
    invariant every fingerprint, position in @positions {
      position < @nodes.size and @nodes[position].fingerprint == fingerprint
    }

    invariant if @met is some(found) { found.is_real() }

    if @positions.get(node.fingerprint) is some(position) {
      proof fingerprints_tell_records_apart(@nodes[position], node)
      @met = proof_only(@met else collision_between(@nodes[position], node))
    } else {
      @positions[node.fingerprint] = @nodes.size
      @nodes.push(node)
    }
  }
}
