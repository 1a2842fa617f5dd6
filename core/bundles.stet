// A bundle is a trie that's kept whole, or a nest of other bundles. Putting bundles together takes
// no time for their samples, which may be in several of them until they're listed.

part of history

type Bundle {
  node: Frozen<Node>,
  // The longest chain of calls, up to the one that made this, that each added to a bundle and left
  // it wasteful.
  wasteful_calls: Int,
}

fn Bundle.of_trie(trie: Frozen<Node>) -> Bundle { Bundle { node: trie, wasteful_calls: 0 } }

// Returns one bundle for them all, which is tidied if the call has run out of patience.
fn bundled(bundles: [Bundle], call: Call) -> (Bundle?, Met) {
  claim agree(listed_by_bundle(result.0), listed_in_bundles(bundles), result.1)

  (nest, met) = nested(bundles.map(bundle => bundle.node), call.most_bundles)
  node = nest else return (none, met)
  wasteful_calls = wasteful_calls_behind(node, bundles)
  if wasteful_calls <= call.patience { return (Bundle { node, wasteful_calls }, met) }
  (tidy, met_tidying) = tidied(node)
  (Bundle { node: tidy, wasteful_calls: 0 }, proof_only(met else met_tidying))
}

// A call that only passes on one of the bundles that it was given doesn't lengthen the chain.
fn wasteful_calls_behind(node: Node, given: [Bundle]) -> Int {
  if not node.census.is_wasteful() { return 0 }
  var longest = 0
  for bundle in given { longest = max(longest, bundle.wasteful_calls) }
  has_grown = given.all(bundle => bundle.node.fingerprint != node.fingerprint)
  longest + Int(has_grown)
}

// Puts the bundles in one nest. Those that are nests are opened first, so a loop that keeps using
// the same few doesn't grow. If that gives more than `most`, the nest is wrapped.
fn nested(take bundles: List<Frozen<Node>>, most: Size) -> (Frozen<Node>?, Met) {
  claim agree(listed_by(result.0), listed_in(old bundles), result.1)

  (different, met_outside) = distinct(bundles)
  if different.size <= 1 { return (different.first(), met_outside) }
  var opened = List<Frozen<Node>>()
  for bundle in different { add_opened(edit opened, bundle, :nest) }

  (members, met_inside) = distinct(opened)
  nest = group_node(:nest, members)
  (if members.size <= most { nest } else { wrapped(nest) }, proof_only(met_outside else met_inside))
}

// Puts a nest alone inside another. `nested` only opens the outer one, so later calls take no time
// for the inner one's members.
fn wrapped(nest: Frozen<Node>) -> Frozen<Node> {
  claim identical(result.listed(), nest.listed())

  group_node(:nest, [nest])
}

// Returns the same samples with few repeats. This can take time for each of them.
fn tidied(bundle: Frozen<Node>) -> (Frozen<Node>, Met) {
  claim agree(result.0.listed(), bundle.listed(), result.1)

  (pieces, met_inside) = pieces_of([bundle], :all_but_large_tries)
  var tries = pieces.filter(piece => piece.content is not :sample(_))
  tries.push(trie_of(pieces.filter(piece => piece.content is :sample(_)), 0))
  proof records_are_in_some_node(pieces)
  proof records_are_in_some_node(pieces.filter(piece => piece.content is :sample(_)))
  proof records_are_in_some_node(pieces.filter(piece => piece.content is not :sample(_)))
  prove have_same_records(listed_in(tries), listed_in(pieces))

  // If the tries have little in common, uniting them would gain nothing. There may be any number of
  // them, so their nest is wrapped.
  nest = group_node(:nest, tries)
  if not nest.census.is_wasteful() { return (wrapped(nest), met_inside) }

  // Sorting by size puts a trie that a loop keeps adding to beside the versions most like it.
  spec unsorted = tries
  tries.sort_by_int(trie => trie.census.with_repeats)
  proof same_nodes_same_records(tries, unsorted)
  (all, met) = union_of_all(tries)
  (all, proof_only(met_inside else met))
}
