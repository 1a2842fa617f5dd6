// The limits that shape a history. Only time and memory depend on them, and never an answer.

part of history

// Buckets make a trie about as quick to build, and as small, as a plain list of its samples.
const most_in_bucket = 31

// When a bundle is tidied, tries up to this size are quicker to take apart and pool than to unite.
const largest_pooled = 500

// The kinds of call that make one history from several.
//
// `most_bundles` is how many bundles the call may leave in a nest that isn't wrapped, since the
// next call takes time for each of those. A large mean leaves fewer, so that there's room for
// others.
//
// `patience` is how many wasteful calls in a row are allowed before this one tidies up. A mean
// allows fewer, so that it leaves some for the calls that use it, and the mean of one value leaves
// the most. README.md relies on these. None is less than `most_bundles`, or a loop over that many
// would keep tidying.
table Call   | most_bundles: Size | patience: Int {
  pair       | 64                 | 128
  lone_mean  | 64                 | 64
  small_mean | 64                 | 120
  large_mean | 24                 | 120
}

table call_for_mean(value_count: Size) -> Call {
  1      => :lone_mean
  2..=24 => :small_mean
  else   => :large_mean
}
