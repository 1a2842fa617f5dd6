// Estimates how often the same samples are repeated in a collection, without listing them. Only
// time and memory depend on the answer.

// Each of a fingerprint's eight words is as good as a random number, and the least of n different
// ones is about 2^32 / n. Repeats don't change the least, so it says how many samples differ.
pub type Census { pub readonly with_repeats: Int, least_words: [u32; 8] }

pub fn Census.empty() -> Census {
  Census { with_repeats: 0, least_words: [u32.max_value(); 8] }
}

pub fn Census.of_sample(fingerprint: [u8; 32]) -> Census {
  var census = Census { with_repeats: 1, least_words: [0; 8] }
  for at, edit word in census.least_words {
    word = fingerprint.le32(4 * at) else panic("it has eight words")
  }

  census
}

pub fn Census.add(edit self, other: Census) {
  // Repeats can double on every call. Long before the count stops, it's wasteful anyway.
  @with_repeats = @with_repeats.saturating_add(other.with_repeats)
  for at, edit word in @least_words { word = min(word, other.least_words[at]) }
}

// Whether a sample is there more than about four times, on average. If none is repeated, the chance
// that this says so is under one in a million.
pub fn Census.is_wasteful(self) -> Bool {
  least = F64(@least_words.sum(word => Int(word))) / 8.0
  F64(@with_repeats) * least > 4.0 * F64(1 << 32)
}
