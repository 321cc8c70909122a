// The size of a notice, whether its school has shifted or is misdated.

// The median, or the lower of the middle two.
pub fn lower_median(distances: [u32]) -> u32 {
  require distances.size > 0
  claim 2 * distances.count(it => it >= result) > distances.size
  claim 2 * distances.count(it => it >= result + 1) <= distances.size

  years = distances.sorted()
  years[(years.size - 1) / 2]
}
