// The size of a notice, whether its school has shifted or is misdated.

// The median, or the lower of the middle two.
pub fn lower_median(distances: [u32]) -> u32 {
  require distances.size > 0
  claim 2 * distances.count(it => it >= result) > distances.size
  claim 2 * distances.count(it => it >= result + 1) <= distances.size

  years = distances.sorted()
  middle = (years.size - 1) / 2
  median = years[middle]
  proof splits_at(years, middle + 1, median + 1)
  median
}

proof fn splits_at(years: [u32], at: Int, least: Int) {
  require 0 <= at <= years.size
  claim if years[at..].all(it => it >= least) { years.count(it => it >= least) >= years.size - at }
  claim if years[..at].all(it => it < least) { years.count(it => it >= least) <= years.size - at }
}
