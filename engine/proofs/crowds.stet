// Why counting each token under its own indexes counts it at every place that they enclose.

part of crowds

spec fn Counts.at(self, place: Place) -> Int {
  opaque

  (if place.indexes.size == 0 { @held } else { 0 })
    + free_within(@free, place.indexes, place.indexes.size + 1)
}

// How many tokens are counted under the prefixes of `indexes` that are shorter than `depths`.
spec fn free_within(free: Map<List<Size>, Int>, indexes: [Size], depths: Int) -> Int {
  decreases max(depths, 0)

  if not 0 < depths <= indexes.size + 1 { return 0 }
  free_within(free, indexes, depths - 1) + (free.get(indexes[..depths - 1]) else 0)
}

proof fn one_more_free(
  before: Map<List<Size>, Int>,
  after: Map<List<Size>, Int>,
  added: [Size],
  indexes: [Size],
  depths: Int,
) {
  decreases max(depths, 0)
  require 0 <= depths <= indexes.size + 1
  require every key: List<Size> {
    (after.get(key) else 0) == (before.get(key) else 0) + Int(key == added)
  }

  claim free_within(after, indexes, depths)
    == free_within(before, indexes, depths)
      + Int(added.size < depths and added.is_prefix_of(indexes))

  if depths > 0 { one_more_free(before, after, added, indexes, depths - 1) }
}
