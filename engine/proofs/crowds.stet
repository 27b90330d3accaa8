// Why counting each token under its own indexes counts it at every place that they enclose.

part of crowds

spec fn Counts.at(self, place: Place) -> Int {
  opaque

  (if place.indexes.size == 0 { @held } else { 0 })
    + free_within(@free, place.indexes, place.indexes.size + 1)
}

// How many tokens are counted under the prefixes of `indexes` that are shorter than `depths`.
spec fn free_within(free: Map<List<Size>, Int>, indexes: [Size], depths: Int) -> Int {
  decreases max(depths, 0)

  if not 0 < depths <= indexes.size + 1 { return 0 }
  free_within(free, indexes, depths - 1) + (free.get(indexes[..depths - 1]) else 0)
}

proof fn one_more_free(
  before: Map<List<Size>, Int>,
  after: Map<List<Size>, Int>,
  added: [Size],
  indexes: [Size],
  depths: Int,
) {
  decreases max(depths, 0)
  require 0 <= depths <= indexes.size + 1
  require every depth in 0..depths {
    (after.get(indexes[..depth]) else 0)
      == (before.get(indexes[..depth]) else 0) + Int(indexes[..depth] == added)
  }

  claim free_within(after, indexes, depths)
    == free_within(before, indexes, depths)
      + Int(added.size < depths and added.is_prefix_of(indexes))

  if depths > 0 { one_more_free(before, after, added, indexes, depths - 1) }
}

proof fn same_tokens_count_alike(layout: Layout, tokens: Tokens, same: Tokens, leaving: [Token]) {
  require every id: Id { same.by_id.get(id) == tokens.by_id.get(id) }
  require same.keeps_lists_of(tokens)
  claim every place: Place {
    size_at(layout, same, leaving, place) == size_at(layout, tokens, leaving, place)
  }

  same_members_sorted(
    same.by_id.entry_list(),
    tokens.by_id.entry_list(),
    (a, b) => Int(a.key) < Int(b.key),
  )
  prove every within: Run? { same.items_outside(within) == tokens.items_outside(within) } by {
    same_items_are_around(tokens, same, within)
  }
}

proof fn same_items_are_around(tokens: Tokens, same: Tokens, within: Run?) {
  decreases max(Int(within?.token else Id(0)), 0)
  require every id: Id { same.by_id.get(id) == tokens.by_id.get(id) }
  require same.keeps_lists_of(tokens)
  claim same.items_outside(within) == tokens.items_outside(within)

  if within is some(run) and tokens.by_id.get(run.token) is some(host) {
    same_items_are_around(tokens, same, host.within)
  }
}
