// Finds what a token is inside, and what is inside it.

part of tokens

// The items that a token in the run `within` is inside, outermost first.
pub fn Tokens.items_around(self, within: Run?) -> List<Item> {
  claim never panics
  claim terminates
  claim result == @items_outside(within)

  // Without this, a chart with no for-each step would pay for the depth of its subprocesses.
  if @lists.is_empty() { return [] }

  var items = List<Item>()
  @walk_outward(within, edit items, run => @item_of(run))
  proof @items_are_those_of_runs(within)
  items.reverse()
  items
}

// Just their indexes.
pub fn Tokens.indexes_around(self, within: Run?) -> List<Size> {
  claim terminates
  claim result == @items_outside(within).map(item => item.index)

  var indexes = List<Size>()
  @write_indexes_around(within, edit indexes)
  indexes
}

// The same, written over `indexes`. Every pass needs these, so it copies no texts, and lets its
// caller reuse one list.
pub fn Tokens.write_indexes_around(self, within: Run?, edit indexes: List<Size>) {
  claim terminates
  claim indexes == @items_outside(within).map(item => item.index)

  indexes.clear()
  if @lists.is_empty() { return }

  @walk_outward(within, edit indexes, run => @index_of(run))
  proof @indexes_are_those_of_runs(within)
  indexes.reverse()
}

// The runs of the items that a token in the run `within` is inside, innermost first.
pub fn Tokens.item_runs_around(self, within: Run?) -> List<Run> {
  claim never panics
  claim terminates
  claim result == @item_runs_outside(within)

  var runs = List<Run>()
  @walk_outward(within, edit runs, run => some(run))
  runs
}

// Walks out from the run `within`, and adds to `found` whatever `pick` gives for each item's run.
// Each caller picks as it goes, since a list of the runs would be one more to allocate.
fn Tokens.walk_outward<T: Owned>(self, within: Run?, edit found: List<T>, pick: fn(Run) -> T?) {
  proved require found.is_empty()
  claim terminates
  claim identical(found, @item_runs_outside(within).filter_map(pick))

  var current = within
  while current is some(run) and @by_id.get(run.token) is some(host) {
    decreases max(Int(current?.token else Id(0)), 0)
    invariant identical(
      found + @item_runs_outside(current).filter_map(pick),
      @item_runs_outside(within).filter_map(pick),
    )

    if run.item is not none and pick(run) is some(picked) { found.push(picked) }
    current = host.within
  }
}

// The item that a run is for, or none if it's a run of a subprocess.
fn Tokens.item_of(self, run: Run) -> Item? { (try @lists.get(run.token)).item(try run.item) }

// Just its index, which saves copying its text.
fn Tokens.index_of(self, run: Run) -> Size? {
  index = try run.item
  if index < (try @lists.get(run.token)).texts.size { index } else { none }
}

// These tokens, and every one that's inside them at any depth.
fn Tokens.subtrees(self, roots: Set<Id>) -> Set<Id> {
  claim every id: Id { result.has(id) == roots.any(root => @is_inside(id, root)) }

  // A token is older than those inside it, so one pass finds them at every depth.
  var found = copy roots
  for id, token in @by_id {
    invariant every seen, _ in @by_id {
      _rest.has(seen) or every later, _ in _rest { Int(seen) < Int(later) }
    }

    invariant every other: Id {
      found.has(other)
        == if _rest.has(other) {
          roots.has(other)
        } else {
          roots.any(root => @is_inside(other, root))
        }
    }

    if token.host() is some(host) and found.has(host) { found.add(id) }
  }

  found
}

// A token, and each one that it's inside at any depth.
fn Tokens.with_its_hosts(self, id: Id) -> Set<Id> {
  claim terminates
  claim every root: Id { result.has(root) == @is_inside(id, root) }

  var found = Set.of([id]), current = id
  while @by_id.get(current)?.host() is some(outer) {
    decreases max(Int(current), 0)
    invariant found.has(current) and every root: Id {
      @is_inside(id, root) == (found.has(root) or @is_inside(current, root))
    }

    found.add(outer)
    current = outer
  }

  found
}
