// Finds what a token is inside, and what is inside it.

part of tokens

// The items that a token in the run `within` is inside, outermost first.
pub fn Tokens.items_around(self, within: Run?) -> List<Item> {
  claim never panics
  claim terminates
  claim result == @items_outside(within)

  // Without this, a chart with no for-each step would pay for the depth of its subprocesses.
  if @lists.is_empty() { return [] }

  var items = List<Item>(), current = within
  while current is some(run) and @by_id.get(run.token) is some(host) {
    decreases max(Int(current?.token else Id(0)), 0)
    invariant @items_outside(current) + items.reversed() == @items_outside(within)

    if @item_of(run) is some(item) { items.push(item) }
    current = host.within
  }

  items.reverse()
  items
}

// Just their indexes.
pub fn Tokens.indexes_around(self, within: Run?) -> List<Size> {
  claim result == @items_outside(within).map(item => item.index)

  var indexes = List<Size>()
  @write_indexes_around(within, edit indexes)
  indexes
}

// The same, written over `indexes`. Every pass needs these, so it copies no texts, and lets its
// caller reuse one list.
pub fn Tokens.write_indexes_around(self, within: Run?, edit indexes: List<Size>) {
  claim terminates
  claim indexes == @items_outside(within).map(item => item.index)

  indexes.clear()
  if @lists.is_empty() { return }

  var current = within
  while current is some(run) and @by_id.get(run.token) is some(host) {
    decreases max(Int(current?.token else Id(0)), 0)
    invariant @items_outside(current).map(item => item.index) + indexes.reversed()
      == @items_outside(within).map(item => item.index)

    if run.item is some(index) and @lists.get(run.token) is some(list) and index < list.texts.size {
      indexes.push(index)
    }

    current = host.within
  }

  indexes.reverse()
}

// The runs of the items that a token in the run `within` is inside, innermost first.
pub fn Tokens.item_runs_around(self, within: Run?) -> List<Run> {
  claim never panics
  claim terminates
  claim result == @item_runs_outside(within)

  var runs = List<Run>(), current = within
  while current is some(run) and @by_id.get(run.token) is some(host) {
    decreases max(Int(current?.token else Id(0)), 0)
    invariant runs + @item_runs_outside(current) == @item_runs_outside(within)

    if run.item is not none { runs.push(run) }
    current = host.within
  }

  runs
}

// The item that a run is for, or none if it's a run of a subprocess.
fn Tokens.item_of(self, run: Run) -> Item? { (try @lists.get(run.token)).item(try run.item) }

// A token, and each run that it's inside at any depth.
fn Tokens.with_its_runs(self, id: Id) -> Set<Id> {
  claim terminates
  claim every run: Id { result.has(run) == @is_inside(id, run) }

  var found = Set.of([id]), current = id
  while @by_id.get(current)?.host() is some(outer) {
    decreases max(Int(current), 0)
    invariant found.has(current) and every run: Id {
      @is_inside(id, run) == (found.has(run) or @is_inside(current, run))
    }

    found.add(outer)
    current = outer
  }

  found
}
