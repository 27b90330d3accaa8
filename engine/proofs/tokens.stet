// Why one walk over the runs around a token also gives its items and their indexes.

part of tokens

proof fn Tokens.items_are_those_of_runs(self, within: Run?) {
  decreases max(Int(within?.token else Id(0)), 0)
  claim @items_outside(within)
    == @item_runs_outside(within).filter_map(run => @item_of(run)).reversed()

  if within is some(run) and @by_id.get(run.token) is some(host) {
    @items_are_those_of_runs(host.within)
  }
}

proof fn Tokens.indexes_are_those_of_runs(self, within: Run?) {
  decreases max(Int(within?.token else Id(0)), 0)
  claim @items_outside(within).map(item => item.index)
    == @item_runs_outside(within).filter_map(run => @index_of(run)).reversed()

  if within is some(run) and @by_id.get(run.token) is some(host) {
    @indexes_are_those_of_runs(host.within)
  }
}
