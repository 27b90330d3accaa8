// The list that a token at a for-each step arrived with, and how far it has got.

import ./layout { is_ascending }

// `index` is the item's place in its list, counting from 0.
pub data Item { text: Text, index: Size }

// How many of a list's items have ended, and how many it has.
pub data Tally { ended: Int, total: Int }

// Items start in order, so those from `started` on are still to start. Each earlier one has ended,
// unless it's in `running`.
pub type ItemList {
  pub readonly texts: Frozen<List<Text>>,
  pub readonly limit: Size?,
  pub readonly started: Size,
  pub readonly running: List<Size>,
}
  claim @started <= @texts.size
  claim is_ascending(@running) and every index in @running { index < @started }
  claim @limit is not some(limit) or (limit > 0 and @running.size <= limit)

pub fn ItemList.new(take texts: List<Text>, limit: Size?) -> ItemList {
  proved require limit != 0

  ItemList { texts: Frozen.of(texts), limit, started: 0, running: [] }
}

// Rebuilds a saved list, or returns none if no list could have got into this state.
pub fn ItemList.restore(texts: [Text], limit: Size?, started: Size, running: [Size]) -> ItemList? {
  if started > texts.size { return none }
  if limit is some(most) and (most == 0 or running.size > most) { return none }
  for at, index in running {
    if index >= started or (at > 0 and running[at - 1] >= index) { return none }
  }

  ItemList { texts: Frozen.of(copy texts), limit, started, running }
}

pub fn ItemList.item(self, index: Size) -> Item? { Item { text: try @texts.get(index), index } }

pub fn ItemList.is_running(self, index: Size) -> Bool {
  @running.get(@running.partition_point(other => other < index)) == index
}

pub fn ItemList.has_more_to_start(self) -> Bool { @started < @texts.size }

pub fn ItemList.may_start_next(self) -> Bool {
  @has_more_to_start() and (@limit is not some(limit) or @running.size < limit)
}

// Starts the next item if it may start now, and returns its index.
pub fn ItemList.start_next(edit self) -> Size? {
  if not @may_start_next() { return none }

  index = @started
  @running.push(index)
  @started += 1
  index
}

// Ends each running item for which `is_busy` is false.
pub fn ItemList.end_idle(edit self, is_busy: fn(Size) -> Bool) { @running.retain(is_busy) }
