// The list that a token at a for-each step arrived with, and how far it has got.

import ./layout { is_ascending }

// `index` is the item's place in its list, counting from 0.
pub data Item { text: Text, index: Size }

// How many of a list's items have ended, whether done or cut short, and how many it has.
pub data Tally { ended: Int, total: Int }

// Items start in order, so those from `started` on are still to start. Each earlier one has ended,
// unless it's in `running`.
pub type ItemList {
  pub readonly texts: Frozen<List<Text>>,
  pub readonly limit: Size?,
  pub readonly started: Size,
  pub readonly running: List<Size>,
}
  claim is_possible(@texts.size, @limit, @started, @running)

// No item is running twice, and no more than the limit are running.
pub spec fn is_possible(total: Int, limit: Size?, started: Int, running: [Size]) -> Bool {
  started <= total
    and is_ascending(running)
    and (every index in running { index < started })
    and (limit is not some(most) or (most > 0 and running.size <= most))
}

// How many more items may start now.
pub spec fn ItemList.room(self) -> Int {
  left = @texts.size - @started
  if @limit is some(limit) { min(left, limit - @running.size) } else { left }
}

spec fn ItemList.has_items_of(self, other: ItemList) -> Bool {
  identical(@texts, other.texts) and @limit == other.limit
}

// Whether this could be `earlier` at a later time. It has the same items and limit, no item is to
// start again, and none that had ended is running.
pub spec fn ItemList.follows(self, earlier: ItemList) -> Bool {
  @has_items_of(earlier)
    and @started >= earlier.started
    and every index in @running { index >= earlier.started or earlier.running.has(index) }
}

// Whether this is `earlier` once its next items have started, as many as there was room for.
pub spec fn ItemList.is_filled_from(self, earlier: ItemList) -> Bool {
  @has_items_of(earlier)
    and @started == earlier.started + earlier.room()
    and earlier.running.is_prefix_of(@running)
    and @running.size == earlier.running.size + earlier.room()
    and every index: Size {
      @running.has(index) == (earlier.running.has(index) or earlier.started <= index < @started)
    }
}

// Whether this is `earlier` once all but the first `busy` of its running items have ended.
pub spec fn ItemList.keeps_oldest_of(self, earlier: ItemList, busy: Size) -> Bool {
  @has_items_of(earlier)
    and @started == earlier.started
    and @running.size == busy
    and @running.is_prefix_of(earlier.running)
}

// Whether this is `earlier` once each running item for which `is_busy` is false has ended.
pub spec fn ItemList.is_left_of(self, earlier: ItemList, is_busy: fn(Size) -> Bool) -> Bool {
  @has_items_of(earlier) and @started == earlier.started and every index: Size {
    @running.has(index) == (earlier.running.has(index) and is_busy(index))
  }
}

pub proof fn alike_lists_are_identical(a: ItemList, b: ItemList) {
  require a.has_items_of(b), a.started == b.started
  require every index: Size { a.running.has(index) == b.running.has(index) }
  claim identical(a, b)

  same_members_sorted(a.running, b.running, (x, y) => x < y)
}

pub fn ItemList.new(take texts: List<Text>, limit: Size?) -> ItemList {
  proved require limit != 0

  ItemList { texts: Frozen.of(texts), limit, started: 0, running: [] }
}

// Rebuilds a saved list, or returns none if no list could have got into this state.
pub fn ItemList.restore(texts: [Text], limit: Size?, started: Size, running: [Size]) -> ItemList? {
  claim (result is not none) == is_possible(texts.size, limit, started, running)
  claim if result is some(list) {
    list.texts.value == texts
      and list.limit == limit
      and list.started == started
      and list.running == running
  }

  if started > texts.size { return none }
  if limit is some(most) and (most == 0 or running.size > most) { return none }
  for at, index in running {
    if index >= started or (at > 0 and running[at - 1] >= index) { return none }
  }

  ItemList { texts: Frozen.of(copy texts), limit, started, running }
}

pub fn ItemList.item(self, index: Size) -> Item? { Item { text: try @texts.get(index), index } }

pub fn ItemList.is_running(self, index: Size) -> Bool {
  claim result == @running.has(index)

  @running.get(@running.partition_point(other => other < index)) == index
}

pub fn ItemList.has_more_to_start(self) -> Bool { @started < @texts.size }

pub fn ItemList.may_start_next(self) -> Bool {
  claim result == (@room() > 0)

  @has_more_to_start() and (@limit is not some(limit) or @running.size < limit)
}

// Starts the next items, until the limit or the end of the list.
pub fn ItemList.fill(edit self) {
  claim never panics
  claim terminates
  claim @is_filled_from(old self)

  while @may_start_next() {
    decreases @texts.size - @started

    @running.push(@started)
    @started += 1
  }
}

// Ends each running item for which `is_busy` is false.
pub fn ItemList.end_idle(edit self, is_busy: fn(Size) -> Bool) {
  claim @is_left_of(old self, is_busy)

  @running.retain(is_busy)
}

// Ends all but the first `busy` of the running items.
pub fn ItemList.end_newest(edit self, busy: Size) {
  proved require busy <= @running.size
  claim @keeps_oldest_of(old self, busy)

  @running.truncate(busy)
}
