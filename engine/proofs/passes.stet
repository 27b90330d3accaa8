// Why a limit on the passes at each place limits them all: there are only so many places.

part of passes

// How many more passes there could be, at the places of a chart that has this many steps.
pub spec fn left(passed: [Place], steps: Int, limit: Int) -> Int {
  opaque

  claim result >= 0

  left_under(passed, [], steps, 1 << 56, limit)
}

pub proof fn one_fewer_left(passed: [Place], place: Place, steps: Int, limit: Int) {
  require passed.count_of(place) < limit, place.indexes.size < steps
  claim left(passed + [place], steps, limit) < left(passed, steps, limit)

  one_fewer_under(passed, place, [], steps, 1 << 56, limit)
}

// The places make a tree, in which this is the way to each.
spec fn path_of(place: Place) -> [Size] { place.indexes + [place.step] }

spec fn times_at(passed: [Place], path: [Size]) -> Int {
  passed.count(other => path_of(other) == path)
}

// The passes that are left at `path`, and to this depth under its branches from 0 to `last`.
spec fn left_under(passed: [Place], path: [Size], depth: Int, last: Size, limit: Int) -> Int {
  decreases (max(depth, 0), last)
  claim result >= 0

  here = max(limit - times_at(passed, path), 0)
  if depth <= 0 { return here }
  left_under(passed, path + [last], depth - 1, 1 << 56, limit)
    + if last == 0 { here } else { left_under(passed, path, depth, last - 1, limit) }
}

spec fn is_under(whole: [Size], path: [Size], depth: Int, last: Size) -> Bool {
  path.is_prefix_of(whole)
    and (whole.size == path.size or (whole.size - path.size <= depth and whole[path.size] <= last))
}

proof fn one_fewer_under(
  passed: [Place],
  place: Place,
  path: [Size],
  depth: Int,
  last: Size,
  limit: Int,
) {
  decreases (max(depth, 0), last)
  require times_at(passed, path_of(place)) < limit
  claim left_under(passed + [place], path, depth, last, limit)
    <= left_under(passed, path, depth, last, limit)
      - Int(is_under(path_of(place), path, depth, last))

  if depth > 0 {
    one_fewer_under(passed, place, path + [last], depth - 1, 1 << 56, limit)
    if last > 0 { one_fewer_under(passed, place, path, depth, last - 1, limit) }
  }
}
