// The parts that the scripts build their charts from. Their data is a number, which most ignore.

import flows { Chart, Item }

// A chart whose start is "NAME in", and whose end is "NAME out", but that has no arrows.
pub fn framed(name: Str) -> Chart<Int> {
  var chart = Chart<Int>.new()
  chart.start("{name} in")
  chart.end("{name} out")
  chart
}

// The same, but its start leads to the parallel step "NAME split".
pub fn forked(name: Str) -> Chart<Int> {
  var chart = framed(name)
  chart.parallel("{name} split")
  chart.arrow("{name} in", "{name} split")
  chart
}

// A list whose items are "0", "1" and so on.
pub fn numbers(_data: Int, _around: [Item], size: Size) -> List<Text> {
  List.filled_by(size, n => "{n}")
}

// A chart that only does `inner` for each of this many items, at the step "lines".
pub fn for_each_line(inner: Chart<Int>, size: Size) -> Chart<Int> {
  var chart = framed("all")
  chart.for_each("lines", inner, numbers(_, _, size))
  chart.path(["all in", "lines", "all out"])
  chart
}
