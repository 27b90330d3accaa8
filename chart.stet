// Describing a flowchart.

part of flows

// A flowchart that is being described. Steps and arrows can be added in any order, and nothing is
// checked until `build`.
pub type Chart { draft: layout.Draft }

pub fn Chart.new() -> Chart { Chart { draft: layout.Draft {} } }

// Adds the step where the first token appears. A chart has exactly one.
pub fn Chart.start(edit self, name: Str) { @add_step(name, :start) }

// Adds a step that removes each token that reaches it. Other tokens carry on.
pub fn Chart.end(edit self, name: Str) { @add_step(name, :end) }

// Adds work for the caller to do. Each token that arrives waits here until its task is completed.
pub fn Chart.task(edit self, name: Str) { @add_step(name, :task) }

pub fn Chart.arrow(edit self, from: Str, to: Str) {
  @draft.arrows.push(layout.DraftArrow { from, to })
}

// Adds an arrow from each of these steps to the next.
pub fn Chart.path(edit self, names: [Str]) {
  for at in 1..names.size { @arrow(names[at - 1], names[at]) }
}

// Checks the chart, and fails with the first mistake that it finds.
pub fn Chart.build(self) -> Flow fails ChartError { Flow { layout: Frozen.of(Layout.new(@draft)) } }

fn Chart.add_step(edit self, name: Str, kind: layout.Kind) {
  @draft.steps.push(layout.DraftStep { name, kind })
}
