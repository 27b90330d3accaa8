// Advances tokens through a flowchart of tasks, choices and parallel branches.

pub module

part chart

import ./engine/layout { Layout }

pub type ChartError = layout.ChartError

// A chart that has been checked, and is ready to run. It never changes, and is cheap to copy.
pub type Flow { layout: Frozen<Layout> }
