// Advances tokens through a flowchart of tasks, choices and parallel branches.

pub module
