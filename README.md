# flows

A Stet package that advances tokens through a flowchart of tasks, choices and parallel branches.
