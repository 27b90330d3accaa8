// Lets tests talk about tasks by name.

import flows { Action, Flow, Id, Process }

pub fn describe(actions: [Action]) -> Text {
  words = actions.map(action => match action {
    :begin(task) => "begin {task.name}"
  })

  words.join(", ")
}

// Starts a process, and checks its first actions.
pub fn started(flow: Flow, expected: Str) -> Process {
  (process, actions) = flow.start()
  expect describe(actions) == expected
  process
}

// The oldest open task with this name.
pub fn task_id(process: Process, name: Str) -> Id {
  task = process.tasks().first_where(task => task.name == name) else panic("{name} isn't open")
  task.id
}

pub fn finish(edit process: Process, name: Str) -> Text {
  describe(process.complete(task_id(process, name)))
}
