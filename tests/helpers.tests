// Lets tests talk about tasks by name. Their data is a text, and a condition looks for a word in
// it.

import flows { Action, Flow, Id, Process }

pub fn says(data: Text, word: Str) -> Bool { data.words().has(word) }

pub fn describe(actions: [Action]) -> Text {
  words = actions.map(action => match action {
    :begin(task) => "begin {task.name}"
  })

  words.join(", ")
}

// Starts a process, and checks its first actions.
pub fn started(flow: Flow<Text>, expected: Str, data: Text = "") -> Process<Text> {
  (process, actions) = flow.start(data)
  expect describe(actions) == expected
  process
}

// The oldest open task with this name.
pub fn task_id(process: Process<Text>, name: Str) -> Id {
  task = process.tasks().first_where(task => task.name == name) else panic("{name} isn't open")
  task.id
}

pub fn finish(edit process: Process<Text>, name: Str, data: Text = "") -> Text {
  describe(process.complete(task_id(process, name), data))
}
