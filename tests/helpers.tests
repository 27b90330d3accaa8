// Lets tests talk about tasks by name. Their data is a text, and a condition looks for a word in
// it.

import flows { Action, Chart, Flow, Id, Process }

pub fn says(data: Text, word: Str) -> Bool { data.words().has(word) }

// A chart with a start named "in", an end named "out" and these tasks, but no arrows.
pub fn with_tasks(names: Str) -> Chart<Text> {
  var chart = Chart<Text>.new()
  chart.start("in")
  chart.end("out")
  for name in names.words() { chart.task(name) }
  chart
}

// A chart that does these tasks in parallel, and joins them at "NAME join".
pub fn in_parallel(name: Str, tasks: Str) -> Chart<Text> {
  var chart = Chart<Text>.new()
  chart.start("{name} in")
  chart.parallel("{name} split")
  chart.inclusive("{name} join")
  chart.end("{name} out")
  chart.arrow("{name} in", "{name} split")
  chart.arrow("{name} join", "{name} out")
  for task in tasks.words() {
    chart.task(task)
    chart.path(["{name} split", task, "{name} join"])
  }

  chart
}

pub fn describe(actions: [Action]) -> Text {
  words = actions.map(action => match action {
    :begin(task) => "begin {task.name}"
    :cancel(task) => "cancel {task.name}"
    :set_timer(timer) => "set {timer.id.name} {timer.after}"
    :clear_timer(timer) => "clear {timer.id.name}"
  })

  words.join(", ")
}

// Starts a process, and checks its first actions.
pub fn started(flow: Flow<Text>, expected: Str, data: Text = "") -> Process<Text> {
  (process, actions) = flow.start(data)
  expect describe(actions) == expected
  process
}

// The oldest open task with this name.
pub fn task_id(process: Process<Text>, name: Str) -> Id {
  task = process.tasks().first_where(task => task.name == name) else panic("{name} isn't open")
  task.id
}

pub fn finish(edit process: Process<Text>, name: Str, data: Text = "") -> Text {
  describe(process.complete(task_id(process, name), data))
}

pub fn fire(edit process: Process<Text>, name: Str, data: Text = "") -> Text {
  timer =
    process.timers().first_where(timer => timer.id.name == name) else panic("{name} isn't set")
  describe(process.fire(timer.id, data))
}
