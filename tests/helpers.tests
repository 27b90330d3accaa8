// Lets tests talk about tasks by name. Their data is a text, and a condition looks for a word in
// it.

import flows { Action, Chart, Flow, Id, Item, Process }

pub fn says(data: Text, word: Str) -> Bool { data.words().has(word) }

// A chart with a start named "in", an end named "out" and these tasks, but no arrows.
pub fn with_tasks(names: Str) -> Chart<Text> {
  var chart = Chart<Text>.new()
  chart.start("in")
  chart.end("out")
  for name in names.words() { chart.task(name) }
  chart
}

// A chart whose start is "NAME in", and whose end is "NAME out", but that has no arrows.
pub fn framed(name: Str) -> Chart<Text> {
  var chart = Chart<Text>.new()
  chart.start("{name} in")
  chart.end("{name} out")
  chart
}

// A chart that only does this task.
pub fn just(task: Str) -> Chart<Text> {
  var chart = framed(task)
  chart.task(task)
  chart.path(["{task} in", task, "{task} out"])
  chart
}

// The list in the data, which is its words up to any semicolon.
pub fn listed(data: Text, _around: [Item]) -> List<Text> {
  data.cut(';').0.words().map(word => "{word}")
}

// Does "lines" for each item in the data, and then "ship".
pub fn shipping(inner: Chart<Text> = just("pick"), limit: Size? = none) -> Chart<Text> {
  var chart = with_tasks("ship")
  chart.for_each("lines", inner, listed, limit)
  chart.path(["in", "lines", "ship", "out"])
  chart
}

// A chart that does these tasks in parallel, and joins them at "NAME join".
pub fn in_parallel(name: Str, tasks: Str) -> Chart<Text> {
  var chart = Chart<Text>.new()
  chart.start("{name} in")
  chart.parallel("{name} split")
  chart.inclusive("{name} join")
  chart.end("{name} out")
  chart.arrow("{name} in", "{name} split")
  chart.arrow("{name} join", "{name} out")
  for task in tasks.words() {
    chart.task(task)
    chart.path(["{name} split", task, "{name} join"])
  }

  chart
}

// Writes items as they follow a name, as in "pack north#0 p2#1".
pub fn marks(items: [Item]) -> Text { items.map(item => " {item.text}#{item.index}").join("") }

pub fn describe(actions: [Action]) -> Text {
  words = actions.map(action => match action {
    :begin(task) => "begin {task.name}{marks(task.items)}"
    :cancel(task) => "cancel {task.name}{marks(task.items)}"
    :set_timer(timer) => "set {timer.id.name}{marks(timer.items)} {timer.after}"
    :clear_timer(timer) => "clear {timer.id.name}{marks(timer.items)}"
  })

  words.join(", ")
}

// Starts a process, and checks its first actions.
pub fn started(flow: Flow<Text>, expected: Str, data: Text = "") -> Process<Text> {
  (process, actions) = flow.start(data)
  expect describe(actions) == expected
  process
}

// The oldest open task with this name, which is followed by the marks of any items that it's in.
pub fn task_id(process: Process<Text>, name: Str) -> Id {
  task = process.tasks().first_where(task => task.name + marks(task.items) == name)
    else panic("{name} isn't open")
  task.id
}

pub fn finish(edit process: Process<Text>, name: Str, data: Text = "") -> Text {
  describe(process.complete(task_id(process, name), data))
}

pub fn fire(edit process: Process<Text>, name: Str, data: Text = "") -> Text {
  timer = process.timers().first_where(timer => timer.id.name + marks(timer.items) == name)
    else panic("{name} isn't set")
  describe(process.fire(timer.id, data))
}

// Describes each token at a for-each step, as in "lines: ended b#1; running a#0; to start c#2".
pub fn progress(process: Process<Text>) -> List<Text> {
  process.progress().map(list => {
    "{list.token.step}{marks(list.token.items)}: ended{marks(list.ended)}; "
      + "running{marks(list.running)}; to start{marks(list.to_start)}"
  })
}
