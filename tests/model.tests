// Compares the package with a slow, plain model of the spec, which shares none of its code. The
// model searches forward from each token, where the package searches back from a merge.

import flows { Action, Id, Item, Process, Tally }
import random { Rng }
import ./helpers { marks }
import ./ledger { Report, crowded, make, max_passes, random_report }
import ./sketches {
  Node, has_bit, has_item_bit, is_enough, is_reminder, items_of, random_sketch, to_chart,
}

// `runs` has the numbers of all the subprocess tokens around this one, outermost first. A token at
// a for-each step is followed there by the number of an item's run.
data Token { number: Int, at: Text, runs: List<Int>, came_from: Text? = none }

// A token's list. Each running item is known by the number of its run.
data Checklist { ended: List<Item> = [], running: List<Int> = [], to_start: List<Item> }

data Model {
  nodes: List<Node>,
  tokens: List<Token> = [],
  count: Int = 0,
  lists: Map<Int, Checklist> = Map(),
  items: Map<Int, Item> = Map(),
  gone_off: Set<(Int, Text)> = Set(),  // A token's number, and the name of one of its reminders.
  // These are about the latest report.
  data: u8 = 0,
  crowd: List<(List<Size>, Bool)> = [],  // Each first token's indexes, and whether it could move.
  passed: List<Text> = [],
  task_actions: List<Text> = [],
}

// The model does all that it can in every running item before it ends one. The ticket doesn't ask
// for that, so an "enough" may stop the package before it gets as far as the model's refusal.
data Refused { is_certain: Bool }

type Outcome = accepted(Model) | refused(Refused)

fn Model.refusal(self, runs: [Int]) -> Refused {
  around = @tokens.filter(token => runs.has(token.number))
  Refused { is_certain: not around.any(token => @node(token.at).has_enough) }
}

fn Model.around(self, runs: [Int]) -> List<Item> { runs.filter_map(run => @items.get(run)) }

fn Model.indexes(self, runs: [Int]) -> List<Size> { @around(runs).map(item => item.index) }

fn Model.label(self, token: Token) -> Text { token.at + marks(@around(token.runs)) }

fn Model.node(self, name: Str) -> Node {
  @nodes.first_where(node => node.name == name) else panic("no node is named {name}")
}

fn Model.inputs(self, name: Str) -> List<Text> {
  @nodes.filter(node => node.exits.any(exit => exit.to == name)).map(node => node.name)
}

fn Model.put(edit self, at: Str, runs: [Int], came_from: Text? = none) {
  @count += 1
  @tokens.push(Token { number: @count, at, runs, came_from })
}

fn Model.leave(edit self, name: Str, runs: [Int]) fails Refused {
  around = @around(runs)
  indexes = @indexes(runs)
  place = "{name} {indexes}"
  @passed.push(place)
  sharing = @crowd.count(
    ((home, could_move)) => home == indexes.first_items(home.size)
      and (could_move or indexes.is_empty())
  )
  if @passed.count(other => other == place) > max_passes + sharing - 1 { fail @refusal(runs) }

  node = @node(name)
  var exits = node.exits.filter(exit => match exit.guard {
    :always => true
    :bit(mask) => has_bit(@data, mask)
    :item_bit(mask) => has_item_bit(@data, around, mask)
    :otherwise => false
  })

  if exits.is_empty() { exits = node.exits.filter(exit => exit.guard is :otherwise) }
  if exits.is_empty() { fail @refusal(runs) }
  if node.kind is :exclusive { exits.truncate(1) }
  for exit in exits { @enter(exit.to, name, runs) }
}

fn Model.enter(edit self, name: Str, from: Str, runs: [Int]) fails Refused {
  kind = @node(name).kind
  match kind {
    :end => {}
    :task | :timer => @put(name, runs)
    :subprocess => {
      @put(name, runs)
      @begin(name, runs + [@count])
    }
    :for_each => {
      @put(name, runs)
      texts = items_of(@data, @around(runs))
      to_start = List.filled_by(texts.size, index => Item { text: texts[index], index })
      @lists[@count] = Checklist { to_start }
    }
    :parallel | :inclusive if @inputs(name).size > 1 => @put(name, runs, from)
    else => @leave(name, runs)
  }
}

fn Model.begin(edit self, inside: Text?, runs: [Int]) fails Refused {
  start = @nodes.filter(node => node.kind is :start and node.inside == inside)[0].name
  @leave(start, runs)
}

fn Model.next_steps(self, name: Str) -> List<Text> {
  @node(name).exits.map(exit => exit.to)
    + @nodes.filter(node => node.on == name).map(node => node.name)
}

// The reminders that are set for a token.
fn Model.reminders(self, token: Token) -> List<Text> {
  @next_steps(token.at)
    .filter(name => is_reminder(@nodes, name) and not @gone_off.has((token.number, name)))
}

fn Model.could_reach(self, token: Token, merge: Str, input: Str) -> Bool {
  if token.at == merge { return false }
  if token.at == input { return true }

  var seen = @next_steps(token.at).filter(name => not @gone_off.has((token.number, name))), at = 0
  while at < seen.size {
    name = copy seen[at]
    at += 1
    if name == merge { continue }
    if name == input { return true }
    for next in @next_steps(name) { _ = seen.push_unique(next) }
  }

  false
}

fn Model.token_on(self, merge: Str, input: Str, runs: [Int]) -> Token? {
  @tokens.first_where(
    token => token.at == merge and token.came_from == input and token.runs == runs
  )
}

// Lists the reasons why a merge waits. It's none if the merge has no tokens.
fn Model.reasons(self, merge: Node, runs: [Int]) -> List<Text>? {
  filled = @inputs(merge.name).filter(input => @token_on(merge.name, input, runs) is not none)
  if filled.is_empty() { return none }

  var reasons = List<Text>()
  for empty in @inputs(merge.name).filter(input => not filled.has(input)) {
    coming = @tokens.filter(token => {
      token.runs == runs
        and @could_reach(token, merge.name, empty)
        and (merge.kind is :parallel
          or not filled.any(input => @could_reach(token, merge.name, input)))
    })

    if merge.kind is :parallel or not coming.is_empty() {
      reasons.push("{empty} from {coming.map(token => token.at).sorted()}")
    }
  }

  reasons.sorted()
}

// Does one thing for a token at a for-each step. Returns false if it has to wait.
fn Model.step_list(edit self, token: Token) -> Bool fails Refused {
  node = @node(token.at)
  list = @lists[token.number]
  runs = token.runs + [token.number]
  if not list.to_start.is_empty() and list.running.size != node.limit {
    @count += 1
    @items[@count] = @lists[token.number].to_start.remove(0)
    @lists[token.number].running.push(@count)
    @begin(token.at, runs + [@count])
    return true
  }

  for run in list.running {
    if @step(runs + [run]) { return true }
  }

  if not list.running.is_empty() {
    run = list.running.first_where(run => not @tokens.any(other => other.runs.has(run)))
      else return false
    @lists[token.number].running.retain(other => other != run)
    @lists[token.number].ended.push(@items[run])
    total = list.ended.size + list.running.size + list.to_start.size
    tally = Tally { ended: list.ended.size + 1, total }
    if not (node.has_enough and is_enough(@data, tally, @around(token.runs))) { return true }
  }

  @tokens.retain(other => other != token and not other.runs.has(token.number))
  @leave(token.at, token.runs)
  true
}

// Does one thing that needs no report, in this run or one inside it. Returns false if there's none.
fn Model.step(edit self, runs: [Int]) -> Bool fails Refused {
  for token in @tokens.filter(token => token.runs == runs and @node(token.at).kind is :subprocess) {
    if @step(runs + [token.number]) { return true }
    if not @tokens.any(other => other.runs.has(token.number)) {
      @tokens.retain(other => other != token)
      @leave(token.at, runs)
      return true
    }
  }

  for token in @tokens.filter(token => token.runs == runs and @node(token.at).kind is :for_each) {
    if @step_list(token) { return true }
  }

  merges =
    @nodes.filter(node => node.kind is :parallel) + @nodes.filter(node => node.kind is :inclusive)
  for merge in merges {
    reasons = @reasons(merge, runs) else continue
    if not reasons.is_empty() { continue }
    joined = @inputs(merge.name).filter_map(input => @token_on(merge.name, input, runs))
    @tokens.retain(token => not joined.has(token))
    @leave(merge.name, runs)
    return true
  }

  false
}

// What happens when `stopped` leave by the step `way_out`. If that's a reminder, they stay, and a
// new token leaves.
fn Model.after(self, stopped: [Token], way_out: Str, data: u8) -> Outcome {
  if stopped.is_empty() { return :refused(Refused { is_certain: true }) }

  var next = Model {
    nodes: @nodes,
    count: @count,
    lists: @lists,
    items: @items,
    gone_off: @gone_off,
    data,
  }

  next.tokens = @tokens
  for root in stopped {
    if not is_reminder(@nodes, way_out) {
      next.tokens.retain(token => token != root and not token.runs.has(root.number))
    } else {
      next.gone_off.add((root.number, way_out))
    }
  }

  next.crowd = stopped.map(token => (@indexes(token.runs), true))
    + next.tokens.map(token => (@indexes(token.runs), @node(token.at).kind is not (:task | :timer)))
  {
    for token in stopped { next.leave(way_out, token.runs) }
    while next.step([]) {}
  } catch refusal {
    return :refused(refusal)
  }

  next.note_tasks(@tokens.filter(token => not (stopped.has(token) and token.at == way_out)))
  :accepted(next)
}

// Notes the tasks that aren't among the `earlier` tokens, and those of them that have gone.
fn Model.note_tasks(edit self, earlier: [Token]) {
  for token in (earlier + @tokens).filter(token => @node(token.at).kind is :task) {
    if not earlier.has(token) { @task_actions.push("begin {@label(token)}") }
    if not @tokens.has(token) { @task_actions.push("cancel {@label(token)}") }
  }
}

// The model's tokens don't have the package's ids, so it tries each one that the report could mean.
fn Model.outcomes(self, report: Report, data: u8) -> List<Outcome> {
  (label, way_out) = match report {
    :complete(task) => (task.name + marks(task.items), task.name)
    :fire(timer) =>
      ((@node(timer.id.name).on else timer.id.name) + marks(timer.items), timer.id.name)
    :interrupt(way_out) => {
      return [@after(@tokens.filter(token => token.at == @node(way_out).on), way_out, data)]
    }
    :interrupt_at(task, way_out) => (task.name + marks(task.items), way_out)
  }

  host = @node(way_out).on else way_out
  meant =
    @tokens.filter(token => @label(token) == label and not @gone_off.has((token.number, way_out)))
  meant.map(named => {
    stopped =
      @tokens.filter(token => token.at == host and (token == named or named.runs.has(token.number)))
    @after(stopped, way_out, data)
  })
}

// The next two functions describe a run in the same words, with no ids and in no special order.
fn Model.picture(self, runs: [Int]) -> Text {
  tokens = @tokens.filter(token => token.runs == runs).map(token => {
    inner = runs + [token.number]
    contents = if @lists.get(token.number) is some(list) {
      running = list.running.map(run => "{@items[run]}: {@picture(inner + [run])}")
      "{list.ended.sorted_by(item => item.index)} {running.join(", ")} {list.to_start}"
    } else {
      @picture(inner)
    }

    "{@label(token)}<{token.came_from else ""}>{@reminders(token)}({contents})"
  })

  merges = @nodes.filter_map(node => "{node.name} needs {(try @reasons(node, runs)).join(" and ")}")
  (tokens + merges).sorted().join(" ")
}

fn picture(nodes: [Node], process: Process<u8>, within: Id?, around: [Item]) -> Text {
  here = process.positions().filter(token => token.within == within and token.items == around)
  tokens = here.map(token => {
    contents = if process.progress().first_where(list => list.token == token) is some(list) {
      running =
        list.running.map(item => "{item}: {picture(nodes, process, token.id, around + [item])}")
      "{list.ended} {running.join(", ")} {list.to_start}"
    } else {
      picture(nodes, process, token.id, around)
    }

    timers =
      process.timers().filter(timer => timer.id.token == token.id).map(timer => timer.id.name)
    reminders = timers.filter(name => is_reminder(nodes, name))
    "{token.step}{marks(token.items)}<{token.came_from else ""}>{reminders}({contents})"
  })

  waiting = process.waiting().filter(merge => merge.within == within and merge.items == around)
  merges = waiting.map(merge => {
    reasons =
      merge.needs.map(need => "{need.input} from {need.tokens.map(token => token.step).sorted()}")
    "{merge.name} needs {reasons.sorted().join(" and ")}"
  })

  (tokens + merges).sorted().join(" ")
}

fn Model.agrees(self, process: Process<u8>, actions: [Action]) -> Bool {
  task_actions = actions.filter_map(action => match action {
    :begin(task) => some("begin {task.name}{marks(task.items)}")
    :cancel(task) => some("cancel {task.name}{marks(task.items)}")
    :set_timer(_) | :clear_timer(_) => none
  })

  @task_actions.sorted() == task_actions.sorted()
    and @picture([]) == picture(@nodes, process, none, [])
}

fn started_model(nodes: [Node], data: u8) -> Outcome {
  var model = Model { nodes, data, crowd: [([], true)] }
  {
    model.begin(none, [])
    while model.step([]) {}
  } catch refusal {
    return :refused(refusal)
  }

  model.note_tasks([])
  :accepted(model)
}

fn compare(edit rng: Rng, has_lists: Bool, has_reminders: Bool = false) {
  nodes = random_sketch(edit rng, has_lists, has_reminders)
  flow = to_chart(nodes).build(max_passes)
  first_data = u8(rng.below(256))
  var model = match started_model(nodes, first_data) {
    :accepted(first) => first
    :refused(refusal) => {
      if refusal.is_certain { expect flow.start(first_data) fails _ }
      return
    }
  }

  var (process, first_actions) = flow.start(first_data)
  expect model.agrees(process, first_actions)
  for _ in 0..15 {
    if model.tokens.size > crowded { break }
    report = random_report(edit rng, nodes, process.tasks(), process.timers()) else break
    data = u8(rng.below(256))
    outcomes = model.outcomes(report, data)
    actions = make(edit process, report, data) else {
      expect outcomes.any(outcome => outcome is :refused(_))
      continue
    }

    :accepted(agreeing) = outcomes.first_where(
      outcome => outcome is :accepted(next) and next.agrees(process, actions)
    ) else {
      expect outcomes.any(outcome => outcome is :refused(refusal) and not refusal.is_certain)
      return
    }

    model = agreeing
    expect (process.status() == :complete) == model.tokens.is_empty()
  }
}

test "random charts run as a plain model of the spec does" (seed: u64) {
  var rng = random.new(seed)
  for _ in 0..4 { compare(edit rng, has_lists: false) }
}

test "so do random charts with for-each steps" (seed: u64) {
  var rng = random.new(seed)
  for _ in 0..4 { compare(edit rng, has_lists: true) }
}

test "so do random charts with reminders" (seed: u64) {
  var rng = random.new(seed)
  for _ in 0..4 {
    compare(edit rng, has_lists: rng.chance(0.5), has_reminders: true)
  }
}
