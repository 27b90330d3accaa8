// Compares the package with a slow, plain model of the spec, which shares none of its code. The
// model searches forward from each token, where the package searches back from a merge.

import flows { Action, Id, Process }
import random { Rng }
import ./ledger { Report, crowded, make, max_passes, random_report }
import ./sketches { Node, has_bit, random_sketch, to_chart }

// `runs` has the numbers of all the subprocess tokens around this one, outermost first.
data Token { number: Int, at: Text, runs: List<Int>, came_from: Text? = none }

data Model {
  nodes: List<Node>,
  tokens: List<Token> = [],
  count: Int = 0,
  // These are about the latest report.
  data: u8 = 0,
  other_tokens: Int = 0,
  passed: List<Text> = [],
  task_actions: List<Text> = [],
}

data Refused {}

fn Model.node(self, name: Str) -> Node {
  @nodes.first_where(node => node.name == name) else panic("no node is named {name}")
}

fn Model.inputs(self, name: Str) -> List<Text> {
  @nodes.filter(node => node.exits.any(exit => exit.to == name)).map(node => node.name)
}

fn Model.put(edit self, at: Str, runs: [Int], came_from: Text? = none) {
  @count += 1
  @tokens.push(Token { number: @count, at, runs, came_from })
}

fn Model.leave(edit self, name: Str, runs: [Int]) fails Refused {
  @passed.push(name)
  if @passed.count(other => other == name) > max_passes + @other_tokens { fail Refused {} }

  node = @node(name)
  var exits = node.exits.filter(
    exit => exit.guard is :always or (exit.guard is :bit(mask) and has_bit(@data, mask))
  )
  if exits.is_empty() { exits = node.exits.filter(exit => exit.guard is :otherwise) }
  if exits.is_empty() { fail Refused {} }
  if node.kind is :exclusive { exits.truncate(1) }
  for exit in exits { @enter(exit.to, name, runs) }
}

fn Model.enter(edit self, name: Str, from: Str, runs: [Int]) fails Refused {
  kind = @node(name).kind
  if kind is :task { @task_actions.push("begin {name}") }
  match kind {
    :end => {}
    :task | :timer => @put(name, runs)
    :subprocess => {
      @put(name, runs)
      @begin(name, runs + [@count])
    }
    :parallel | :inclusive if @inputs(name).size > 1 => @put(name, runs, from)
    else => @leave(name, runs)
  }
}

fn Model.begin(edit self, inside: Text?, runs: [Int]) fails Refused {
  start = @nodes.filter(node => node.kind is :start and node.inside == inside)[0].name
  @leave(start, runs)
}

fn Model.could_reach(self, token: Token, merge: Str, input: Str) -> Bool {
  var seen: List<Text> = [token.at], at = 0
  while at < seen.size {
    name = copy seen[at]
    at += 1
    if name == merge { continue }
    if name == input { return true }
    for exit in @node(name).exits { _ = seen.push_unique(exit.to) }
    for node in @nodes {
      if node.on == name { _ = seen.push_unique(node.name) }
    }
  }

  false
}

fn Model.token_on(self, merge: Str, input: Str, runs: [Int]) -> Token? {
  @tokens.first_where(
    token => token.at == merge and token.came_from == input and token.runs == runs
  )
}

// Lists the reasons why a merge waits. It's none if the merge has no tokens.
fn Model.reasons(self, merge: Node, runs: [Int]) -> List<Text>? {
  filled = @inputs(merge.name).filter(input => @token_on(merge.name, input, runs) is not none)
  if filled.is_empty() { return none }

  var reasons = List<Text>()
  for empty in @inputs(merge.name).filter(input => not filled.has(input)) {
    coming = @tokens.filter(token => {
      token.runs == runs
        and @could_reach(token, merge.name, empty)
        and (merge.kind is :parallel
          or not filled.any(input => @could_reach(token, merge.name, input)))
    })

    if merge.kind is :parallel or not coming.is_empty() {
      reasons.push("{empty} from {coming.map(token => token.at).sorted()}")
    }
  }

  reasons.sorted()
}

// Does one thing that needs no report, in this run or one inside it. Returns false if there's none.
fn Model.step(edit self, runs: [Int]) -> Bool fails Refused {
  for token in @tokens.filter(token => token.runs == runs and @node(token.at).kind is :subprocess) {
    if @step(runs + [token.number]) { return true }
    if not @tokens.any(other => other.runs.has(token.number)) {
      @tokens.retain(other => other != token)
      @leave(token.at, runs)
      return true
    }
  }

  merges =
    @nodes.filter(node => node.kind is :parallel) + @nodes.filter(node => node.kind is :inclusive)
  for merge in merges {
    reasons = @reasons(merge, runs) else continue
    if not reasons.is_empty() { continue }
    joined = @inputs(merge.name).filter_map(input => @token_on(merge.name, input, runs))
    @tokens.retain(token => not joined.has(token))
    @leave(merge.name, runs)
    return true
  }

  false
}

// The model after `stopped` leave by the step `way_out`, or none if that's refused.
fn Model.after(self, stopped: [Token], way_out: Str, data: u8) -> Model? {
  if stopped.is_empty() { return none }

  var next = Model { nodes: @nodes, count: @count, data }
  for token in @tokens {
    if not stopped.any(root => root == token or token.runs.has(root.number)) {
      next.tokens.push(token)
    } else if @node(token.at).kind is :task and token.at != way_out {
      next.task_actions.push("cancel {token.at}")
    }
  }

  next.other_tokens = next.tokens.size + stopped.size - 1
  {
    for token in stopped { next.leave(way_out, token.runs) }
    while next.step([]) {}
  } catch _ {
    return none
  }

  next
}

// The model's tokens don't have the package's ids, so it tries each one that the report could mean.
fn Model.outcomes(self, report: Report, data: u8) -> List<Model?> {
  (name, way_out) = match report {
    :complete(task) => (task.name, task.name)
    :fire(timer) => (@node(timer.id.name).on else timer.id.name, timer.id.name)
    :interrupt(way_out) => {
      return [@after(@tokens.filter(token => token.at == @node(way_out).on), way_out, data)]
    }
    :interrupt_at(task, way_out) => (task.name, way_out)
  }

  host = @node(way_out).on else way_out
  @tokens.filter(token => token.at == name).map(named => {
    stopped =
      @tokens.filter(token => token.at == host and (token == named or named.runs.has(token.number)))
    @after(stopped, way_out, data)
  })
}

// The next two functions describe a run in the same words, with no ids and in no special order.
fn Model.picture(self, runs: [Int]) -> Text {
  tokens = @tokens.filter(token => token.runs == runs).map(token => {
    "{token.at}<{token.came_from else ""}>({@picture(runs + [token.number])})"
  })

  merges = @nodes.filter_map(node => "{node.name} needs {(try @reasons(node, runs)).join(" and ")}")
  (tokens + merges).sorted().join(" ")
}

fn picture(process: Process<u8>, within: Id?) -> Text {
  tokens = process.positions().filter(token => token.within == within).map(token => {
    "{token.step}<{token.came_from else ""}>({picture(process, token.id)})"
  })

  merges = process.waiting().filter(merge => merge.within == within).map(merge => {
    reasons =
      merge.needs.map(need => "{need.input} from {need.tokens.map(token => token.step).sorted()}")
    "{merge.name} needs {reasons.sorted().join(" and ")}"
  })

  (tokens + merges).sorted().join(" ")
}

fn Model.agrees(self, process: Process<u8>, actions: [Action]) -> Bool {
  task_actions = actions.filter_map(action => match action {
    :begin(task) => some("begin {task.name}")
    :cancel(task) => some("cancel {task.name}")
    :set_timer(_) | :clear_timer(_) => none
  })

  @task_actions.sorted() == task_actions.sorted() and @picture([]) == picture(process, none)
}

fn started_model(nodes: [Node], data: u8) -> Model? {
  var model = Model { nodes, data }
  {
    model.begin(none, [])
    while model.step([]) {}
  } catch _ {
    return none
  }

  model
}

fn compare(edit rng: Rng) {
  nodes = random_sketch(edit rng)
  flow = to_chart(nodes).build(max_passes)
  first_data = u8(rng.below(256))
  var model = started_model(nodes, first_data) else {
    expect flow.start(first_data) fails _
    return
  }

  var (process, first_actions) = flow.start(first_data)
  expect model.agrees(process, first_actions)
  for _ in 0..15 {
    if model.tokens.size > crowded { break }
    report = random_report(edit rng, nodes, process.tasks(), process.timers()) else break
    data = u8(rng.below(256))
    outcomes = model.outcomes(report, data)
    actions = make(edit process, report, data) else {
      expect outcomes.any(outcome => outcome is none)
      continue
    }

    agreeing = outcomes.filter_map(outcome => outcome).filter(next => next.agrees(process, actions))
    expect not agreeing.is_empty()
    model = agreeing[0]
    expect (process.status() == :complete) == model.tokens.is_empty()
  }
}

test "random charts run as a plain model of the spec does" (seed: u64) {
  var rng = random.new(seed)
  for _ in 0..4 { compare(edit rng) }
}
