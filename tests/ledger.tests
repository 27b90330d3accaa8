// A caller who knows only what the actions have said, driving random charts.

import flows { Action, Process, Progress, Snapshot, Task, Timer }
import json
import random { Rng }
import ./sketches { Node, is_reminder, random_sketch, to_chart }

pub const max_passes = 12

// A loop can multiply its tokens, so a run stops when it has this many.
pub const crowded = 30

pub type Report = complete(Task) | fire(Timer) | interrupt(Text) | interrupt_at(Task, Text)

pub fn random_report(edit rng: Rng, nodes: [Node], tasks: [Task], timers: [Timer]) -> Report? {
  interruptions = nodes.filter(node => node.kind is :interruption)
  if rng.chance(0.25) and rng.choice(interruptions) is some(node) {
    if rng.chance(0.5) and rng.choice(tasks) is some(task) { return :interrupt_at(task, node.name) }
    return :interrupt(node.name)
  }

  reminders = timers.filter(timer => is_reminder(nodes, timer.id.name))
  if rng.choice(reminders) is some(timer) and rng.chance(0.4) { return :fire(timer) }

  if (tasks.is_empty() or rng.chance(0.15)) and rng.choice(timers) is some(timer) {
    return :fire(timer)
  }

  :complete(try rng.choice(tasks))
}

// Returns none if the report is refused.
pub fn make(edit process: Process<u8>, report: Report, data: u8) -> List<Action>? {
  match report {
    :complete(task) => process.complete(task.id, data)
    :fire(timer) => process.fire(timer.id, data)
    :interrupt(name) => process.interrupt(name, data)
    :interrupt_at(task, name) => process.interrupt_at(task.id, name, data)
  } catch _ {
    none
  }
}

type Ledger {
  tasks: List<Task> = [],
  timers: List<Timer> = [],
  all_tasks: List<Task> = [],
  all_timers: List<Timer> = [],
}

fn strike<T: Equal>(edit open: List<T>, item: T) {
  at = open.find(item) else panic("work ended that wasn't open")
  _ = open.remove(at)
}

fn Ledger.apply(edit self, actions: [Action]) {
  for action in actions {
    match action {
      :begin(task) => {
        expect not @all_tasks.any(earlier => earlier.id == task.id)
        @all_tasks.push(task)
        @tasks.push(task)
      }
      :set_timer(timer) => {
        expect not @all_timers.any(earlier => earlier.id == timer.id)
        @all_timers.push(timer)
        @timers.push(timer)
      }
      :cancel(task) => strike(edit @tasks, task)
      :clear_timer(timer) => strike(edit @timers, timer)
    }
  }
}

// Each list keeps its items, which only go from being still to start, to running, to ended.
fn check_progress(nodes: [Node], before: [Progress], after: [Progress]) {
  for list in after {
    node = nodes.filter(node => node.name == list.token.step)[0]
    expect list.running.size > 0 and (node.limit is not some(limit) or list.running.size <= limit)
    expect list.to_start.is_empty() or list.running.size == node.limit

    all = (list.ended + list.running).sorted_by(item => item.index) + list.to_start
    expect all.map(item => item.index) == List.filled_by(all.size, index => Size(index))
    earlier = before.first_where(other => other.token.id == list.token.id) else continue
    expect all == (earlier.ended + earlier.running).sorted_by(item => item.index) + earlier.to_start
    expect earlier.ended.all(item => list.ended.has(item))
    expect list.to_start.size <= earlier.to_start.size
  }
}

fn drive(edit rng: Rng, has_lists: Bool, has_reminders: Bool = false) {
  nodes = random_sketch(edit rng, has_lists, has_reminders)
  flow = to_chart(nodes).build(max_passes)
  var (process, first_actions) = flow.start(u8(rng.below(256))) catch _ { return }
  var ledger = Ledger {}
  ledger.apply(first_actions)
  for _ in 0..25 {
    if process.positions().size > crowded { break }

    // Some reports are about work that has already ended.
    report = if rng.chance(0.2) {
      random_report(edit rng, nodes, ledger.all_tasks, ledger.all_timers)
    } else {
      random_report(edit rng, nodes, ledger.tasks, ledger.timers)
    }

    chosen = report else break
    data = u8(rng.below(256))
    before = process.snapshot()
    progress = process.progress()
    var resumed = flow.resume(json.decode<Snapshot>(json.encode(before)))
    outcome = make(edit process, chosen, data)
    expect make(edit resumed, chosen, data) == outcome and resumed.snapshot() == process.snapshot()
    if outcome is some(actions) {
      if chosen is :complete(task) { strike(edit ledger.tasks, task) }
      if chosen is :fire(timer) {
        strike(edit ledger.timers, timer)
        if is_reminder(nodes, timer.id.name) {
          expect actions.all(action => action is :begin(_) | :set_timer(_))
        }
      }

      ledger.apply(actions)
    } else {
      expect process.snapshot() == before
    }

    check_progress(nodes, progress, process.progress())
    expect ledger.tasks == process.tasks() and ledger.timers == process.timers()
    expect (process.status() == :complete) == process.positions().is_empty()
    expect (process.status() == :running) == (ledger.tasks.size + ledger.timers.size > 0)
  }

  ledger.apply(process.cancel())
  expect ledger.tasks.is_empty() and ledger.timers.is_empty()
}

test "all work starts once and ends once, whatever is refused, saved or resumed" (seed: u64) {
  var rng = random.new(seed)
  for _ in 0..10 { drive(edit rng, has_lists: false) }
}

test "so does the work for a list's items, and no item starts twice or past the limit" (seed: u64) {
  var rng = random.new(seed)
  for _ in 0..10 { drive(edit rng, has_lists: true) }
}

test "a reminder goes off once or is cleared once, and firing one stops nothing" (seed: u64) {
  var rng = random.new(seed)
  for _ in 0..10 {
    drive(edit rng, has_lists: rng.chance(0.5), has_reminders: true)
  }
}
