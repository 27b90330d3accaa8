// Random flowcharts, with loops, crossing branches and subprocesses that follow no neat pattern.

import flows { Chart, Item, Tally }
import random { Rng }

pub type Kind =
  | start
  | end
  | task
  | timer
  | exclusive
  | parallel
  | inclusive
  | subprocess
  | for_each
  | interruption
  | deadline
  | reminder

// The data is one byte, and a condition tests one of its bits, which items can flip.
pub type Guard = always | bit(u8) | item_bit(u8) | otherwise

pub data Exit { to: Text, guard: Guard }

pub data Node {
  name: Text,
  kind: Kind,
  inside: Text?,
  on: Text? = none,  // The step that an interruption, a deadline or a reminder is on.
  exits: List<Exit> = [],
  limit: Size? = none,
  has_enough: Bool = false,
}

pub fn is_reminder(nodes: [Node], name: Str) -> Bool {
  nodes.any(node => node.name == name and node.kind is :reminder)
}

pub fn has_bit(data: u8, mask: u8) -> Bool { (data & mask) != 0 }

pub fn has_item_bit(data: u8, around: [Item], mask: u8) -> Bool {
  has_bit(stirred(data, around), mask)
}

// Up to three items, whose texts are sometimes equal.
pub fn items_of(data: u8, around: [Item]) -> List<Text> {
  bits = stirred(data, around)
  List.filled_by([0, 1, 2, 2, 3, 3, 3][bits % 7], at => if has_bit(bits, 1 << at) {
    "x"
  } else {
    "y"
  })
}

// This is true of at most one count, so it shows if a count is never asked about.
pub fn is_enough(data: u8, tally: Tally, around: [Item]) -> Bool {
  tally.total - tally.ended == stirred(data, around) % 3
}

fn stirred(data: u8, around: [Item]) -> u8 {
  var bits = data
  for item in around {
    bits = bits *% 5 +% u8(item.index * 37) +% item.text.bytes[0]
  }

  bits
}

pub fn random_sketch(edit rng: Rng, has_lists: Bool, has_reminders: Bool) -> List<Node> {
  var nodes = random_level(edit rng, none, 0, has_reminders)
  if not has_lists { return nodes }

  for edit node in nodes {
    for edit exit in node.exits {
      if exit.guard is :bit(mask) and rng.chance(0.6) { exit.guard = :item_bit(mask) }
    }

    if node.kind is not :subprocess or rng.chance(0.25) { continue }
    node.kind = :for_each
    node.limit = if rng.chance(0.6) { Size(rng.between(1, 2)) } else { none }
    node.has_enough = rng.chance(0.5)
  }

  nodes
}

// Gives each node its exits in turn, and adds nodes only as they're led to, so all can be reached.
fn random_level(edit rng: Rng, inside: Text?, depth: Int, has_reminders: Bool) -> List<Node> {
  budget = rng.between(4, 16 - depth * 4)
  var nodes: List<Node> = []
  _ = add_node(edit nodes, :start, inside)
  var at = 0
  while at < nodes.size {
    kind = nodes[at].kind
    count = if kind is :end { 0 } else if is_gateway(kind) { rng.between(1, 3) } else { 1 }
    for position in 0..count {
      to = random_target(edit rng, edit nodes, at, budget, depth)
      if nodes[at].exits.any(exit => exit.to == to) { continue }
      guard = random_guard(edit rng, kind, is_last: position == count - 1)
      nodes[at].exits.push(Exit { to, guard })
    }

    while kind is :task | :timer | :subprocess
        and rng.chance(if kind is :subprocess { 0.6 } else { 0.15 }) {
      added = add_node(edit nodes, if rng.chance(0.5) { :interruption } else { :deadline }, inside)
      nodes[added].on = nodes[at].name
    }

    while has_reminders and kind is :task | :timer | :subprocess and rng.chance(0.4) {
      added = add_node(edit nodes, :reminder, inside)
      nodes[added].on = nodes[at].name
    }

    at += 1
  }

  for node in nodes.filter(node => node.kind is :subprocess) {
    nodes.append(random_level(edit rng, node.name, depth + 1, has_reminders))
  }

  nodes
}

fn is_gateway(kind: Kind) -> Bool { kind is :exclusive | :parallel | :inclusive }

fn add_node(edit nodes: List<Node>, kind: Kind, inside: Text?) -> Int {
  nodes.push(Node { name: "{inside else ""}/{kind}{nodes.size}", kind, inside })
  nodes.size - 1
}

fn random_target(
  edit rng: Rng,
  edit nodes: List<Node>,
  from: Int,
  budget: Int,
  depth: Int,
) -> Text {
  is_full = nodes.size >= budget
  if is_full or rng.chance(0.4) {
    pool = if rng.chance(0.12) { nodes[..] } else { nodes[from + 1..] }
    enterable =
      pool.filter(node => node.kind is not (:start | :interruption | :deadline | :reminder))
    joins = enterable.filter(node => node.kind is :inclusive)
    if rng.choice(if rng.chance(0.7) { joins } else { enterable }) is some(node) {
      return node.name
    }
  }

  var kinds: List<Kind> = [
    :task,
    :task,
    :task,
    :timer,
    :exclusive,
    :parallel,
    :parallel,
    :inclusive,
    :inclusive,
    :inclusive,
  ]
  if depth < 2 { kinds.extend([:subprocess, :subprocess]) }
  kind: Kind = if is_full {
    :end
  } else if from == 0 and rng.chance(0.7) {
    :parallel
  } else {
    kinds[rng.below(kinds.size)]
  }

  added = add_node(edit nodes, kind, nodes[from].inside)
  nodes[added].name
}

fn random_guard(edit rng: Rng, kind: Kind, is_last: Bool) -> Guard {
  if kind is not (:exclusive | :inclusive) { return :always }
  if is_last and rng.chance(0.9) {
    return if rng.chance(0.5) { :always } else { :otherwise }
  }

  :bit(u8(1 << rng.below(8)))
}

pub fn to_chart(nodes: [Node], inside: Text? = none) -> Chart<u8> {
  var chart = Chart<u8>.new()
  for node in nodes.filter(node => node.inside == inside) {
    name = node.name
    match node.kind {
      :start => chart.start(name)
      :end => chart.end(name)
      :task => chart.task(name)
      :timer => chart.timer(name, 1s)
      :exclusive => chart.exclusive(name)
      :parallel => chart.parallel(name)
      :inclusive => chart.inclusive(name)
      :subprocess => chart.subprocess(name, to_chart(nodes, name))
      :for_each if node.has_enough =>
        chart.for_each(name, to_chart(nodes, name), items_of, node.limit, is_enough)
      :for_each => chart.for_each(name, to_chart(nodes, name), items_of, node.limit)
      :interruption => chart.interruption(name, node.on else panic("it has a host"))
      :deadline => chart.deadline(name, node.on else panic("it has a host"), 1s)
      :reminder => chart.reminder(name, node.on else panic("it has a host"), 1s)
    }

    for exit in node.exits {
      match exit.guard {
        :always => chart.arrow(name, exit.to)
        :bit(mask) => chart.arrow_if(name, exit.to, has_bit(_, mask))
        :item_bit(mask) => chart.arrow_if_items(name, exit.to, has_item_bit(_, _, mask))
        :otherwise => chart.otherwise(name, exit.to)
      }
    }
  }

  chart
}
