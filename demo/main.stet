// Takes two orders through a shop's process, and prints what it's told to do. One order ships, and
// the other is withdrawn while it's being prepared.

import flows { Action, Chart, Process }

data Order { dollars: Int, is_gift: Bool }

fn is_gift(order: Order) -> Bool { order.is_gift }
fn costs_over(order: Order, dollars: Int) -> Bool { order.dollars > dollars }

// Every order is packed, and only some are insured or get a card.
fn preparation() -> Chart<Order> {
  var chart = Chart<Order>.new()
  chart.start("accepted")
  chart.inclusive("extras")
  chart.task("pack")
  chart.task("get quote")
  chart.task("insure")
  chart.task("write card")
  chart.inclusive("ready")
  chart.end("prepared")

  chart.path(["accepted", "extras", "pack", "ready", "prepared"])
  chart.arrow_if("extras", "get quote", costs_over(_, 500))
  chart.path(["get quote", "insure", "ready"])
  chart.arrow_if("extras", "write card", is_gift)
  chart.arrow("write card", "ready")
  chart
}

fn ordering() -> Chart<Order> {
  var chart = Chart<Order>.new()
  chart.start("ordered")
  chart.subprocess("prepare", preparation())
  chart.interruption("withdrawn", on: "prepare")
  chart.deadline("too slow", on: "prepare", after: 48h)
  chart.task("ship")
  chart.task("refund")
  chart.end("closed")

  chart.path(["ordered", "prepare", "ship", "closed"])
  chart.path(["withdrawn", "refund", "closed"])
  chart.arrow("too slow", "refund")
  chart
}

// A real program would hand each task to a person or a worker, and schedule each timer.
fn carry_out(actions: [Action]) {
  for action in actions {
    Console.print(match action {
      :begin(task) => "  begin {task.name}"
      :cancel(task) => "  cancel {task.name}"
      :set_timer(timer) =>
        "  set the timer \"{timer.id.name}\" for {timer.after.seconds() / 3_600} hours"
      :clear_timer(timer) => "  clear the timer \"{timer.id.name}\""
    })
  }
}

fn finish(edit process: Process<Order>, name: Str, order: Order) {
  task = process.tasks().first_where(task => task.name == name) else panic("{name} has begun")
  Console.print("{name} is done")
  carry_out(process.complete(task.id, order))
  for merge in process.waiting() { Console.print("  {merge}") }
}

fn main() {
  flow = ordering().build()

  Console.print("A camera is ordered")
  camera = Order { dollars: 900, is_gift: false }
  var (shipped, camera_actions) = flow.start(camera)
  carry_out(camera_actions)
  for name in ["pack", "get quote", "insure", "ship"] { finish(edit shipped, name, camera) }
  Console.print("The process is {shipped.status()}\n")

  Console.print("A ring is ordered as a gift")
  ring = Order { dollars: 2_000, is_gift: true }
  var (withdrawn, ring_actions) = flow.start(ring)
  carry_out(ring_actions)
  finish(edit withdrawn, "write card", ring)
  Console.print("The order is withdrawn")
  carry_out(withdrawn.interrupt("withdrawn", ring))
  finish(edit withdrawn, "refund", ring)
  Console.print("The process is {withdrawn.status()}")
}
