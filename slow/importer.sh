#!/bin/sh
# A program that imports the package proves many of its claims again, without our proofs/found/.
# So a proof that only just passes here can stop a user's release. This takes about a minute.
set -e

package=$(cd "$(dirname "$0")/.." && pwd)
project=$(mktemp -d)
trap 'rm -rf "$project"' EXIT
cd "$project"
stet new . tool empty > /dev/null
stet add "$package" local/flows > /dev/null

# It makes every call, and its functions could overflow.
cat > src/main.stet <<'STET'
import local/flows { Chart, Item, Tally }

data Order { dollars: Int, lines: List<Text> }

fn costs_over(order: Order, cents: Int) -> Bool { order.dollars * 100 > cents }
fn lines_of(order: Order, _around: [Item]) -> List<Text> { order.lines.map(line => "{line}!") }
fn is_most(order: Order, tally: Tally, _around: [Item]) -> Bool { tally.ended * order.dollars > tally.total }
fn is_named(_order: Order, around: [Item]) -> Bool { not around[0].text.is_empty() }

fn main() {
  var inner = Chart<Order>.new()
  inner.start("picked")
  inner.exclusive("named")
  inner.task("pack")
  inner.end("packed")
  inner.arrow("picked", "named")
  inner.arrow_if_items("named", "pack", is_named)
  inner.arrow("pack", "packed")

  var order_lines = Chart<Order>.new()
  order_lines.start("listed")
  order_lines.for_each("lines", inner, lines_of, limit: 2, enough: is_most)
  order_lines.end("prepared")
  order_lines.path(["listed", "lines", "prepared"])

  var chart = Chart<Order>.new()
  chart.start("ordered")
  chart.inclusive("extras")
  chart.subprocess("prepare", order_lines)
  chart.interruption("withdrawn", "prepare")
  chart.timer("cool off", 1h)
  chart.reminder("nudge", "prepare", 2h)
  chart.inclusive("ready")
  chart.end("closed")
  chart.path(["ordered", "extras", "prepare", "ready", "closed"])
  chart.arrow_if("extras", "cool off", costs_over(_, 50_000))
  chart.arrow("cool off", "ready")
  chart.arrow("withdrawn", "closed")
  chart.arrow("nudge", "ready")

  order = Order { dollars: 900, lines: ["bolt", "nut"] }
  flow = chart.build()
  var process = flow.resume(flow.start(order).0.snapshot())
  var withdrawn = copy process, withdrawn_at = copy process, canceled = copy process
  _ = withdrawn.interrupt("withdrawn", order)
  _ = withdrawn_at.interrupt_at(process.tasks()[0].id, "withdrawn", order)
  _ = canceled.cancel()
  _ = process.fire(process.timers()[0].id, order)
  for list in process.progress() { Console.print("{list.running.size} running") }
  _ = process.complete(process.tasks()[0].id, order)
  for merge in process.waiting() { Console.print("{merge}") }
  _ = process.fire(process.timers()[0].id, order)
  Console.print("{process.status()}")
}
STET

stet prove --fresh
test "$(stet run src/main.stet | tail -n 1)" = complete
echo "importer: passed"
