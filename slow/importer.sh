#!/bin/sh
# A program that imports the package proves many of its claims again, without our proofs/found/.
# So a proof that only just passes here can stop a user's release. This takes about a minute.
set -e

package=$(cd "$(dirname "$0")/.." && pwd)
project=$(mktemp -d)
trap 'rm -rf "$project"' EXIT
cd "$project"
stet new . tool empty > /dev/null
stet add "$package" local/flows > /dev/null

# It makes every call, and its condition could overflow.
cat > src/main.stet <<'STET'
import local/flows { Chart }

data Order { dollars: Int }

fn costs_over(order: Order, cents: Int) -> Bool { order.dollars * 100 > cents }

fn main() {
  var inner = Chart<Order>.new()
  inner.start("picked")
  inner.task("pack")
  inner.end("packed")
  inner.path(["picked", "pack", "packed"])

  var chart = Chart<Order>.new()
  chart.start("ordered")
  chart.inclusive("extras")
  chart.subprocess("prepare", inner)
  chart.interruption("withdrawn", "prepare")
  chart.timer("cool off", 1h)
  chart.inclusive("ready")
  chart.end("closed")
  chart.path(["ordered", "extras", "prepare", "ready", "closed"])
  chart.arrow_if("extras", "cool off", costs_over(_, 50_000))
  chart.arrow("cool off", "ready")
  chart.arrow("withdrawn", "closed")

  order = Order { dollars: 900 }
  flow = chart.build()
  var process = flow.resume(flow.start(order).0.snapshot())
  var withdrawn = copy process, withdrawn_at = copy process, canceled = copy process
  _ = withdrawn.interrupt("withdrawn", order)
  _ = withdrawn_at.interrupt_at(process.tasks()[0].id, "withdrawn", order)
  _ = canceled.cancel()
  _ = process.complete(process.tasks()[0].id, order)
  for merge in process.waiting() { Console.print("{merge}") }
  _ = process.fire(process.timers()[0].id, order)
  Console.print("{process.status()}")
}
STET

stet prove --fresh
test "$(stet run src/main.stet | tail -n 1)" = complete
echo "importer: passed"
