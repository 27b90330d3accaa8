// Asks a contract's approvers two at a time, and signs it once enough of them have agreed.

import flows { Chart, Item, Tally }

data Contract { approvers: List<Text>, needed: Int, approvals: Int = 0 }

fn approvers(contract: Contract, _around: [Item]) -> List<Text> { contract.approvers }

fn is_approved(contract: Contract) -> Bool { contract.approvals >= contract.needed }

// The tally counts every item that has ended, approved or not, so this goes by the contract.
fn is_enough(contract: Contract, _tally: Tally, _around: [Item]) -> Bool { is_approved(contract) }

fn main() {
  var approval = Chart<Contract>.new()
  approval.start("asked")
  approval.task("approve")
  approval.end("answered")
  approval.path(["asked", "approve", "answered"])

  var chart = Chart<Contract>.new()
  chart.start("drafted")
  chart.for_each("approvals", approval, approvers, limit: 2, enough: is_enough)
  chart.exclusive("approved?")
  chart.task("sign")
  chart.end("closed")
  chart.path(["drafted", "approvals", "approved?"])
  chart.arrow_if("approved?", "sign", is_approved)
  chart.otherwise("approved?", "closed")  // The list ran out first.
  chart.arrow("sign", "closed")

  var contract = Contract { approvers: ["legal", "finance", "sales", "audit"], needed: 2 }
  var (process, actions) = chart.build().start(contract)
  loop {
    for action in actions {
      match action {
        :begin(task) => Console.print("  begin {task.name} {task.items.map(item => item.text)}")
        :cancel(task) => Console.print("  cancel {task.name} {task.items.map(item => item.text)}")
        :set_timer(_) | :clear_timer(_) => panic("this chart only has tasks")
      }
    }

    oldest = process.tasks().first() else break
    Console.print("done: {oldest.name} {oldest.items.map(item => item.text)}")
    if oldest.name == "approve" { contract.approvals += 1 }
    actions = process.complete(oldest.id, contract)
  }

  Console.print("{process.status()}")
}
