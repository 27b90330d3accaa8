// Asks a contract's approvers two at a time, and signs it once enough of them have agreed.

import flows { Chart, Item, Tally }

data Contract { approvers: List<Text>, needed: Int }

fn approvers(contract: Contract, _around: [Item]) -> List<Text> { contract.approvers }

fn is_approved(contract: Contract, tally: Tally, _around: [Item]) -> Bool {
  tally.ended >= contract.needed
}

fn main() {
  var approval = Chart<Contract>.new()
  approval.start("asked")
  approval.task("approve")
  approval.end("answered")
  approval.path(["asked", "approve", "answered"])

  var chart = Chart<Contract>.new()
  chart.start("drafted")
  chart.for_each("approvals", approval, approvers, limit: 2, enough: is_approved)
  chart.task("sign")
  chart.end("signed")
  chart.path(["drafted", "approvals", "sign", "signed"])

  contract = Contract { approvers: ["legal", "finance", "sales", "audit"], needed: 2 }
  var (process, actions) = chart.build().start(contract)
  loop {
    for action in actions {
      match action {
        :begin(task) => Console.print("  begin {task.name} {task.items.map(item => item.text)}")
        :cancel(task) => Console.print("  cancel {task.name} {task.items.map(item => item.text)}")
        :set_timer(_) | :clear_timer(_) => panic("this chart only has tasks")
      }
    }

    oldest = process.tasks().first() else break
    Console.print("done: {oldest.name} {oldest.items.map(item => item.text)}")
    actions = process.complete(oldest.id, contract)
  }

  Console.print("{process.status()}")
}
