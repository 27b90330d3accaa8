import ./items { Item }
import ./tokens { Id, TimerId }

// Why a report was refused. The process is then just as it was before.
pub type Refusal =
  | no_such_task(Id)
  | no_such_timer(TimerId)
  | no_such_interruption(Text)
  | nothing_to_interrupt(Text)
  | no_arrow_applies(step: Text, items: List<Item>)  // Those around the token, outermost first.
  | too_many_passes(step: Text, max_passes: Size)

pub Refusal is Shown {
  fn text(self) -> Text {
    match self {
      :no_such_task(id) => "task {Int(id)} isn't open"
      :no_such_timer(id) => "the timer \"{id.name}\" isn't set for token {Int(id.token)}"
      :no_such_interruption(name) => "the chart has no interruption named \"{name}\""
      :nothing_to_interrupt(name) => "the work that \"{name}\" would interrupt isn't running"
      :no_arrow_applies(name, around) =>
        "no arrow from \"{name}\" applies, and it has no `otherwise`{which_item(around)}"
      :too_many_passes(name, limit) => "one report passed \"{name}\" over {limit} times (max_passes), so it may be in an endless loop"
    }
  }
}

fn which_item(around: [Item]) -> Text {
  if around.is_empty() { return "" }

  places = around.map(item => "\"{item.text}\" at place {item.index}")
  " (in item {places.join(", then ")}, counting from 0)"
}
