// Which steps a token could get from to a merge's inputs. Conditions are ignored, since the data
// may change before the token gets to them.

import ./layout { ArrowIndex, Layout, StepIndex }

// Returns a flag for each step, which is set if a token there could reach one of `inputs` without
// passing through `merge`.
pub fn leading_to(layout: Layout, merge: StepIndex, inputs: [ArrowIndex]) -> List<Bool> {
  var is_found = List.filled(layout.steps.size, false)
  var pending = inputs.map(input => layout.arrows[input].from)
  while pending.pop() is some(step) {
    if step == merge or is_found[step] { continue }
    is_found[step] = true
    pending.extend(layout.steps[step].predecessors)
  }

  is_found
}
