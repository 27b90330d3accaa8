// Saying where the tokens are, and what each waiting merge needs.

part of flows

// Where one token rests. A token at a subprocess stands for one run of it.
pub data Position {
  id: Id,
  step: Text,
  within: Id?,       // The run of a subprocess that the token belongs to, if any.
  came_from: Text?,  // At a merge, the input that the token is on.
}

// A merge that holds some tokens and can't proceed yet. Its inputs are named by the steps that they
// come from.
pub data WaitingMerge { name: Text, within: Id?, filled: List<Text>, needs: List<Need> }

// An empty input that is holding a merge up, and the tokens that could still fill it.
//
// A parallel merge needs one of them to arrive, so if there are none, it will never proceed. An
// inclusive merge waits until each has arrived, or can no longer reach only its empty inputs.
pub data Need { input: Text, tokens: List<Position> }

pub WaitingMerge is Shown {
  fn text(self) -> Text {
    filled = @filled.map(input => "\"{input}\"").join(", ")
    needs = @needs.map(need => "{need}").join(" and ")
    "\"{@name}\" has {filled} and waits for {needs}"
  }
}

pub Need is Shown {
  fn text(self) -> Text {
    if @tokens.is_empty() { return "\"{@input}\" (which no token can reach)" }

    steps = @tokens.map(token => "\"{token.step}\"").join(", ")
    "\"{@input}\" ({if @tokens.size == 1 { "token" } else { "tokens" }} at {steps})"
  }
}

// Every token, oldest first.
pub fn Process.positions(self) -> List<Position> { @tokens.by_id.map((id, _) => @position_of(id)) }

// Explains each merge that holds a token.
pub fn Process.waiting(self) -> List<WaitingMerge> {
  runs = @tokens.by_run()
  merges.waiting(@tokens).map(merge => @explain(merge, runs[merge.within]))
}

fn Process.explain(self, merge: merges.Merge, peers: [tokens.Entry]) -> WaitingMerge {
  step = @flow.layout.steps[merge.step]
  filled = step.inputs.filter(input => merge.filled.has(input))
  needs = merge.needs(@flow.layout, peers).map(((input, ids)) => {
    Need { input: @flow.layout.source_name(input), tokens: ids.map(id => @position_of(id)) }
  })

  WaitingMerge {
    name: step.name,
    within: merge.within?.token,
    filled: filled.map(input => @flow.layout.source_name(input)),
    needs,
  }
}

fn Process.position_of(self, id: Id) -> Position {
  token = @tokens.by_id[id]
  Position {
    id,
    step: @flow.layout.steps[token.step].name,
    within: token.host(),
    came_from: token.input.map(input => @flow.layout.source_name(input)),
  }
}
