// Saying where the tokens are, and what each waiting merge needs.

part of flows

// Where one token rests. A token at a subprocess stands for one run of it, and one at a for-each
// step stands for all of its items.
pub data Position {
  id: Id,
  step: Text,
  within: Id?,             // The token at such a step that this one is directly inside, if any.
  came_from: Text?,        // At a merge, the input that the token is on.
  items: List<Item> = [],  // The items that the token is inside, outermost first.
}

// How far a token at a for-each step has got with its list. Each part is in the list's order.
pub data Progress { token: Position, ended: List<Item>, running: List<Item>, to_start: List<Item> }

// A merge that holds some tokens and can't proceed yet. Its inputs are named by the steps that they
// come from.
pub data WaitingMerge {
  name: Text,
  within: Id?,
  filled: List<Text>,
  needs: List<Need>,
  items: List<Item> = [],
}

// An empty input that is holding a merge up, and the tokens that could still fill it.
//
// A parallel merge needs one of them to arrive, so if there are none, it will never proceed. An
// inclusive merge waits until each has arrived, or can no longer reach only its empty inputs.
pub data Need { input: Text, tokens: List<Position> }

pub WaitingMerge is Shown {
  fn text(self) -> Text {
    filled = @filled.map(input => "\"{input}\"").join(", ")
    needs = @needs.map(need => "{need}").join(" and ")
    "\"{@name}\" has {filled} and waits for {needs}"
  }
}

pub Need is Shown {
  fn text(self) -> Text {
    if @tokens.is_empty() { return "\"{@input}\" (which no token can reach)" }

    steps = @tokens.map(token => "\"{token.step}\"").join(", ")
    "\"{@input}\" ({if @tokens.size == 1 { "token" } else { "tokens" }} at {steps})"
  }
}

// Every token, oldest first.
pub fn Process.positions(self) -> List<Position> { @tokens.by_id.map((id, _) => @position_of(id)) }

// The progress of each token at a for-each step, oldest first.
pub fn Process.progress(self) -> List<Progress> {
  @tokens.by_id.filter_map((id, _) => {
    list = try @tokens.lists.get(id)
    all = List.filled_by(list.texts.size, index => Item { text: list.texts[index], index })
    running = Set.of(list.running)
    Progress {
      token: @position_of(id),
      ended: all[..list.started].filter(item => not running.has(item.index)),
      running: list.running.map(index => all[index]),
      to_start: all[list.started..],
    }
  })
}

// Explains each merge that holds a token. Those of the newest run come first, with a list's items
// in order, and the outer chart's come last.
pub fn Process.waiting(self) -> List<WaitingMerge> {
  runs = @tokens.by_run()
  merges.waiting(@tokens).map(merge => @explain(merge, runs[merge.within]))
}

fn Process.explain(self, merge: merges.Merge, peers: [tokens.Entry]) -> WaitingMerge {
  step = @flow.layout.steps[merge.step]
  filled = step.inputs.filter(input => merge.filled.has(input))
  needs = merge.needs(@flow.layout, @tokens, peers).map(((input, ids)) => {
    Need { input: @flow.layout.source_name(input), tokens: ids.map(id => @position_of(id)) }
  })

  WaitingMerge {
    name: step.name,
    within: merge.within?.token,
    filled: filled.map(input => @flow.layout.source_name(input)),
    needs,
    items: @tokens.items_around(merge.within),
  }
}

fn Process.position_of(self, id: Id) -> Position {
  token = @tokens.by_id[id]
  Position {
    id,
    step: @flow.layout.steps[token.step].name,
    within: token.host(),
    came_from: token.input.map(input => @flow.layout.source_name(input)),
    items: @tokens.items_around(token.within),
  }
}
