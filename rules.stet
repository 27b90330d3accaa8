// The terms that the claims about a Process are written in. None of this is compiled.

part of flows

// Whether a task has begun and not yet ended.
spec fn Process.is_open(self, id: Id) -> Bool { actions.is_open(@flow.layout, @tokens, id) }

// Whether `changes` tell the caller exactly how the open tasks differ from those of `earlier`, and
// no id has been used again.
spec fn Process.follows(
  self,
  earlier: Process<Data>,
  changes: [Action],
  reported: actions.Reported,
) -> Bool {
  identical(@flow, earlier.flow)
    and @tokens.follows(earlier.tokens)
    and actions.account_for(changes, @flow.layout, earlier.tokens, @tokens, reported)
}

// Whether a token is in a run that an interruption applies to. With `around`, that's only the run
// that has that token inside it.
spec fn Process.is_interrupted(self, id: Id, name: Str, around: Id?) -> Bool {
  any run, token in @tokens.by_id {
    @flow.layout.interrupts(name, token.step)
      and (around is not some(inner) or @tokens.is_inside(inner, run))
      and @tokens.is_inside(id, run)
  }
}

// Whether `changes` cancel each open task that the interruption applies to once, and no other.
spec fn Process.cancels_interrupted(self, changes: [Action], name: Str, around: Id?) -> Bool {
  every id: Id {
    actions.times_canceled(changes, id)
      == if @is_open(id) and @is_interrupted(id, name, around) { 1 } else { 0 }
  }
}
