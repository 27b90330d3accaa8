// The terms that the claims about a Process are written in. None of this is compiled.

part of flows

// Whether a task has begun and not yet ended.
spec fn Process.is_open(self, id: Id) -> Bool { actions.is_open(@flow.layout, @tokens, id) }

// Whether a timer has been set, and hasn't yet fired or been cleared.
spec fn Process.is_set(self, id: TimerId) -> Bool {
  @tokens.by_id.get(id.token) is some(token)
    and @flow.layout.timer_at(token.step, id.name) is not none
}

// Whether `changes` tell the caller exactly how the open tasks and timers differ from those of
// `earlier`, and no id has been used again.
spec fn Process.follows(
  self,
  earlier: Process<Data>,
  changes: [Action],
  reported: actions.Reported,
) -> Bool {
  identical(@flow, earlier.flow)
    and @tokens.follows(earlier.tokens)
    and actions.account_for(changes, @flow.layout, earlier.tokens, @tokens, reported)
    and actions.are_due(changes, @flow.layout, earlier.tokens, @tokens, reported)
}

// Whether a token is in a run that an interruption applies to. With `around`, that's only the run
// that has that token inside it.
spec fn Process.is_interrupted(self, id: Id, name: Str, around: Id?) -> Bool {
  any run, token in @tokens.by_id {
    @flow.layout.interrupts(name, token.step)
      and (around is not some(inner) or @tokens.is_inside(inner, run))
      and @tokens.is_inside(id, run)
  }
}

// Whether `changes` cancel each open task that the interruption applies to once, and no other.
spec fn Process.cancels_interrupted(self, changes: [Action], name: Str, around: Id?) -> Bool {
  every id: Id {
    actions.times_canceled(changes, id)
      == if @is_open(id) and @is_interrupted(id, name, around) { 1 } else { 0 }
  }
}

// Whether a snapshot has everything about a process except its flow.
spec fn Snapshot.records<Data>(self, process: Process<Data>) -> Bool {
  @chart == process.flow.fingerprint
    and @next_id == process.tokens.next_id
    and @is_canceled == process.is_canceled
    and @tokens.size == process.tokens.by_id.size
    and every index, entry in process.tokens.by_id.entry_list() {
      @tokens[index].records(entry.key, entry.value)
    }
}

spec fn SavedToken.records(self, id: Id, token: Token) -> Bool {
  @id == Int(id) and @step == token.step and @input == token.input and match token.within {
    none => @within is none
    some(run) => @within == Int(run)
  }
}

// A snapshot that counts past 2^56 ids is taken to be damaged.
spec fn Process.has_ids_to_spare(self) -> Bool { @tokens.next_id <= 1 << 56 }

// Whether two processes have the same flow, and are in the same state.
spec fn Process.is_same_as(self, other: Process<Data>) -> Bool {
  identical(@flow, other.flow)
    and @tokens.is_same_as(other.tokens)
    and @is_canceled == other.is_canceled
}
