// The terms that the claims about a Process are written in. None of this is compiled.

part of flows

// Whether a task has begun and not yet ended.
spec fn Process.is_open(self, id: Id) -> Bool { actions.is_open(@flow.layout, @tokens, id) }

// Whether a timer has been set, and hasn't yet fired or been cleared.
spec fn Process.is_set(self, id: TimerId) -> Bool { actions.is_set(@flow.layout, @tokens, id) }

// Whether `changes` tell the caller exactly how the open tasks and timers differ from those of
// `earlier`, no id has been used again, and no reminder has gone off unless it was reported.
spec fn Process.follows(
  self,
  earlier: Process<Data>,
  changes: [Action],
  reported: actions.Reported,
) -> Bool {
  identical(@flow, earlier.flow)
    and @tokens.follows(earlier.tokens)
    and actions.spend_only(@flow.layout, earlier.tokens, @tokens, reported)
    and actions.account_for(changes, @flow.layout, earlier.tokens, @tokens, reported)
    and actions.are_due(changes, @flow.layout, earlier.tokens, @tokens, reported)
}

// Whether a token is in a run that an interruption applies to. With `around`, that's only the run
// that has that token inside it.
spec fn Process.is_interrupted(self, id: Id, name: Str, around: Id?) -> Bool {
  any run, token in @tokens.by_id {
    @flow.layout.interrupts(name, token.step)
      and (around is not some(inner) or @tokens.is_inside(inner, run))
      and @tokens.is_inside(id, run)
  }
}

// Whether `changes` cancel each open task that the interruption applies to once, and no other
// that an "enough" couldn't.
spec fn Process.cancels_interrupted(self, changes: [Action], name: Str, around: Id?) -> Bool {
  every id: Id { @cancels_if(@is_interrupted(id, name, around), changes, id) }
}

// Whether `changes` cancel an open task once if the report stopped it, and otherwise leave it
// alone, unless it's inside a for-each step that has an "enough".
spec fn Process.cancels_if(self, is_stopped: Bool, changes: [Action], id: Id) -> Bool {
  times = actions.times_canceled(changes, id)
  if not @is_open(id) { return times == 0 }
  if is_stopped { return times == 1 }
  times == 0 or (times == 1 and @flow.layout.may_be_cut_short(@tokens.by_id[id].step))
}

// Whether `changes` only start work, and each task and timer of `earlier` but the one that `fired`
// is still there, with the same id.
spec fn Process.stops_nothing(
  self,
  earlier: Process<Data>,
  changes: [Action],
  fired: TimerId,
) -> Bool {
  (every action in changes { action is :begin(_) | :set_timer(_) })
    and (every id: Id { not earlier.is_open(id) or @is_open(id) })
    and every id: TimerId { not earlier.is_set(id) or id == fired or @is_set(id) }
}

// Whether a snapshot has everything about a process except its flow.
spec fn Snapshot.records<Data>(self, process: Process<Data>) -> Bool {
  @chart == process.flow.fingerprint
    and @next_id == process.tokens.next_id
    and @is_canceled == process.is_canceled
    and (every reminder: Reminder { process.tokens.spent.has(reminder) == @has_spent(reminder) })
    and @tokens.size == process.tokens.by_id.size
    and every index, entry in process.tokens.by_id.entry_list() {
      @tokens[index].records(entry.key, entry.value)
        and records_list(@tokens[index].list, process.tokens.lists.get(entry.key))
    }
}

spec fn Snapshot.has_spent(self, reminder: Reminder) -> Bool {
  @spent is some(saved)
    and saved.has(SavedReminder { token: Int(reminder.token), step: reminder.step })
}

spec fn SavedToken.records(self, id: Id, token: Token) -> Bool {
  @id == Int(id) and @step == token.step and @input == token.input and match token.within {
    none => @within is none and @item is none
    some(run) => @within == Int(run.token) and @item == run.item
  }
}

spec fn records_list(saved: SavedList?, kept: ItemList?) -> Bool {
  list = kept else return saved is none
  saved is some(record)
    and record.items == list.texts.value
    and record.limit == list.limit
    and record.started == list.started
    and record.running == list.running
}

spec fn SavedToken.has_possible_list(self) -> Bool {
  @list is not some(list)
    or items.is_possible(list.items.size, list.limit, list.started, list.running)
}

spec fn SavedReminder.could_be_in(self, chart: Layout, restored: Tokens) -> Bool {
  restored.by_id.get(Id(@token)) is some(token) and chart.reminds(@step, token.step)
}

// A snapshot that counts past 2^56 ids is taken to be damaged.
spec fn Process.has_ids_to_spare(self) -> Bool { @tokens.next_id <= 1 << 56 }

// Whether two processes have the same flow, and are in the same state.
spec fn Process.is_same_as(self, other: Process<Data>) -> Bool {
  identical(@flow, other.flow)
    and @tokens.is_same_as(other.tokens)
    and @is_canceled == other.is_canceled
}

// Whether the tokens become `after` when those in `stopped` leave by the step `way_out`, and
// everything then moves on by legal moves.
spec fn Process.moves_on(
  self,
  stopped: [Id],
  way_out: layout.StepIndex?,
  data: Data,
  after: Tokens,
) -> Bool {
  any first: moves.Scene {
    @sets_off(stopped, way_out, first) and @flow.comes_to_rest(first, data, after)
  }
}

// Whether those moves would instead bring a token to a step that it can't leave.
spec fn Process.is_blocked(
  self,
  stopped: [Id],
  way_out: layout.StepIndex?,
  data: Data,
  refusal: Refusal,
) -> Bool {
  any first: moves.Scene {
    @sets_off(stopped, way_out, first) and @flow.gets_blocked(first, data, refusal)
  }
}

// Whether `first` has a token leaving `way_out` for each of `stopped`, has nothing that was inside
// them, and has every other token where it was.
spec fn Process.sets_off(
  self,
  stopped: [Id],
  way_out: layout.StepIndex?,
  first: moves.Scene,
) -> Bool {
  first.crossing.size == 0
    and first.passed.size == 0
    and first.resting.next_id == @tokens.next_id
    and first.resting.keeps_lists_of(@tokens)
    and first.resting.keeps_reminders_of(@tokens)
    and first.leaving.size == stopped.size
    and (every at, token in first.leaving {
      token.step == way_out
        and @tokens.by_id.get(stopped[at]) is some(was)
        and token.within == was.within
    })
    and every id: Id {
      first.resting.by_id.get(id)
        == if stopped.any(root => @tokens.is_inside(id, root)) {
          none
        } else {
          @tokens.by_id.get(id)
        }
    }
}

// Whether `first` has every token where it was, with this reminder gone off, and one new token
// that's leaving the reminder in the same run as the token that it was set for.
spec fn Process.reminds(self, id: TimerId, first: moves.Scene) -> Bool {
  step = @flow.layout.step_named(id.name) else return false
  token = @tokens.by_id.get(id.token) else return false
  first.crossing.size == 0
    and first.passed.size == 0
    and first.resting.spends(@tokens, Reminder { token: id.token, step })
    and first.leaving == [Token { step, within: token.within }]
}

// The runs that an interruption applies to, oldest first.
spec fn Process.interrupted_runs(self, name: Str, around: Id?) -> [Id] {
  @tokens.by_id.keys().filter(
    run => @tokens.by_id.get(run) is some(token)
      and @flow.layout.interrupts(name, token.step)
      and (around is not some(inner) or @tokens.is_inside(inner, run))
  )
}

spec fn Process.interrupts(self, name: Str, around: Id?, data: Data, after: Tokens) -> Bool {
  runs = @interrupted_runs(name, around)
  runs.size > 0 and @moves_on(runs, @flow.layout.step_named(name), data, after)
}

spec fn Process.refuses_to_interrupt(
  self,
  name: Str,
  around: Id?,
  data: Data,
  refusal: Refusal,
) -> Bool {
  runs = @interrupted_runs(name, around)
  if runs.size > 0 {
    return @is_blocked(runs, @flow.layout.step_named(name), data, refusal)
  }

  if @flow.layout.has_interruption(name) {
    refusal is :nothing_to_interrupt(named) and named == name
  } else {
    refusal is :no_such_interruption(named) and named == name
  }
}

// Whether `first` has just one token, which is leaving the chart's start.
spec fn Flow.starts_with(self, first: moves.Scene) -> Bool {
  first.resting.by_id.is_empty()
    and first.crossing.size == 0
    and first.passed.size == 0
    and first.leaving.size == 1
    and @layout.is_start_of(first.leaving[0].step, none)
    and first.leaving[0].within is none
}

spec fn Flow.comes_to_rest(self, first: moves.Scene, data: Data, tokens: Tokens) -> Bool {
  moves.comes_to_rest(@layout, first, tokens, @max_passes, Asked { flow: self, data })
}

spec fn Flow.gets_blocked(self, first: moves.Scene, data: Data, refusal: Refusal) -> Bool {
  moves.gets_blocked(@layout, first, refusal, @max_passes, Asked { flow: self, data })
}

// Whether `steps` are the `outer` ones, then one of this kind, and then the `inner` ones inside it.
spec fn nests(
  steps: [layout.DraftStep],
  outer: [layout.DraftStep],
  name: Str,
  kind: layout.Kind,
  inner: [layout.DraftStep],
) -> Bool {
  first = outer.size + 1
  steps.size == first + inner.size
    and steps[..outer.size] == outer
    and steps[outer.size].name == name
    and steps[outer.size].kind == kind
    and steps[outer.size].inside is none
    and every at, step in inner {
      steps[first + at].name == step.name
        and steps[first + at].kind == step.kind
        and steps[first + at].inside is some(around)
        and around == if step.inside is some(index) { first + index } else { outer.size }
    }
}
