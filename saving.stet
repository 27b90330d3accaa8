// Saving a process, so that it can outlive the program that started it.

part of flows

// The whole state of a process, which can be written as JSON or bytes, alone or in a caller's own
// record. It doesn't include the flow, or the caller's data.
pub type Snapshot {
  chart: Text,
  tokens: List<SavedToken>,
  next_id: Int,
  is_canceled: Bool,
  spent: List<SavedReminder>?,  // The reminders that have gone off, if there are any.
}

pub Snapshot is Json, Bytes { is_saved = true }
pub Snapshot is Equal

// These are apart from Token, ItemList and Reminder, so that a change to the engine doesn't change
// what's saved.
data SavedToken {
  id: Int,
  step: Size,
  within: Int?,
  input: Size?,
  item: Size?,  // If `within` is at a for-each step, the item whose run this token is in.
  list: SavedList?,
}

data SavedList { items: List<Text>, limit: Size?, started: Size, running: List<Size> }
data SavedReminder { token: Int, step: Size }

pub type ResumeError = different_chart | damaged

pub ResumeError is Shown {
  fn text(self) -> Text {
    match self {
      :different_chart => "the process was saved from a chart with other steps or arrows"
      :damaged => "the snapshot isn't one that a process could have saved"
    }
  }
}

pub fn Process.snapshot(self) -> Snapshot {
  claim result.records(self)

  saved = @tokens.by_id.map((id, token) => SavedToken {
    id: Int(id),
    step: token.step,
    within: token.within.map(run => Int(run.token)),
    input: token.input,
    item: token.within?.item,
    list: @tokens.lists.get(id).map(list => SavedList {
      items: list.texts.value,
      limit: list.limit,
      started: list.started,
      running: list.running,
    }),
  })

  spent =
    @tokens.spent.map(reminder => SavedReminder { token: Int(reminder.token), step: reminder.step })
  Snapshot {
    chart: @flow.fingerprint,
    tokens: saved,
    next_id: @tokens.next_id,
    is_canceled: @is_canceled,
    spent: if spent.is_empty() { none } else { spent },
  }
}

// Carries on from a snapshot, with the same ids. The chart's conditions, durations, lists and
// limits may have changed since, but not its steps, its arrows or their order.
pub fn Flow.resume(self, snapshot: Snapshot) -> Process<Data> fails ResumeError {
  claim never panics
  claim terminates
  claim (fails :different_chart) == (snapshot.chart != @fingerprint)
  claim if succeeds { identical(result.flow, self) and snapshot.records(result) }
  claim every saved: Process<Data> {
    if identical(saved.flow, self) and snapshot.records(saved) and saved.has_ids_to_spare() {
      succeeds and result.is_same_as(saved)
    }
  }

  if snapshot.chart != @fingerprint { fail :different_chart }
  if snapshot.is_canceled and not snapshot.tokens.is_empty() { fail :damaged }
  if snapshot.tokens.any(saved => saved.within is none and saved.item is not none) { fail :damaged }

  entries = snapshot.tokens.map(saved => {
    (
      Id(saved.id),
      Token {
        step: saved.step,
        within: saved.within.map(id => Run { token: Id(id), item: saved.item }),
        input: saved.input,
      },
    )
  })

  prove every saved: Process<Data> {
    if snapshot.records(saved) { saved.tokens.are_listed_in(entries) }
  }

  prove every saved: Process<Data> {
    if snapshot.records(saved) and saved.has_ids_to_spare() {
      tokens.could_be_added(entries, snapshot.next_id)
    }
  } by {
    tokens.listed_could_be_added(saved.tokens, entries)
  }

  var restored = Tokens.restore(entries, snapshot.next_id) else fail :damaged

  restore_lists(edit restored, snapshot.tokens)
  if snapshot.spent is some(spent) {
    prove every saved: Process<Data> {
      if identical(saved.flow, self) and snapshot.records(saved) {
        every reminder in spent { reminder.could_be_in(@layout, restored) }
      }
    } by {
      prove every id: Id { restored.by_id.get(id) == saved.tokens.by_id.get(id) }
      prove every reminder in spent {
        saved.tokens.spent.has(Reminder { token: Id(reminder.token), step: reminder.step })
      }
    }

    restore_spent(@layout, edit restored, spent)
  }

  prove every saved: Process<Data> {
    if snapshot.records(saved) { restored.is_same_as(saved.tokens) }
  }

  prove every saved: Process<Data> {
    if identical(saved.flow, self) and restored.is_same_as(saved.tokens) {
      moves.is_sound(@layout, restored) and moves.is_settled(@layout, restored)
    }
  } by {
    moves.same_tokens_rest_alike(@layout, saved.tokens, restored)
  }

  if not moves.is_at_rest(@layout, restored) { fail :damaged }
  Process { flow: self, tokens: restored, is_canceled: snapshot.is_canceled }
}

fn restore_lists(edit restored: Tokens, saved: [SavedToken]) fails ResumeError {
  proved require restored.lists.is_empty() and saved.size == restored.by_id.size
  proved require every at, entry in restored.by_id.entry_list() { entry.key == Id(saved[at].id) }
  claim never fails :different_chart
  claim succeeds == every token in saved { token.has_possible_list() }
  claim identical(restored.by_id, old restored.by_id) and restored.next_id == old restored.next_id
  claim identical(restored.spent, old restored.spent)
  claim if succeeds {
    every token in saved { records_list(token.list, restored.lists.get(Id(token.id))) }
  }

  for done, token in saved {
    invariant every at, other in saved {
      if at < done {
        other.has_possible_list() and records_list(other.list, restored.lists.get(Id(other.id)))
      } else {
        not restored.lists.has(Id(other.id))
      }
    }

    SavedList { items: texts, limit, started, running } = token.list else continue
    list = ItemList.restore(texts, limit, started, running) else fail :damaged
    restored.give_list(Id(token.id), list)
  }
}

fn restore_spent(layout: Layout, edit restored: Tokens, saved: [SavedReminder]) fails ResumeError {
  proved require restored.spent.is_empty()
  claim never fails :different_chart
  claim succeeds == every reminder in saved { reminder.could_be_in(layout, restored) }
  claim identical(restored.by_id, old restored.by_id)
    and identical(restored.lists, old restored.lists)
    and restored.next_id == old restored.next_id
  claim if succeeds {
    every reminder: Reminder {
      restored.spent.has(reminder)
        == saved.has(SavedReminder { token: Int(reminder.token), step: reminder.step })
    }
  }

  for reminder in saved {
    token = restored.by_id.get(Id(reminder.token)) else fail :damaged
    if not layout.is_reminder_on(reminder.step, token.step) { fail :damaged }
    restored.spend(Reminder { token: Id(reminder.token), step: reminder.step })
  }
}

// Saving a process and resuming it gives back the very same process, so it carries on as if it had
// never stopped.
pub proof fn resuming_loses_nothing<Data>(process: Process<Data>) {
  require process.has_ids_to_spare()
  claim process.flow.resume(process.snapshot()).is_same_as(process)
}
