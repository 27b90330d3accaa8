// Tells charts apart, so that saved tokens are never read against the wrong steps.

import xxh { Xxh64 }
import ./layout { Draft, Kind }

// A hash of a chart's steps and arrows. It's saved in snapshots, so it must never change.
pub fn of(draft: Draft) -> Text {
  var hash = Xxh64.new()
  for step in draft.steps {
    hash.add("{kind_code(step.kind)} {counted(step.name)} in {step.inside else -1}\n")
  }

  for arrow in draft.arrows {
    hash.add("arrow {counted(arrow.from)} {counted(arrow.to)}\n")
  }

  hash.digest().hex(16)
}

fn kind_code(kind: Kind) -> Text {
  match kind {
    :start => "start"
    :end => "end"
    :task => "task"
    :exclusive => "exclusive"
    :parallel => "parallel"
    :inclusive => "inclusive"
    :subprocess => "subprocess"
    :for_each(_, _) => "for each"
    :timer(_) => "timer"
    :interruption(on) => "interruption {counted(on)}"
    :deadline(on, _) => "deadline {counted(on)}"
    :reminder(on, _) => "reminder {counted(on)}"
  }
}

// A name may hold any character, so its size marks where it ends.
fn counted(name: Str) -> Text { "{name.size}:{name}" }
