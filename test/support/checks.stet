// How the scripts time the package, and say what's wrong with it.

import unix

pub data Wrong { what: Text }

pub Wrong is Shown {
  fn text(self) -> Text { @what }
}

// Counts only this thread's work, since the machine may be busy.
pub type Stopwatch { started: Int }

pub fn Stopwatch.start() -> Stopwatch { Stopwatch { started: thread_nanoseconds() } }
pub fn Stopwatch.nanoseconds(self) -> Int { thread_nanoseconds() - @started }
pub fn Stopwatch.ms(self) -> Int { @nanoseconds() / 1_000_000 }

fn thread_nanoseconds() -> Int { unix.Process.read_clock(:thread) }

// The least of the times that a few tries give.
pub fn best_time<E>(attempt: fn() -> Int fails E) -> Int fails E {
  List.filled_by(3, _ => attempt()).min() else panic("there was a try")
}

// A script's large input is this many times the size of its small one.
pub const factor = 16

// Prints the nanoseconds for a small input and a large one, and returns whether the time grew no
// faster than this power of the size.
pub fn grows_as(power: Int, name: Str, small_time: Int, large_time: Int) -> Bool {
  // The limit is halfway to the next power, which leaves room for noise and for caches.
  is_in_time = large_time <= small_time * factor.pow(power) * factor.isqrt()
  verdict = if is_in_time { "" } else { ", which is too slow" }
  Console.print("{name}: {small_time / 1_000} us, then {large_time / 1_000} us{verdict}")
  is_in_time
}
