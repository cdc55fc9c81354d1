// How the scripts check an answer, and the time that it took.

const time_limit = 10s

pub fn confirm(what: Str, holds: Bool) {
  if not holds { panic("wrong answer: {what}") }
}

pub type Stopwatch { what: Str, start: MonotonicTime }

pub fn Stopwatch.confirm_in_time(self) {
  if @elapsed() >= time_limit { panic("too slow: {@what}") }
}

fn Stopwatch.elapsed(self) -> Duration { Clock.monotonic() - @start }

// Confirms that some work gets the right answer in time. Work that could run for hours if it went
// wrong should check the stopwatch as it goes.
pub fn timed<E>(what: Str, is_right: fn(Stopwatch) -> Bool fails E) {
  stopwatch = Stopwatch { what, start: Clock.monotonic() }
  confirm(what, is_right(stopwatch))
  Console.print("{what}: {stopwatch.elapsed().ms()} ms")
  stopwatch.confirm_in_time()
}
