// How the large tests judge a call: it has to be right, and about as quick as a baseline.

// The calls take from a fraction of their baselines' time to about double, and the rest allows for
// noise.
const max_slowdown = 3

pub data WrongAnswer { name: Text }
pub data TooSlow { name: Text }

// One run of a call and of its baseline.
pub data Attempt { is_right: Bool, taken: Duration, baseline: Duration }

// A busy machine can stall any one run, so it takes several slow ones in a row to fail.
pub fn check_attempts(name: Str, baseline_name: Str, attempt: fn() -> Attempt) {
  for _ in 0..5 {
    Attempt { is_right, taken, baseline } = attempt()
    if not is_right { fail WrongAnswer { name } }
    Console.print("{name}: {taken.ms()} ms, against {baseline.ms()} ms {baseline_name}")
    if taken <= baseline * max_slowdown { return }
  }

  fail TooSlow { name }
}

pub fn timed<T: Owned>(work: fn() -> T) -> (T, Duration) {
  start = Clock.monotonic()
  value = work()
  (value, Clock.monotonic() - start)
}
