// How the scripts in test/ and slow/ time a call, and how they fail.

pub type Failure = wrong_answer(Text) | too_slow(Text)

// Returns the call's result and how long it took, which it also logs.
pub fn timed<T: Owned, E>(title: Str, call: fn() -> T fails E) -> (T, Duration) fails E {
  start = Clock.monotonic()
  answer = call()
  taken = Clock.monotonic() - start
  Log.line("{title}: {taken}")
  (answer, taken)
}

// Times a call that should return this value.
pub fn time_value<E>(title: Str, expected: Int, call: fn() -> Int fails E) fails E | Failure {
  (value, _) = timed(title, call)
  check_answer(title, value == expected)
}

pub fn check_answer(title: Str, is_right: Bool) fails Failure {
  if not is_right { fail :wrong_answer(title) }
}

pub fn check_time(title: Str, taken: Duration, most: Duration) fails Failure {
  if taken > most { fail :too_slow(title) }
}
