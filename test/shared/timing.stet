// Says whether conflicts make a run slow.

// Whether a run with conflicts takes at most three times as long as it does without them. A busy
// machine can slow any one run, so both are timed again if the second is too slow.
//
// `usual` is the time without conflicts, which `time_usual` measures again. `is_within` makes the
// run with them, and says whether it kept to a limit.
pub fn is_quick<E>(
  attempts: Int,
  usual: Duration,
  time_usual: fn() -> Duration fails E,
  is_within: fn(Duration) -> Bool fails E,
) -> Bool {
  for attempt in 0..attempts {
    if is_within((if attempt == 0 { usual } else { time_usual() }) * 3) { return true }
  }

  false
}
