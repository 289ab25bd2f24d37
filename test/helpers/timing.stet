// What the timed scripts have in common. A job is held either to a limit, by `timed`, or to the
// time of another job, by `compare`. Both print what they find, and panic if the job is too slow.

// Most jobs may take this long for each point. The slowest needs about 15 µs, which leaves room for
// a slow or busy machine, while releasing the valley's pin needs 500 µs without its rebuild.
pub const limit_per_point = 200us

// The same, for jobs that change few edges or none, and need about 1 µs.
pub const light_limit_per_point = 12us

pub fn check(is_true: Bool, what: Str) {
  if not is_true { panic("it isn't true that {what}") }
}

// The number of points, which a script takes as its argument.
pub fn point_count(usual: Int) -> Int {
  [arg] = Env.args() else return usual
  arg.to_int() else panic("give a number of points")
}

pub fn timed(what: Str, limit: Duration, work: fn()) {
  taken = time(work)
  report(what, "{taken.ms()} ms")
  check(taken < limit, "\"{what}\" takes under {limit}")
}

// `work` may take `factor` times as long as `other_work`. The machine may be busy, so they take
// turns, and each one's best time counts. They're given the number of the round, from 0.
pub fn compare(
  what: Str,
  work: fn(Int),
  other: Str,
  other_work: fn(Int),
  factor: Int,
  rounds: Int = 3,
) {
  var best = 1h, other_best = 1h
  for round in 0..rounds {
    other_best = min(other_best, time(() => other_work(round)))
    best = min(best, time(() => work(round)))
  }

  report(what, "{best.ms()} ms, against {other_best.ms()} ms {other}")
  check(best <= other_best * factor, "\"{what}\" takes at most {factor} times the time {other}")
}

fn time(work: fn()) -> Duration {
  start = Clock.monotonic()
  work()
  Clock.monotonic() - start
}

fn report(what: Str, times: Str) { Console.print("{what.pad_end(52)}{times}") }
