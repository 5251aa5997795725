// Times the cases of the scripts in this folder.

pub data Trial { is_right: Bool, elapsed: Duration, allowed: Duration }

pub data Failed { case: Text, count: Int, trial: Trial }

// `run` returns whether its answers were right.
pub fn timed(allowed: Duration, run: fn() -> Bool) -> Trial {
  start = Clock.monotonic()
  is_right = run()
  Trial { is_right, elapsed: Clock.monotonic() - start, allowed }
}

// Fails if any trial is wrong or too slow. The size doubles up to `largest`, so that slow code
// fails before it has run for hours or out of memory.
pub fn check_each_size(case: Str, largest: Int, trial_of: fn(Int) -> Trial) {
  for halvings in reverse 0..6 {
    count = largest >> halvings
    trial = trial_of(count)
    if halvings == 0 {
      Console.print("{case}: {trial.elapsed} of the {trial.allowed} allowed")
    }

    if not trial.is_right or trial.elapsed > trial.allowed { fail Failed { case, count, trial } }
  }
}

// Checks a case that should take a second or two at most.
pub fn check_speed(case: Str, largest: Int, run: fn(Int) -> Bool) {
  check_each_size(case, largest, count => timed(30s, () => run(count)))
}
