// Checks that random shows agree with the slow model, and that the hard cases come up in them.

import ./trial { run_trial }

test "a show agrees with the model" (seed: u64) { _ = run_trial(seed) }

test "the trials reach the hard cases" {
  var seen = Set<Text>()
  for seed in 0..100 { seen.add_all(run_trial(u64(seed))) }
  for case in [
    "2 moves",
    "3 moves",
    "4 moves",
    "no room",
    "a full diary",
    "out of steps",
    "stale",
    "id taken",
    "made up and accepted",
    "accepted after other changes",
  ] {
    expect seen.has(case)
  }
}

test "a show where absences are proposed agrees with the model" (seed: u64) {
  _ = run_trial(seed, proposes_absences: true)
}

test "the trials with absences reach their hard cases" {
  var seen = Set<Text>()
  for seed in 0..100 { seen.add_all(run_trial(u64(seed), proposes_absences: true)) }
  for case in [
    "stranded: begun",
    "stranded: pinned",
    "stranded: no_room",
    "stranded by a full diary",
    "several rescues, and other moves",
    "more moves than one rescue may make",
    "moves after cancelling the stranded",
    "stale absence",
    "absence made up and accepted",
    "absence accepted after other changes",
  ] {
    expect seen.has(case)
  }
}

test "a show where stands are moved agrees with the model" (seed: u64) {
  _ = run_trial(seed, proposes_absences: true, moves_stands: true)
}

test "the trials with stands reach their hard cases" {
  var seen = Set<Text>()
  for seed in 0..100 {
    seen.add_all(run_trial(u64(seed), proposes_absences: true, moves_stands: true))
  }

  for case in [
    "several go",
    "a pinned meeting goes",
    "a meeting has begun",
    "only some could go",
    "one couldn't have gone alone",
    "stale",
    "stale absence",
    "accepted after other changes",
  ] {
    expect seen.has(case)
  }
}
