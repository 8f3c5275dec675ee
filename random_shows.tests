// Checks that random shows agree with the slow model, and that the hard cases come up in them.

import ./trial { Extra, run_trial }

// A kind of trial, and the cases that its first hundred seeds have to reach between them.
data Mix { slot_count: Size, extras: List<Extra>, hard_cases: List<Text> }

fn Mix.run(self, seed: u64) -> Set<Text> { run_trial(seed, @slot_count, @extras) }

const bookings_alone = Mix {
  slot_count: 5,
  extras: [],
  hard_cases: [
    "2 moves",
    "3 moves",
    "4 moves",
    "no room",
    "a full diary",
    "out of steps",
    "stale",
    "id taken",
    "made up and accepted",
    "accepted after other changes",
  ],
}

const with_absences = Mix {
  slot_count: 6,
  extras: [:make_up_absence, :propose_absence, :accept_absence],
  hard_cases: [
    "stranded: begun",
    "stranded: pinned",
    "stranded: no_room",
    "stranded by a full diary",
    "several rescues, and other moves",
    "more moves than one rescue may make",
    "moves after cancelling the stranded",
    "stale absence",
    "absence made up and accepted",
    "absence accepted after other changes",
  ],
}

const with_stands = Mix {
  slot_count: 6,
  extras: [:make_up_absence, :propose_absence, :accept_absence, :move_stand],
  hard_cases: [
    "several go",
    "a pinned meeting goes",
    "a meeting has begun",
    "only some could go",
    "one couldn't have gone alone",
    "stale",
    "stale absence",
    "accepted after other changes",
  ],
}

test "a show agrees with the model" (seed: u64) { _ = bookings_alone.run(seed) }

test "a show where absences are proposed agrees with the model" (seed: u64) {
  _ = with_absences.run(seed)
}

test "a show where stands are moved agrees with the model" (seed: u64) { _ = with_stands.run(seed) }

test "each mix reaches its hard cases" {
  mix = each(bookings_alone, with_absences, with_stands)
  var seen = Set<Text>()
  for seed in 0..100 { seen.add_all(mix.run(u64(seed))) }
  expect mix.hard_cases.filter(case => not seen.has(case)) == []
}
