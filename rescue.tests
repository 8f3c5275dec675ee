import ./proposal { Move }
import ./samples {
  acme, ann, at, bob, bolt, cat, cogs, far_halls, guest, meet, meeting_at, nth_start, request_for,
  sample_show, short_by, show_in, show_with_lunch, slot_at, span,
}
import ./venue { Span, Venue }

fn move(meeting: Meeting, time: Int) -> Move { Move { meeting, to: slot_at(time) } }

fn stranded(meetings: [(Meeting, StrandedReason)]) -> Problem {
  :stranded(meetings.map(((meeting, reason)) => Stranded { meeting, reason }))
}

test "covered meetings move to the nearest free slots, once the proposal is accepted" {
  var show = sample_show()
  with_acme = meet(edit show, ann, acme, 900)
  with_bolt = meet(edit show, ann, bolt, 930)
  before = show.snapshot()

  offer = show.propose_absence(ann, [span(900, 1000)], at(800))
  expect offer.proposal.moves == [move(with_acme, 1000), move(with_bolt, 1030)]
  expect Set.of(offer.proposal.diaries.keys()) == Set.of([ann, acme, bolt])
  expect offer.still_short == [short_by(bob, 2), short_by(cat, 2)]
  expect show.snapshot() == before

  show.accept_absence(offer.proposal, at(800))
  expect show.person(ann).absences == [span(900, 1000)]
  expect show.diary(ann) == [move(with_acme, 1000).moved(), move(with_bolt, 1030).moved()]
  expect show.accept_absence(offer.proposal, at(800)) fails :stale(ann)
}

test "the old absences no longer count, and the earlier of two slots wins unless it has begun" {
  var show = sample_show()
  meeting = meet(edit show, ann, acme, 930)
  show.set_absences(ann, [span(900, 920)])
  expect show.propose_absence(ann, [span(930, 950)], at(800)).proposal.moves == [move(meeting, 900)]
  expect show.propose_absence(ann, [span(930, 950)], at(900)).proposal.moves
    == [move(meeting, 1000)]

  proposal = show.propose_absence(ann, [span(950, 1000)], at(800)).proposal
  expect proposal.moves.is_empty() and proposal.diaries.keys() == [ann]
}

// Acme has Ann at 9:00 and Bob at 10:30, and neither can take a slot between those.
fn show_for_a_swap() -> (Show, Meeting, Meeting) {
  var show = sample_show()
  with_ann = meet(edit show, ann, acme, 900)
  with_bob = meet(edit show, bob, acme, 1030)
  show.set_absences(bob, [span(930, 1030)])
  (show, with_ann, with_bob)
}

test "another meeting can take a covered one's slot, within the limits" {
  (show, with_ann, with_bob) = show_for_a_swap()
  away = [span(900, 1030)]
  expect show.propose_absence(ann, away, at(800), Effort { max_moves: 1 }).proposal.moves
    == [move(with_ann, 1030), move(with_bob, 900)]
  expect show.propose_absence(ann, away, at(800), Effort { max_moves: 0 }) fails stranded([
    (with_ann, :no_room),
  ])
  expect show.propose_absence(ann, away, at(800), Effort { max_steps: 0 }) fails :out_of_steps
}

test "every stranded meeting is listed with its first reason, and cancelling those is enough" {
  var show = sample_show()
  with_acme = meet(edit show, ann, acme, 900, is_pinned: true)
  with_bolt = meet(edit show, ann, bolt, 930)
  with_cogs = meet(edit show, ann, cogs, 1000)
  away = [span(900, 1030)]
  expect show.propose_absence(ann, away, at(800)) fails stranded([
    (with_acme, :pinned),
    (with_cogs, :no_room),
  ])
  expect show.propose_absence(ann, away, at(930)) fails stranded([
    (with_acme, :begun),
    (with_bolt, :begun),
  ])

  for meeting in [with_acme, with_cogs] { _ = show.cancel(meeting.id) }
  offer = show.propose_absence(ann, away, at(800))
  expect offer.proposal.moves == [move(with_bolt, 1030)]
  expect offer.still_short == [short_by(ann, 1), short_by(bob, 2), short_by(cat, 2)]
}

test "moving a meeting that was just rescued counts as a move, and it's listed once" {
  var show = sample_show()
  with_acme = meet(edit show, ann, acme, 900)
  with_bolt = meet(edit show, ann, bolt, 930)
  show.set_absences(bolt, [span(1030, 1100)])
  away = [span(900, 1000)]
  expect show.propose_absence(ann, away, at(800)).proposal.moves
    == [move(with_acme, 1030), move(with_bolt, 1000)]
  expect show.propose_absence(ann, away, at(800), Effort { max_moves: 0 }) fails stranded([
    (with_bolt, :no_room),
  ])
}

test "an exhibitor can be away, and a rescue leaves time to walk" {
  var show = sample_show(5, far_halls)
  with_acme = meet(edit show, ann, acme, 900)
  _ = meet(edit show, ann, bolt, 1000, hall: 1, is_pinned: true)
  expect show.propose_absence(acme, [span(900, 930)], at(800)).proposal.moves
    == [move(with_acme, 1100)]
}

test "a proposal that's stale, too late or missing a move changes nothing" {
  (start, with_ann, with_bob) = show_for_a_swap()
  var show = start, now = at(800)
  var proposal = show.propose_absence(ann, [span(900, 1030)], now, Effort { max_moves: 1 }).proposal
  problem: Problem = match each(0..4) {
    0 => {
      for is_pinned in [true, false] { show.set_pinned(with_bob.id, is_pinned) }
      :stale(acme)
    }
    1 => {
      now = at(900)
      :too_late(with_ann.id)
    }
    2 => {
      _ = proposal.moves.remove(0)
      :clash(with_bob.id, with_ann.id)
    }
    else => {
      _ = proposal.moves.remove(1)
      :clash(with_ann.id, with_bob.id)
    }
  }

  expect show.accept_absence(proposal, now) fails problem
  expect show.person(ann).absences.is_empty() and show.diary(acme) == [with_ann, with_bob]
}

test "a proposal outlives a change to another diary, and a restart" {
  (start, with_ann, with_bob) = show_for_a_swap()
  var show = start
  proposal = show.propose_absence(ann, [span(900, 1030)], at(800), Effort { max_moves: 1 }).proposal
  show.set_absences(cogs, [span(900, 1000)])
  show = Show.restore(show.snapshot())
  show.accept_absence(proposal, at(800))
  expect show.diary(acme) == [move(with_bob, 900).moved(), move(with_ann, 1030).moved()]
}

test "a stranger can't be away" {
  expect sample_show().propose_absence(PersonId(99), [], at(800)) fails :unknown_person(
    PersonId(99)
  )
}

// The first rescue pushes Bob out of 10:00, and the second lets him back in.
test "a meeting that ends up where it is isn't listed, and its buyer's diary isn't touched" {
  var show = sample_show()
  with_acme = meet(edit show, ann, acme, 900)
  with_bolt = meet(edit show, ann, bolt, 930)
  bobs = meet(edit show, bob, acme, 1000)
  cats = meet(edit show, cat, acme, 1030)
  show.set_absences(bolt, [span(1030, 1100)])
  show.set_absences(bob, [span(900, 930)])
  show.set_absences(cat, [span(900, 930), span(1000, 1030)])
  away = [span(900, 1000)]

  var without_bolt = copy show
  _ = without_bolt.cancel(with_bolt.id)
  expect without_bolt.propose_absence(ann, away, at(800)).proposal.moves.has(move(bobs, 930))

  proposal = show.propose_absence(ann, away, at(800)).proposal
  expect proposal.moves == [move(with_acme, 1030), move(with_bolt, 1000), move(cats, 930)]
  expect not proposal.diaries.has(bob)
  show.set_absences(bob, [])
  show.accept_absence(proposal, at(800))
}

test "each rescue has all of the steps" {
  var show = sample_show()
  _ = meet(edit show, ann, acme, 900)
  _ = meet(edit show, ann, bolt, 930)
  away = [span(900, 1000)]

  // For each meeting, four slots are listed, and the two that Ann is there for are tried.
  expect show.propose_absence(ann, away, at(800), Effort { max_steps: 6 }) succeeds
  expect show.propose_absence(ann, away, at(800), Effort { max_steps: 5 }) fails :out_of_steps
}

test "if a rescue runs out of steps, not even a pinned meeting is called stranded" {
  var show = sample_show()
  pinned_first = each(false, true)
  _ = meet(edit show, ann, acme, 900, is_pinned: pinned_first)
  _ = meet(edit show, ann, bolt, 930, is_pinned: not pinned_first)
  expect show.propose_absence(ann, [span(900, 1000)], at(800), Effort {
    max_steps: 0,
  }) fails :out_of_steps
}

test "a stranded meeting is in nobody's way" {
  var show = sample_show(4, far_halls)
  far_away = meet(edit show, ann, acme, 930, hall: 1, is_pinned: true)
  _ = meet(edit show, ann, bolt, 1030)

  // The slots that are left are both too near to the pinned meeting for the walk.
  away = [span(930, 950), span(1030, 1050)]
  expect show.propose_absence(ann, away, at(800)) fails stranded([(far_away, :pinned)])
}

test "a meeting that's over is stranded too, and so is each one of someone who's away for good" {
  var show = sample_show()
  with_bolt = meet(edit show, ann, bolt, 1030)
  with_acme = meet(edit show, ann, acme, 900)
  for_good = Span { start: Minute.min_value(), end: Minute.max_value() }
  expect show.propose_absence(ann, [for_good, span(900, 901)], at(1000)) fails stranded([
    (with_acme, :begun),
    (with_bolt, :no_room),
  ])
}

test "a stand whose other slots are all taken is told so, without using up the steps" {
  var show = sample_show(48)
  for index in 0..48 {
    show.add_person(guest(index), :buyer(0))
    _ = meet(edit show, guest(index), acme, nth_start(index))
  }

  closed = show.diary(acme).filter(meeting => meeting.slot.overlaps(span(1800, 1900)))
  problem = stranded(closed.map(meeting => (meeting, StrandedReason.no_room)))
  expect show.propose_absence(acme, [span(1800, 1900)], at(800)) fails problem
}

test "a stand that's full but for lunch is told which meeting to cancel, and that's enough" {
  (start, _) = show_with_lunch(40)
  var show = start
  first = meeting_at(0, guest(0), acme, 900)
  expect show.propose_absence(acme, [slot_at(900)], at(800)) fails stranded([(first, :no_room)])

  _ = show.cancel(first.id)
  expect show.propose_absence(acme, [slot_at(900)], at(800)).proposal.moves.is_empty()
}

test "a stale absence keeps the one that overtook it only if the absences are read again" {
  var show = sample_show()
  meeting = meet(edit show, ann, acme, 930)
  first = show.propose_absence(ann, [span(900, 930)], at(800)).proposal
  second = show.propose_absence(ann, [span(930, 1000)], at(800)).proposal
  show.accept_absence(first, at(800))
  expect show.accept_absence(second, at(800)) fails :stale(ann)
  expect show.propose_absence(ann, second.absence.spans, at(800)).proposal.moves
    == [move(meeting, 900)]

  both = show.person(ann).absences + second.absence.spans
  show.accept_absence(show.propose_absence(ann, both, at(800)).proposal, at(800))
  expect show.diary(ann) == [move(meeting, 1000).moved()]
  expect show.person(ann).absences == [span(900, 930), span(930, 1000)]
}

test "a later time than the true one strands a meeting, and leaves it behind when the stand moves" {
  var show = sample_show()
  meeting = meet(edit show, ann, acme, 900)
  late = [span(800, 930)]
  expect show.propose_absence(ann, late, at(850)).proposal.moves == [move(meeting, 930)]
  expect show.propose_absence(ann, late, at(905)) fails stranded([(meeting, :begun)])

  expect show.move_stand(acme, 0, 1, at(905)).is_empty()
  expect show.move_stand(acme, 0, 1, at(850)) == [Meeting { ..meeting, hall: 1 }]
}

test "a stranded meeting may fit if it's requested again once the absence is accepted" {
  var show = sample_show(4, far_halls)
  _ = meet(edit show, ann, acme, 930)
  for time in [1000, 1030] { _ = meet(edit show, ann, cogs, time) }
  with_acme = meet(edit show, bob, acme, 900)
  with_cogs = meet(edit show, bob, cogs, 930)
  with_bolt = meet(edit show, bob, bolt, 1030, hall: 1)
  (away, effort) = ([span(800, 1000)], Effort { max_moves: 2 })
  expect show.propose_absence(acme, away, at(800), effort) fails stranded([(with_acme, :no_room)])

  _ = show.cancel(with_acme.id)
  show.accept_absence(show.propose_absence(acme, away, at(800), effort).proposal, at(800))
  proposal = show.propose(request_for(Int(with_acme.id), bob, acme), at(800), effort).proposal
  expect proposal.booking.slot == slot_at(1030)
  expect proposal.moves == [move(with_bolt, 900), move(with_cogs, 1000)]
}

test "of two slots that start together, a rescue takes the one that's listed first" {
  (first, second) = each((span(930, 955), span(930, 950)), (span(930, 950), span(930, 955)))
  var show = show_in(Venue { slots: [slot_at(900), first, second], walks: far_halls })
  meeting = meet(edit show, ann, acme, 900)
  expect show.propose_absence(ann, [slot_at(900)], at(800)).proposal.moves
    == [Move { meeting, to: first }]
}
