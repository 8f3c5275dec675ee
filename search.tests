import ./diary { Show }
import ./diary_copy { DiaryCopy }
import ./person { PersonId }
import ./samples {
  acme, ann, at, bob, bolt, book, cat, cogs, meeting_at, nth_start, request_for, sample_show,
  show_in, slot_at,
}
import ./venue { Venue }

test "a pair gets the earliest slot that both have free, however the slots are listed" {
  var show = show_in(Venue {
    slots: [slot_at(1030), slot_at(1000), slot_at(900), slot_at(930)],
    walks: [[0]],
  })

  show.set_absences(ann, [slot_at(900)])
  book(edit show, meeting_at(1, ann, acme, 930))

  proposal = show.propose(request_for(2, ann, acme), at(800)).proposal
  expect proposal.booking == meeting_at(2, ann, acme, 1000) and proposal.moves.is_empty()

  meetings = Map.of_pairs([(MeetingId(1), meeting_at(1, ann, acme, 930))])
  expect proposal.diaries == Map.of_pairs([
    (ann, DiaryCopy { revision: 2, absences: [slot_at(900)], meetings }),
    (acme, DiaryCopy { revision: 1, absences: [], meetings }),
  ])
}

test "a slot is passed over if the walk to it is too long" {
  var show = sample_show(3)
  book(edit show, meeting_at(1, ann, bolt, 900))
  expect show.propose(request_for(2, ann, acme, hall: 1), at(800)).proposal.booking.slot
    == slot_at(930)
  expect show.propose(request_for(2, ann, acme, hall: 2), at(800)).proposal.booking.slot
    == slot_at(1000)
}

test "a slot that has begun isn't offered" {
  show = sample_show(2)
  expect show.propose(request_for(1, ann, acme), at(900)).proposal.booking.slot == slot_at(930)
  expect show.propose(request_for(1, ann, acme), at(930)) fails :no_room
}

test "a show with no slots has no room" {
  expect sample_show(0).propose(request_for(1, ann, acme), at(800)) fails :no_room
}

// Ann is only there at 9:00. Acme's meetings fill all but the last slot, and each of their
// buyers can only move one slot later.
fn show_with_queue(length: Size) -> Show {
  var show = sample_show(length + 1)
  show.set_absences(ann, [Span { start: at(930), end: 100_000 }])
  for index in 0..length {
    buyer = PersonId(100 + index)
    show.add_person(buyer, :buyer(0))
    show.set_absences(buyer, [
      Span { start: at(800), end: at(nth_start(index)) },
      Span { start: slot_at(nth_start(index + 1)).end, end: 100_000 },
    ])
    book(edit show, meeting_at(100 + index, buyer, acme, nth_start(index)))
  }

  show
}

test "a chain may be as long as max_moves, and no longer" {
  length = each(1, 3, 255)
  var show = show_with_queue(length)
  request = request_for(1, ann, acme)
  expect show.propose(request, at(800), Effort { max_moves: u8(length - 1) }) fails :no_room

  proposal = show.propose(request, at(800), Effort { max_moves: u8(length) }).proposal
  expect proposal.moves.map(move => move.to)
    == List.filled_by(length, i => slot_at(nth_start(i + 1)))
  show.accept(proposal, at(800))
}

test "a search that runs out of steps doesn't say that there's no room" {
  show = show_with_queue(3)
  expect show.propose(request_for(1, ann, acme), at(800), Effort {
    max_steps: 10,
  }) fails :out_of_steps
}

// Acme only has the last slot free. Reaching it takes three moves, of the last three meetings, and
// all of the earlier buyers could trade slots with each other.
test "the default steps can miss a chain of three moves in a nearly full diary, and more find it" {
  var show = sample_show(48)
  show.set_absences(ann, [Span { start: at(nth_start(45)), end: 100_000 }])
  for index in 0..47 {
    buyer = PersonId(100 + index)
    show.add_person(buyer, :buyer(0))
    leaves = if index < 44 { 45 } else { index + 2 }
    show.set_absences(buyer, [Span { start: at(nth_start(leaves)), end: 100_000 }])
    book(edit show, meeting_at(100 + index, buyer, acme, nth_start(index)))
  }

  request = request_for(1, ann, acme)
  expect show.propose(request, at(800)) fails :out_of_steps
  proposal = show.propose(request, at(800), Effort { max_steps: 6_000_000 }).proposal
  expect proposal.moves.map(move => move.to) == [45, 46, 47].map(index => slot_at(nth_start(index)))
}

test "a search takes one step each time that it considers a slot for a meeting" {
  var show = sample_show(3)
  book(edit show, meeting_at(1, bob, acme, 900))
  request = Request { ..request_for(2, ann, acme), slot: slot_at(900) }

  // Ann's one slot is listed, tried with no moves and tried with one. Bob's other two are listed,
  // and then tried.
  steps = 3 + 2 * 2
  expect show.propose(request, at(800), Effort { max_steps: steps }) succeeds
  expect show.propose(request, at(800), Effort { max_steps: steps - 1 }) fails :out_of_steps
}

test "a search that a longer chain couldn't help stops at once, whatever max_moves is" {
  var show = sample_show(2)
  book(edit show, meeting_at(1, bob, acme, 900))
  for buyer in [ann, bob] { show.set_absences(buyer, [slot_at(930)]) }
  effort = Effort { max_moves: 255, max_steps: 10 }
  expect show.propose(request_for(2, ann, acme), at(800), effort) fails :no_room
}

test "a full diary is noticed without a search" {
  var show = show_with_queue(3)
  book(edit show, meeting_at(2, bob, acme, 1030))
  expect show.propose(request_for(1, cat, acme), at(800), Effort { max_steps: 0 }) fails :no_room
}

test "both parties' meetings can give way, each to the nearest slot, unless one is pinned" {
  var show = sample_show(5)
  is_pinned = each(false, true)
  book(edit show, meeting_at(1, ann, bolt, 1030))
  book(edit show, Meeting { ..meeting_at(2, bob, acme, 1030), is_pinned })
  book(edit show, meeting_at(3, bob, cogs, 1000))
  request = Request { ..request_for(4, ann, acme), slot: slot_at(1030) }
  if is_pinned {
    expect show.propose(request, at(800)) fails :no_room
    return
  }

  proposal = show.propose(request, at(800)).proposal
  expect proposal.moves.map(move => move.moved())
    == [meeting_at(1, ann, bolt, 1000), meeting_at(2, bob, acme, 1100)]
  expect Set.of(proposal.diaries.keys()) == Set.of([ann, acme, bob, bolt])
}

test "a meeting moves to the nearest slot, and to the earlier of two that are as near" {
  var show = sample_show(7)
  book(edit show, meeting_at(1, bob, acme, 1030))
  by_preference = [slot_at(1000), slot_at(1100), slot_at(930), slot_at(1130)]
  missed = each(0..4)
  show.set_absences(bob, by_preference[..missed])
  request = Request { ..request_for(2, ann, acme), slot: slot_at(1030) }
  expect show.propose(request, at(800)).proposal.moves.map(move => move.to)
    == [by_preference[missed]]
}

test "two meetings can swap slots" {
  var show = sample_show(2)
  book(edit show, meeting_at(1, bob, acme, 900))
  book(edit show, meeting_at(2, bob, bolt, 930))
  show.set_absences(ann, [slot_at(930)])
  show.accept(show.propose(request_for(3, ann, acme), at(800)).proposal, at(800))
  expect show.diary(bob) == [meeting_at(2, bob, bolt, 900), meeting_at(1, bob, acme, 930)]
}

test "a meeting can give way to leave time for a walk, unless it has begun" {
  var show = sample_show(4)
  book(edit show, meeting_at(1, ann, bolt, 900, hall: 2))
  request = Request { ..request_for(2, ann, acme), slot: slot_at(930) }
  expect show.propose(request, at(800)).proposal.moves.map(move => move.to) == [slot_at(1030)]
  expect show.propose(request, at(900)) fails :no_room
}
