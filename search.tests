import ./diary { Show }
import ./diary_copy { DiaryCopy }
import ./person { PersonId }
import ./samples {
  acme, ann, before_opening, bob, bolt, book, cat, cogs, meeting_at, request_for, sample_show, slot,
}
import ./venue { Venue }

test "a pair gets the earliest slot that both have free, however the slots are listed" {
  var show = Show.new(Venue { slots: [slot(3), slot(2), slot(0), slot(1)], walks: [[0]] })
  show.add_person(ann, :buyer(0))
  show.add_person(acme, :exhibitor)
  show.set_absences(ann, [slot(0)])
  book(edit show, meeting_at(1, ann, acme, 1))

  proposal = show.propose(request_for(2, ann, acme), before_opening).proposal
  expect proposal.booking == meeting_at(2, ann, acme, 2) and proposal.moves.is_empty()

  meetings = Map.of_pairs([(MeetingId(1), meeting_at(1, ann, acme, 1))])
  expect proposal.diaries == Map.of_pairs([
    (ann, DiaryCopy { revision: 2, absences: [slot(0)], meetings }),
    (acme, DiaryCopy { revision: 1, absences: [], meetings }),
  ])
}

test "a slot is passed over if the walk to it is too long" {
  var show = sample_show(3)
  book(edit show, meeting_at(1, ann, bolt, 0))
  expect show.propose(request_for(2, ann, acme, hall: 1), before_opening).proposal.booking.slot
    == slot(1)
  expect show.propose(request_for(2, ann, acme, hall: 2), before_opening).proposal.booking.slot
    == slot(2)
}

test "a slot that has begun isn't offered" {
  show = sample_show(2)
  expect show.propose(request_for(1, ann, acme), 0).proposal.booking.slot == slot(1)
  expect show.propose(request_for(1, ann, acme), 30) fails :no_room
}

test "a show with no slots has no room" {
  expect sample_show(0).propose(request_for(1, ann, acme), before_opening) fails :no_room
}

// Ann is only there for slot 0. Acme's meetings fill all but the last slot, and each of their
// buyers can only move one slot later.
fn show_with_queue(length: Size) -> Show {
  var show = sample_show(length + 1)
  show.set_absences(ann, [Span { start: slot(1).start, end: 100_000 }])
  for index in 0..length {
    buyer = PersonId(100 + index)
    show.add_person(buyer, :buyer(0))
    show.set_absences(buyer, [
      Span { start: -1, end: slot(index).start },
      Span { start: slot(index + 1).end, end: 100_000 },
    ])
    book(edit show, meeting_at(100 + index, buyer, acme, index))
  }

  show
}

test "a chain may be as long as max_moves, and no longer" {
  length = each(1, 3, 255)
  var show = show_with_queue(length)
  request = request_for(1, ann, acme)
  expect show.propose(request, before_opening, Effort { max_moves: u8(length - 1) }) fails :no_room

  proposal = show.propose(request, before_opening, Effort { max_moves: u8(length) }).proposal
  expect proposal.moves.map(move => move.to) == List.filled_by(length, i => slot(i + 1))
  show.accept(proposal, before_opening)
}

test "a search that runs out of steps doesn't say that there's no room" {
  show = show_with_queue(3)
  expect show.propose(request_for(1, ann, acme), before_opening, Effort {
    max_steps: 10,
  }) fails :out_of_steps
}

// Acme only has the last slot free. Reaching it takes three moves, of the last three meetings, and
// all of the earlier buyers could trade slots with each other.
test "the default steps can miss a chain of three moves in a nearly full diary, and more find it" {
  var show = sample_show(48)
  show.set_absences(ann, [Span { start: slot(45).start, end: 100_000 }])
  for index in 0..47 {
    buyer = PersonId(100 + index)
    show.add_person(buyer, :buyer(0))
    leaves = if index < 44 { 45 } else { index + 2 }
    show.set_absences(buyer, [Span { start: slot(leaves).start, end: 100_000 }])
    book(edit show, meeting_at(100 + index, buyer, acme, index))
  }

  request = request_for(1, ann, acme)
  expect show.propose(request, before_opening) fails :out_of_steps
  proposal = show.propose(request, before_opening, Effort { max_steps: 6_000_000 }).proposal
  expect proposal.moves.map(move => move.to) == [slot(45), slot(46), slot(47)]
}

test "a search takes one step each time that it considers a slot for a meeting" {
  var show = sample_show(3)
  book(edit show, meeting_at(1, bob, acme, 0))
  request = Request { ..request_for(2, ann, acme), slot: slot(0) }

  // Ann's one slot is listed, tried with no moves and tried with one. Bob's other two are listed,
  // and then tried.
  steps = 3 + 2 * 2
  expect show.propose(request, before_opening, Effort { max_steps: steps }) succeeds
  expect show.propose(request, before_opening, Effort { max_steps: steps - 1 }) fails :out_of_steps
}

test "a search that a longer chain couldn't help stops at once, whatever max_moves is" {
  var show = sample_show(2)
  book(edit show, meeting_at(1, bob, acme, 0))
  for buyer in [ann, bob] { show.set_absences(buyer, [slot(1)]) }
  effort = Effort { max_moves: 255, max_steps: 10 }
  expect show.propose(request_for(2, ann, acme), before_opening, effort) fails :no_room
}

test "a full diary is noticed without a search" {
  var show = show_with_queue(3)
  book(edit show, meeting_at(2, bob, acme, 3))
  expect show.propose(request_for(1, cat, acme), before_opening, Effort {
    max_steps: 0,
  }) fails :no_room
}

test "both parties' meetings can give way, each to the nearest slot, unless one is pinned" {
  var show = sample_show(5)
  is_pinned = each(false, true)
  book(edit show, meeting_at(1, ann, bolt, 3))
  book(edit show, Meeting { ..meeting_at(2, bob, acme, 3), is_pinned })
  book(edit show, meeting_at(3, bob, cogs, 2))
  request = Request { ..request_for(4, ann, acme), slot: slot(3) }
  if is_pinned {
    expect show.propose(request, before_opening) fails :no_room
    return
  }

  proposal = show.propose(request, before_opening).proposal
  expect proposal.moves.map(move => move.moved())
    == [meeting_at(1, ann, bolt, 2), meeting_at(2, bob, acme, 4)]
  expect Set.of(proposal.diaries.keys()) == Set.of([ann, acme, bob, bolt])
}

test "a meeting moves to the nearest slot, and to the earlier of two that are as near" {
  var show = sample_show(7)
  book(edit show, meeting_at(1, bob, acme, 3))
  by_preference = [slot(2), slot(4), slot(1), slot(5)]
  missed = each(0..4)
  show.set_absences(bob, by_preference[..missed])
  request = Request { ..request_for(2, ann, acme), slot: slot(3) }
  expect show.propose(request, before_opening).proposal.moves.map(move => move.to)
    == [by_preference[missed]]
}

test "two meetings can swap slots" {
  var show = sample_show(2)
  book(edit show, meeting_at(1, bob, acme, 0))
  book(edit show, meeting_at(2, bob, bolt, 1))
  show.set_absences(ann, [slot(1)])
  show.accept(show.propose(request_for(3, ann, acme), before_opening).proposal, before_opening)
  expect show.diary(bob) == [meeting_at(2, bob, bolt, 0), meeting_at(1, bob, acme, 1)]
}

test "a meeting can give way to leave time for a walk, unless it has begun" {
  var show = sample_show(4)
  book(edit show, meeting_at(1, ann, bolt, 0, hall: 2))
  request = Request { ..request_for(2, ann, acme), slot: slot(1) }
  expect show.propose(request, before_opening).proposal.moves.map(move => move.to) == [slot(3)]
  expect show.propose(request, 0) fails :no_room
}
