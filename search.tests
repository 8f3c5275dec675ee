import ./samples {
  acme, ann, before_opening, bob, bolt, book, meeting_at, request_for, sample_show, slot,
}
import ./venue { Venue }

test "a pair gets the earliest slot that both have free, however the slots are listed" {
  var show = Show.new(Venue { slots: [slot(3), slot(2), slot(0), slot(1)], walks: [[0]] })
  show.add_person(ann, :buyer(0))
  show.add_person(acme, :exhibitor)
  show.set_absences(ann, [slot(0)])
  book(edit show, meeting_at(1, ann, acme, 1))

  proposal = show.propose(request_for(2, ann, acme), before_opening)
  expect proposal.booking == meeting_at(2, ann, acme, 2) and proposal.moves.is_empty()
  expect proposal.revisions == Map.of_pairs([(ann, 2), (acme, 1)])
}

test "a slot is passed over if the walk to it is too long" {
  var show = sample_show(3)
  book(edit show, meeting_at(1, ann, bolt, 0))
  expect show.propose(request_for(2, ann, acme, hall: 1), before_opening).booking.slot == slot(1)
  expect show.propose(request_for(2, ann, acme, hall: 2), before_opening).booking.slot == slot(2)
}

test "a slot that has begun isn't offered" {
  show = sample_show(2)
  expect show.propose(request_for(1, ann, acme), 0).booking.slot == slot(1)
  expect show.propose(request_for(1, ann, acme), 30) fails :no_room
}

test "a request can name its slot, and ask to be pinned" {
  request = Request { ..request_for(1, ann, acme), slot: slot(2), is_pinned: true }
  expect sample_show(3).propose(request, before_opening).booking
    == Meeting { ..meeting_at(1, ann, acme, 2), is_pinned: true }
}

test "a show with no slots has no room" {
  expect sample_show(0).propose(request_for(1, ann, acme), before_opening) fails :no_room
}

test "a request that makes no sense is refused" {
  var show = sample_show(3)
  book(edit show, meeting_at(1, bob, bolt, 0))
  (request, problem) = each(
    (request_for(1, ann, acme), Problem.duplicate_meeting(MeetingId(1))),
    (request_for(2, PersonId(99), acme), Problem.unknown_person(PersonId(99))),
    (request_for(2, acme, acme), Problem.not_a_buyer(acme)),
    (request_for(2, ann, bob), Problem.not_an_exhibitor(bob)),
    (request_for(2, ann, acme, hall: 3), Problem.unknown_hall(3)),
    (Request { ..request_for(2, ann, acme), slot: slot(3) }, Problem.unknown_slot(slot(3))),
    (Request { ..request_for(2, ann, acme), slot: slot(0) }, Problem.too_late(MeetingId(2))),
  )
  expect show.propose(request, 0) fails problem
}
