import ./samples { acme, ann, at, bob, bolt, book, meeting_at, request_for, sample_show, slot_at }

test "a request can name its slot, and ask to be pinned" {
  request = Request { ..request_for(1, ann, acme), slot: slot_at(1000), is_pinned: true }
  expect sample_show(3).propose(request, at(800)).proposal.booking
    == Meeting { ..meeting_at(1, ann, acme, 1000), is_pinned: true }
}

test "a request that makes no sense is refused" {
  var show = sample_show(3)
  book(edit show, meeting_at(1, bob, bolt, 900))
  (request, problem) = each(
    (request_for(1, ann, acme), Problem.duplicate_meeting(MeetingId(1))),
    (request_for(2, PersonId(99), acme), Problem.unknown_person(PersonId(99))),
    (request_for(2, ann, PersonId(99)), Problem.unknown_person(PersonId(99))),
    (request_for(2, acme, acme), Problem.not_a_buyer(acme)),
    (request_for(2, ann, bob), Problem.not_an_exhibitor(bob)),
    (request_for(2, ann, acme, hall: 3), Problem.unknown_hall(3)),
    (
      Request { ..request_for(2, ann, acme), slot: slot_at(1030) },
      Problem.unknown_slot(slot_at(1030)),
    ),
    (Request { ..request_for(2, ann, acme), slot: slot_at(900) }, Problem.too_late(MeetingId(2))),
  )
  expect show.propose(request, at(900)) fails problem
}

test "a request with several faults is refused for its id, hall, people and slot, in that order" {
  var show = sample_show(4)
  book(edit show, meeting_at(1, bob, bolt, 900))
  (stranger, other_stranger) = (PersonId(98), PersonId(99))
  (request, problem) = each(
    (request_for(1, stranger, other_stranger, hall: 3), Problem.duplicate_meeting(MeetingId(1))),
    (request_for(2, stranger, other_stranger, hall: 3), Problem.unknown_hall(3)),
    (request_for(2, stranger, other_stranger), Problem.unknown_person(other_stranger)),
    (request_for(2, acme, ann), Problem.not_a_buyer(acme)),
    (request_for(2, ann, acme), Problem.unknown_slot(slot_at(1100))),
  )
  expect show.propose(Request { ..request, slot: slot_at(1100) }, at(800)) fails problem
}
