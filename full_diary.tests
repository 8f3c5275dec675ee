import ./proposal { Move }
import ./samples {
  acme, ann, at, bob, book, cat, guest, meeting_at, nth_start, request_for, sample_show, show_in,
  show_with_lunch, slot_at,
}
import ./search { Effort }
import ./venue { Venue }

test "a diary is full if its only free slot is one that none of its meetings could use" {
  (show, request) = show_with_lunch(40, host: each(acme, ann))
  expect show.propose(request, at(800)) fails :no_room
}

test "such a diary is noticed at once, however high the limits are" {
  (slot_count, max_moves) = each((16, 9), (279, 3))
  (show, request) = show_with_lunch(slot_count)
  effort = Effort { max_moves: u8(max_moves), max_steps: 1 << 50 }
  expect show.propose(request, at(800), effort) fails :no_room
}

test "a slot that's listed twice doesn't hide a full diary" {
  var show = show_in(Venue { slots: [slot_at(900), slot_at(900)], walks: [[0]] })
  book(edit show, meeting_at(1, ann, acme, 900))
  effort = Effort { max_steps: 0 }
  expect show.propose(request_for(2, ann, acme), at(800), effort) fails :no_room
}

test "a diary isn't full if a booked meeting could use its free slot" {
  (start, request) = show_with_lunch(40)
  var show = start
  show.set_absences(guest(0), [])
  proposal = show.propose(request, at(800)).proposal
  expect proposal.booking.slot == slot_at(900)
  expect proposal.moves
    == [Move { meeting: meeting_at(0, guest(0), acme, 900), to: slot_at(nth_start(39)) }]
}

test "a diary isn't full if the new meeting could use its free slot" {
  (start, request) = show_with_lunch(40)
  var show = start
  show.set_absences(request.buyer, [])
  proposal = show.propose(request, at(800)).proposal
  expect proposal.booking.slot == slot_at(nth_start(39)) and proposal.moves.is_empty()
}

test "the count for a full diary ignores pins, but not a slot that has begun" {
  var show = sample_show(3)
  with_ann = meeting_at(1, ann, acme, 900)
  book(edit show, Meeting { ..with_ann, is_pinned: true })
  book(edit show, meeting_at(2, bob, acme, 930))
  for buyer in [bob, cat] { show.set_absences(buyer, [slot_at(1000)]) }
  request = request_for(3, cat, acme)
  expect show.propose(request, at(800), Effort { max_steps: 0 }) fails :out_of_steps
  expect show.propose(request, at(800)) fails :no_room
  expect show.propose(request, at(900), Effort { max_steps: 0 }) fails :no_room

  show.set_pinned(with_ann.id, false)
  proposal = show.propose(request, at(800)).proposal
  expect proposal.booking.slot == slot_at(900)
  expect proposal.moves == [Move { meeting: with_ann, to: slot_at(1000) }]
}
