import ./diary { Show }
import ./proposal { Move }
import ./samples {
  acme, ann, before_opening, bob, book, cat, guest, meeting_at, request_for, sample_show,
  show_with_lunch, slot,
}
import ./search { Effort }
import ./venue { Venue }

test "a diary is full if its only free slot is one that none of its meetings could use" {
  (show, request) = show_with_lunch(40, host: each(acme, ann))
  expect show.propose(request, before_opening) fails :no_room
}

test "such a diary is noticed at once, however high the limits are" {
  (slot_count, max_moves) = each((16, 9), (279, 3))
  (show, request) = show_with_lunch(slot_count)
  effort = Effort { max_moves: u8(max_moves), max_steps: 1 << 50 }
  expect show.propose(request, before_opening, effort) fails :no_room
}

test "a slot that's listed twice doesn't hide a full diary" {
  var show = Show.new(Venue { slots: [slot(0), slot(0)], walks: [[0]] })
  show.add_person(ann, :buyer(0))
  show.add_person(acme, :exhibitor)
  book(edit show, meeting_at(1, ann, acme, 0))
  effort = Effort { max_steps: 0 }
  expect show.propose(request_for(2, ann, acme), before_opening, effort) fails :no_room
}

test "a diary isn't full if a booked meeting could use its free slot" {
  (start, request) = show_with_lunch(40)
  var show = start
  show.set_absences(guest(0), [])
  proposal = show.propose(request, before_opening).proposal
  expect proposal.booking.slot == slot(0)
  expect proposal.moves == [Move { meeting: meeting_at(0, guest(0), acme, 0), to: slot(39) }]
}

test "a diary isn't full if the new meeting could use its free slot" {
  (start, request) = show_with_lunch(40)
  var show = start
  show.set_absences(request.buyer, [])
  proposal = show.propose(request, before_opening).proposal
  expect proposal.booking.slot == slot(39) and proposal.moves.is_empty()
}

test "the count for a full diary ignores pins, but not a slot that has begun" {
  var show = sample_show(3)
  with_ann = meeting_at(1, ann, acme, 0)
  book(edit show, Meeting { ..with_ann, is_pinned: true })
  book(edit show, meeting_at(2, bob, acme, 1))
  for buyer in [bob, cat] { show.set_absences(buyer, [slot(2)]) }
  request = request_for(3, cat, acme)
  expect show.propose(request, before_opening, Effort { max_steps: 0 }) fails :out_of_steps
  expect show.propose(request, before_opening) fails :no_room
  expect show.propose(request, 0, Effort { max_steps: 0 }) fails :no_room

  show.set_pinned(with_ann.id, false)
  proposal = show.propose(request, before_opening).proposal
  expect proposal.booking.slot == slot(0)
  expect proposal.moves == [Move { meeting: with_ann, to: slot(2) }]
}
