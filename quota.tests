import ./meeting { MeetingId }
import ./samples {
  acme, ann, at, bob, bolt, book, cat, meeting_at, request_for, sample_show, short_by,
}

test "an offer lists those who'd still be short once it's accepted" {
  var show = sample_show(3)
  book(edit show, meeting_at(1, ann, acme, 900))
  book(edit show, meeting_at(2, bob, acme, 930))
  expect show.shortfalls() == [short_by(ann, 1), short_by(bob, 1), short_by(cat, 2)]

  offer = show.propose(request_for(3, ann, bolt), at(800))
  expect offer.still_short == [short_by(bob, 1), short_by(cat, 2)]
  show.accept(offer.proposal, at(800))
  expect show.shortfalls() == offer.still_short
}

test "a buyer who is over quota, or has none, isn't short, and a cancellation can make one so" {
  var show = sample_show(3)
  show.add_person(PersonId(4), :buyer(0))
  for id, time in [900, 930, 1000] { book(edit show, meeting_at(id, ann, acme, time)) }
  expect show.shortfalls() == [short_by(bob, 2), short_by(cat, 2)]

  for id in 0..2 { _ = show.cancel(MeetingId(id)) }
  expect show.shortfalls()[0] == short_by(ann, 1)
}
