import ./samples { acme, ann, at, bob, book, meeting_at, request_for, sample_show, slot_at }

test "a new person has an empty diary" {
  show = sample_show(2)
  expect show.person(ann) == Person { role: :buyer(2), absences: [], revision: 0 }
  expect show.diary(ann).is_empty()
}

test "an id can't be given to two people" {
  var show = sample_show(2)
  expect show.add_person(acme, :buyer(1)) fails :duplicate_person(acme)
  expect show.person(acme).role == :exhibitor
}

test "a stranger has no diary" {
  var show = sample_show(2)
  expect show.person(PersonId(99)) fails :unknown_person(PersonId(99))
  expect show.diary(PersonId(99)) fails :unknown_person(PersonId(99))
  expect show.set_absences(PersonId(99), []) fails :unknown_person(PersonId(99))
}

test "new absences change a diary, and the same ones don't" {
  var show = sample_show(2)
  show.set_absences(ann, [slot_at(900)])
  show.set_absences(ann, [slot_at(900)])
  expect show.person(ann).absences == [slot_at(900)] and show.person(ann).revision == 1
}

test "cancelling a meeting frees its slot, and changes both diaries" {
  var show = sample_show(1)
  book(edit show, meeting_at(1, ann, acme, 900))
  expect show.cancel(MeetingId(1)) == meeting_at(1, ann, acme, 900)
  for person in [ann, acme] {
    expect show.diary(person).is_empty() and show.person(person).revision == 2
  }

  expect show.cancel(MeetingId(1)) fails :unknown_meeting(MeetingId(1))
  book(edit show, meeting_at(2, bob, acme, 900))
}

test "pinning a meeting stops a proposal that would have moved it, and unpinning allows a new one" {
  var show = sample_show(2)
  book(edit show, meeting_at(1, bob, acme, 900))
  show.set_absences(ann, [slot_at(930)])
  request = request_for(2, ann, acme)
  proposal = show.propose(request, at(800)).proposal

  show.set_pinned(MeetingId(1), true)
  expect show.accept(proposal, at(800)) fails :stale(acme)
  expect show.propose(request, at(800)) fails :no_room

  show.set_pinned(MeetingId(1), false)
  expect show.accept(proposal, at(800)) fails :stale(acme)
  show.accept(show.propose(request, at(800)).proposal, at(800))
  expect show.set_pinned(MeetingId(9), true) fails :unknown_meeting(MeetingId(9))
}

test "pinning a meeting that's already pinned doesn't make a proposal stale" {
  var show = sample_show(2)
  book(edit show, Meeting { ..meeting_at(1, bob, acme, 900), is_pinned: true })
  proposal = show.propose(request_for(2, ann, acme), at(800)).proposal
  show.set_pinned(MeetingId(1), true)
  show.accept(proposal, at(800))
}
