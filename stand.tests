import ./samples {
  acme, ann, at, bob, bolt, cat, far_halls, meet, request_for, sample_show, short_by, slot_at,
}

const near_halls: List<List<u16>> = [[0, 5, 5], [5, 0, 5], [5, 5, 0]]

fn in_hall(meeting: Meeting, hall: Hall) -> Meeting { Meeting { ..meeting, hall } }

// What a snapshot becomes if the person's diary counts as changed once, and nothing else happens.
fn with_new_revision(snapshot: Snapshot, person: PersonId) -> Snapshot {
  var next = snapshot
  next.people[person].revision += 1
  next
}

// Books Acme with Bob at 10:00 and then with Ann at 9:00, in hall 0. Returns Ann's meeting first.
fn meet_both(edit show: Show) -> (Meeting, Meeting) {
  with_bob = meet(edit show, bob, acme, 1000)
  (meet(edit show, ann, acme, 900), with_bob)
}

test "the meetings go with the stand, and are listed earliest first" {
  var show = sample_show(4, near_halls)
  (with_ann, with_bob) = meet_both(edit show)
  expect show.move_stand(acme, 0, 1, at(800)) == [in_hall(with_ann, 1), in_hall(with_bob, 1)]
  expect show.diary(acme) == [in_hall(with_ann, 1), in_hall(with_bob, 1)]
  expect show.diary(ann) == [in_hall(with_ann, 1)] and show.diary(bob) == [in_hall(with_bob, 1)]
  expect show.shortfalls() == [short_by(ann, 1), short_by(bob, 1), short_by(cat, 2)]
}

test "a pinned meeting goes too, and is still pinned" {
  var show = sample_show(4, near_halls)
  (with_ann, with_bob) = meet_both(edit show)
  show.set_pinned(with_bob.id, true)
  pinned = Meeting { ..with_bob, hall: 1, is_pinned: true }
  expect show.move_stand(acme, 0, 1, at(800)) == [in_hall(with_ann, 1), pinned]
  expect show.diary(acme) == [in_hall(with_ann, 1), pinned]
}

test "a meeting stays in its hall from its first minute" {
  var start = sample_show(4, near_halls)
  (with_ann, with_bob) = meet_both(edit start)

  var show = copy start
  expect show.move_stand(acme, 0, 1, at(859)) == [in_hall(with_ann, 1), in_hall(with_bob, 1)]

  show = copy start
  expect show.move_stand(acme, 0, 1, at(900)) == [in_hall(with_bob, 1)]
  expect show.diary(acme) == [with_ann, in_hall(with_bob, 1)]

  show = copy start
  expect show.move_stand(acme, 0, 1, at(1000)).is_empty()
  expect show.snapshot() == with_new_revision(start.snapshot(), acme)
}

test "meetings in other halls stay, and so do other exhibitors'" {
  var show = sample_show(4, near_halls)
  with_ann = meet(edit show, ann, acme, 900)
  elsewhere = meet(edit show, bob, acme, 1000, hall: 2)
  with_bolt = meet(edit show, ann, bolt, 1030)
  expect show.move_stand(acme, 0, 1, at(800)) == [in_hall(with_ann, 1)]
  expect show.diary(acme) == [in_hall(with_ann, 1), elsewhere] and show.diary(bolt) == [with_bolt]
}

test "a move with no meetings changes just a revision, and one that's refused changes nothing" {
  var show = sample_show(4, near_halls)
  _ = meet_both(edit show)
  before = show.snapshot()

  expect show.move_stand(acme, 0, 0, at(800)).is_empty()
  expect show.move_stand(ann, 0, 1, at(800)) fails :not_an_exhibitor(ann)
  expect show.move_stand(PersonId(99), 0, 1, at(800)) fails :unknown_person(PersonId(99))
  expect show.move_stand(bolt, 0, 3, at(800)) fails :unknown_hall(3)
  expect show.move_stand(bolt, 3, 3, at(800)) fails :unknown_hall(3)
  expect show.snapshot() == before

  expect show.move_stand(acme, 2, 1, at(800)).is_empty()
  expect show.move_stand(bolt, 0, 1, at(800)).is_empty()
  expect show.snapshot() == with_new_revision(with_new_revision(before, acme), bolt)
}

test "a move outlives a restart, and a later request still names its own hall" {
  var show = sample_show(4, near_halls)
  (with_ann, with_bob) = meet_both(edit show)
  _ = show.move_stand(acme, 0, 1, at(800))

  show = Show.restore(show.snapshot())
  expect show.diary(acme) == [in_hall(with_ann, 1), in_hall(with_bob, 1)]
  expect show.move_stand(acme, 1, 2, at(800)) == [in_hall(with_ann, 2), in_hall(with_bob, 2)]

  proposal = show.propose(request_for(2, ann, acme, hall: 0), at(800)).proposal
  expect proposal.booking.slot == slot_at(930) and proposal.booking.hall == 0
  expect proposal.moves.is_empty()
}

test "an unknown hall is reported before a wrong person, and the same hall twice excuses neither" {
  var show = sample_show(4, near_halls)
  expect show.move_stand(each(acme, ann, PersonId(99)), 3, each(0, 4), at(800)) fails :unknown_hall(
    3
  )
  expect show.move_stand(ann, 0, 0, at(800)) fails :not_an_exhibitor(ann)
}

// Slots are 10 minutes apart. That's just enough from hall 0 to hall 1, but not for the way back.
const uneven_walks: List<List<u16>> = [[0, 10, 11], [11, 0, 11], [11, 11, 11]]

test "if one buyer couldn't walk on in time, no meeting goes until that's put right" {
  var show = sample_show(4, uneven_walks)
  with_ann = meet(edit show, ann, acme, 900)
  with_bob = meet(edit show, bob, acme, 1000)
  next = meet(edit show, bob, bolt, 1030)
  before = show.snapshot()
  expect show.move_stand(acme, 0, 1, at(800)) fails :clash(with_bob.id, next.id)
  expect show.snapshot() == before

  _ = show.cancel(next.id)
  expect show.move_stand(acme, 0, 1, at(800)) == [in_hall(with_ann, 1), in_hall(with_bob, 1)]
}

test "the exhibitor needs time to walk from a meeting that has begun" {
  var show = sample_show(4, uneven_walks)
  begun = meet(edit show, ann, acme, 900)
  next = meet(edit show, bob, acme, 930)
  expect show.move_stand(acme, 0, 2, at(900)) fails :clash(next.id, begun.id)
  expect show.move_stand(acme, 0, 1, at(900)) == [in_hall(next, 1)]
}

test "meetings that go together only need the new hall's time to itself" {
  var show = sample_show(4, uneven_walks)
  first = meet(edit show, ann, acme, 900)
  second = meet(edit show, bob, acme, 930)
  expect show.move_stand(acme, 0, 2, at(800)) fails :clash(first.id, second.id)
  expect show.move_stand(acme, 0, 1, at(800)) == [in_hall(first, 1), in_hall(second, 1)]
}

test "a proposal goes stale if a meeting in its diaries changes hall, even if it changes back" {
  var show = sample_show(4, near_halls)
  _ = meet_both(edit show)
  with_buyer = show.propose(request_for(2, bob, bolt), at(800)).proposal
  with_exhibitor = show.propose_absence(acme, [slot_at(1030)], at(800)).proposal
  untouched = show.propose(Request { ..request_for(2, ann, bolt), slot: slot_at(1030) }, at(800))

  // Ann's meeting has begun, so only Bob's goes.
  _ = show.move_stand(acme, 0, 1, at(900))
  _ = show.move_stand(acme, 1, 0, at(900))
  expect show.accept(with_buyer, at(900)) fails :stale(bob)
  expect show.accept_absence(with_exhibitor, at(900)) fails :stale(acme)
  show.accept(untouched.proposal, at(900))
}

test "a stand with no meetings leaves its proposals stale for good, and no others" {
  var show = sample_show(4, far_halls)
  with_acme = show.propose(request_for(1, ann, acme), at(800)).proposal
  with_bolt = show.propose(request_for(2, ann, bolt), at(800)).proposal
  expect show.move_stand(acme, 0, 1, at(800)).is_empty()
  expect show.accept(with_acme, at(800)) fails :stale(acme)

  show = Show.restore(show.snapshot())
  expect show.accept(with_acme, at(800)) fails :stale(acme)
  expect show.move_stand(acme, 1, 0, at(800)).is_empty()
  expect show.accept(with_acme, at(800)) fails :stale(acme)

  show.accept(with_bolt, at(800))
  expect show.diary(ann) == [with_bolt.booking] and with_bolt.booking.slot == slot_at(900)
}

test "a stand whose meetings have all begun leaves its proposals stale, but only if it moves" {
  var start = sample_show(4, far_halls)
  with_bob = meet(edit start, bob, acme, 900)
  proposal = start.propose(request_for(1, ann, acme), at(905)).proposal
  expect proposal.booking.slot == slot_at(930)

  var show = copy start
  expect show.move_stand(acme, 0, 1, at(905)).is_empty()
  expect show.diary(acme) == [with_bob]
  expect show.accept(proposal, at(905)) fails :stale(acme)

  show = copy start
  expect show.move_stand(acme, 0, 0, at(905)).is_empty()
  expect show.move_stand(acme, 0, 2, at(905)) fails :unknown_hall(2)
  expect show.snapshot() == start.snapshot()
  show.accept(proposal, at(905))
}

test "a meeting that's cancelled for a clash may only fit again once the stand has moved" {
  var show = sample_show(3, far_halls)
  with_ann = meet(edit show, ann, acme, 900)
  with_bob = meet(edit show, bob, acme, 930)
  with_cat = meet(edit show, cat, acme, 1000)
  with_bolt = meet(edit show, ann, bolt, 930)
  expect show.move_stand(acme, 0, 1, at(800)) fails :clash(with_ann.id, with_bolt.id)

  _ = show.cancel(with_ann.id)
  again = request_for(Int(with_ann.id), ann, acme, hall: 1)
  expect show.propose(again, at(800)) fails :no_room

  expect show.move_stand(acme, 0, 1, at(800)) == [in_hall(with_bob, 1), in_hall(with_cat, 1)]
  proposal = show.propose(again, at(800)).proposal
  expect proposal.booking == in_hall(with_ann, 1)
  expect proposal.moves.map(move => (move.meeting, move.to)) == [(with_bolt, slot_at(1000))]
}

test "two stands that have to leave a hall can block each other, until a meeting is cancelled" {
  var show = sample_show(4, far_halls)
  with_acme = meet(edit show, ann, acme, 900)
  with_bolt = meet(edit show, ann, bolt, 930)
  expect show.move_stand(acme, 0, 1, at(800)) fails :clash(with_acme.id, with_bolt.id)
  expect show.move_stand(bolt, 0, 1, at(800)) fails :clash(with_bolt.id, with_acme.id)

  _ = show.cancel(with_bolt.id)
  expect show.move_stand(acme, 0, 1, at(800)) == [in_hall(with_acme, 1)]
  expect show.move_stand(bolt, 0, 1, at(800)).is_empty()
  proposal = show.propose(request_for(Int(with_bolt.id), ann, bolt, hall: 1), at(800)).proposal
  expect proposal.booking == in_hall(with_bolt, 1) and proposal.moves.is_empty()
}

fn revisions(show: Show) -> List<Int> { [ann, bob, acme].map(id => show.person(id).revision) }

// Stored snapshots and proposals have these numbers in them.
test "a revision counts each meeting or list of absences that changes, and an empty move once" {
  var show = sample_show(4, far_halls)
  _ = meet_both(edit show)
  expect revisions(show) == [1, 1, 2]
  _ = show.move_stand(acme, 0, 1, at(800))
  expect revisions(show) == [2, 2, 4]
  expect show.move_stand(acme, 0, 1, at(800)).is_empty()
  expect revisions(show) == [2, 2, 5]

  show.accept_absence(show.propose_absence(ann, [slot_at(900)], at(800)).proposal, at(800))
  expect show.diary(ann).map(meeting => meeting.slot) == [slot_at(930)]
  expect revisions(show) == [4, 2, 6]
}
