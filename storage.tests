import ./samples {
  acme, ann, at, bob, bolt, book, cogs, meeting_at, request_for, sample_show, slot_at,
}

test "a proposal outlives a restart, and so does its being stale" {
  var show = sample_show(3)
  stale = show.propose(request_for(2, ann, acme), at(800)).proposal
  book(edit show, meeting_at(1, bob, acme, 1000))
  fresh = show.propose(request_for(2, ann, acme), at(800)).proposal

  var restored = Show.restore(show.snapshot())
  expect restored.snapshot() == show.snapshot() and restored.diary(bob) == show.diary(bob)
  expect restored.accept(stale, at(800)) fails :stale(acme)
  restored.accept(fresh, at(800))
}

test "a proposal is stale if a crash lost part of a diary, though its revision comes round again" {
  var show = sample_show(3)
  stored = show.snapshot()
  book(edit show, meeting_at(1, ann, bolt, 900))
  proposal = show.propose(request_for(2, ann, acme), at(800)).proposal

  var restored = Show.restore(stored)
  book(edit restored, meeting_at(3, ann, cogs, 1000))
  expect restored.person(ann).revision == show.person(ann).revision
  expect restored.accept(proposal, at(800)) fails :stale(ann)
}

test "a proposal is stale if a diary that it touches was edited in a snapshot" {
  var show = sample_show(3)
  book(edit show, meeting_at(1, ann, bolt, 900))
  proposal = show.propose(request_for(2, ann, acme), at(800)).proposal

  var snapshot = show.snapshot()
  match each(0..6) {
    0 => snapshot.meetings[0].slot = slot_at(1000)
    1 => snapshot.meetings[0].hall = 1
    2 => snapshot.meetings[0].is_pinned = true
    3 => snapshot.meetings.clear()
    4 => snapshot.meetings.push(meeting_at(3, ann, cogs, 1000))
    else => snapshot.people[ann].absences.push(slot_at(1000))
  }

  var restored = Show.restore(snapshot)
  expect restored.accept(proposal, at(800)) fails :stale(ann)
}

test "a proposal isn't stale if a snapshot is stored in another order, or has a new quota" {
  var show = sample_show(3)
  book(edit show, meeting_at(1, ann, bolt, 900))
  book(edit show, meeting_at(2, ann, cogs, 930))
  proposal = show.propose(request_for(3, ann, acme), at(800)).proposal

  var snapshot = show.snapshot()
  snapshot.meetings.reverse()
  snapshot.people[ann].role = :buyer(3)
  var restored = Show.restore(snapshot)
  restored.accept(proposal, at(800))
}

test "a snapshot that breaks a rule isn't restored" {
  var show = sample_show(3)
  book(edit show, meeting_at(1, ann, acme, 900))
  book(edit show, meeting_at(2, bob, acme, 930, hall: 1))
  var snapshot = show.snapshot()

  snapshot.venue.walks[0][1] = 11
  expect Show.restore(snapshot) fails :clash(MeetingId(2), MeetingId(1))
  snapshot.meetings[1].id = MeetingId(1)
  expect Show.restore(snapshot) fails :duplicate_meeting(MeetingId(1))
  snapshot.people.swap_remove(ann)
  expect Show.restore(snapshot) fails :unknown_person(ann)
  snapshot.people[bob].revision = each(-1, Int.max_value())
  expect Show.restore(snapshot) fails :impossible_revision(bob)
}

test "the highest revision that can be restored still has room to go up" {
  var snapshot = sample_show(1).snapshot()
  snapshot.people[ann].revision = 1 << 62
  var show = Show.restore(snapshot)
  book(edit show, meeting_at(1, ann, acme, 900))
  expect Show.restore(show.snapshot()) fails :impossible_revision(ann)
}

test "a proposal from before the walks were lengthened is checked against the new ones" {
  var show = sample_show(2)
  book(edit show, meeting_at(1, ann, bolt, 900))
  proposal = show.propose(request_for(2, ann, acme, hall: 1), at(800)).proposal
  var snapshot = show.snapshot()
  snapshot.venue.walks[0][1] = 11
  var restored = Show.restore(snapshot)
  expect restored.accept(proposal, at(800)) fails :clash(MeetingId(2), MeetingId(1))
}

test "shortfalls come in order of id, whatever order the people were stored in" {
  var snapshot = sample_show(1).snapshot()
  snapshot.people = Map.of_pairs(snapshot.people.into_list().reversed())
  expect Show.restore(snapshot).shortfalls() == sample_show(1).shortfalls()
}
