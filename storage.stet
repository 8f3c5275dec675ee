// Turns a show into plain data for the caller to store, and back.

part of diary

pub data Snapshot { venue: Venue, people: Map<PersonId, Person>, meetings: List<Meeting> }

// Leaves room for more changes than a diary could ever have, so that counting them can't overflow.
pub const max_stored_revision = 1 << 62

// Says that the snapshot has all that the show holds, each meeting once, and nothing else.
pub spec fn is_snapshot_of(snapshot: Snapshot, show: Show) -> Bool {
  snapshot.venue == show.venue
    and identical(snapshot.people, show.people)
    and snapshot.meetings.size == show.meetings.size
    and (every meeting in snapshot.meetings { show.meetings.get(meeting.id) == meeting })
    and every _, meeting in show.meetings { snapshot.meetings.has(meeting) }
}

// Says that a snapshot's meetings keep the rules of a show.
pub spec fn keeps_the_rules(
  venue: Venue,
  people: Map<PersonId, Person>,
  meetings: [Meeting],
) -> Bool {
  every j in 0..meetings.size {
    can_be_held(venue, people, meetings[j]) and every i in 0..j {
      meetings[i].id != meetings[j].id and can_both_be_held(venue, meetings[j], meetings[i])
    }
  }
}

pub spec fn has_possible_revisions(people: Map<PersonId, Person>) -> Bool {
  every _, person in people { 0 <= person.revision <= max_stored_revision }
}

export fn Show.snapshot(self) -> Snapshot {
  claim is_snapshot_of(result, self)
  claim keeps_the_rules(result.venue, result.people, result.meetings)

  Snapshot { venue: @venue, people: @people, meetings: @meetings.values() }
}

// Rebuilds a show, and checks each meeting as if it were being booked. The revisions are kept, so a
// proposal from before the snapshot is accepted or refused just as it would have been.
export fn Show.restore(snapshot: Snapshot) -> Show fails Problem {
  claim succeeds
    == (has_possible_revisions(snapshot.people)
      and keeps_the_rules(snapshot.venue, snapshot.people, snapshot.meetings))
  claim if succeeds { is_snapshot_of(snapshot, result) }

  var booked = Map<PersonId, Set<MeetingId>>()
  for id, person in snapshot.people {
    if not 0 <= person.revision <= max_stored_revision { fail :impossible_revision(id) }
    booked[id] = Set()
  }

  var show = Show { venue: snapshot.venue, people: snapshot.people, meetings: Map(), booked }
  for at, meeting in snapshot.meetings {
    invariant show.meetings.size == at
    invariant show.venue == snapshot.venue and identical(show.people, snapshot.people)
    invariant keeps_the_rules(snapshot.venue, snapshot.people, snapshot.meetings[..at])
    invariant every done in snapshot.meetings[..at] { show.meetings.get(done.id) == done }
    invariant every _, held in show.meetings { snapshot.meetings[..at].has(held) }

    put_back(edit show, meeting)
  }

  show
}

// Unlike a booking, this leaves the revisions alone.
fn put_back(edit show: Show, meeting: Meeting) fails Problem {
  claim show.venue == old show.venue and identical(show.people, old show.people)
  claim succeeds
    == (not (old show.meetings).has(meeting.id)
      and can_be_held(show.venue, show.people, meeting)
      and every _, other in old show.meetings { can_both_be_held(show.venue, meeting, other) })
  claim if succeeds {
    show.meetings.size == old show.meetings.size + 1 and every id: MeetingId {
      show.meetings.get(id)
        == if id == meeting.id { some(meeting) } else { (old show.meetings).get(id) }
    }
  }

  if show.meetings.has(meeting.id) { fail :duplicate_meeting(meeting.id) }
  var changes = Changes()
  changes[meeting.id] = meeting
  check_fit(show, changes)
  show.meetings[meeting.id] = meeting
  add_to_diaries(edit show.booked, changes)
}
