// Turns a show into plain data for the caller to store, and back.

part of diary

pub data Snapshot { venue: Venue, people: Map<PersonId, Person>, meetings: List<Meeting> }

// Leaves room for more changes than a diary could ever have, so that counting them can't overflow.
const max_stored_revision = 1 << 62

export fn Show.snapshot(self) -> Snapshot {
  Snapshot { venue: @venue, people: @people, meetings: @meetings.values() }
}

// Rebuilds a show, and checks each meeting as if it were being booked. The revisions are kept, so a
// proposal from before the snapshot is accepted or refused just as it would have been.
export fn Show.restore(snapshot: Snapshot) -> Show fails Problem {
  claim if succeeds {
    result.venue == snapshot.venue and result.people == snapshot.people
  }

  claim if succeeds {
    result.meetings.size == snapshot.meetings.size
      and every meeting in snapshot.meetings { result.meetings.get(meeting.id) == meeting }
  }

  var booked = Map<PersonId, Set<MeetingId>>()
  for id, person in snapshot.people {
    if not 0 <= person.revision <= max_stored_revision { fail :impossible_revision(id) }
    booked[id] = Set()
  }

  var show = Show { venue: snapshot.venue, people: snapshot.people, meetings: Map(), booked }
  for at, meeting in snapshot.meetings {
    invariant show.meetings.size == at

    put_back(edit show, meeting)
  }

  show
}

// Unlike a booking, this leaves the revisions alone.
fn put_back(edit show: Show, meeting: Meeting) fails Problem {
  claim show.venue == old show.venue and identical(show.people, old show.people)
  claim if succeeds {
    show.meetings.size == old show.meetings.size + 1
      and not (old show.meetings).has(meeting.id)
      and every id: MeetingId {
        show.meetings.get(id)
          == if id == meeting.id { some(meeting) } else { (old show.meetings).get(id) }
      }
  }

  if show.meetings.has(meeting.id) { fail :duplicate_meeting(meeting.id) }
  var changes = Changes()
  changes[meeting.id] = meeting
  check_fit(show, changes)
  show.meetings[meeting.id] = meeting
  add_to_diaries(edit show.booked, changes)
}
