// The copies of diaries that a proposal carries, which show whether those have changed since.

import ./diary { Show }
import ./meeting { Meeting, MeetingId }
import ./person { Person, PersonId, Revision }
import ./problem { Problem }
import ./venue { Span }

// One person's diary at some moment. The revision shows a change that was undone. The rest shows
// one that the revision can't, since an older or an edited snapshot may give it to another diary.
pub data DiaryCopy { revision: Revision, absences: List<Span>, meetings: Map<MeetingId, Meeting> }

// Says that the copy is of this person's diary as it is now.
pub spec fn is_current(diary: DiaryCopy, show: Show, person: PersonId) -> Bool {
  show.people.has(person)
    and diary.revision == show.people[person].revision
    and diary.absences == show.people[person].absences
    and (every id, meeting in diary.meetings {
      meeting.involves(person) and show.meetings.get(id) == meeting
    })
    and every id, meeting in show.meetings {
      if meeting.involves(person) { diary.meetings.has(id) }
    }
}

pub fn copy_diary(show: Show, person: PersonId) -> DiaryCopy {
  require show.people.has(person)
  claim is_current(result, show, person)

  var meetings = Map<MeetingId, Meeting>()
  ids = show.booked[person].keys()
  for at, id in ids {
    invariant every done: MeetingId {
      meetings.get(done) == if ids[..at].has(done) { show.meetings.get(done) } else { none }
    }

    meetings[id] = show.meetings[id]
  }

  Person { revision, absences, .. } = show.people[person]
  DiaryCopy { revision, absences, meetings }
}

// Says that a proposal's copies have this person's diary as it is now.
pub spec fn has_seen_diary(
  diaries: Map<PersonId, DiaryCopy>,
  show: Show,
  person: PersonId,
) -> Bool {
  diaries.has(person) and is_current(diaries[person], show, person)
}

// Says that a proposal's copies have both parties' diaries as they are now.
pub spec fn has_seen(diaries: Map<PersonId, DiaryCopy>, show: Show, meeting: Meeting) -> Bool {
  has_seen_diary(diaries, show, meeting.buyer) and has_seen_diary(diaries, show, meeting.exhibitor)
}

pub fn check_seen(show: Show, diaries: Map<PersonId, DiaryCopy>, meeting: Meeting) fails Problem {
  claim succeeds == has_seen(diaries, show, meeting)
  claim if show.people.has(meeting.buyer) and show.people.has(meeting.exhibitor) {
    succeeds or fails :stale(_)
  }

  claim if fails :stale(person) {
    meeting.involves(person)
      and show.people.has(person)
      and not has_seen_diary(diaries, show, person)
  }

  for id in [meeting.buyer, meeting.exhibitor] { check_seen_diary(show, diaries, id) }
}

pub fn check_seen_diary(show: Show, diaries: Map<PersonId, DiaryCopy>, id: PersonId) fails Problem {
  claim succeeds == has_seen_diary(diaries, show, id)

  if not show.people.has(id) { fail :unknown_person(id) }
  if diaries.get(id) != copy_diary(show, id) { fail :stale(id) }
}
