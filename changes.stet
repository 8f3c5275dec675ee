// Decides whether some meetings can be put in the diaries, and puts them there. Every meeting
// that's booked or moved has to get past this.

import ./diary { Show, could_be_held }
import ./meeting { Meeting, MeetingId, can_both_be_held, clash }
import ./person { Absence, Person, PersonId, absences_of, is_away }
import ./problem { Problem }

// Meetings that are put in all at once. Each is new, or replaces the one that has its id.
pub type Changes = Map<MeetingId, Meeting>

// Says that each of the changes could be held, and would clash with no other meeting.
pub spec fn fits(show: Show, changes: Changes, absence: Absence?) -> Bool {
  every id, meeting in changes {
    could_be_held(show.venue, show.people, meeting, absence)
      and has_no_clash(show, changes, id, meeting)
  }
}

pub spec fn has_no_clash(show: Show, changes: Changes, id: MeetingId, meeting: Meeting) -> Bool {
  (every other_id, other in changes {
    other_id == id or can_both_be_held(show.venue, meeting, other)
  })
    and (every other_id, other in show.meetings {
      changes.has(other_id) or can_both_be_held(show.venue, meeting, other)
    })
}

// Says that each change is under its own id, and takes no meeting out of anyone's diary.
pub spec fn keeps_parties(show: Show, changes: Changes) -> Bool {
  every id, meeting in changes {
    meeting.id == id
      and if show.meetings.get(id) is some(was) {
        was.buyer == meeting.buyer and was.exhibitor == meeting.exhibitor
      }
  }
}

// Fails with the first reason why the changes don't fit.
pub fn check_fit(show: Show, changes: Changes, absence: Absence? = none) fails Problem {
  proved require keeps_parties(show, changes)
  claim succeeds == fits(show, changes, absence)
  claim never fails :stale(_)

  for _, meeting in changes { check_meeting(show, meeting, absence) }
  new_ids = changes.keys().filter(id => not show.meetings.has(id))
  for id, meeting in changes { check_clashes(show, changes, new_ids, id, meeting) }
}

// A meeting can only clash with a new one, or with one in its own parties' diaries. So the time
// that this takes doesn't depend on how many others are being moved.
fn check_clashes(
  show: Show,
  changes: Changes,
  new_ids: [MeetingId],
  id: MeetingId,
  meeting: Meeting,
) fails Problem {
  proved require keeps_parties(show, changes), changes.get(id) == meeting
  proved require every other: MeetingId {
    new_ids.has(other) == (changes.has(other) and not show.meetings.has(other))
  }

  proved require show.people.has(meeting.buyer), show.people.has(meeting.exhibitor)
  proved require every _, other in changes { other.hall < show.venue.walks.size }
  claim succeeds == has_no_clash(show, changes, id, meeting)
  claim never fails :stale(_)

  for other_id in new_ids {
    if other_id != id and clash(show.venue, meeting, changes[other_id]) {
      fail :clash(id, other_id)
    }
  }

  check_diary(show, meeting.buyer, meeting, changes)
  check_diary(show, meeting.exhibitor, meeting, changes)
}

// Checks that there's such a hall, such a buyer and such an exhibitor.
pub fn check_parties(show: Show, buyer: PersonId, exhibitor: PersonId, hall: Size) fails Problem {
  if not show.venue.has_hall(hall) { fail :unknown_hall(hall) }
  host = show.people.get(exhibitor) else fail :unknown_person(exhibitor)
  guest = show.people.get(buyer) else fail :unknown_person(buyer)
  if guest.role is not :buyer(_) { fail :not_a_buyer(buyer) }
  if host.role is not :exhibitor { fail :not_an_exhibitor(exhibitor) }
}

fn check_meeting(show: Show, meeting: Meeting, absence: Absence?) fails Problem {
  claim succeeds == could_be_held(show.venue, show.people, meeting, absence)
  claim never fails :stale(_)

  check_parties(show, meeting.buyer, meeting.exhibitor, meeting.hall)
  if not show.venue.slots.has(meeting.slot) { fail :unknown_slot(meeting.slot) }
  for person in [meeting.buyer, meeting.exhibitor] {
    if is_away(absences_of(show.people, absence, person), meeting.slot) {
      fail :away(person, meeting.id)
    }
  }
}

// Checks a meeting against the others in one person's diary, as they'd be after the changes.
fn check_diary(show: Show, person: PersonId, meeting: Meeting, changes: Changes) fails Problem {
  require show.people.has(person), show.venue.has_hall(meeting.hall)
  proved require every _, other in changes { other.hall < show.venue.walks.size }
  claim succeeds == every id, was in show.meetings {
    if was.involves(person) and id != meeting.id {
      can_both_be_held(show.venue, meeting, changes.get(id) else was)
    }
  }

  ids = show.booked[person]
  for id in ids {
    invariant every done in ids {
      _rest.has(done)
        or done == meeting.id
        or can_both_be_held(show.venue, meeting, changes.get(done) else show.meetings[done])
    }

    other = changes.get(id) else show.meetings[id]
    if id != meeting.id and clash(show.venue, meeting, other) { fail :clash(meeting.id, id) }
  }
}

// The functions from here on each bring one part of a Show up to date, once the changes are
// checked.

pub fn put_all(edit meetings: Map<MeetingId, Meeting>, changes: Changes) {
  claim every id: MeetingId {
    meetings.get(id) == if changes.has(id) { changes.get(id) } else { (old meetings).get(id) }
  }

  claim if changes.is_empty() { identical(meetings, old meetings) }

  for id, meeting in changes { meetings[id] = meeting }
}

pub fn add_to_diaries(edit booked: Map<PersonId, Set<MeetingId>>, changes: Changes) {
  proved require every _, meeting in changes {
    booked.has(meeting.buyer) and booked.has(meeting.exhibitor)
  }

  claim every person: PersonId { booked.has(person) == (old booked).has(person) }
  claim every person, ids in booked {
    every id: MeetingId {
      ids.has(id)
        == ((old booked)[person].has(id) or changes.has(id) and changes[id].involves(person))
    }
  }

  for id, meeting in changes {
    invariant every person: PersonId { booked.has(person) == (old booked).has(person) }
    invariant every person, ids in booked {
      every done: MeetingId {
        ids.has(done)
          == ((old booked)[person].has(done)
            or changes.has(done) and not _rest.has(done) and changes[done].involves(person))
      }
    }

    booked[meeting.buyer].add(id)
    booked[meeting.exhibitor].add(id)
  }
}

pub fn raise_revisions(edit people: Map<PersonId, Person>, changes: Changes) {
  proved require every _, meeting in changes {
    people.has(meeting.buyer) and people.has(meeting.exhibitor)
  }

  claim every id: PersonId { people.has(id) == (old people).has(id) }
  claim every id, was in old people {
    people[id].role == was.role
      and people[id].absences == was.absences
      and people[id].revision >= was.revision
  }

  claim every id, was in old people {
    (people[id].revision > was.revision) == any _, meeting in changes { meeting.involves(id) }
  }

  for _, meeting in changes {
    invariant every id: PersonId { people.has(id) == (old people).has(id) }
    invariant every id, was in old people {
      people[id].role == was.role
        and people[id].absences == was.absences
        and people[id].revision >= was.revision
    }

    invariant every id, was in old people {
      (people[id].revision > was.revision)
        == any key, done in changes { not _rest.has(key) and done.involves(id) }
    }

    people[meeting.buyer].revision += 1
    people[meeting.exhibitor].revision += 1
  }
}
