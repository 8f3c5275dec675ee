// A meeting, and the rule for when two of them can't both be held.

import ./person { Absence, PersonId, is_away, is_clear_of }
import ./venue { Hall, Span, Venue }

// The caller chooses the ids.
pub type MeetingId = distinct Int

pub data Meeting {
  id: MeetingId,
  buyer: PersonId,
  exhibitor: PersonId,
  hall: Hall,
  slot: Span,
  // A pinned meeting is never moved to make room for another.
  is_pinned: Bool = false,
}

pub fn Meeting.involves(self, person: PersonId) -> Bool { @buyer == person or @exhibitor == person }

// Says that someone who leaves `first` as it ends gets to `second` by its start.
pub spec fn arrives_in_time(venue: Venue, first: Meeting, second: Meeting) -> Bool {
  first.hall < venue.walks.size
    and second.hall < venue.walks[first.hall].size
    and first.slot.end + venue.walks[first.hall][second.hall] <= second.slot.start
}

// Says that nobody who is in both meetings would miss any part of either.
pub spec fn can_both_be_held(venue: Venue, a: Meeting, b: Meeting) -> Bool {
  if a.buyer == b.buyer
      or a.buyer == b.exhibitor
      or a.exhibitor == b.buyer
      or a.exhibitor == b.exhibitor {
    arrives_in_time(venue, a, b) or arrives_in_time(venue, b, a)
  }
}

// Returns true if someone is in both meetings, and couldn't get from one to the other in time.
pub fn clash(venue: Venue, a: Meeting, b: Meeting) -> Bool {
  require venue.has_hall(a.hall), venue.has_hall(b.hall)
  claim result == not can_both_be_held(venue, a, b)

  (b.involves(a.buyer) or b.involves(a.exhibitor))
    and Int(b.slot.start) - a.slot.end < venue.walks[a.hall][b.hall]
    and Int(a.slot.start) - b.slot.end < venue.walks[b.hall][a.hall]
}

// Says that the absent person would miss some of this meeting.
pub spec fn covers(absence: Absence, meeting: Meeting) -> Bool {
  meeting.involves(absence.person) and not is_clear_of(absence.spans, meeting.slot)
}

pub fn is_covered(meeting: Meeting, absence: Absence) -> Bool {
  claim result == covers(absence, meeting)

  meeting.involves(absence.person) and is_away(absence.spans, meeting.slot)
}
