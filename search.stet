// Looks for room for a new meeting. It only reads the show, and its answer is checked like any
// other proposal.

import ./changes { check_parties }
import ./diary { Show }
import ./meeting { Meeting, MeetingId, clash }
import ./person { PersonId, Revision, is_away }
import ./problem { Problem }
import ./proposal { Move, Proposal }
import ./venue { Hall, Minute, Span }

pub data Request {
  // The id that the meeting will have.
  id: MeetingId,
  buyer: PersonId,
  exhibitor: PersonId,
  hall: Hall,
  // The only slot that will do, if the time has been agreed. Unless the meeting is pinned, it may
  // still be moved later.
  slot: Span? = none,
  is_pinned: Bool = false,
}

fn Request.at(self, slot: Span) -> Meeting {
  Meeting {
    id: @id,
    buyer: @buyer,
    exhibitor: @exhibitor,
    hall: @hall,
    slot,
    is_pinned: @is_pinned,
  }
}

pub fn find_room(show: Show, request: Request, now: Minute) -> Proposal fails Problem {
  check_request(show, request, now)

  slots = show.venue.slots.filter(slot => request.slot is none or request.slot == slot)
  for slot in slots.sorted_by(slot => slot.start) {
    booking = request.at(slot)
    if is_free(show, booking, now) { return proposal_for(show, booking, []) }
  }

  fail :no_room
}

fn check_request(show: Show, request: Request, now: Minute) fails Problem {
  if show.meetings.has(request.id) { fail :duplicate_meeting(request.id) }
  check_parties(show, request.buyer, request.exhibitor, request.hall)
  slot = request.slot else return
  if not show.venue.slots.has(slot) { fail :unknown_slot(slot) }
  if slot.has_begun(now) { fail :too_late(request.id) }
}

fn is_free(show: Show, meeting: Meeting, now: Minute) -> Bool {
  [meeting.buyer, meeting.exhibitor].all(person => {
    is_available(show, person, meeting.slot, now)
      and not show.booked[person].any(id => clash(show.venue, meeting, show.meetings[id]))
  })
}

// Returns true if the person could use the slot, were it not for their other meetings.
fn is_available(show: Show, person: PersonId, slot: Span, now: Minute) -> Bool {
  not slot.has_begun(now) and not is_away(show.people[person].absences, slot)
}

fn proposal_for(show: Show, booking: Meeting, take moves: List<Move>) -> Proposal {
  var revisions = Map<PersonId, Revision>()
  for meeting in [booking] + moves.map(move => move.meeting) {
    for person in [meeting.buyer, meeting.exhibitor] {
      revisions[person] = show.people[person].revision
    }
  }

  Proposal { booking, moves, revisions }
}
