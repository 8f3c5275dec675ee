// A request for a meeting, and what it takes to answer one.

import ./changes { check_parties }
import ./diary { Show }
import ./meeting { Meeting, MeetingId }
import ./person { PersonId }
import ./problem { Problem }
import ./timetable { Plan, Timetable }
import ./venue { Hall, Minute, Span }

pub data Request {
  // The id that the meeting will have.
  id: MeetingId,
  buyer: PersonId,
  exhibitor: PersonId,
  hall: Hall,
  // The only slot that will do, if the time has been agreed. Unless the meeting is pinned, it may
  // still be moved later.
  slot: Span? = none,
  is_pinned: Bool = false,
}

pub fn Request.at(self, slot: Span) -> Meeting {
  Meeting {
    id: @id,
    buyer: @buyer,
    exhibitor: @exhibitor,
    hall: @hall,
    slot,
    is_pinned: @is_pinned,
  }
}

// Says that a meeting is the one that was asked for.
pub spec fn is_as_requested(booking: Meeting, request: Request) -> Bool {
  booking.id == request.id
    and booking.buyer == request.buyer
    and booking.exhibitor == request.exhibitor
    and booking.hall == request.hall
    and booking.is_pinned == request.is_pinned
    and (request.slot is none or request.slot == booking.slot)
}

// Says that a plan keeps the rules, and gives a slot to the meeting that was asked for.
pub spec fn answers(plan: Plan, timetable: Timetable, request: Request, now: Minute) -> Bool {
  timetable.allows(plan, now) and is_as_requested(plan.booking, request)
}

pub fn check_request(show: Show, request: Request, now: Minute) fails Problem {
  if show.meetings.has(request.id) { fail :duplicate_meeting(request.id) }
  check_parties(show, request.buyer, request.exhibitor, request.hall)
  slot = request.slot else return
  if not show.venue.slots.has(slot) { fail :unknown_slot(slot) }
  if slot.has_begun(now) { fail :too_late(request.id) }
}
