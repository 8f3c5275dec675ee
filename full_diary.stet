// Notices a diary that's full, where no moves could make room. A search would use up all of its
// steps to find that out.

part proofs/full_diary

import ./meeting { Meeting, can_both_be_held }
import ./person { PersonId }
import ./problem { Problem }
import ./proposal { is_moved }
import ./request { Request, answers }
import ./timetable { Plan, Timetable, could_use_its_slot, is_available, suits_both }
import ./venue { Minute, Span }

pub spec fn either_is_full(timetable: Timetable, request: Request, now: Minute) -> Bool {
  is_full(timetable, request, request.buyer, now)
    or is_full(timetable, request, request.exhibitor, now)
}

// Says that the requested meeting, with this party's others that are still to come, would outnumber
// the slots that at least one of them could use.
spec fn is_full(timetable: Timetable, request: Request, person: PersonId, now: Minute) -> Bool {
  others = still_to_come(timetable, person, now)
  others.size + 1 > usable_slots(timetable, request, others, now).size
}

// A person's meetings that have a slot and haven't begun.
spec fn still_to_come(timetable: Timetable, person: PersonId, now: Minute) -> [Meeting] {
  opaque

  claim result.all_distinct(meeting => meeting.id)
  claim every meeting: Meeting {
    result.has(meeting) == is_to_come(timetable, person, now, meeting)
  }

  ids = timetable.show.meetings.keys().filter(
    id => timetable.held(id) is some(meeting) and is_to_come(timetable, person, now, meeting)
  )
  all = ids.map(id => timetable.held(id) else timetable.show.meetings[id])
  prove every at, id in ids { all[at].id == id and timetable.held(id) == all[at] }
  prove every meeting: Meeting {
    if is_to_come(timetable, person, now, meeting) { all.has(meeting) }
  } by {
    prove ids.has(meeting.id)
  }

  all
}

spec fn is_to_come(timetable: Timetable, person: PersonId, now: Minute, meeting: Meeting) -> Bool {
  timetable.held(meeting.id) == meeting and meeting.involves(person) and meeting.slot.start > now
}

// A slot that the venue lists twice counts once.
spec fn usable_slots(
  timetable: Timetable,
  request: Request,
  others: [Meeting],
  now: Minute,
) -> [Span] {
  without_repeats(timetable.show.venue.slots)
    .filter(slot => is_usable(timetable, request, others, slot, now))
}

// Says that the requested meeting, or one of the others, could use the slot.
spec fn is_usable(
  timetable: Timetable,
  request: Request,
  others: [Meeting],
  slot: Span,
  now: Minute,
) -> Bool {
  suits_both(timetable, request.buyer, request.exhibitor, slot, now) or any other in others {
    suits_both(timetable, other.buyer, other.exhibitor, slot, now)
  }
}

spec fn without_repeats(slots: [Span]) -> [Span] {
  claim result.all_distinct(slot => slot)
  claim every slot: Span { result.has(slot) == slots.has(slot) }

  last = slots.last() else return []
  rest = without_repeats(slots[..slots.size - 1])
  if rest.has(last) { rest } else { rest + [last] }
}

// Refuses a request if either party's diary is full.
pub fn check_neither_is_full(timetable: Timetable, request: Request, now: Minute) fails Problem {
  require timetable.show.people.has(request.buyer), timetable.show.people.has(request.exhibitor)
  proved require timetable.is_valid(now)
  claim if either_is_full(timetable, request, now) { fails :no_room } else { succeeds }

  // It turns nobody away for whom any number of moves could make room.
  claim if fails {
    every rival: Plan { not answers(rival, timetable, request, now) }
  }

  for person in [request.buyer, request.exhibitor] {
    if not has_spare_slot(timetable, request, person, now) {
      proof full_diary_has_no_plan(timetable, request, person, now)
      fail :no_room
    }
  }
}

// Returns true if a party has a free slot that the new meeting, or any of their others, could use.
fn has_spare_slot(timetable: Timetable, request: Request, person: PersonId, now: Minute) -> Bool {
  require timetable.show.people.has(request.buyer), timetable.show.people.has(request.exhibitor)
  proved require timetable.is_valid(now), person == request.buyer or person == request.exhibitor
  claim result == not is_full(timetable, request, person, now)

  to_come = meetings_to_come(timetable, person, now)
  proof is_full_unless_a_slot_is_spare(timetable, request, person, now, to_come)
  for at, slot in timetable.show.venue.slots {
    invariant are_taken_if_usable(
      timetable,
      request,
      to_come,
      timetable.show.venue.slots[..at],
      now,
    )

    if not is_available(timetable, person, slot, now) { continue }
    if to_come.any(meeting => meeting.slot == slot) { continue }
    if could_use_its_slot(timetable, request.at(slot), now) { return true }
    for meeting in to_come {
      if could_use_its_slot(timetable, Meeting { ..meeting, slot }, now) { return true }
    }
  }

  false
}

fn meetings_to_come(timetable: Timetable, person: PersonId, now: Minute) -> List<Meeting> {
  require timetable.show.people.has(person)
  claim every meeting: Meeting {
    result.has(meeting) == is_to_come(timetable, person, now, meeting)
  }

  held = timetable.show.booked[person].filter_map(id => timetable.get(id))
  prove every meeting: Meeting {
    if is_to_come(timetable, person, now, meeting) { held.has(meeting) }
  } by {
    prove timetable.show.booked[person].has(meeting.id)
  }

  held.filter(meeting => not meeting.slot.has_begun(now))
}
