// Why a diary is full just if it has no spare slot, and why no plan can then make room in it. Both
// are by counting, since each of a person's meetings needs a slot of its own.

part of full_diary

// A person's meetings to come are each in a slot of their own, which they could use.
proof fn each_has_its_own_slot(timetable: Timetable, person: PersonId, now: Minute) {
  spec to_come = still_to_come(timetable, person, now)

  require timetable.is_valid(now), timetable.show.people.has(person)

  claim every meeting in to_come {
    timetable.held(meeting.id) == meeting
      and meeting.involves(person)
      and meeting.slot.start > now
      and timetable.could_hold(meeting)
  }

  claim to_come.all_distinct(meeting => meeting.slot)
}

spec fn are_taken_if_usable(
  timetable: Timetable,
  request: Request,
  to_come: [Meeting],
  slots: [Span],
  now: Minute,
) -> Bool {
  every slot in slots {
    if is_usable(timetable, request, to_come, slot, now) {
      any meeting in to_come { meeting.slot == slot }
    }
  }
}

// A party's meetings and the new one outnumber the usable slots, unless one of those is free.
proof fn is_full_unless_a_slot_is_spare(
  timetable: Timetable,
  request: Request,
  person: PersonId,
  now: Minute,
  to_come: [Meeting],
) {
  require timetable.is_valid(now), timetable.show.people.has(person)
  require every meeting: Meeting {
    to_come.has(meeting) == is_to_come(timetable, person, now, meeting)
  }

  claim is_full(timetable, request, person, now)
    == are_taken_if_usable(timetable, request, to_come, timetable.show.venue.slots, now)

  each_has_its_own_slot(timetable, person, now)
  others = still_to_come(timetable, person, now)
  usable = usable_slots(timetable, request, others, now)
  taken = others.map(meeting => meeting.slot)
  prove every slot: Span {
    taken.has(slot) == any meeting in to_come { meeting.slot == slot }
  }

  prove every slot: Span {
    usable.has(slot)
      == (timetable.show.venue.slots.has(slot)
        and is_usable(timetable, request, to_come, slot, now))
  }

  pigeonhole(taken, slot => slot, usable)
  if every slot in usable { taken.has(slot) } { pigeonhole(usable, slot => slot, taken) }
}

proof fn full_diary_has_no_plan(
  timetable: Timetable,
  request: Request,
  person: PersonId,
  now: Minute,
) {
  require timetable.is_valid(now), person == request.buyer or person == request.exhibitor
  require is_full(timetable, request, person, now)
  claim every rival: Plan { not answers(rival, timetable, request, now) } by {
    if answers(rival, timetable, request, now) {
      needs_a_spare_slot(rival, timetable, request, person, now)
    }
  }
}

// Where a booked meeting would be once the plan was carried out.
spec fn after(rival: Plan, meeting: Meeting) -> Meeting {
  move = rival.moves.first_where(each => each.meeting.id == meeting.id) else return meeting
  move.moved()
}

// Each of a person's meetings to come needs a usable slot of its own, and so does the new one.
proof fn needs_a_spare_slot(
  rival: Plan,
  timetable: Timetable,
  request: Request,
  person: PersonId,
  now: Minute,
) {
  require timetable.is_valid(now), answers(rival, timetable, request, now)
  require rival.booking.involves(person)
  claim not is_full(timetable, request, person, now)

  each_has_its_own_slot(timetable, person, now)
  to_come = still_to_come(timetable, person, now)
  usable = usable_slots(timetable, request, to_come, now)
  meetings = to_come.map(meeting => after(rival, meeting)) + [rival.booking]
  prove every at, meeting in to_come {
    meetings[at].involves(person)
      and usable.has(meetings[at].slot)
      and can_both_be_held(timetable.show.venue, rival.booking, meetings[at])
  } by {
    is_still_held(rival, timetable, now, meeting)
  }

  prove every j in 0..to_come.size {
    every i in 0..j { meetings[i].slot != meetings[j].slot }
  } by {
    are_still_apart(rival, timetable, now, to_come[i], to_come[j])
  }

  prove usable.has(rival.booking.slot)
  pigeonhole(meetings, meeting => meeting.slot, usable)
}

proof fn is_still_held(rival: Plan, timetable: Timetable, now: Minute, meeting: Meeting) {
  require timetable.is_valid(now),
    timetable.allows(rival, now),
    timetable.held(meeting.id) == meeting,
    meeting.slot.start > now
  claim after(rival, meeting) == Meeting { ..meeting, slot: after(rival, meeting).slot }
  claim timetable.could_hold(after(rival, meeting)) and after(rival, meeting).slot.start > now
  claim can_both_be_held(timetable.show.venue, rival.booking, after(rival, meeting))
}

proof fn are_still_apart(rival: Plan, timetable: Timetable, now: Minute, a: Meeting, b: Meeting) {
  require timetable.is_valid(now),
    timetable.allows(rival, now),
    timetable.held(a.id) == a,
    timetable.held(b.id) == b,
    a.id != b.id
  claim can_both_be_held(timetable.show.venue, after(rival, a), after(rival, b))

  if is_moved(rival.moves, b.id) { prove timetable.has_room(rival, after(rival, b)) }
}
