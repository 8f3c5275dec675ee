// Why the search misses nothing. Take any plan that keeps the rules. If it has all of a
// chain's meetings in the same slots, it has to move all that the chain displaced, so it has the
// next one in some opening, which the search goes on to try.

part of search

// Says that the plan books this meeting, or moves it to this slot.
spec fn puts(rival: Plan, meeting: Meeting) -> Bool {
  rival.booking == meeting or any move in rival.moves { move.moved() == meeting }
}

spec fn goes_through(rival: Plan, timetable: Timetable, now: Minute, placed: [Meeting]) -> Bool {
  timetable.allows(rival, now) and every meeting in placed { puts(rival, meeting) }
}

// Says that no plan has `meeting` after the chain, except longer ones if `needs_more_moves`.
spec fn is_dead_end(
  timetable: Timetable,
  now: Minute,
  placed: [Meeting],
  meeting: Meeting,
  max_moves: Int,
  needs_more_moves: Bool,
) -> Bool {
  every rival: Plan {
    if goes_through(rival, timetable, now, placed) and puts(rival, meeting) {
      needs_more_moves and rival.moves.size > max_moves
    }
  }
}

spec fn Search.has_ruled_out(
  self,
  timetable: Timetable,
  placed: [Meeting],
  openings: [Opening],
) -> Bool {
  every opening in openings {
    is_dead_end(timetable, @now, placed, opening.meeting, @max_moves, @needs_more_moves)
  }
}

proof fn what_it_puts_has_room(rival: Plan, timetable: Timetable, now: Minute, meeting: Meeting) {
  require timetable.allows(rival, now), puts(rival, meeting)
  claim timetable.has_room(rival, meeting) and meeting.slot.start > now
}

proof fn moves_what_blocks(
  rival: Plan,
  timetable: Timetable,
  now: Minute,
  meeting: Meeting,
  id: MeetingId,
) {
  require timetable.allows(rival, now), puts(rival, meeting), blocks(timetable, id, meeting)
  claim is_moved(rival.moves, id) and timetable.held(id) is some(was) and can_move(was, now)
}

proof fn what_it_puts_is_open(rival: Plan, timetable: Timetable, now: Minute, meeting: Meeting) {
  require timetable.allows(rival, now), puts(rival, meeting)
  claim is_open(timetable, now, meeting)
}

proof fn too_long(
  timetable: Timetable,
  now: Minute,
  placed: [Meeting],
  displaced: [MeetingId],
  opening: Opening,
  max_moves: Int,
) {
  require is_chain(timetable, now, placed, displaced), is_opening(timetable, now, opening)
  require displaced.size + opening.in_the_way.count(id => not displaced.has(id)) > max_moves
  claim is_dead_end(timetable, now, placed, opening.meeting, max_moves, true)

  all = displaced + opening.in_the_way.filter(id => not displaced.has(id))

  // These are too many meetings, and the plan would have to move each of them.
  prove all.all_distinct(id => id) and all.size > max_moves
  prove every rival: Plan {
    if goes_through(rival, timetable, now, placed) and puts(rival, opening.meeting) {
      rival.moves.size > max_moves
    }
  } by {
    prove every id in displaced { is_moved(rival.moves, id) } by {
      if placed.first_where(meeting => blocks(timetable, id, meeting)) is some(meeting) {
        moves_what_blocks(rival, timetable, now, meeting, id)
      }
    }

    // That goes for those in the opening's way, as well as those that the chain displaced.
    prove every id in opening.in_the_way { is_moved(rival.moves, id) }

    at_least_as_many_moves(rival, all)
  }
}

proof fn at_least_as_many_moves(rival: Plan, ids: [MeetingId]) {
  require ids.all_distinct(id => id), every id in ids { is_moved(rival.moves, id) }
  claim ids.size <= rival.moves.size

  pigeonhole(ids, id => id, rival.moves.map(move => move.meeting.id))
}

proof fn clashes_with_chain(
  timetable: Timetable,
  now: Minute,
  placed: [Meeting],
  displaced: [MeetingId],
  meeting: Meeting,
  max_moves: Int,
  needs_more_moves: Bool,
) {
  require is_chain(timetable, now, placed, displaced),
    belongs_at(timetable, displaced, placed.size, meeting)
  require any other in placed { not can_both_be_held(timetable.show.venue, meeting, other) }
  claim is_dead_end(timetable, now, placed, meeting, max_moves, needs_more_moves)

  other = placed.first_where(each => not can_both_be_held(timetable.show.venue, meeting, each))
    else return
  prove other.id != meeting.id
}

// A plan that goes through a chain puts each displaced meeting in one of its openings.
proof fn takes_an_opening(
  rival: Plan,
  timetable: Timetable,
  now: Minute,
  placed: [Meeting],
  displaced: [MeetingId],
  id: MeetingId,
  openings: [Opening],
) {
  require is_chain(timetable, now, placed, displaced), goes_through(rival, timetable, now, placed)
  require displaced.has(id), are_openings_for(timetable, now, id, openings)
  claim any opening in openings { puts(rival, opening.meeting) }

  blocked = placed.first_where(meeting => blocks(timetable, id, meeting)) else return
  moves_what_blocks(rival, timetable, now, blocked, id)
  move = rival.moves.first_where(each => each.meeting.id == id) else return
  prove timetable.held(id) == move.meeting and puts(rival, move.moved())
  what_it_puts_is_open(rival, timetable, now, move.moved())
  prove move.to != move.meeting.slot and timetable.show.venue.slots.has(move.to)
}

proof fn nowhere_to_go(
  search: Search,
  timetable: Timetable,
  placed: [Meeting],
  meeting: Meeting,
  id: MeetingId,
  openings: [Opening],
) {
  require is_chain(timetable, search.now, placed + [meeting], search.displaced),
    search.displaced.has(id)
  require are_openings_for(timetable, search.now, id, openings),
    search.has_ruled_out(timetable, placed + [meeting], openings)
  claim is_dead_end(
    timetable, search.now, placed, meeting, search.max_moves, search.needs_more_moves,
  )

  prove every rival: Plan {
    if goes_through(rival, timetable, search.now, placed) and puts(rival, meeting) {
      search.needs_more_moves and rival.moves.size > search.max_moves
    }
  } by {
    takes_an_opening(
      rival,
      timetable,
      search.now,
      placed + [meeting],
      search.displaced,
      id,
      openings,
    )
  }
}

// Says that the openings are all that the request could have, with the nearest first.
spec fn are_first_openings(
  timetable: Timetable,
  now: Minute,
  request: Request,
  ideal: Minute,
  openings: [Opening],
) -> Bool {
  (every opening in openings { is_as_requested(opening.meeting, request) })
    and is_in_order(openings, ideal)
    and every meeting: Meeting {
      if is_as_requested(meeting, request) and is_open(timetable, now, meeting) {
        has_opening(openings, meeting)
      }
    }
}

spec fn is_nearest_first(meetings: [Meeting], ideal: Minute) -> Bool {
  every j in 0..meetings.size {
    every i in 0..j { not is_nearer(meetings[j].slot, meetings[i].slot, ideal) }
  }
}

spec fn is_in_order(openings: [Opening], ideal: Minute) -> Bool {
  every j in 0..openings.size {
    every i in 0..j {
      not is_nearer(openings[j].meeting.slot, openings[i].meeting.slot, ideal)
    }
  }
}

proof fn all_ruled_out(
  search: Search,
  timetable: Timetable,
  request: Request,
  ideal: Minute,
  openings: [Opening],
) {
  require are_first_openings(timetable, search.now, request, ideal, openings),
    search.has_ruled_out(timetable, [], openings)
  claim every rival: Plan {
    if answers(rival, timetable, request, search.now) {
      search.needs_more_moves and rival.moves.size > search.max_moves
    }
  }
}

proof fn nearer_ones_ruled_out(
  search: Search,
  timetable: Timetable,
  request: Request,
  ideal: Minute,
  openings: [Opening],
  booking: Meeting,
) {
  require are_first_openings(timetable, search.now, request, ideal, openings)
  require any at in 0..openings.size {
    openings[at].meeting == booking and search.has_ruled_out(timetable, [], openings[..at])
  }

  claim every rival: Plan {
    if answers(rival, timetable, request, search.now)
        and is_nearer(rival.booking.slot, booking.slot, ideal) {
      rival.moves.size > search.max_moves
    }
  }
}

// Says that the requested meeting, with this party's that are to come, outnumber their slots.
spec fn overfills(timetable: Timetable, request: Request, person: PersonId, now: Minute) -> Bool {
  others = still_to_come(timetable, person, now)
  others.size + 1 > usable_slots(timetable, request, others, now).size
}

// A person's meetings that have a slot and haven't begun.
spec fn still_to_come(timetable: Timetable, person: PersonId, now: Minute) -> [Meeting] {
  opaque

  claim result.all_distinct(meeting => meeting.id)
  claim every meeting: Meeting {
    result.has(meeting) == is_to_come(timetable, person, now, meeting)
  }

  ids = timetable.show.meetings.keys().filter(
    id => timetable.held(id) is some(meeting) and is_to_come(timetable, person, now, meeting)
  )
  all = ids.map(id => timetable.held(id) else timetable.show.meetings[id])
  prove every at, id in ids { all[at].id == id and timetable.held(id) == all[at] }
  prove every meeting: Meeting {
    if is_to_come(timetable, person, now, meeting) { all.has(meeting) }
  } by {
    prove ids.has(meeting.id)
  }

  all
}

spec fn is_to_come(timetable: Timetable, person: PersonId, now: Minute, meeting: Meeting) -> Bool {
  timetable.held(meeting.id) == meeting and meeting.involves(person) and meeting.slot.start > now
}

// A slot that the venue lists twice counts once.
spec fn usable_slots(
  timetable: Timetable,
  request: Request,
  others: [Meeting],
  now: Minute,
) -> [Span] {
  without_repeats(timetable.show.venue.slots)
    .filter(slot => is_usable(timetable, request, others, slot, now))
}

// Says that the requested meeting, or one of the others, could use the slot.
spec fn is_usable(
  timetable: Timetable,
  request: Request,
  others: [Meeting],
  slot: Span,
  now: Minute,
) -> Bool {
  suits_both(timetable, request.buyer, request.exhibitor, slot, now) or any other in others {
    suits_both(timetable, other.buyer, other.exhibitor, slot, now)
  }
}

spec fn without_repeats(slots: [Span]) -> [Span] {
  claim result.all_distinct(slot => slot)
  claim every slot: Span { result.has(slot) == slots.has(slot) }

  last = slots.last() else return []
  rest = without_repeats(slots[..slots.size - 1])
  if rest.has(last) { rest } else { rest + [last] }
}

// Says that the slot hasn't begun, and that neither person would be away for it.
spec fn suits_both(
  timetable: Timetable,
  a: PersonId,
  b: PersonId,
  slot: Span,
  now: Minute,
) -> Bool {
  slot.start > now
    and would_be_there(timetable.show.people, timetable.absence, a, slot)
    and would_be_there(timetable.show.people, timetable.absence, b, slot)
}

// A person's meetings to come are each in a slot of their own, which they could use.
proof fn each_has_its_own_slot(timetable: Timetable, person: PersonId, now: Minute) {
  spec to_come = still_to_come(timetable, person, now)

  require timetable.is_valid(now), timetable.show.people.has(person)

  claim every meeting in to_come {
    timetable.held(meeting.id) == meeting
      and meeting.involves(person)
      and meeting.slot.start > now
      and timetable.could_hold(meeting)
  }

  claim to_come.all_distinct(meeting => meeting.slot)
}

spec fn are_taken_if_usable(
  timetable: Timetable,
  request: Request,
  to_come: [Meeting],
  slots: [Span],
  now: Minute,
) -> Bool {
  every slot in slots {
    if is_usable(timetable, request, to_come, slot, now) {
      any meeting in to_come { meeting.slot == slot }
    }
  }
}

// A party's meetings and the new one outnumber the usable slots, unless one of those is free.
proof fn overfills_unless_a_slot_is_spare(
  timetable: Timetable,
  request: Request,
  person: PersonId,
  now: Minute,
  to_come: [Meeting],
) {
  require timetable.is_valid(now), timetable.show.people.has(person)
  require every meeting: Meeting {
    to_come.has(meeting) == is_to_come(timetable, person, now, meeting)
  }

  claim overfills(timetable, request, person, now)
    == are_taken_if_usable(timetable, request, to_come, timetable.show.venue.slots, now)

  each_has_its_own_slot(timetable, person, now)
  others = still_to_come(timetable, person, now)
  usable = usable_slots(timetable, request, others, now)
  taken = others.map(meeting => meeting.slot)
  prove every slot: Span {
    taken.has(slot) == any meeting in to_come { meeting.slot == slot }
  }

  prove every slot: Span {
    usable.has(slot)
      == (timetable.show.venue.slots.has(slot)
        and is_usable(timetable, request, to_come, slot, now))
  }

  pigeonhole(taken, slot => slot, usable)
  if every slot in usable { taken.has(slot) } { pigeonhole(usable, slot => slot, taken) }
}

proof fn overfull_has_no_plan(
  timetable: Timetable,
  request: Request,
  person: PersonId,
  now: Minute,
) {
  require timetable.is_valid(now), person == request.buyer or person == request.exhibitor
  require overfills(timetable, request, person, now)
  claim every rival: Plan { not answers(rival, timetable, request, now) } by {
    if answers(rival, timetable, request, now) {
      needs_a_spare_slot(rival, timetable, request, person, now)
    }
  }
}

// Where a booked meeting would be once the plan was carried out.
spec fn after(rival: Plan, meeting: Meeting) -> Meeting {
  move = rival.moves.first_where(each => each.meeting.id == meeting.id) else return meeting
  move.moved()
}

// Each of a person's meetings to come needs a usable slot of its own, and so does the new one.
proof fn needs_a_spare_slot(
  rival: Plan,
  timetable: Timetable,
  request: Request,
  person: PersonId,
  now: Minute,
) {
  require timetable.is_valid(now), answers(rival, timetable, request, now)
  require rival.booking.involves(person)
  claim not overfills(timetable, request, person, now)

  each_has_its_own_slot(timetable, person, now)
  to_come = still_to_come(timetable, person, now)
  usable = usable_slots(timetable, request, to_come, now)
  meetings = to_come.map(meeting => after(rival, meeting)) + [rival.booking]
  prove every at, meeting in to_come {
    meetings[at].involves(person)
      and usable.has(meetings[at].slot)
      and can_both_be_held(timetable.show.venue, rival.booking, meetings[at])
  } by {
    is_still_held(rival, timetable, now, meeting)
  }

  prove every j in 0..to_come.size {
    every i in 0..j { meetings[i].slot != meetings[j].slot }
  } by {
    are_still_apart(rival, timetable, now, to_come[i], to_come[j])
  }

  prove usable.has(rival.booking.slot)
  pigeonhole(meetings, meeting => meeting.slot, usable)
}

proof fn is_still_held(rival: Plan, timetable: Timetable, now: Minute, meeting: Meeting) {
  require timetable.is_valid(now),
    timetable.allows(rival, now),
    timetable.held(meeting.id) == meeting,
    meeting.slot.start > now
  claim is_copy_of(timetable, meeting.id, after(rival, meeting))
  claim timetable.could_hold(after(rival, meeting)) and after(rival, meeting).slot.start > now
  claim can_both_be_held(timetable.show.venue, rival.booking, after(rival, meeting))
}

proof fn are_still_apart(rival: Plan, timetable: Timetable, now: Minute, a: Meeting, b: Meeting) {
  require timetable.is_valid(now),
    timetable.allows(rival, now),
    timetable.held(a.id) == a,
    timetable.held(b.id) == b,
    a.id != b.id
  claim can_both_be_held(timetable.show.venue, after(rival, a), after(rival, b))

  if is_moved(rival.moves, b.id) {
    what_it_puts_has_room(rival, timetable, now, after(rival, b))
  }
}
