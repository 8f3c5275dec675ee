// Why the search misses nothing. Take any proposal that would be accepted. If it has all of a
// chain's meetings in the same slots, it has to move all that the chain displaced, so it has the
// next one in some opening, which the search goes on to try.

part of search

// Says that the proposal books this meeting, or moves it to this slot.
spec fn puts(rival: Proposal, meeting: Meeting) -> Bool {
  rival.booking == meeting or any move in rival.moves { move.moved() == meeting }
}

spec fn goes_through(rival: Proposal, show: Show, now: Minute, placed: [Meeting]) -> Bool {
  is_acceptable(rival, show, now) and every meeting in placed { puts(rival, meeting) }
}

// Says that no proposal has `meeting` after the chain, except longer ones if `needs_more_moves`.
spec fn is_dead_end(
  show: Show,
  now: Minute,
  placed: [Meeting],
  meeting: Meeting,
  max_moves: Int,
  needs_more_moves: Bool,
) -> Bool {
  every rival: Proposal {
    if goes_through(rival, show, now, placed) and puts(rival, meeting) {
      needs_more_moves and rival.moves.size > max_moves
    }
  }
}

spec fn Search.has_ruled_out(self, show: Show, placed: [Meeting], openings: [Opening]) -> Bool {
  every opening in openings {
    is_dead_end(show, @now, placed, opening.meeting, @max_moves, @needs_more_moves)
  }
}

proof fn what_it_puts_has_room(rival: Proposal, show: Show, now: Minute, meeting: Meeting) {
  require is_acceptable(rival, show, now), puts(rival, meeting)
  claim has_room(rival, show, meeting) and meeting.slot.start > now
}

proof fn moves_what_blocks(
  rival: Proposal,
  show: Show,
  now: Minute,
  meeting: Meeting,
  id: MeetingId,
) {
  require is_acceptable(rival, show, now), puts(rival, meeting), blocks(show, id, meeting)
  claim is_moved(rival.moves, id) and can_move(show.meetings[id], now)
}

proof fn what_it_puts_is_open(rival: Proposal, show: Show, now: Minute, meeting: Meeting) {
  require is_acceptable(rival, show, now), puts(rival, meeting)
  claim is_open(show, now, meeting)

  what_it_puts_has_room(rival, show, now, meeting)
}

proof fn too_long(
  show: Show,
  now: Minute,
  placed: [Meeting],
  displaced: [MeetingId],
  opening: Opening,
  max_moves: Int,
) {
  require is_chain(show, now, placed, displaced), is_opening(show, now, opening)
  require displaced.size + opening.in_the_way.count(id => not displaced.has(id)) > max_moves
  claim is_dead_end(show, now, placed, opening.meeting, max_moves, true)

  all = displaced + opening.in_the_way.filter(id => not displaced.has(id))

  // These are too many meetings, and the proposal would have to move each of them.
  prove all.all_distinct(id => id) and all.size > max_moves
  prove every rival: Proposal {
    if goes_through(rival, show, now, placed) and puts(rival, opening.meeting) {
      rival.moves.size > max_moves
    }
  } by {
    prove every id in displaced { is_moved(rival.moves, id) } by {
      if placed.first_where(meeting => blocks(show, id, meeting)) is some(meeting) {
        moves_what_blocks(rival, show, now, meeting, id)
      }
    }

    // That goes for those in the opening's way, as well as those that the chain displaced.
    prove every id in opening.in_the_way { is_moved(rival.moves, id) } by {
      moves_what_blocks(rival, show, now, opening.meeting, id)
    }

    at_least_as_many_moves(rival, all)
  }
}

proof fn at_least_as_many_moves(rival: Proposal, ids: [MeetingId]) {
  require ids.all_distinct(id => id), every id in ids { is_moved(rival.moves, id) }
  claim ids.size <= rival.moves.size

  pigeonhole(ids, id => id, rival.moves.map(move => move.meeting.id))
}

proof fn clashes_with_chain(
  show: Show,
  now: Minute,
  placed: [Meeting],
  displaced: [MeetingId],
  meeting: Meeting,
  max_moves: Int,
  needs_more_moves: Bool,
) {
  require is_chain(show, now, placed, displaced), belongs_at(show, displaced, placed.size, meeting)
  require any other in placed { not can_both_be_held(show.venue, meeting, other) }
  claim is_dead_end(show, now, placed, meeting, max_moves, needs_more_moves)

  other = placed.first_where(each => not can_both_be_held(show.venue, meeting, each)) else return
  prove other.id != meeting.id
}

// A proposal that goes through a chain puts each displaced meeting in one of its openings.
proof fn takes_an_opening(
  rival: Proposal,
  show: Show,
  now: Minute,
  placed: [Meeting],
  displaced: [MeetingId],
  id: MeetingId,
  openings: [Opening],
) {
  require is_chain(show, now, placed, displaced), goes_through(rival, show, now, placed)
  require displaced.has(id), are_openings_for(show, now, id, openings)
  claim any opening in openings { puts(rival, opening.meeting) }

  blocked = placed.first_where(meeting => blocks(show, id, meeting)) else return
  moves_what_blocks(rival, show, now, blocked, id)
  move = rival.moves.first_where(each => each.meeting.id == id) else return
  prove move.meeting == show.meetings[id] and puts(rival, move.moved())
  what_it_puts_is_open(rival, show, now, move.moved())
  prove move.to != move.meeting.slot and show.venue.slots.has(move.to)
}

proof fn nowhere_to_go(
  search: Search,
  show: Show,
  placed: [Meeting],
  meeting: Meeting,
  id: MeetingId,
  openings: [Opening],
) {
  require is_chain(show, search.now, placed + [meeting], search.displaced), search.displaced.has(id)
  require are_openings_for(show, search.now, id, openings),
    search.has_ruled_out(show, placed + [meeting], openings)
  claim is_dead_end(show, search.now, placed, meeting, search.max_moves, search.needs_more_moves)

  prove every rival: Proposal {
    if goes_through(rival, show, search.now, placed) and puts(rival, meeting) {
      search.needs_more_moves and rival.moves.size > search.max_moves
    }
  } by {
    takes_an_opening(rival, show, search.now, placed + [meeting], search.displaced, id, openings)
  }
}

// Says that the openings are all that the request could have, with the earliest first.
spec fn are_first_openings(show: Show, now: Minute, request: Request, openings: [Opening]) -> Bool {
  (every opening in openings { is_as_requested(opening.meeting, request) })
    and is_in_time_order(openings)
    and every meeting: Meeting {
      if is_as_requested(meeting, request) and is_open(show, now, meeting) {
        has_opening(openings, meeting)
      }
    }
}

spec fn is_earliest_first(meetings: [Meeting]) -> Bool {
  every j in 0..meetings.size {
    every i in 0..j { meetings[i].slot.start <= meetings[j].slot.start }
  }
}

spec fn is_in_time_order(openings: [Opening]) -> Bool {
  every j in 0..openings.size {
    every i in 0..j {
      openings[i].meeting.slot.start <= openings[j].meeting.slot.start
    }
  }
}

proof fn all_ruled_out(search: Search, show: Show, request: Request, openings: [Opening]) {
  require are_first_openings(show, search.now, request, openings),
    search.has_ruled_out(show, [], openings)
  claim every rival: Proposal {
    if would_do(rival, show, request, search.now) {
      search.needs_more_moves and rival.moves.size > search.max_moves
    }
  }
}

proof fn earlier_ones_ruled_out(
  search: Search,
  show: Show,
  request: Request,
  openings: [Opening],
  booking: Meeting,
) {
  require are_first_openings(show, search.now, request, openings)
  require any at in 0..openings.size {
    openings[at].meeting == booking and search.has_ruled_out(show, [], openings[..at])
  }

  claim every rival: Proposal {
    if would_do(rival, show, request, search.now)
        and rival.booking.slot.start < booking.slot.start {
      rival.moves.size > search.max_moves
    }
  }
}

// Says that no proposal could book this person another meeting.
spec fn is_beyond_help(show: Show, person: PersonId, now: Minute) -> Bool {
  every rival: Proposal {
    if is_acceptable(rival, show, now) { not rival.booking.involves(person) }
  }
}

proof fn no_spare_slot(show: Show, person: PersonId, now: Minute) {
  require show.people.has(person)

  spec to_come = show.booked[person].keys().filter(id => show.meetings[id].slot.start > now)
  spec slots = show.venue.slots.filter(
    slot => slot.start > now and is_clear_of(show.people[person].absences, slot)
  )
  claim if to_come.size >= slots.size { is_beyond_help(show, person, now) }

  prove every rival: Proposal {
    if is_acceptable(rival, show, now) and rival.booking.involves(person) {
      to_come.size < slots.size
    }
  } by {
    needs_a_spare_slot(rival, show, now, person, to_come, slots)
  }
}

// Where a booked meeting would be once the proposal was accepted.
spec fn after(rival: Proposal, meeting: Meeting) -> Meeting {
  move = rival.moves.first_where(each => each.meeting.id == meeting.id) else return meeting
  move.moved()
}

// Each of a person's meetings to come needs a slot of its own, and so does the new one.
proof fn needs_a_spare_slot(
  rival: Proposal,
  show: Show,
  now: Minute,
  person: PersonId,
  to_come: [MeetingId],
  slots: [Span],
) {
  require is_acceptable(rival, show, now), rival.booking.involves(person)
  require to_come.all_distinct(id => id)
  require every id in to_come {
    show.meetings.has(id)
      and show.meetings[id].involves(person)
      and show.meetings[id].slot.start > now
  }

  require every slot in show.venue.slots {
    if slot.start > now and is_clear_of(show.people[person].absences, slot) { slots.has(slot) }
  }

  claim to_come.size < slots.size

  meetings = to_come.map(id => after(rival, show.meetings[id])) + [rival.booking]
  prove every at, id in to_come {
    meetings[at].id == id
      and meetings[at].involves(person)
      and slots.has(meetings[at].slot)
      and can_both_be_held(show.venue, rival.booking, meetings[at])
  } by {
    is_still_held(rival, show, now, show.meetings[id])
  }

  prove every j in 0..to_come.size {
    every i in 0..j { meetings[i].slot != meetings[j].slot }
  } by {
    are_still_apart(rival, show, now, show.meetings[to_come[i]], show.meetings[to_come[j]])
  }

  pigeonhole(meetings, meeting => meeting.slot, slots)
}

proof fn is_still_held(rival: Proposal, show: Show, now: Minute, meeting: Meeting) {
  require is_acceptable(rival, show, now),
    show.meetings.get(meeting.id) == meeting,
    meeting.slot.start > now
  claim is_copy_of(show, meeting.id, after(rival, meeting))
  claim can_be_held(show.venue, show.people, after(rival, meeting))
    and after(rival, meeting).slot.start > now
  claim can_both_be_held(show.venue, rival.booking, after(rival, meeting))
}

proof fn are_still_apart(rival: Proposal, show: Show, now: Minute, a: Meeting, b: Meeting) {
  require is_acceptable(rival, show, now),
    show.meetings.get(a.id) == a,
    show.meetings.get(b.id) == b,
    a.id != b.id
  claim can_both_be_held(show.venue, after(rival, a), after(rival, b))

  if is_moved(rival.moves, b.id) { what_it_puts_has_room(rival, show, now, after(rival, b)) }
}
