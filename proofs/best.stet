// Why the search misses nothing. Take any plan that keeps the rules. If it has all of a
// chain's meetings in the same slots, it has to move all that the chain displaced, so it has the
// next one in some opening, which the search goes on to try.

part of search

// Says that the plan books this meeting, or moves it to this slot.
spec fn puts(rival: Plan, meeting: Meeting) -> Bool {
  rival.booking == meeting or any move in rival.moves { move.moved() == meeting }
}

spec fn goes_through(rival: Plan, timetable: Timetable, now: Minute, placed: [Meeting]) -> Bool {
  timetable.allows(rival, now) and every meeting in placed { puts(rival, meeting) }
}

// Says that no plan has `meeting` after the chain, except longer ones if `needs_more_moves`.
spec fn is_dead_end(
  timetable: Timetable,
  now: Minute,
  placed: [Meeting],
  meeting: Meeting,
  max_moves: Int,
  needs_more_moves: Bool,
) -> Bool {
  every rival: Plan {
    if goes_through(rival, timetable, now, placed) and puts(rival, meeting) {
      needs_more_moves and rival.moves.size > max_moves
    }
  }
}

spec fn Search.has_ruled_out(
  self,
  timetable: Timetable,
  placed: [Meeting],
  openings: [Opening],
) -> Bool {
  every opening in openings {
    is_dead_end(timetable, @now, placed, opening.meeting, @max_moves, @needs_more_moves)
  }
}

proof fn moves_what_blocks(
  rival: Plan,
  timetable: Timetable,
  now: Minute,
  meeting: Meeting,
  id: MeetingId,
) {
  require timetable.allows(rival, now), puts(rival, meeting), blocks(timetable, id, meeting)
  claim is_moved(rival.moves, id) and timetable.held(id) is some(was) and can_move(was, now)
}

proof fn what_it_puts_is_open(rival: Plan, timetable: Timetable, now: Minute, meeting: Meeting) {
  require timetable.allows(rival, now), puts(rival, meeting)
  claim is_open(timetable, now, meeting)
}

proof fn too_long(
  timetable: Timetable,
  now: Minute,
  placed: [Meeting],
  displaced: [MeetingId],
  opening: Opening,
  max_moves: Int,
) {
  require is_chain(timetable, now, placed, displaced), is_opening(timetable, now, opening)
  require displaced.size + opening.in_the_way.count(id => not displaced.has(id)) > max_moves
  claim is_dead_end(timetable, now, placed, opening.meeting, max_moves, true)

  all = displaced + opening.in_the_way.filter(id => not displaced.has(id))

  // These are too many meetings, and the plan would have to move each of them.
  prove all.all_distinct(id => id) and all.size > max_moves
  prove every rival: Plan {
    if goes_through(rival, timetable, now, placed) and puts(rival, opening.meeting) {
      rival.moves.size > max_moves
    }
  } by {
    prove every id in displaced { is_moved(rival.moves, id) } by {
      if placed.first_where(meeting => blocks(timetable, id, meeting)) is some(meeting) {
        moves_what_blocks(rival, timetable, now, meeting, id)
      }
    }

    // That goes for those in the opening's way, as well as those that the chain displaced.
    prove every id in opening.in_the_way { is_moved(rival.moves, id) }

    at_least_as_many_moves(rival, all)
  }
}

proof fn at_least_as_many_moves(rival: Plan, ids: [MeetingId]) {
  require ids.all_distinct(id => id), every id in ids { is_moved(rival.moves, id) }
  claim ids.size <= rival.moves.size

  pigeonhole(ids, id => id, rival.moves.map(move => move.meeting.id))
}

proof fn clashes_with_chain(
  timetable: Timetable,
  now: Minute,
  placed: [Meeting],
  displaced: [MeetingId],
  meeting: Meeting,
  max_moves: Int,
  needs_more_moves: Bool,
) {
  require is_chain(timetable, now, placed, displaced),
    belongs_at(timetable, displaced, placed.size, meeting)
  require any other in placed { not can_both_be_held(timetable.show.venue, meeting, other) }
  claim is_dead_end(timetable, now, placed, meeting, max_moves, needs_more_moves)

  other = placed.first_where(each => not can_both_be_held(timetable.show.venue, meeting, each))
    else return
  prove other.id != meeting.id
}

// A plan that goes through a chain puts each displaced meeting in one of its openings.
proof fn takes_an_opening(
  rival: Plan,
  timetable: Timetable,
  now: Minute,
  placed: [Meeting],
  displaced: [MeetingId],
  id: MeetingId,
  openings: [Opening],
) {
  require is_chain(timetable, now, placed, displaced), goes_through(rival, timetable, now, placed)
  require displaced.has(id), are_openings_for(timetable, now, id, openings)
  claim any opening in openings { puts(rival, opening.meeting) }

  blocked = placed.first_where(meeting => blocks(timetable, id, meeting)) else return
  moves_what_blocks(rival, timetable, now, blocked, id)
  move = rival.moves.first_where(each => each.meeting.id == id) else return
  prove timetable.held(id) == move.meeting and puts(rival, move.moved())
  what_it_puts_is_open(rival, timetable, now, move.moved())
  prove move.to != move.meeting.slot and timetable.show.venue.slots.has(move.to)
}

proof fn nowhere_to_go(
  search: Search,
  timetable: Timetable,
  placed: [Meeting],
  meeting: Meeting,
  id: MeetingId,
  openings: [Opening],
) {
  require is_chain(timetable, search.now, placed + [meeting], search.displaced),
    search.displaced.has(id)
  require are_openings_for(timetable, search.now, id, openings),
    search.has_ruled_out(timetable, placed + [meeting], openings)
  claim is_dead_end(
    timetable, search.now, placed, meeting, search.max_moves, search.needs_more_moves,
  )

  prove every rival: Plan {
    if goes_through(rival, timetable, search.now, placed) and puts(rival, meeting) {
      search.needs_more_moves and rival.moves.size > search.max_moves
    }
  } by {
    takes_an_opening(
      rival,
      timetable,
      search.now,
      placed + [meeting],
      search.displaced,
      id,
      openings,
    )
  }
}

// Says that the openings are all that the request could have, with the nearest first.
spec fn are_first_openings(
  timetable: Timetable,
  now: Minute,
  request: Request,
  ideal: Minute,
  openings: [Opening],
) -> Bool {
  (every opening in openings { is_as_requested(opening.meeting, request) })
    and is_nearest_first(openings.map(opening => opening.meeting), ideal)
    and every meeting: Meeting {
      if is_as_requested(meeting, request) and is_open(timetable, now, meeting) {
        has_opening(openings, meeting)
      }
    }
}

spec fn is_nearest_first(meetings: [Meeting], ideal: Minute) -> Bool {
  every j in 0..meetings.size {
    every i in 0..j { not is_nearer(meetings[j].slot, meetings[i].slot, ideal) }
  }
}

proof fn all_ruled_out(
  search: Search,
  timetable: Timetable,
  request: Request,
  ideal: Minute,
  openings: [Opening],
) {
  require are_first_openings(timetable, search.now, request, ideal, openings),
    search.has_ruled_out(timetable, [], openings)
  claim every rival: Plan {
    if answers(rival, timetable, request, search.now) {
      search.needs_more_moves and rival.moves.size > search.max_moves
    }
  }
}

proof fn nearer_ones_ruled_out(
  search: Search,
  timetable: Timetable,
  request: Request,
  ideal: Minute,
  openings: [Opening],
  booking: Meeting,
) {
  require are_first_openings(timetable, search.now, request, ideal, openings)
  require any at in 0..openings.size {
    openings[at].meeting == booking and search.has_ruled_out(timetable, [], openings[..at])
  }

  claim every rival: Plan {
    if answers(rival, timetable, request, search.now)
        and is_nearer(rival.booking.slot, booking.slot, ideal) {
      rival.moves.size > search.max_moves
    }
  }
}
