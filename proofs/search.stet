// Why the search's answers are acceptable: what stays true of a chain as it grows.

part of search

// Says that the booked meeting `id` would have to give way to `meeting`.
spec fn blocks(timetable: Timetable, id: MeetingId, meeting: Meeting) -> Bool {
  id != meeting.id
    and timetable.held(id) is some(other)
    and not can_both_be_held(timetable.show.venue, meeting, other)
}

// Says that a meeting's slot, hall and parties are all the show's.
spec fn is_in_the_show(timetable: Timetable, meeting: Meeting) -> Bool {
  timetable.show.venue.slots.has(meeting.slot)
    and meeting.hall < timetable.show.venue.walks.size
    and timetable.show.people.get(meeting.buyer)?.role is some(:buyer(_))
    and timetable.show.people.get(meeting.exhibitor)?.role is some(:exhibitor)
}

// Says that a meeting could have its slot, if those in its way were moved.
spec fn is_open(timetable: Timetable, now: Minute, meeting: Meeting) -> Bool {
  timetable.could_hold(meeting) and meeting.slot.start > now and every id: MeetingId {
    if timetable.held(id) is some(other) and blocks(timetable, id, meeting) { can_move(other, now) }
  }
}

spec fn is_opening(timetable: Timetable, now: Minute, opening: Opening) -> Bool {
  is_open(timetable, now, opening.meeting)
    and opening.in_the_way.all_distinct(id => id)
    and every id: MeetingId {
      opening.in_the_way.has(id) == blocks(timetable, id, opening.meeting)
    }
}

// Says that these are the other meetings of either party, once each.
spec fn are_others_of(timetable: Timetable, meeting: Meeting, others: [Meeting]) -> Bool {
  others.all_distinct(other => other.id)
    and (every other in others { other.id != meeting.id and timetable.held(other.id) == other })
    and every id: MeetingId {
      if timetable.held(id) is some(other)
          and id != meeting.id
          and (other.involves(meeting.buyer) or other.involves(meeting.exhibitor)) {
        others.has(other)
      }
    }
}

spec fn has_opening(openings: [Opening], meeting: Meeting) -> Bool {
  any opening in openings { opening.meeting == meeting }
}

// Says that a meeting is the booked one `id`, in any slot.
spec fn is_copy_of(timetable: Timetable, id: MeetingId, meeting: Meeting) -> Bool {
  timetable.held(id) is some(was) and meeting == Meeting { ..was, slot: meeting.slot }
}

// Says that these are all the other slots that the booked meeting `id` could move to.
spec fn are_openings_for(
  timetable: Timetable,
  now: Minute,
  id: MeetingId,
  openings: [Opening],
) -> Bool {
  meeting = timetable.held(id) else return false
  (every opening in openings {
    is_opening(timetable, now, opening) and is_copy_of(timetable, id, opening.meeting)
  })
    and every slot in timetable.show.venue.slots {
      if slot != meeting.slot and is_open(timetable, now, Meeting { ..meeting, slot }) {
        has_opening(openings, Meeting { ..meeting, slot })
      }
    }
}

spec fn is_remembered_rightly(
  timetable: Timetable,
  now: Minute,
  known: Map<MeetingId, Frozen<List<Opening>>>,
) -> Bool {
  every id, openings in known { are_openings_for(timetable, now, id, openings) }
}

// Says that a meeting belongs at this position in a chain. The new one is first.
spec fn belongs_at(
  timetable: Timetable,
  displaced: [MeetingId],
  at: Int,
  meeting: Meeting,
) -> Bool {
  if at == 0 {
    timetable.held(meeting.id) is none
  } else {
    0 < at <= displaced.size and is_copy_of(timetable, displaced[at - 1], meeting)
  }
}

// Says that the placed meetings can all be held, and that `displaced` has just those in their way.
spec fn is_chain(
  timetable: Timetable,
  now: Minute,
  placed: [Meeting],
  displaced: [MeetingId],
) -> Bool {
  (every at, meeting in placed {
    is_open(timetable, now, meeting) and belongs_at(timetable, displaced, at, meeting)
  })
    and (every j in 0..placed.size {
      every i in 0..j { can_both_be_held(timetable.show.venue, placed[j], placed[i]) }
    })
    and displaced.all_distinct(id => id)
    and every id: MeetingId {
      displaced.has(id) == any meeting in placed { blocks(timetable, id, meeting) }
    }
}

proof fn chain_grows(
  timetable: Timetable,
  now: Minute,
  placed: [Meeting],
  displaced: [MeetingId],
  opening: Opening,
  grown: [MeetingId],
) {
  require is_chain(timetable, now, placed, displaced)
  require is_opening(timetable, now, opening),
    belongs_at(timetable, displaced, placed.size, opening.meeting)
  require every other in placed {
    can_both_be_held(timetable.show.venue, opening.meeting, other)
  }

  require displaced.is_prefix_of(grown), grown.all_distinct(id => id)
  require every id: MeetingId {
    grown.has(id) == (displaced.has(id) or opening.in_the_way.has(id))
  }

  claim is_chain(timetable, now, placed + [opening.meeting], grown)
}

// Says that the plan books the first of the meetings, and moves the rest to their slots.
spec fn carries_out(plan: Plan, timetable: Timetable, placed: [Meeting]) -> Bool {
  placed.size == plan.moves.size + 1
    and plan.booking == placed[0]
    and every at, move in plan.moves {
      timetable.held(placed[at + 1].id) == move.meeting and move.to == placed[at + 1].slot
    }
}

proof fn finished_chain_is_allowed(
  timetable: Timetable,
  now: Minute,
  placed: [Meeting],
  displaced: [MeetingId],
  plan: Plan,
) {
  require is_chain(timetable, now, placed, displaced), placed.size == displaced.size + 1
  require carries_out(plan, timetable, placed)
  claim timetable.allows(plan, now)

  prove every at, move in plan.moves {
    move.moved() == placed[at + 1] and move.meeting.id == displaced[at]
  }

  prove every id in displaced {
    is_moved(plan.moves, id) and timetable.held(id) is some(was) and can_move(was, now)
  }

  prove every meeting in placed { timetable.has_room(plan, meeting) }
}
