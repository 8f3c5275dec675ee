// Why the search's answers are acceptable: what stays true of a chain as it grows.

part of search

spec fn can_move(meeting: Meeting, now: Minute) -> Bool {
  not meeting.is_pinned and meeting.slot.start > now
}

// Says that the booked meeting `id` would have to give way to `meeting`.
spec fn blocks(show: Show, id: MeetingId, meeting: Meeting) -> Bool {
  id != meeting.id
    and show.meetings.has(id)
    and not can_both_be_held(show.venue, meeting, show.meetings[id])
}

// Says that a meeting's slot, hall and parties are all the show's.
spec fn is_in_the_show(show: Show, meeting: Meeting) -> Bool {
  show.venue.slots.has(meeting.slot)
    and meeting.hall < show.venue.walks.size
    and show.people.get(meeting.buyer)?.role is some(:buyer(_))
    and show.people.get(meeting.exhibitor)?.role is some(:exhibitor)
}

// Says that a meeting could have its slot, if those in its way were moved.
spec fn is_open(show: Show, now: Minute, meeting: Meeting) -> Bool {
  can_be_held(show.venue, show.people, meeting)
    and meeting.slot.start > now
    and every id, other in show.meetings {
      if blocks(show, id, meeting) { can_move(other, now) }
    }
}

spec fn is_opening(show: Show, now: Minute, opening: Opening) -> Bool {
  is_open(show, now, opening.meeting)
    and opening.in_the_way.all_distinct(id => id)
    and every id: MeetingId {
      opening.in_the_way.has(id) == blocks(show, id, opening.meeting)
    }
}

// Says that these are the other meetings of either party, once each.
spec fn are_others_of(show: Show, meeting: Meeting, others: [Meeting]) -> Bool {
  others.all_distinct(other => other.id)
    and (every other in others {
      other.id != meeting.id and show.meetings.get(other.id) == other
    })
    and every id, other in show.meetings {
      if id != meeting.id and (other.involves(meeting.buyer) or other.involves(meeting.exhibitor)) {
        others.has(other)
      }
    }
}

spec fn has_opening(openings: [Opening], meeting: Meeting) -> Bool {
  any opening in openings { opening.meeting == meeting }
}

// Says that a meeting is the booked one `id`, in any slot.
spec fn is_copy_of(show: Show, id: MeetingId, meeting: Meeting) -> Bool {
  show.meetings.has(id) and meeting == Meeting { ..show.meetings[id], slot: meeting.slot }
}

// Says that these are all the other slots that the booked meeting `id` could move to.
spec fn are_openings_for(show: Show, now: Minute, id: MeetingId, openings: [Opening]) -> Bool {
  meeting = show.meetings.get(id) else return false
  (every opening in openings {
    is_opening(show, now, opening) and is_copy_of(show, id, opening.meeting)
  })
    and every slot in show.venue.slots {
      if slot != meeting.slot and is_open(show, now, Meeting { ..meeting, slot }) {
        has_opening(openings, Meeting { ..meeting, slot })
      }
    }
}

spec fn is_remembered_rightly(
  show: Show,
  now: Minute,
  known: Map<MeetingId, Frozen<List<Opening>>>,
) -> Bool {
  every id, openings in known { are_openings_for(show, now, id, openings) }
}

// Says that a meeting belongs at this position in a chain. The new one is first.
spec fn belongs_at(show: Show, displaced: [MeetingId], at: Int, meeting: Meeting) -> Bool {
  if at == 0 {
    not show.meetings.has(meeting.id)
  } else {
    0 < at <= displaced.size and is_copy_of(show, displaced[at - 1], meeting)
  }
}

// Says that the placed meetings can all be held, and that `displaced` has just those in their way.
spec fn is_chain(show: Show, now: Minute, placed: [Meeting], displaced: [MeetingId]) -> Bool {
  (every at, meeting in placed {
    is_open(show, now, meeting) and belongs_at(show, displaced, at, meeting)
  })
    and (every j in 0..placed.size {
      every i in 0..j { can_both_be_held(show.venue, placed[j], placed[i]) }
    })
    and displaced.all_distinct(id => id)
    and every id: MeetingId {
      displaced.has(id) == any meeting in placed { blocks(show, id, meeting) }
    }
}

proof fn chain_grows(
  show: Show,
  now: Minute,
  placed: [Meeting],
  displaced: [MeetingId],
  opening: Opening,
  grown: [MeetingId],
) {
  require is_chain(show, now, placed, displaced)
  require is_opening(show, now, opening), belongs_at(show, displaced, placed.size, opening.meeting)
  require every other in placed { can_both_be_held(show.venue, opening.meeting, other) }
  require displaced.is_prefix_of(grown), grown.all_distinct(id => id)
  require every id: MeetingId {
    grown.has(id) == (displaced.has(id) or opening.in_the_way.has(id))
  }

  claim is_chain(show, now, placed + [opening.meeting], grown)
}

// Says that the proposal books the first of the meetings, and moves the rest to their slots.
spec fn carries_out(proposal: Proposal, show: Show, placed: [Meeting]) -> Bool {
  placed.size == proposal.moves.size + 1
    and proposal.booking == placed[0]
    and every at, move in proposal.moves {
      show.meetings.get(placed[at + 1].id) == move.meeting and move.to == placed[at + 1].slot
    }
}

proof fn finished_chain_is_acceptable(
  show: Show,
  now: Minute,
  placed: [Meeting],
  displaced: [MeetingId],
  proposal: Proposal,
) {
  require is_chain(show, now, placed, displaced), placed.size == displaced.size + 1
  require carries_out(proposal, show, placed)
  require every meeting in placed { has_seen(proposal.diaries, show, meeting) }
  claim is_acceptable(proposal, show, now)

  prove every at, move in proposal.moves {
    move.moved() == placed[at + 1] and move.meeting.id == displaced[at]
  }

  prove every id in displaced {
    is_moved(proposal.moves, id) and show.meetings.has(id) and can_move(show.meetings[id], now)
  }

  prove every meeting in placed { has_room(proposal, show, meeting) }
}
