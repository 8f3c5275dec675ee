// A proposal, and the rules for when one may be accepted.

import ./changes { Changes, check_fit, fits }
import ./diary { Show, can_be_held }
import ./diary_copy { DiaryCopy, check_seen, copy_diary, has_seen, has_seen_diary, is_current }
import ./meeting { Meeting, MeetingId, can_both_be_held }
import ./person { PersonId }
import ./problem { Problem }
import ./venue { Minute, Span }

pub data Move {
  // The meeting as it stands, in the slot that it would leave.
  meeting: Meeting,
  to: Span,
}

pub fn Move.moved(self) -> Meeting { Meeting { ..@meeting, slot: @to } }

// Adds a copy of both parties' diaries for each move.
pub fn add_diaries(edit diaries: Map<PersonId, DiaryCopy>, show: Show, moves: [Move]) {
  proved require every move in moves { show.meetings.get(move.meeting.id) == move.meeting }
  proved require every person, diary in diaries { is_current(diary, show, person) }
  claim every person, diary in diaries { is_current(diary, show, person) }
  claim every person: PersonId {
    diaries.has(person)
      == ((old diaries).has(person) or any move in moves { move.meeting.involves(person) })
  }

  for move in moves {
    for person in [move.meeting.buyer, move.meeting.exhibitor] {
      diaries[person] = copy_diary(show, person)
    }
  }
}

// A way to fit in a new meeting. It's plain data, which can be stored or sent in a message.
pub data Proposal {
  booking: Meeting,
  // These are made all at once, so two meetings may swap their slots.
  moves: List<Move>,
  // Each diary that it touches, as of when it was made.
  diaries: Map<PersonId, DiaryCopy>,
}

// Says that the proposal was made from every diary that it touches as that diary is now.
pub spec fn is_fresh(proposal: Proposal, show: Show) -> Bool {
  has_seen(proposal.diaries, show, proposal.booking)
    and every move in proposal.moves { has_seen(proposal.diaries, show, move.meeting) }
}

// Says that the proposal books or moves one of this person's meetings.
pub spec fn touches(proposal: Proposal, person: PersonId) -> Bool {
  proposal.booking.involves(person) or any move in proposal.moves { move.meeting.involves(person) }
}

// Says that the proposal touches this person's diary, and wasn't made from it as it is now.
pub spec fn is_stale_for(proposal: Proposal, show: Show, person: PersonId) -> Bool {
  touches(proposal, person)
    and show.people.has(person)
    and not has_seen_diary(proposal.diaries, show, person)
}

// Says that everyone whom the proposal touches is in the show.
pub spec fn knows_everyone(show: Show, proposal: Proposal) -> Bool {
  every person: PersonId {
    if touches(proposal, person) { show.people.has(person) }
  }
}

// Says just when a proposal is accepted.
pub spec fn is_acceptable(proposal: Proposal, show: Show, now: Minute) -> Bool {
  is_fresh(proposal, show)
    and not show.meetings.has(proposal.booking.id)
    and proposal.booking.slot.start > now
    and (every move in proposal.moves { may_be_made(show, move, now) })
    and moves_each_once(proposal.moves)
    and has_room(proposal, show, proposal.booking)
    and every move in proposal.moves { has_room(proposal, show, move.moved()) }
}

pub spec fn moves_each_once(moves: [Move]) -> Bool {
  every j in 0..moves.size {
    every i in 0..j { moves[i].meeting.id != moves[j].meeting.id }
  }
}

// Says that a meeting could be held beside all of the others, once the proposal was carried out.
pub spec fn has_room(proposal: Proposal, show: Show, meeting: Meeting) -> Bool {
  can_be_held(show.venue, show.people, meeting)
    and (meeting.id == proposal.booking.id
      or can_both_be_held(show.venue, meeting, proposal.booking))
    and clashes_with_none(proposal.moves, show, meeting)
}

// Says that a meeting could be held beside all of those that are booked, once the moves were made.
pub spec fn clashes_with_none(moves: [Move], show: Show, meeting: Meeting) -> Bool {
  (every move in moves {
    move.meeting.id == meeting.id or can_both_be_held(show.venue, meeting, move.moved())
  })
    and every id, other in show.meetings {
      is_moved(moves, id) or can_both_be_held(show.venue, meeting, other)
    }
}

pub spec fn is_moved(moves: [Move], id: MeetingId) -> Bool {
  any move in moves { move.meeting.id == id }
}

// Returns the changes that the proposal asks for, or fails if they mustn't be made. It has been in
// the caller's hands, so nothing in it is taken on trust.
pub fn checked_changes(show: Show, proposal: Proposal, now: Minute) -> Changes fails Problem {
  spec booking = proposal.booking

  claim never panics
  claim succeeds == is_acceptable(proposal, show, now)
  claim if knows_everyone(show, proposal) and not is_fresh(proposal, show) { fails :stale(_) }
  claim if fails :stale(person) { is_stale_for(proposal, show, person) }
  claim if succeeds { fits(show, result, none) }
  claim if succeeds {
    result.get(booking.id) == booking
      and not show.meetings.has(booking.id)
      and booking.slot.start > now
  }

  claim if succeeds {
    every move in proposal.moves {
      result.get(move.meeting.id) == move.moved() and may_be_made(show, move, now)
    }
  }

  claim if succeeds {
    every id, meeting in result {
      meeting.id == id
        and has_seen(proposal.diaries, show, meeting)
        and (id == booking.id or any move in proposal.moves { move.meeting.id == id })
    }
  }

  // A changed diary can cause any of the other problems, so it's looked for first.
  check_seen(show, proposal.diaries, proposal.booking)
  for move in proposal.moves { check_seen(show, proposal.diaries, move.meeting) }
  prove every move in proposal.moves { has_seen(proposal.diaries, show, move.meeting) }

  if show.meetings.has(proposal.booking.id) { fail :duplicate_meeting(proposal.booking.id) }
  if proposal.booking.slot.has_begun(now) { fail :too_late(proposal.booking.id) }

  var changes = Changes()
  changes[proposal.booking.id] = proposal.booking
  add_moves(edit changes, show, proposal.moves, now)
  check_fit(show, changes)
  changes
}

// Adds each moved meeting to some changes that so far only have new ones.
pub fn add_moves(edit changes: Changes, show: Show, moves: [Move], now: Minute) fails Problem {
  proved require every id, _ in changes { not show.meetings.has(id) }
  claim succeeds
    == ((every move in moves { may_be_made(show, move, now) }) and moves_each_once(moves))
  claim never fails :stale(_)
  claim if succeeds {
    (every move in moves { changes.get(move.meeting.id) == move.moved() }) and every id: MeetingId {
      is_moved(moves, id) or changes.get(id) == (old changes).get(id)
    }
  }

  for at, move in moves {
    invariant every done in moves[..at] {
      changes.get(done.meeting.id) == done.moved() and may_be_made(show, done, now)
    }

    invariant every id: MeetingId {
      is_moved(moves[..at], id) or changes.get(id) == (old changes).get(id)
    }

    check_move(show, move, now)
    if changes.has(move.meeting.id) { fail :moved_twice(move.meeting.id) }
    changes[move.meeting.id] = move.moved()
  }
}

pub spec fn may_be_made(show: Show, move: Move, now: Minute) -> Bool {
  show.meetings.get(move.meeting.id) == move.meeting
    and not move.meeting.is_pinned
    and move.meeting.slot.start > now
    and move.to.start > now
}

fn check_move(show: Show, move: Move, now: Minute) fails Problem {
  claim succeeds == may_be_made(show, move, now)

  id = move.meeting.id
  meeting = show.meetings.get(id) else fail :unknown_meeting(id)
  if meeting != move.meeting { fail :misquoted(id) }
  if meeting.is_pinned { fail :pinned(id) }
  if meeting.slot.has_begun(now) or move.to.has_begun(now) { fail :too_late(id) }
}
