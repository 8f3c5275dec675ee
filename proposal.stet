// A proposal, of a booking or of an absence, and the rules for when one may be accepted.

import ./changes { Changes, check_fit, fits, has_no_clash }
import ./diary { Show, could_be_held }
import ./diary_copy {
  DiaryCopy, check_seen, check_seen_diary, copy_diary, has_seen, has_seen_diary, is_current,
}
import ./meeting { Meeting, MeetingId, can_both_be_held, covers, is_covered }
import ./person { Absence, PersonId }
import ./problem { Problem }
import ./venue { Minute, Span }

pub data Move {
  // The meeting as it stands, in the slot that it would leave.
  meeting: Meeting,
  to: Span,
}

pub fn Move.moved(self) -> Meeting { Meeting { ..@meeting, slot: @to } }

// A way to fit in a new meeting. It's plain data, which can be stored or sent in a message.
pub data Proposal {
  booking: Meeting,
  // These are made all at once, so two meetings may swap their slots.
  moves: List<Move>,
  // Each diary that it touches, as of when it was made.
  diaries: Map<PersonId, DiaryCopy>,
}

// A way to rearrange the diaries around someone's new absences. It's plain data, which can be
// stored.
pub data AbsenceProposal {
  absence: Absence,
  // These are made all at once, so two meetings may swap their slots.
  moves: List<Move>,
  // Each diary that it touches, as of when it was made.
  diaries: Map<PersonId, DiaryCopy>,
}

// Rust has a type for each kind. The rules are written once, for this view of either.
pub type AnyProposal = booking(read Proposal) | absence(read AbsenceProposal)

pub fn AnyProposal.moves(self) -> [Move] {
  match self {
    :booking(proposal) => proposal.moves
    :absence(proposal) => proposal.moves
  }
}

pub fn AnyProposal.diaries(self) -> read Map<PersonId, DiaryCopy> {
  match self {
    :booking(proposal) => proposal.diaries
    :absence(proposal) => proposal.diaries
  }
}

pub fn AnyProposal.new_meeting(self) -> Meeting? {
  if self is :booking(proposal) { proposal.booking } else { none }
}

pub fn AnyProposal.new_absence(self) -> Absence? {
  if self is :absence(proposal) { proposal.absence } else { none }
}

// Adds a copy of both parties' diaries for each move.
pub fn add_diaries(edit diaries: Map<PersonId, DiaryCopy>, show: Show, moves: [Move]) {
  proved require every move in moves { show.meetings.get(move.meeting.id) == move.meeting }
  proved require every person, diary in diaries { is_current(diary, show, person) }
  claim every person, diary in diaries { is_current(diary, show, person) }
  claim every person: PersonId {
    diaries.has(person)
      == ((old diaries).has(person) or any move in moves { move.meeting.involves(person) })
  }

  for move in moves {
    for person in [move.meeting.buyer, move.meeting.exhibitor] {
      diaries[person] = copy_diary(show, person)
    }
  }
}

// Says that this person is one of the new meeting's pair or is the absent one, or that the proposal
// moves one of their meetings.
pub spec fn touches(proposal: AnyProposal, person: PersonId) -> Bool {
  (proposal.new_meeting() is some(booking) and booking.involves(person))
    or proposal.new_absence()?.person == person
    or any move in proposal.moves() { move.meeting.involves(person) }
}

// Says that the proposal was made from every diary that it touches as that diary is now.
pub spec fn is_fresh(proposal: AnyProposal, show: Show) -> Bool {
  diaries = proposal.diaries()
  (if proposal.new_meeting() is some(booking) { has_seen(diaries, show, booking) })
    and (if proposal.new_absence() is some(absence) {
      has_seen_diary(diaries, show, absence.person)
    })
    and every move in proposal.moves() { has_seen(diaries, show, move.meeting) }
}

// Says that the proposal touches this person's diary, and wasn't made from it as it is now.
pub spec fn is_stale_for(proposal: AnyProposal, show: Show, person: PersonId) -> Bool {
  touches(proposal, person)
    and show.people.has(person)
    and not has_seen_diary(proposal.diaries(), show, person)
}

// Says that everyone whom the proposal touches is in the show.
pub spec fn knows_everyone(show: Show, proposal: AnyProposal) -> Bool {
  every person: PersonId {
    if touches(proposal, person) { show.people.has(person) }
  }
}

// Says just when a proposal is accepted.
pub spec fn is_acceptable(proposal: AnyProposal, show: Show, now: Minute) -> Bool {
  moves = proposal.moves()
  is_fresh(proposal, show)
    and (every move in moves { may_be_made(show, move, now) })
    and moves_each_once(moves)
    and (every move in moves { has_room(proposal, show, move.moved()) })
    and (if proposal.new_meeting() is some(booking) {
      not show.meetings.has(booking.id)
        and booking.slot.start > now
        and has_room(proposal, show, booking)
    })
    and if proposal.new_absence() is some(absence) {
      every id, meeting in show.meetings {
        if covers(absence, meeting) { is_moved(moves, id) }
      }
    }
}

pub spec fn may_be_made(show: Show, move: Move, now: Minute) -> Bool {
  show.meetings.get(move.meeting.id) == move.meeting
    and not move.meeting.is_pinned
    and move.meeting.slot.start > now
    and move.to.start > now
}

pub spec fn moves_each_once(moves: [Move]) -> Bool {
  every j in 0..moves.size {
    every i in 0..j { moves[i].meeting.id != moves[j].meeting.id }
  }
}

// Says that a meeting could be held beside all of the others, once the proposal was carried out.
pub spec fn has_room(proposal: AnyProposal, show: Show, meeting: Meeting) -> Bool {
  could_be_held(show.venue, show.people, meeting, proposal.new_absence())
    and (if proposal.new_meeting() is some(booking) {
      meeting.id == booking.id or can_both_be_held(show.venue, meeting, booking)
    })
    and clashes_with_none(proposal.moves(), show, meeting)
}

// Says that a meeting could be held beside all of those that are booked, once the moves were made.
pub spec fn clashes_with_none(moves: [Move], show: Show, meeting: Meeting) -> Bool {
  (every move in moves {
    move.meeting.id == meeting.id or can_both_be_held(show.venue, meeting, move.moved())
  })
    and every id, other in show.meetings {
      is_moved(moves, id) or can_both_be_held(show.venue, meeting, other)
    }
}

pub spec fn is_moved(moves: [Move], id: MeetingId) -> Bool {
  any move in moves { move.meeting.id == id }
}

// Says that the changes are just the meetings that the proposal books or moves, in their new slots.
pub spec fn are_changes_of(changes: Changes, proposal: AnyProposal) -> Bool {
  (if proposal.new_meeting() is some(booking) { changes.get(booking.id) == booking })
    and (every move in proposal.moves() { changes.get(move.meeting.id) == move.moved() })
    and every id, _ in changes {
      proposal.new_meeting()?.id == id or is_moved(proposal.moves(), id)
    }
}

// Returns the changes that the proposal asks for, or fails if they mustn't be made. It has been in
// the caller's hands, so nothing in it is taken on trust.
pub fn checked_changes(show: Show, proposal: AnyProposal, now: Minute) -> Changes fails Problem {
  claim never panics
  claim succeeds == is_acceptable(proposal, show, now)
  claim if knows_everyone(show, proposal) and not is_fresh(proposal, show) { fails :stale(_) }
  claim if fails :stale(person) { is_stale_for(proposal, show, person) }
  claim if succeeds {
    are_changes_of(result, proposal) and fits(show, result, proposal.new_absence())
  }

  claim if succeeds {
    every id, meeting in result {
      meeting.id == id and has_seen(proposal.diaries(), show, meeting)
    }
  }

  // A changed diary can cause any of the other problems, so it's looked for first.
  check_fresh(show, proposal)

  var changes = Changes()
  if proposal.new_meeting() is some(booking) {
    if show.meetings.has(booking.id) { fail :duplicate_meeting(booking.id) }
    if booking.slot.has_begun(now) { fail :too_late(booking.id) }
    changes[booking.id] = booking
  }

  add_moves(edit changes, show, proposal.moves(), now)
  proof fits_if_each_has_room(show, proposal, changes)
  absence = proposal.new_absence()
  check_fit(show, changes, absence)
  if absence is some(new) { check_none_is_left(show, new, changes) }
  changes
}

fn check_fresh(show: Show, proposal: AnyProposal) fails Problem {
  claim succeeds == is_fresh(proposal, show)
  claim if knows_everyone(show, proposal) { succeeds or fails :stale(_) }
  claim if fails :stale(person) { is_stale_for(proposal, show, person) }

  diaries = proposal.diaries()
  match proposal {
    :booking(inner) => check_seen(show, diaries, inner.booking)
    :absence(inner) => check_seen_diary(show, diaries, inner.absence.person)
  }

  for move in proposal.moves() { check_seen(show, diaries, move.meeting) }
}

// Adds each moved meeting to some changes that so far only have new ones.
fn add_moves(edit changes: Changes, show: Show, moves: [Move], now: Minute) fails Problem {
  proved require every id, _ in changes { not show.meetings.has(id) }
  claim succeeds
    == ((every move in moves { may_be_made(show, move, now) }) and moves_each_once(moves))
  claim never fails :stale(_)
  claim if succeeds {
    (every move in moves { changes.get(move.meeting.id) == move.moved() }) and every id: MeetingId {
      is_moved(moves, id) or changes.get(id) == (old changes).get(id)
    }
  }

  for at, move in moves {
    invariant every done in moves[..at] {
      changes.get(done.meeting.id) == done.moved() and may_be_made(show, done, now)
    }

    invariant every id: MeetingId {
      is_moved(moves[..at], id) or changes.get(id) == (old changes).get(id)
    }

    check_move(show, move, now)
    if changes.has(move.meeting.id) { fail :moved_twice(move.meeting.id) }
    changes[move.meeting.id] = move.moved()
  }
}

fn check_move(show: Show, move: Move, now: Minute) fails Problem {
  claim succeeds == may_be_made(show, move, now)

  id = move.meeting.id
  meeting = show.meetings.get(id) else fail :unknown_meeting(id)
  if meeting != move.meeting { fail :misquoted(id) }
  if meeting.is_pinned { fail :pinned(id) }
  if meeting.slot.has_begun(now) or move.to.has_begun(now) { fail :too_late(id) }
}

// Checks that every meeting that the absence covers is among those that are moved.
fn check_none_is_left(show: Show, absence: Absence, changes: Changes) fails Problem {
  require show.people.has(absence.person)
  claim succeeds == every id, meeting in show.meetings {
    if covers(absence, meeting) { changes.has(id) }
  }

  claim never fails :stale(_)

  for id in show.booked[absence.person] {
    if not changes.has(id) and is_covered(show.meetings[id], absence) {
      fail :away(absence.person, id)
    }
  }
}

proof fn fits_if_each_has_room(show: Show, proposal: AnyProposal, changes: Changes) {
  require are_changes_of(changes, proposal)
  require if proposal.new_meeting() is some(booking) { not show.meetings.has(booking.id) }
  claim fits(show, changes, proposal.new_absence())
    == every _, meeting in changes { has_room(proposal, show, meeting) }

  prove every id, meeting in changes {
    meeting.id == id
      and has_room(proposal, show, meeting)
        == (could_be_held(show.venue, show.people, meeting, proposal.new_absence())
          and has_no_clash(show, changes, id, meeting))
  }
}
