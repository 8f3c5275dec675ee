// A proposal of an absence, and the rules for when one may be accepted.

import ./changes { Changes, check_fit, fits, has_no_clash }
import ./diary { Show, could_be_held }
import ./diary_copy { DiaryCopy, check_seen, check_seen_diary, has_seen, has_seen_diary }
import ./meeting { Meeting }
import ./person { Absence, PersonId, is_away, is_clear_of }
import ./problem { Problem }
import ./proposal { Move, add_moves, clashes_with_none, is_moved, may_be_made, moves_each_once }
import ./venue { Minute }

// A way to rearrange the diaries around someone's new absences. It's plain data, which can be
// stored.
pub data AbsenceProposal {
  absence: Absence,
  // These are made all at once, so two meetings may swap their slots.
  moves: List<Move>,
  // Each diary that it touches, as of when it was made.
  diaries: Map<PersonId, DiaryCopy>,
}

// Says that the absent person would miss some of this meeting.
pub spec fn covers(absence: Absence, meeting: Meeting) -> Bool {
  meeting.involves(absence.person) and not is_clear_of(absence.spans, meeting.slot)
}

pub fn is_covered(meeting: Meeting, absence: Absence) -> Bool {
  claim result == covers(absence, meeting)

  meeting.involves(absence.person) and is_away(absence.spans, meeting.slot)
}

// Says that this person is the absent one, or that the proposal moves one of their meetings.
pub spec fn touches(proposal: AbsenceProposal, person: PersonId) -> Bool {
  person == proposal.absence.person or any move in proposal.moves { move.meeting.involves(person) }
}

// Says that the proposal was made from every diary that it touches as that diary is now.
pub spec fn is_fresh(proposal: AbsenceProposal, show: Show) -> Bool {
  has_seen_diary(proposal.diaries, show, proposal.absence.person)
    and every move in proposal.moves { has_seen(proposal.diaries, show, move.meeting) }
}

// Says that the proposal touches this person's diary, and wasn't made from it as it is now.
pub spec fn is_stale_for(proposal: AbsenceProposal, show: Show, person: PersonId) -> Bool {
  touches(proposal, person)
    and show.people.has(person)
    and not has_seen_diary(proposal.diaries, show, person)
}

// Says that everyone whom the proposal touches is in the show.
pub spec fn knows_everyone(show: Show, proposal: AbsenceProposal) -> Bool {
  every person: PersonId {
    if touches(proposal, person) { show.people.has(person) }
  }
}

// Says just when a proposal is accepted.
pub spec fn is_acceptable(proposal: AbsenceProposal, show: Show, now: Minute) -> Bool {
  is_fresh(proposal, show)
    and (every move in proposal.moves { may_be_made(show, move, now) })
    and moves_each_once(proposal.moves)
    and (every move in proposal.moves {
      could_be_held(show.venue, show.people, move.moved(), proposal.absence)
        and clashes_with_none(proposal.moves, show, move.moved())
    })
    and every id, meeting in show.meetings {
      if covers(proposal.absence, meeting) { is_moved(proposal.moves, id) }
    }
}

// Returns the meetings that the proposal moves, or fails if it mustn't be accepted. It has been in
// the caller's hands, so nothing in it is taken on trust.
pub fn checked_changes(show: Show, proposal: AbsenceProposal, now: Minute) -> Changes
    fails Problem {
  claim never panics
  claim succeeds == is_acceptable(proposal, show, now)
  claim if knows_everyone(show, proposal) and not is_fresh(proposal, show) { fails :stale(_) }
  claim if fails :stale(person) { is_stale_for(proposal, show, person) }
  claim if succeeds { fits(show, result, proposal.absence) }
  claim if succeeds {
    (every move in proposal.moves { result.get(move.meeting.id) == move.moved() })
      and every id, _ in result { is_moved(proposal.moves, id) }
  }

  // A changed diary can cause any of the other problems, so it's looked for first.
  check_seen_diary(show, proposal.diaries, proposal.absence.person)
  for move in proposal.moves { check_seen(show, proposal.diaries, move.meeting) }

  var changes = Changes()
  add_moves(edit changes, show, proposal.moves, now)
  proof moves_fit(show, proposal, changes)
  check_fit(show, changes, proposal.absence)
  check_none_is_left(show, proposal.absence, changes)
  changes
}

// Checks that every meeting that the absence covers is among those that are moved.
fn check_none_is_left(show: Show, absence: Absence, changes: Changes) fails Problem {
  require show.people.has(absence.person)
  claim succeeds == every id, meeting in show.meetings {
    if covers(absence, meeting) { changes.has(id) }
  }

  claim never fails :stale(_)

  for id in show.booked[absence.person] {
    if not changes.has(id) and is_covered(show.meetings[id], absence) {
      fail :away(absence.person, id)
    }
  }
}

proof fn moves_fit(show: Show, proposal: AbsenceProposal, changes: Changes) {
  require every move in proposal.moves { changes.get(move.meeting.id) == move.moved() }
  require every id, _ in changes { is_moved(proposal.moves, id) }
  claim fits(show, changes, proposal.absence) == every move in proposal.moves {
    could_be_held(show.venue, show.people, move.moved(), proposal.absence)
      and clashes_with_none(proposal.moves, show, move.moved())
  }

  prove every move in proposal.moves {
    has_no_clash(show, changes, move.meeting.id, move.moved())
      == clashes_with_none(proposal.moves, show, move.moved())
  }
}
