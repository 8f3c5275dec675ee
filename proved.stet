// Rules that span several calls. Nothing here is built into the library.

import ./absence { AbsenceProposal }
import ./diary { Show, comes_after, has_possible_revisions, same_diary, same_meetings }
import ./diary_copy { has_seen_diary }
import ./meeting { Meeting, MeetingId }
import ./person { PersonId }
import ./proposal { Proposal, is_acceptable, is_fresh, knows_everyone, touches }
import ./quota { Shortfall, lists_the_short, needed }
import ./venue { Hall, Minute, Span }

// Each call leaves a show that comes after the one that it was given, so any series of calls does.
pub proof fn calls_add_up(first: Show, second: Show, third: Show) {
  require comes_after(second, first), comes_after(third, second)
  claim comes_after(third, first)
}

// A restart changes no diary, so it can be anywhere in such a series.
pub proof fn a_restart_changes_nothing(show: Show) {
  require has_possible_revisions(show.people)
  claim Show.restore(show.snapshot()) returns restored
    and restored.venue == show.venue
    and comes_after(restored, show)
    and every person: PersonId { same_diary(show, restored, person) }
}

// Once a diary that a proposal touches has changed, it's refused for good, even if the change is
// undone.
pub proof fn a_changed_diary_refuses_a_proposal(
  proposal: Proposal,
  person: PersonId,
  made_from: Show,
  changed: Show,
  later: Show,
  now: Minute,
) {
  require is_fresh(proposal, made_from), touches(proposal, person)
  require comes_after(changed, made_from), not same_diary(made_from, changed, person)
  require comes_after(later, changed)
  claim after_accepting(later, proposal, now) fails :stale(_)
}

// Nobody gets a meeting or a move that was worked out from meetings or absences other than those
// that they have. `other` is any show at all, such as one from an older or an edited snapshot.
pub proof fn a_different_diary_refuses_a_proposal(
  proposal: Proposal,
  person: PersonId,
  made_from: Show,
  other: Show,
  now: Minute,
) {
  require is_fresh(proposal, made_from), touches(proposal, person)
  require not same_meetings(made_from, other, person)
    or made_from.people.get(person)?.absences != other.people.get(person)?.absences
  claim after_accepting(other, proposal, now) fails
  claim if knows_everyone(other, proposal) { after_accepting(other, proposal, now) fails :stale(_) }

  prove has_seen_diary(proposal.diaries, made_from, person)
  prove not has_seen_diary(proposal.diaries, other, person)
  prove not is_fresh(proposal, other)
}

// Whatever happens in other diaries, a proposal can be accepted until one of its slots begins,
// unless another meeting takes its id.
pub proof fn other_diaries_do_not_matter(
  proposal: Proposal,
  made_from: Show,
  made_at: Minute,
  later: Show,
  now: Minute,
) {
  require is_acceptable(proposal, made_from, made_at), later.venue == made_from.venue
  require every person: PersonId {
    if touches(proposal, person) { same_diary(made_from, later, person) }
  }

  require not later.meetings.has(proposal.booking.id), proposal.booking.slot.start > now
  require every move in proposal.moves { move.meeting.slot.start > now and move.to.start > now }
  claim after_accepting(later, proposal, now) succeeds

  prove every person: PersonId {
    if touches(proposal, person) { has_seen_diary(proposal.diaries, later, person) }
  } by {
    prove has_seen_diary(proposal.diaries, made_from, person)
      and same_diary(made_from, later, person)
  }

  prove is_fresh(proposal, later)
}

// An offer's `still_short` is what `shortfalls` returns once the proposal has been accepted.
pub proof fn an_offer_foretells_the_shortfalls(
  show: Show,
  proposal: Proposal,
  now: Minute,
  still_short: [Shortfall],
) {
  require is_acceptable(proposal, show, now),
    lists_the_short(still_short, show, proposal.booking.buyer)
  claim lists_the_short(still_short, after_accepting(show, proposal, now), none)

  after = after_accepting(show, proposal, now)
  prove has_one_more(after, show, proposal.booking)
  prove every id: PersonId {
    needed(after, id, none) == needed(show, id, proposal.booking.buyer)
  } by {
    counts_one_more(after, show, proposal.booking, id)
  }
}

// Says that `after` has the same people and pairings as `before`, and one new meeting.
spec fn has_one_more(after: Show, before: Show, new: Meeting) -> Bool {
  (every id: PersonId { after.people.get(id)?.role == before.people.get(id)?.role })
    and after.meetings.get(new.id) == new
    and not before.meetings.has(new.id)
    and (every id, _ in after.meetings { id == new.id or before.meetings.has(id) })
    and every id, was in before.meetings {
      after.meetings.get(id) is some(kept)
        and kept.buyer == was.buyer
        and kept.exhibitor == was.exhibitor
    }
}

proof fn counts_one_more(after: Show, before: Show, new: Meeting, id: PersonId) {
  require has_one_more(after, before, new)
  claim needed(after, id, none) == needed(before, id, new.buyer)

  :buyer(_) = before.people.get(id)?.role else return
  prove after.people.has(id) and id != new.exhibitor
  prove every meeting: MeetingId {
    after.booked[id].has(meeting)
      == (before.booked[id].has(meeting) or id == new.buyer and meeting == new.id)
  }

  if id == new.buyer {
    same_size(after.booked[id].keys(), before.booked[id].keys() + [new.id])
  } else {
    same_size(after.booked[id].keys(), before.booked[id].keys())
  }
}

proof fn same_size(a: [MeetingId], b: [MeetingId]) {
  require a.all_distinct(id => id), b.all_distinct(id => id)
  require every id: MeetingId { a.has(id) == b.has(id) }
  claim a.size == b.size

  pigeonhole(a, id => id, b)
  pigeonhole(b, id => id, a)
}

// A claim can't make a call that edits its argument, so this makes it on a copy.
fn after_accepting(show: Show, proposal: Proposal, now: Minute) -> Show {
  var next = copy show
  next.accept(proposal, now)
  next
}

// The rules from here on say the same of a proposal of an absence.

pub proof fn a_changed_diary_refuses_an_absence(
  proposal: AbsenceProposal,
  person: PersonId,
  made_from: Show,
  changed: Show,
  later: Show,
  now: Minute,
) {
  require absence.is_fresh(proposal, made_from), absence.touches(proposal, person)
  require comes_after(changed, made_from), not same_diary(made_from, changed, person)
  require comes_after(later, changed)
  claim after_absence(later, proposal, now) fails :stale(_)

  prove later.people[person].revision > made_from.people[person].revision
  prove not absence.is_fresh(proposal, later)
  prove absence.knows_everyone(later, proposal)
}

pub proof fn a_different_diary_refuses_an_absence(
  proposal: AbsenceProposal,
  person: PersonId,
  made_from: Show,
  other: Show,
  now: Minute,
) {
  require absence.is_fresh(proposal, made_from), absence.touches(proposal, person)
  require not same_meetings(made_from, other, person)
    or made_from.people.get(person)?.absences != other.people.get(person)?.absences
  claim after_absence(other, proposal, now) fails
  claim if absence.knows_everyone(other, proposal) {
    after_absence(other, proposal, now) fails :stale(_)
  }

  prove has_seen_diary(proposal.diaries, made_from, person)
  prove not has_seen_diary(proposal.diaries, other, person)
  prove not absence.is_fresh(proposal, other)
}

pub proof fn other_diaries_do_not_matter_to_an_absence(
  proposal: AbsenceProposal,
  made_from: Show,
  made_at: Minute,
  later: Show,
  now: Minute,
) {
  require absence.is_acceptable(proposal, made_from, made_at), later.venue == made_from.venue
  require every person: PersonId {
    if absence.touches(proposal, person) { same_diary(made_from, later, person) }
  }

  require every move in proposal.moves { move.meeting.slot.start > now and move.to.start > now }
  claim after_absence(later, proposal, now) succeeds

  prove every person: PersonId {
    if absence.touches(proposal, person) { has_seen_diary(proposal.diaries, later, person) }
  } by {
    prove has_seen_diary(proposal.diaries, made_from, person)
      and same_diary(made_from, later, person)
  }

  prove absence.is_fresh(proposal, later)
  prove same_diary(made_from, later, proposal.absence.person)
  prove every move in proposal.moves {
    same_diary(made_from, later, move.meeting.buyer)
      and same_diary(made_from, later, move.meeting.exhibitor)
  }

  prove absence.is_acceptable(proposal, later, now)
}

// Accepting an absence leaves everyone just as short of their quota as they were.
pub proof fn an_absence_keeps_the_shortfalls(
  show: Show,
  proposal: AbsenceProposal,
  now: Minute,
  still_short: [Shortfall],
) {
  require absence.is_acceptable(proposal, show, now), lists_the_short(still_short, show, none)
  claim lists_the_short(still_short, after_absence(show, proposal, now), none)

  after = after_absence(show, proposal, now)
  prove every id: PersonId { needed(after, id, none) == needed(show, id, none) }
}

// With no moves, a fresh proposal is accepted just if the absences could be set directly, and it
// leaves the same diaries.
pub proof fn no_moves_is_setting_directly(show: Show, proposal: AbsenceProposal, now: Minute) {
  spec person = proposal.absence.person
  spec spans = proposal.absence.spans

  require absence.is_fresh(proposal, show), proposal.moves.is_empty()

  claim (after_absence(show, proposal, now) succeeds)
    == (after_setting(show, person, spans) succeeds)
  claim if after_absence(show, proposal, now) returns accepted
      and after_setting(show, person, spans) returns set {
    every id: PersonId { same_diary(accepted, set, id) }
  }
}

fn after_absence(show: Show, proposal: AbsenceProposal, now: Minute) -> Show {
  var next = copy show
  next.accept_absence(proposal, now)
  next
}

fn after_setting(show: Show, person: PersonId, absences: List<Span>) -> Show {
  var next = copy show
  next.set_absences(person, absences)
  next
}

// Nobody is sent to a stand's old hall by a proposal, of either kind, that was made before it
// moved. There may be any calls between `made_from` and `before`, and between the move and `later`.
pub proof fn a_moved_stand_refuses_earlier_proposals(
  exhibitor: PersonId,
  from: Hall,
  to: Hall,
  moved_at: Minute,
  made_from: Show,
  before: Show,
  later: Show,
  now: Minute,
) {
  require from != to, comes_after(before, made_from)
  require after_moving(before, exhibitor, from, to, moved_at) returns moved
    and comes_after(later, moved)

  claim every proposal: Proposal {
    if is_fresh(proposal, made_from) and touches(proposal, exhibitor) {
      after_accepting(later, proposal, now) fails :stale(_)
    }
  } by {
    a_changed_diary_refuses_a_proposal(proposal, exhibitor, made_from, later, later, now)
  }

  claim every proposal: AbsenceProposal {
    if absence.is_fresh(proposal, made_from) and absence.touches(proposal, exhibitor) {
      after_absence(later, proposal, now) fails :stale(_)
    }
  } by {
    a_changed_diary_refuses_an_absence(proposal, exhibitor, made_from, later, later, now)
  }

  after = after_moving(before, exhibitor, from, to, moved_at)
  prove after.people[exhibitor].revision > before.people[exhibitor].revision
  calls_add_up(made_from, before, after)
  prove later.people[exhibitor].revision > before.people[exhibitor].revision
  prove comes_after(later, later)
}

fn after_moving(show: Show, exhibitor: PersonId, from: Hall, to: Hall, now: Minute) -> Show {
  var next = copy show
  _ = next.move_stand(exhibitor, from, to, now)
  next
}
