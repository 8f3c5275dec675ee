// Rules that span several calls. Nothing here is built into the library.

import ./diary { Show, comes_after, has_possible_revisions, same_diary, same_meetings }
import ./diary_copy { has_seen_diary }
import ./meeting { Meeting, MeetingId }
import ./person { PersonId }
import ./proposal { AbsenceProposal, AnyProposal, is_acceptable, is_fresh, knows_everyone, touches }
import ./quota { Shortfall, lists_the_short, needed }
import ./venue { Hall, Minute, Span }

// Each call leaves a show that comes after the one that it was given, so any series of calls does.
pub proof fn calls_add_up(first: Show, second: Show, third: Show) {
  require comes_after(second, first), comes_after(third, second)
  claim comes_after(third, first)
}

// A restart changes no diary, so it can be anywhere in such a series.
pub proof fn a_restart_changes_nothing(show: Show) {
  require has_possible_revisions(show.people)
  claim Show.restore(show.snapshot()) returns restored
    and restored.venue == show.venue
    and comes_after(restored, show)
    and every person: PersonId { same_diary(show, restored, person) }
}

// Once a diary that a proposal touches has changed, it's refused for good, even if the change is
// undone.
pub proof fn a_changed_diary_refuses_a_proposal(
  proposal: AnyProposal,
  person: PersonId,
  made_from: Show,
  changed: Show,
  later: Show,
  now: Minute,
) {
  require is_fresh(proposal, made_from), touches(proposal, person)
  require comes_after(changed, made_from), not same_diary(made_from, changed, person)
  require comes_after(later, changed)
  claim after_accepting(later, proposal, now) fails :stale(_)

  prove later.people[person].revision > made_from.people[person].revision
  prove not is_fresh(proposal, later)
  prove knows_everyone(later, proposal)
}

// Nobody gets a meeting or a move that was worked out from meetings or absences other than those
// that they have. `other` is any show at all, such as one from an older or an edited snapshot.
pub proof fn a_different_diary_refuses_a_proposal(
  proposal: AnyProposal,
  person: PersonId,
  made_from: Show,
  other: Show,
  now: Minute,
) {
  require is_fresh(proposal, made_from), touches(proposal, person)
  require not same_meetings(made_from, other, person)
    or made_from.people.get(person)?.absences != other.people.get(person)?.absences
  claim after_accepting(other, proposal, now) fails
  claim if knows_everyone(other, proposal) { after_accepting(other, proposal, now) fails :stale(_) }

  prove has_seen_diary(proposal.diaries(), made_from, person)
  prove not has_seen_diary(proposal.diaries(), other, person)
  prove not is_fresh(proposal, other)
}

// Whatever happens in other diaries, a proposal can be accepted until one of its slots begins,
// unless another meeting takes its id.
pub proof fn other_diaries_do_not_matter(
  proposal: AnyProposal,
  made_from: Show,
  made_at: Minute,
  later: Show,
  now: Minute,
) {
  require is_acceptable(proposal, made_from, made_at), later.venue == made_from.venue
  require every person: PersonId {
    if touches(proposal, person) { same_diary(made_from, later, person) }
  }

  require if proposal.new_meeting() is some(booking) {
    not later.meetings.has(booking.id) and booking.slot.start > now
  }

  require every move in proposal.moves() { move.meeting.slot.start > now and move.to.start > now }
  claim after_accepting(later, proposal, now) succeeds

  prove every person: PersonId {
    if touches(proposal, person) { has_seen_diary(proposal.diaries(), later, person) }
  } by {
    prove has_seen_diary(proposal.diaries(), made_from, person)
      and same_diary(made_from, later, person)
  }

  prove is_fresh(proposal, later)
  prove if proposal.new_absence() is some(absence) { same_diary(made_from, later, absence.person) }
  prove every move in proposal.moves() {
    same_diary(made_from, later, move.meeting.buyer)
      and same_diary(made_from, later, move.meeting.exhibitor)
  }

  prove is_acceptable(proposal, later, now)
}

// An offer's `still_short` is what `shortfalls` returns once the proposal has been accepted. An
// absence books nobody, so it leaves everyone just as short of their quota as they were.
pub proof fn an_offer_foretells_the_shortfalls(
  show: Show,
  proposal: AnyProposal,
  now: Minute,
  still_short: [Shortfall],
) {
  spec new = proposal.new_meeting()

  require is_acceptable(proposal, show, now), lists_the_short(still_short, show, new?.buyer)

  claim lists_the_short(still_short, after_accepting(show, proposal, now), none)

  after = after_accepting(show, proposal, now)
  prove adds_only(after, show, new)
  prove every id: PersonId { needed(after, id, none) == needed(show, id, new?.buyer) } by {
    counts_the_new_meeting(after, show, new, id)
  }
}

// Says that `after` has the same people and pairings as `before`, and the new meeting if there's
// one.
spec fn adds_only(after: Show, before: Show, new: Meeting?) -> Bool {
  (every id: PersonId { after.people.get(id)?.role == before.people.get(id)?.role })
    and (if new is some(booking) {
      after.meetings.get(booking.id) == booking and not before.meetings.has(booking.id)
    })
    and (every id, _ in after.meetings { new?.id == id or before.meetings.has(id) })
    and every id, was in before.meetings {
      after.meetings.get(id) is some(kept)
        and kept.buyer == was.buyer
        and kept.exhibitor == was.exhibitor
    }
}

proof fn counts_the_new_meeting(after: Show, before: Show, new: Meeting?, id: PersonId) {
  require adds_only(after, before, new)
  claim needed(after, id, none) == needed(before, id, new?.buyer)

  :buyer(_) = before.people.get(id)?.role else return
  prove after.people.has(id) and new?.exhibitor != id
  prove every meeting: MeetingId {
    after.booked[id].has(meeting)
      == (before.booked[id].has(meeting) or new?.buyer == id and new?.id == meeting)
  }

  if new is some(booking) and booking.buyer == id {
    same_size(after.booked[id].keys(), before.booked[id].keys() + [booking.id])
  } else {
    same_size(after.booked[id].keys(), before.booked[id].keys())
  }
}

proof fn same_size(a: [MeetingId], b: [MeetingId]) {
  require a.all_distinct(id => id), b.all_distinct(id => id)
  require every id: MeetingId { a.has(id) == b.has(id) }
  claim a.size == b.size

  pigeonhole(a, id => id, b)
  pigeonhole(b, id => id, a)
}

// With no moves, a fresh proposal is accepted just if the absences could be set directly, and it
// leaves the same diaries.
pub proof fn no_moves_is_setting_directly(show: Show, proposal: AbsenceProposal, now: Minute) {
  spec person = proposal.absence.person
  spec spans = proposal.absence.spans

  require is_fresh(:absence(proposal), show), proposal.moves.is_empty()

  claim (after_accepting(show, :absence(proposal), now) succeeds)
    == (after_setting(show, person, spans) succeeds)
  claim if after_accepting(show, :absence(proposal), now) returns accepted
      and after_setting(show, person, spans) returns set {
    every id: PersonId { same_diary(accepted, set, id) }
  }

  if after_accepting(show, :absence(proposal), now) returns accepted
      and after_setting(show, person, spans) returns set {
    prove accepted.people[person].revision == set.people[person].revision
    prove every id: PersonId { accepted.people.get(id) == set.people.get(id) }
  }
}

// Nobody is sent to a stand's old hall by a proposal, of either kind, that was made before it
// moved. There may be any calls between `made_from` and `before`, and between the move and `later`.
pub proof fn a_moved_stand_refuses_earlier_proposals(
  exhibitor: PersonId,
  from: Hall,
  to: Hall,
  moved_at: Minute,
  made_from: Show,
  before: Show,
  later: Show,
  now: Minute,
) {
  require from != to, comes_after(before, made_from)
  require after_moving(before, exhibitor, from, to, moved_at) returns moved
    and comes_after(later, moved)

  claim every proposal: AnyProposal {
    if is_fresh(proposal, made_from) and touches(proposal, exhibitor) {
      after_accepting(later, proposal, now) fails :stale(_)
    }
  } by {
    a_changed_diary_refuses_a_proposal(proposal, exhibitor, made_from, later, later, now)
  }

  after = after_moving(before, exhibitor, from, to, moved_at)
  prove after.people[exhibitor].revision > before.people[exhibitor].revision
  calls_add_up(made_from, before, after)
  prove later.people[exhibitor].revision > before.people[exhibitor].revision
  prove comes_after(later, later)
}

// A claim can't make a call that edits its argument, so these make their calls on a copy.

fn after_accepting(show: Show, proposal: AnyProposal, now: Minute) -> Show {
  var next = copy show
  match proposal {
    :booking(inner) => next.accept(inner, now)
    :absence(inner) => next.accept_absence(inner, now)
  }

  next
}

fn after_setting(show: Show, person: PersonId, absences: List<Span>) -> Show {
  var next = copy show
  next.set_absences(person, absences)
  next
}

fn after_moving(show: Show, exhibitor: PersonId, from: Hall, to: Hall, now: Minute) -> Show {
  var next = copy show
  _ = next.move_stand(exhibitor, from, to, now)
  next
}
