// Keeps the diaries of a trade show's buyers and exhibitors.

// A panic would cost the service its show, so each index and lookup has to be proved.
must only panic explicitly

part stand, storage

import ./booking { find_room, is_best, needs_more_than }
import ./changes {
  Changes, add_to_diaries, check_fit, fits, keeps_parties, put_all, raise_revisions,
}
import ./diary_copy { has_seen_diary }
import ./full_diary { either_is_full }
import ./meeting { Meeting, MeetingId, arrives_in_time, can_both_be_held, covers }
import ./person { Absence, Person, PersonId, Role, is_away, is_clear_of, would_be_there }
import ./problem { Problem }
import ./proposal {
  AbsenceProposal, Proposal, checked_changes, is_acceptable, is_fresh, is_moved, is_stale_for,
  knows_everyone, touches,
}
import ./quota { Shortfall, find_shortfalls, lists_the_short }
import ./request { Request, is_as_requested }
import ./rescue { covers_nothing, lists_the_stranded, rescue_all }
import ./search { Effort }
import ./timetable { Timetable }
import ./venue { Hall, Minute, Span, Venue }

// All of the diaries of one trade show.
pub type Show {
  pub readonly venue: Venue,
  pub readonly people: Map<PersonId, Person>,
  pub readonly meetings: Map<MeetingId, Meeting>,
  // Each person's meetings, so that no call has to look through the whole show's.
  pub readonly booked: Map<PersonId, Set<MeetingId>>,
}
  // Nobody has two meetings at once, or too little time to walk between them.
  claim every a_id, a in @meetings {
    every b_id, b in @meetings { a_id == b_id or can_both_be_held(@venue, a, b) }
  }
  // Nobody has a meeting while they're away, or outside the show's slots.
  claim every id, meeting in @meetings {
    meeting.id == id and can_be_held(@venue, @people, meeting)
  }
  claim every _, person in @people { person.revision >= 0 }
  // `booked` has everyone's meetings, and no others.
  claim every person: PersonId { @booked.has(person) == @people.has(person) }
  claim every id, meeting in @meetings {
    @booked.has(meeting.buyer)
      and @booked[meeting.buyer].has(id)
      and @booked.has(meeting.exhibitor)
      and @booked[meeting.exhibitor].has(id)
  }
  claim every person, ids in @booked {
    every id in ids { @meetings.has(id) and @meetings[id].involves(person) }
  }
  // A call that's refused changes nothing.
  claim every method {
    if fails { identical(self, old self) }
  }
  // A diary can't change unless its revision goes up, so it never has an earlier revision again.
  claim every method { comes_after(self, old self) }
  // The rules above are only as good as the slots and walks that they're judged by.
  claim every method { identical(@venue, old @venue) }
  // Nobody's role or quota ever changes, and only the calls for them change absences or add people.
  claim every method {
    every id, was in old @people { @people.get(id)?.role == was.role }
  }
  claim every method except [set_absences, accept_absence, apply] {
    every id, was in old @people { @people.get(id)?.absences == was.absences }
  }
  claim every method except [add_person] {
    every id, _ in @people { (old @people).has(id) }
  }

// Says that everyone is still there, and that each diary is as it was or has a later revision.
pub spec fn comes_after(later: Show, earlier: Show) -> Bool {
  every id, was in earlier.people {
    later.people.has(id)
      and (later.people[id].revision > was.revision or same_diary(earlier, later, id))
  }
}

// Says that a person's role, absences, revision and meetings are the same in both.
pub spec fn same_diary(a: Show, b: Show, person: PersonId) -> Bool {
  a.people.get(person) == b.people.get(person) and same_meetings(a, b, person)
}

pub spec fn same_meetings(a: Show, b: Show, person: PersonId) -> Bool {
  (every id, meeting in a.meetings {
    if meeting.involves(person) { b.meetings.get(id) == meeting }
  })
    and (every id, meeting in b.meetings {
      if meeting.involves(person) { a.meetings.get(id) == meeting }
    })
}

// Says that nobody's revision has gone up but the two parties', so that no other proposal is stale.
spec fn only_affects(meeting: Meeting, before: Show, after: Show) -> Bool {
  every id, was in before.people { meeting.involves(id) or after.people.get(id) == was }
}

// Says that a meeting is at a real time and place, between a buyer and an exhibitor who are there.
pub spec fn can_be_held(venue: Venue, people: Map<PersonId, Person>, meeting: Meeting) -> Bool {
  could_be_held(venue, people, meeting, none)
}

// Says the same, supposing that `absence` were accepted.
pub spec fn could_be_held(
  venue: Venue,
  people: Map<PersonId, Person>,
  meeting: Meeting,
  absence: Absence?,
) -> Bool {
  venue.slots.has(meeting.slot)
    and meeting.hall < venue.walks.size
    and people.has(meeting.buyer)
    and people.has(meeting.exhibitor)
    and people[meeting.buyer].role is :buyer(_)
    and people[meeting.exhibitor].role is :exhibitor
    and would_be_there(people, absence, meeting.buyer, meeting.slot)
    and would_be_there(people, absence, meeting.exhibitor, meeting.slot)
}

// Starts a show that has no people yet.
export fn Show.new(take venue: Venue) -> Show {
  claim result.venue == old venue and result.people.is_empty() and result.meetings.is_empty()

  Show { venue, people: Map(), meetings: Map(), booked: Map() }
}

// Gives a buyer or an exhibitor an empty diary.
export fn Show.add_person(edit self, id: PersonId, role: Role) fails Problem {
  claim fails == (old @people).has(id)
  claim if succeeds {
    @people.get(id) == Person { role, absences: [], revision: 0 }
  }

  claim every other: PersonId {
    other == id or @people.get(other) == (old @people).get(other)
  }

  claim identical(@meetings, old @meetings)

  if @people.has(id) { fail :duplicate_person(id) }
  @people[id] = Person { role, absences: [], revision: 0 }
  @booked[id] = Set()
}

export fn Show.person(self, id: PersonId) -> Person fails Problem {
  claim succeeds == @people.has(id)
  claim if succeeds { result == @people[id] }

  @people.get(id) else fail :unknown_person(id)
}

// Returns a person's meetings, earliest first.
export fn Show.diary(self, person: PersonId) -> List<Meeting> fails Problem {
  claim succeeds == @people.has(person)
  claim if succeeds {
    (every meeting in result {
      meeting.involves(person) and @meetings.get(meeting.id) == meeting
    })
      and every _, meeting in @meetings {
        if meeting.involves(person) { result.has(meeting) }
      }
  }

  // Whoever follows their diary from the top is never late, and has no meeting listed twice.
  claim if succeeds {
    every j in 0..result.size {
      every i in 0..j { arrives_in_time(@venue, result[i], result[j]) }
    }
  }

  ids = @booked.get(person) else fail :unknown_person(person)
  prove every id in ids { @meetings.has(id) }
  meetings = ids.map(id => @meetings[id])
  prove every meeting in meetings {
    meeting.involves(person) and @meetings.get(meeting.id) == meeting
  }

  prove every id in ids { meetings.has(@meetings[id]) }
  prove meetings.all_distinct(meeting => meeting.id)
  meetings.sorted_by(meeting => meeting.slot.start)
}

// Replaces all of a person's absences. This is refused if they'd miss a meeting, so cancel that
// first, or use `propose_absence` to move it.
export fn Show.set_absences(edit self, person: PersonId, take absences: List<Span>) fails Problem {
  claim succeeds
    == ((old @people).has(person) and every _, meeting in old @meetings {
      if meeting.involves(person) { is_clear_of(absences, meeting.slot) }
    })

  claim if succeeds { @people[person].absences == absences }
  claim if succeeds {
    @people[person].revision <= (old @people)[person].revision + 1
  }

  claim every id, was in old @people {
    @people[id] == was or id == person and was.absences != absences
  }

  claim identical(@meetings, old @meetings)

  ids = @booked.get(person) else fail :unknown_person(person)
  for id in ids {
    if is_away(absences, @meetings[id].slot) { fail :away(person, id) }
  }

  @people[person].set_absences(absences)
}

// Takes a meeting out of both parties' diaries, even if it's pinned or over, and returns it.
export fn Show.cancel(edit self, id: MeetingId) -> Meeting fails Problem {
  claim succeeds == (old @meetings).has(id)
  claim not @meetings.has(id)
  claim if succeeds {
    result == (old @meetings)[id] and only_affects(result, old self, self)
  }

  claim every other: MeetingId {
    other == id or @meetings.get(other) == (old @meetings).get(other)
  }

  meeting = @meetings.swap_remove(id) else fail :unknown_meeting(id)
  @booked[meeting.buyer].swap_remove(id)
  @booked[meeting.exhibitor].swap_remove(id)
  @people[meeting.buyer].revision += 1
  @people[meeting.exhibitor].revision += 1
  meeting
}

// Pins a meeting, so that it's never moved to make room, or unpins it.
export fn Show.set_pinned(edit self, id: MeetingId, is_pinned: Bool) fails Problem {
  claim succeeds == (old @meetings).has(id)
  claim if succeeds {
    @meetings[id] == Meeting { ..(old @meetings)[id], is_pinned }
      and only_affects(@meetings[id], old self, self)
  }

  claim if (old @meetings).get(id)?.is_pinned == is_pinned { identical(self, old self) }

  claim every other: MeetingId {
    other == id or @meetings.get(other) == (old @meetings).get(other)
  }

  meeting = @meetings.get(id) else fail :unknown_meeting(id)
  if meeting.is_pinned == is_pinned { return }
  @meetings[id].is_pinned = is_pinned
  @people[meeting.buyer].revision += 1
  @people[meeting.exhibitor].revision += 1
}

// Returns the buyers who have fewer meetings than their quota, in order of their ids.
export fn Show.shortfalls(self) -> List<Shortfall> {
  claim lists_the_short(result, self, none)

  find_shortfalls(self, none)
}

pub data Offer {
  proposal: Proposal,
  // The buyers who'd be short of their quota even if the proposal were accepted.
  still_short: List<Shortfall>,
}

// Works out how to fit in a meeting with the fewest moves, and changes nothing. Slots that begin at
// or before `now` are left as they are.
export fn Show.propose(self, request: Request, now: Minute, effort: Effort = Effort {}) -> Offer
    fails Problem {
  claim if succeeds {
    lists_the_short(result.still_short, self, result.proposal.booking.buyer)
  }

  claim if succeeds {
    is_as_requested(result.proposal.booking, request)
      and result.proposal.moves.size <= effort.max_moves
  }

  // It could be accepted at once, so it has its diaries as they are now.
  claim if succeeds { is_acceptable(:booking(result.proposal), self, now) }

  // If there's a way within `max_moves`, it finds the best one, unless it runs out of steps.
  claim if succeeds { is_best(result.proposal, self, request, now) }
  claim succeeds or fails :out_of_steps or needs_more_than(effort.max_moves, self, request, now)

  // Given two steps for each slot, it never turns away a pair who have a free slot in common.
  claim if fails and effort.max_steps >= 2 * @venue.slots.size {
    needs_more_than(0, self, request, now)
  }

  // Whatever the limits, it doesn't run out of steps on a full diary.
  claim if either_is_full(Timetable(self, none), request, now) { fails and not fails :out_of_steps }

  // So the check below never fails. The search recurses once for each move.
  claim never panics except ["deep recursion"]
  claim terminates

  // The keys of its diaries are the people to tell.
  claim if succeeds {
    every person: PersonId {
      result.proposal.diaries.has(person) == touches(:booking(result.proposal), person)
    }
  }

  proposal = find_room(self, request, now, effort)
  _ = checked_changes(self, :booking(proposal), now) catch problem {
    panic("the search made a proposal that would be refused: {problem}")
  }

  Offer { proposal, still_short: find_shortfalls(self, proposal.booking.buyer) }
}

// Books a proposal's meeting and makes its moves, or else changes nothing. It's refused as `stale`
// if any diary that it touches has changed since it was made.
export fn Show.accept(edit self, proposal: Proposal, now: Minute) fails Problem {
  claim succeeds == is_acceptable(:booking(proposal), old self, now)

  // No meeting is cancelled, or changed except in its time. Nor is that changed if it's pinned or
  // has begun.
  claim every id, was in old @meetings {
    @meetings.has(id)
      and @meetings[id] == Meeting { ..was, slot: @meetings[id].slot }
      and (@meetings[id] == was or not was.is_pinned and was.slot.start > now)
  }

  // It does all that the proposal says, and no more.
  claim if succeeds {
    @meetings.get(proposal.booking.id) == proposal.booking and every move in proposal.moves {
      @meetings.get(move.meeting.id) == Meeting { ..move.meeting, slot: move.to }
    }
  }

  claim every id, meeting in @meetings {
    (old @meetings).get(id) == meeting
      or meeting.slot.start > now
        and (id == proposal.booking.id or any move in proposal.moves { move.meeting.id == id })
  }

  // It only changes a diary that's still as the proposal has it.
  claim every id, _ in old @people {
    same_diary(old self, self, id) or has_seen_diary(proposal.diaries, old self, id)
  }

  // A stale proposal is refused, and the refusal names a diary that has really changed.
  claim if not is_fresh(:booking(proposal), old self) {
    fails and if knows_everyone(old self, :booking(proposal)) { fails :stale(_) }
  }

  claim if fails :stale(person) { is_stale_for(:booking(proposal), old self, person) }

  // It raises the revisions of just the diaries that it touches, so it's stale if it's sent again.
  claim if succeeds {
    every id, was in old @people {
      (@people[id].revision > was.revision) == touches(:booking(proposal), id)
    }
  }

  claim if succeeds { not is_fresh(:booking(proposal), self) }

  @apply(checked_changes(self, :booking(proposal), now))
}

pub data AbsenceOffer {
  proposal: AbsenceProposal,
  // The buyers who are short of their quota, which accepting the proposal doesn't change.
  still_short: List<Shortfall>,
}

// Works out how to replace all of a person's absences without losing a meeting, and changes
// nothing. The meetings that they'd miss are given new slots one at a time, earliest first, and
// `effort` limits each of those searches. That may strand one that a wider search could save.
// Give the true time as `now`, since a meeting that seems to have begun is stranded.
export fn Show.propose_absence(
  self,
  person: PersonId,
  take absences: List<Span>,
  now: Minute,
  effort: Effort = Effort {},
) -> AbsenceOffer fails Problem {
  spec asked = Absence { person, spans: old absences }

  // It could be accepted at once, so it has its diaries as they are now.
  claim if succeeds {
    result.proposal.absence == asked and is_acceptable(:absence(result.proposal), self, now)
  }

  claim if succeeds { lists_the_short(result.still_short, self, none) }

  // Each of its moves is a real one, and the keys of its diaries are the people to tell.
  claim if succeeds {
    (every move in result.proposal.moves { move.to != move.meeting.slot }) and every id: PersonId {
      result.proposal.diaries.has(id) == touches(:absence(result.proposal), id)
    }
  }

  claim if @people.has(person) {
    succeeds or fails :stranded(_) or fails :out_of_steps
  } else {
    fails :unknown_person(_)
  }

  claim if fails :stranded(list) {
    not list.is_empty() and lists_the_stranded(list, self, asked, now)
  }

  claim if @people.has(person) and covers_nothing(asked, self) {
    succeeds and result.proposal.moves.is_empty()
  }

  // So the check below never fails. A search recurses once for each move.
  claim never panics except ["deep recursion"]
  claim terminates

  proposal = rescue_all(self, Absence { person, spans: absences }, now, effort)
  _ = checked_changes(self, :absence(proposal), now) catch problem {
    panic("the rescues made a proposal that would be refused: {problem}")
  }

  AbsenceOffer { proposal, still_short: find_shortfalls(self, none) }
}

// Replaces one person's absences and makes a proposal's moves, or else changes nothing. It's
// refused as `stale` if any diary that it touches has changed since it was made.
export fn Show.accept_absence(edit self, proposal: AbsenceProposal, now: Minute) fails Problem {
  spec absent = proposal.absence.person
  spec spans = proposal.absence.spans

  claim succeeds == is_acceptable(:absence(proposal), old self, now)

  // No meeting is booked, cancelled, or changed except in its time. Nor is that changed if it's
  // pinned or has begun.
  claim every id: MeetingId { @meetings.has(id) == (old @meetings).has(id) }
  claim every id, was in old @meetings {
    @meetings[id] == Meeting { ..was, slot: @meetings[id].slot }
      and (@meetings[id] == was or not was.is_pinned and was.slot.start > now)
  }

  // It does all that the proposal says, and no more.
  claim if succeeds {
    @people[absent].absences == spans and every move in proposal.moves {
      @meetings.get(move.meeting.id) == Meeting { ..move.meeting, slot: move.to }
    }
  }

  claim every id, was in old @people { id == absent or @people[id].absences == was.absences }

  claim every id, meeting in @meetings {
    (old @meetings).get(id) == meeting or meeting.slot.start > now and is_moved(proposal.moves, id)
  }

  // It only changes a diary that's still as the proposal has it.
  claim every id, _ in old @people {
    same_diary(old self, self, id) or has_seen_diary(proposal.diaries, old self, id)
  }

  // A stale proposal is refused, and the refusal names a diary that has really changed.
  claim if not is_fresh(:absence(proposal), old self) {
    fails and if knows_everyone(old self, :absence(proposal)) { fails :stale(_) }
  }

  claim if fails :stale(person) { is_stale_for(:absence(proposal), old self, person) }

  // It raises the revisions of just the diaries that it changes.
  claim if succeeds {
    every id, was in old @people {
      (@people[id].revision > was.revision)
        == (id == absent and was.absences != spans
          or any move in proposal.moves { move.meeting.involves(id) })
    }
  }

  claim if succeeds and proposal.moves.is_empty() {
    @people[absent].revision <= (old @people)[absent].revision + 1
  }

  @apply(checked_changes(self, :absence(proposal), now), proposal.absence)
}

// Makes changes that have been checked. An absence goes in along with them, since a meeting may be
// leaving a slot that the new absences cover, for one that the old ones did.
fn Show.apply(edit self, changes: Changes, absence: Absence? = none) {
  proved require fits(self, changes, absence), keeps_parties(self, changes)
  proved require if absence is some(new) {
    @people.has(new.person) and every id, meeting in @meetings {
      if covers(new, meeting) { changes.has(id) }
    }
  }

  claim every id: MeetingId {
    @meetings.get(id) == if changes.has(id) { changes.get(id) } else { (old @meetings).get(id) }
  }

  claim if changes.is_empty() { identical(@meetings, old @meetings) }

  claim every id, was in old @people {
    @people[id].absences
      == if absence is some(new) and new.person == id { new.spans } else { was.absences }
  }

  claim every id, was in old @people {
    if any _, meeting in changes { meeting.involves(id) } {
      @people[id].revision > was.revision
    } else {
      @people[id].revision == was.revision + Int(@people[id].absences != was.absences)
    }
  }

  put_all(edit @meetings, changes)
  add_to_diaries(edit @booked, changes)
  raise_revisions(edit @people, changes)
  if absence is some(new) { @people[new.person].set_absences(new.spans) }
}
