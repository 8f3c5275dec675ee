// The diaries as they'd be partway through being rearranged. A timetable holds only what differs
// from the show, so making one costs nothing, however large the show is.

import ./diary { Show, could_be_held }
import ./meeting { Meeting, MeetingId, can_both_be_held, covers, is_covered }
import ./person { Absence, PersonId, absences_of, is_away, would_be_there }
import ./proposal { Move, is_moved, moves_each_once }
import ./venue { Minute, Span }

pub type Timetable {
  pub readonly show: read Show,
  // A meeting that this covers is out of the timetable, until it has a new slot.
  pub readonly absence: Absence?,
  pub readonly new_slots: Map<MeetingId, Span>,
}

pub fn Timetable.new(show: Show, take absence: Absence?) -> Timetable {
  claim identical(result.show, show) and result.absence == absence and result.new_slots.is_empty()

  Timetable { show, absence, new_slots: Map() }
}

// A meeting as the timetable has it, or none if it has no slot there.
pub spec fn Timetable.held(self, id: MeetingId) -> Meeting? {
  opaque

  claim if result is some(meeting) {
    @show.meetings.has(id) and meeting == Meeting { ..@show.meetings[id], slot: meeting.slot }
  }

  meeting = try @show.meetings.get(id)
  if @new_slots.get(id) is some(slot) { return Meeting { ..meeting, slot } }
  if @absence is some(new) and covers(new, meeting) { none } else { meeting }
}

pub fn Timetable.get(self, id: MeetingId) -> Meeting? {
  claim result == @held(id)

  meeting = try @show.meetings.get(id)
  if @new_slots.get(id) is some(slot) { return Meeting { ..meeting, slot } }
  if @absence is some(new) and is_covered(meeting, new) { none } else { meeting }
}

pub fn Timetable.meeting(self, id: MeetingId) -> Meeting {
  proved require @held(id) is not none
  claim @held(id) == result

  @get(id) else panic("the meeting has a slot")
}

pub fn Timetable.absences(self, person: PersonId) -> [Span] {
  require @show.people.has(person)

  absences_of(@show.people, @absence, person)
}

// Says that the slot hasn't begun, and that neither person would be away for it.
pub spec fn suits_both(
  timetable: Timetable,
  a: PersonId,
  b: PersonId,
  slot: Span,
  now: Minute,
) -> Bool {
  slot.start > now
    and would_be_there(timetable.show.people, timetable.absence, a, slot)
    and would_be_there(timetable.show.people, timetable.absence, b, slot)
}

// Returns true if the meeting could have its slot, were it not for its parties' other meetings.
pub fn could_use_its_slot(timetable: Timetable, meeting: Meeting, now: Minute) -> Bool {
  require timetable.show.people.has(meeting.buyer), timetable.show.people.has(meeting.exhibitor)
  claim result == suits_both(timetable, meeting.buyer, meeting.exhibitor, meeting.slot, now)

  is_available(timetable, meeting.buyer, meeting.slot, now)
    and is_available(timetable, meeting.exhibitor, meeting.slot, now)
}

// Returns true if the person could use the slot, were it not for their other meetings.
pub fn is_available(timetable: Timetable, person: PersonId, slot: Span, now: Minute) -> Bool {
  require timetable.show.people.has(person)

  not slot.has_begun(now) and not is_away(timetable.absences(person), slot)
}

pub spec fn can_move(meeting: Meeting, now: Minute) -> Bool {
  not meeting.is_pinned and meeting.slot.start > now
}

// Says that a meeting is at a real time and place, when neither party would be away.
pub spec fn Timetable.could_hold(self, meeting: Meeting) -> Bool {
  could_be_held(@show.venue, @show.people, meeting, @absence)
}

// Says that everyone could attend all of their meetings, and that only what may move has moved.
pub spec fn Timetable.is_valid(self, now: Minute) -> Bool {
  (every id: MeetingId {
    if @held(id) is some(meeting) { @could_hold(meeting) }
  })
    and (every a_id: MeetingId, b_id: MeetingId {
      if a_id != b_id and @held(a_id) is some(a) and @held(b_id) is some(b) {
        can_both_be_held(@show.venue, a, b)
      }
    })
    and every id, slot in @new_slots {
      @show.meetings.has(id) and can_move(@show.meetings[id], now) and slot.start > now
    }
}

// A way to give a slot to a meeting that has none in some timetable.
pub data Plan { booking: Meeting, moves: List<Move> }

// Says that a plan keeps all of the rules.
pub spec fn Timetable.allows(self, plan: Plan, now: Minute) -> Bool {
  @held(plan.booking.id) is none
    and plan.booking.slot.start > now
    and (every move in plan.moves {
      @held(move.meeting.id) == move.meeting and can_move(move.meeting, now) and move.to.start > now
    })
    and moves_each_once(plan.moves)
    and @has_room(plan, plan.booking)
    and every move in plan.moves { @has_room(plan, move.moved()) }
}

// Says that a meeting could be held beside all of the others, once the plan was carried out.
pub spec fn Timetable.has_room(self, plan: Plan, meeting: Meeting) -> Bool {
  @could_hold(meeting)
    and (meeting.id == plan.booking.id or can_both_be_held(@show.venue, meeting, plan.booking))
    and (every move in plan.moves {
      move.meeting.id == meeting.id or can_both_be_held(@show.venue, meeting, move.moved())
    })
    and every id: MeetingId {
      if @held(id) is some(other) {
        is_moved(plan.moves, id) or can_both_be_held(@show.venue, meeting, other)
      }
    }
}

// Puts one of the show's meetings back in the timetable, and moves those that give way to it.
pub fn Timetable.carry_out(edit self, plan: Plan) {
  claim @follows(old self, plan)

  @new_slots[plan.booking.id] = plan.booking.slot
  for at, move in plan.moves {
    invariant if moves_each_once(plan.moves) {
      every done in plan.moves[..at] { @new_slots.get(done.meeting.id) == done.to }
    }

    @new_slots[move.meeting.id] = move.to
  }
}

// Says that the timetable has the slots that the plan gives, and is otherwise as it was before.
pub spec fn Timetable.follows(self, before: Timetable, plan: Plan) -> Bool {
  identical(@show, before.show)
    and @absence == before.absence
    and (if moves_each_once(plan.moves) {
      every move in plan.moves { @new_slots.get(move.meeting.id) == move.to }
    })
    and every id: MeetingId {
      is_moved(plan.moves, id)
        or @new_slots.get(id)
          == if id == plan.booking.id { some(plan.booking.slot) } else { before.new_slots.get(id) }
    }
}

// Returns the moves that take the show to this timetable, leaving out a meeting that came back.
pub fn Timetable.moves(self) -> List<Move> {
  proved require every id, _ in @new_slots { @show.meetings.has(id) }
  claim @is_reached_by(result)

  moves = @new_slots.map((id, to) => Move { meeting: @show.meetings[id], to })
  prove moves.all_distinct(move => move.meeting.id)
  moves.filter(move => move.to != move.meeting.slot)
}

// Says that the moves have each meeting whose slot has changed, once, and no others.
pub spec fn Timetable.is_reached_by(self, moves: [Move]) -> Bool {
  moves_each_once(moves)
    and (every move in moves {
      @show.meetings.get(move.meeting.id) == move.meeting
        and @new_slots.get(move.meeting.id) == move.to
        and move.to != move.meeting.slot
    })
    and every id, slot in @new_slots { is_moved(moves, id) or @show.meetings.get(id)?.slot == slot }
}
