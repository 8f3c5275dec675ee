// Why the rescues add up to a proposal that's acceptable: the timetable is valid from first to
// last.

part of rescue

proof fn starts_without_the_covered(timetable: Timetable, absence: Absence, now: Minute) {
  require timetable.absence == absence, timetable.new_slots.is_empty()
  claim every id, meeting in timetable.show.meetings {
    timetable.held(id) == if covers(absence, meeting) { none } else { some(meeting) }
  }

  claim timetable.is_valid(now)
}

proof fn rescue_keeps_the_rules(
  before: Timetable,
  plan: Plan,
  after: Timetable,
  meeting: Meeting,
  now: Minute,
) {
  require before.is_valid(now), before.allows(plan, now), after.follows(before, plan)
  require before.show.meetings.get(meeting.id) == meeting, can_move(meeting, now)
  require plan.booking == Meeting { ..meeting, slot: plan.booking.slot }
  claim after.is_valid(now)
  claim every id: MeetingId {
    (after.held(id) is none) == (before.held(id) is none and id != meeting.id)
  }

  prove not is_moved(plan.moves, meeting.id)
  prove after.held(meeting.id) == plan.booking
  prove every move in plan.moves { after.held(move.meeting.id) == move.moved() }
  prove every id: MeetingId {
    id == meeting.id or is_moved(plan.moves, id) or after.held(id) == before.held(id)
  }

  prove every id: MeetingId {
    if (id == meeting.id or is_moved(plan.moves, id)) and after.held(id) is some(placed) {
      before.has_room(plan, placed)
    }
  }

  prove every a_id: MeetingId, b_id: MeetingId {
    if a_id != b_id and after.held(a_id) is some(a) and after.held(b_id) is some(b) {
      can_both_be_held(after.show.venue, a, b)
    }
  }

  prove every id, slot in after.new_slots {
    after.show.meetings.has(id) and can_move(after.show.meetings[id], now) and slot.start > now
  }
}

proof fn finished_timetable_is_acceptable(
  timetable: Timetable,
  proposal: AbsenceProposal,
  now: Minute,
) {
  require timetable.is_valid(now), timetable.absence == proposal.absence
  require every id, _ in timetable.show.meetings { timetable.held(id) is not none }
  require timetable.is_reached_by(proposal.moves), is_fresh(:absence(proposal), timetable.show)
  claim is_acceptable(:absence(proposal), timetable.show, now)

  prove every move in proposal.moves {
    timetable.held(move.meeting.id) == move.moved() and may_be_made(timetable.show, move, now)
  }

  // So the show, once the moves are made, is just the timetable.
  prove every id, meeting in timetable.show.meetings {
    is_moved(proposal.moves, id) or timetable.held(id) == meeting
  }
}
