// Why the best plan makes the best proposal: in a timetable that's just the show, the two keep the
// same rules.

part of booking

// With no absence and no moves, a timetable is just the show.
proof fn show_is_a_timetable(timetable: Timetable, now: Minute) {
  require timetable.absence is none, timetable.new_slots.is_empty()
  claim every id: MeetingId { timetable.held(id) == timetable.show.meetings.get(id) }
  claim timetable.is_valid(now)
}

proof fn is_accepted_if_allowed(proposal: Proposal, plan: Plan, timetable: Timetable, now: Minute) {
  require timetable.absence is none, timetable.new_slots.is_empty()
  require plan.booking == proposal.booking, plan.moves == proposal.moves
  claim is_acceptable(:booking(proposal), timetable.show, now)
    == (is_fresh(:booking(proposal), timetable.show) and timetable.allows(plan, now))

  prove every meeting: Meeting {
    has_room(:booking(proposal), timetable.show, meeting) == timetable.has_room(plan, meeting)
  }
}

// What no plan can do in a timetable that's just the show, no proposal can do in the show.
proof fn rivals_are_plans(timetable: Timetable, request: Request, now: Minute) {
  require timetable.absence is none, timetable.new_slots.is_empty()
  claim every moves: Int {
    if has_no_plan(timetable, request, now, moves) {
      needs_more_than(moves, timetable.show, request, now)
    }
  } by {
    prove every rival: Proposal {
      if would_do(rival, timetable.show, request, now) { rival.moves.size > moves }
    } by {
      plan = Plan { booking: rival.booking, moves: rival.moves }
      is_accepted_if_allowed(rival, plan, timetable, now)
    }
  }
}

proof fn best_plan_is_best(
  proposal: Proposal,
  plan: Plan,
  timetable: Timetable,
  request: Request,
  now: Minute,
) {
  require timetable.absence is none, timetable.new_slots.is_empty()
  require plan.booking == proposal.booking, plan.moves == proposal.moves
  require is_best_plan(plan, timetable, request, earliest, now)
  claim is_best(proposal, timetable.show, request, now)

  rivals_are_plans(timetable, request, now)
  prove every rival: Proposal {
    if would_do(rival, timetable.show, request, now)
        and rival.booking.slot.start < proposal.booking.slot.start {
      rival.moves.size > proposal.moves.size
    }
  } by {
    other = Plan { booking: rival.booking, moves: rival.moves }
    is_accepted_if_allowed(rival, other, timetable, now)
  }
}
