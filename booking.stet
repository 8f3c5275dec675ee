// Makes the proposal for a requested meeting. It only reads the show, and its answer is checked
// like any other proposal.

part proofs/booking

import ./diary { Show }
import ./diary_copy { DiaryCopy, copy_diary }
import ./full_diary { either_is_full }
import ./meeting { Meeting, MeetingId }
import ./person { PersonId }
import ./problem { Problem }
import ./proposal { Proposal, add_diaries, has_room, is_acceptable, is_fresh, touches }
import ./request { Request, check_request, is_as_requested }
import ./search { Effort, find_plan, has_no_plan, is_best_plan }
import ./timetable { Plan, Timetable }
import ./venue { Minute }

// Says that a proposal would be accepted, and would book the meeting that was asked for.
pub spec fn would_do(rival: Proposal, show: Show, request: Request, now: Minute) -> Bool {
  is_acceptable(:booking(rival), show, now) and is_as_requested(rival.booking, request)
}

// Says that there's no way to fit the meeting in with so many moves or fewer.
pub spec fn needs_more_than(moves: Int, show: Show, request: Request, now: Minute) -> Bool {
  every rival: Proposal {
    if would_do(rival, show, request, now) { rival.moves.size > moves }
  }
}

// Says that no other way has fewer moves, or as few and an earlier slot for the new meeting.
pub spec fn is_best(proposal: Proposal, show: Show, request: Request, now: Minute) -> Bool {
  needs_more_than(proposal.moves.size - 1, show, request, now) and every rival: Proposal {
    if would_do(rival, show, request, now)
        and rival.booking.slot.start < proposal.booking.slot.start {
      rival.moves.size > proposal.moves.size
    }
  }
}

// The earlier a slot starts, the nearer it is to this.
const earliest = Minute.min_value()

// Returns a proposal with the fewest moves, and of those, the earliest slot for the new meeting.
pub fn find_room(show: Show, request: Request, now: Minute, effort: Effort) -> Proposal
    fails Problem {
  claim if succeeds {
    is_as_requested(result.booking, request) and result.moves.size <= effort.max_moves
  }

  claim if succeeds { is_acceptable(:booking(result), show, now) }
  claim if succeeds {
    every person: PersonId {
      result.diaries.has(person) == touches(:booking(result), person)
    }
  }

  claim if succeeds { is_best(result, show, request, now) }
  claim succeeds or fails :out_of_steps or needs_more_than(effort.max_moves, show, request, now)
  claim if fails and effort.max_steps >= 2 * show.venue.slots.size {
    needs_more_than(0, show, request, now)
  }

  claim if either_is_full(Timetable(show, none), request, now) { fails and not fails :out_of_steps }

  check_request(show, request, now)
  timetable = Timetable(show, none)
  proof show_is_a_timetable(timetable, now)
  proof rivals_are_plans(timetable, request, now)
  plan = find_plan(timetable, request, earliest, now, effort)
  Plan { booking, moves } = plan

  var diaries = Map<PersonId, DiaryCopy>()
  for person in [booking.buyer, booking.exhibitor] { diaries[person] = copy_diary(show, person) }
  add_diaries(edit diaries, show, moves)
  proposal = Proposal { booking, moves, diaries }
  prove is_fresh(:booking(proposal), show)
  proof is_accepted_if_allowed(proposal, plan, timetable, now)
  proof best_plan_is_best(proposal, plan, timetable, request, now)
  proposal
}
