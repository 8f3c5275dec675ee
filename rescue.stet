// Finds new slots for the meetings that an absence covers. It only reads the show, and its answer
// is checked like any other proposal.

part proofs/rescue

import ./diary { Show }
import ./diary_copy { DiaryCopy, copy_diary }
import ./full_diary { either_is_full }
import ./meeting { Meeting, MeetingId, can_both_be_held, covers, is_covered }
import ./person { Absence, PersonId }
import ./problem { Problem, Stranded, StrandedReason }
import ./proposal {
  AbsenceProposal, add_diaries, is_acceptable, is_fresh, is_moved, may_be_made, touches,
}
import ./request { Request }
import ./search { Effort, find_plan, has_no_plan, is_best_plan }
import ./timetable { Plan, Timetable, can_move }
import ./venue { Minute }

// Says that the list has only covered meetings, earliest first, and all of those that can't move.
pub spec fn lists_the_stranded(
  list: [Stranded],
  show: Show,
  absence: Absence,
  now: Minute,
) -> Bool {
  (every entry in list {
    show.meetings.get(entry.meeting.id) == entry.meeting
      and covers(absence, entry.meeting)
      and entry.reason == first_reason(entry.meeting, now)
  })
    and (every j in 0..list.size {
      every i in 0..j { list[i].meeting.slot.start < list[j].meeting.slot.start }
    })
    and every _, meeting in show.meetings {
      if covers(absence, meeting) and not can_move(meeting, now) {
        any entry in list { entry.meeting == meeting }
      }
    }
}

// The reason that's given for a meeting, if it's stranded.
pub spec fn first_reason(meeting: Meeting, now: Minute) -> StrandedReason {
  if meeting.slot.start <= now { :begun } else if meeting.is_pinned { :pinned } else { :no_room }
}

pub spec fn covers_nothing(absence: Absence, show: Show) -> Bool {
  every _, meeting in show.meetings { not covers(absence, meeting) }
}

// Rescues the covered meetings one at a time, earliest first.
pub fn rescue_all(show: Show, absence: Absence, now: Minute, effort: Effort) -> AbsenceProposal
    fails Problem {
  claim if succeeds {
    result.absence == absence and is_acceptable(:absence(result), show, now)
  }

  claim if succeeds {
    (every move in result.moves { move.to != move.meeting.slot }) and every person: PersonId {
      result.diaries.has(person) == touches(:absence(result), person)
    }
  }

  claim if fails :stranded(list) {
    not list.is_empty() and lists_the_stranded(list, show, absence, now)
  }

  claim if show.people.has(absence.person) {
    succeeds or fails :stranded(_) or fails :out_of_steps
  } else {
    fails :unknown_person(_)
  }

  claim if show.people.has(absence.person) and covers_nothing(absence, show) {
    succeeds and result.moves.is_empty()
  }

  covered = covered_meetings(show, absence)

  // A stranded meeting is never in the timetable, and leaves it as it was. So once those are
  // cancelled, each of the other rescues goes just as it did, step for step.
  var timetable = Timetable(show, absence), stranded = List<Stranded>()
  proof starts_without_the_covered(timetable, absence, now)
  for at, meeting in covered {
    invariant timetable.is_valid(now)
    invariant if at == 0 { timetable.new_slots.is_empty() and stranded.is_empty() }
    invariant every waiting in covered[at..] { timetable.held(waiting.id) is none }
    invariant every id, other in show.meetings {
      timetable.held(id) is not none
        or covered[at..].has(other)
        or any entry in stranded { entry.meeting == other }
    }

    invariant every entry in stranded {
      covered[..at].has(entry.meeting) and entry.reason == first_reason(entry.meeting, now)
    }

    invariant every j in 0..stranded.size {
      every i in 0..j {
        stranded[i].meeting.slot.start < stranded[j].meeting.slot.start
      }
    }

    match find_rescue(timetable, meeting, now, effort) {
      :planned(plan) => {
        spec before = timetable
        timetable.carry_out(plan)
        proof rescue_keeps_the_rules(before, plan, timetable, meeting, now)
      }
      :stranded(reason) => stranded.push(Stranded { meeting, reason })
    }
  }

  if not stranded.is_empty() { fail :stranded(stranded) }

  moves = timetable.moves()
  var diaries = Map<PersonId, DiaryCopy>()
  diaries[absence.person] = copy_diary(show, absence.person)
  add_diaries(edit diaries, show, moves)
  proposal = AbsenceProposal { absence, moves, diaries }
  proof finished_timetable_is_acceptable(timetable, proposal, now)
  proposal
}

// Returns the meetings that the absent person would miss, earliest first.
fn covered_meetings(show: Show, absence: Absence) -> List<Meeting> fails Problem {
  claim if show.people.has(absence.person) { succeeds } else { fails :unknown_person(_) }
  claim if succeeds {
    (every meeting in result {
      show.meetings.get(meeting.id) == meeting and covers(absence, meeting)
    })
      and every _, meeting in show.meetings {
        if covers(absence, meeting) { result.has(meeting) }
      }
  }

  claim if succeeds {
    every j in 0..result.size {
      every i in 0..j { result[i].slot.start < result[j].slot.start }
    }
  }

  show.diary(absence.person).filter(meeting => is_covered(meeting, absence))
}

type Rescue = planned(Plan) | stranded(StrandedReason)

// Finds a slot for a covered meeting, given the rescues that are in the timetable already.
fn find_rescue(timetable: Timetable, meeting: Meeting, now: Minute, effort: Effort) -> Rescue
    fails Problem {
  spec request = Request {
    id: meeting.id,
    buyer: meeting.buyer,
    exhibitor: meeting.exhibitor,
    hall: meeting.hall,
  }

  proved require timetable.is_valid(now), timetable.held(meeting.id) is none
  proved require timetable.show.meetings.get(meeting.id) == meeting
  claim succeeds or fails :out_of_steps

  // It takes the fewest moves, and then the slot that's nearest to the old one.
  claim if succeeds and result is :planned(plan) {
    can_move(meeting, now)
      and plan.booking == Meeting { ..meeting, slot: plan.booking.slot }
      and timetable.allows(plan, now)
      and plan.moves.size <= effort.max_moves
      and is_best_plan(plan, timetable, request, meeting.slot.start, now)
  }

  // A meeting that could move is only stranded if there's no way within `max_moves`.
  claim if succeeds and result is :stranded(reason) {
    reason == first_reason(meeting, now)
      and if reason is :no_room { has_no_plan(timetable, request, now, effort.max_moves) }
  }

  // One for which a party's diary is full is stranded, whatever the limits.
  claim if either_is_full(timetable, request, now) { succeeds and result is :stranded(_) }

  // Given two steps for each slot, a meeting whose pair have a free slot in common gets one.
  claim if fails and effort.max_steps >= 2 * timetable.show.venue.slots.size {
    has_no_plan(timetable, request, now, 0)
  }

  if meeting.slot.has_begun(now) { return :stranded(:begun) }
  if meeting.is_pinned { return :stranded(:pinned) }

  Meeting { id, buyer, exhibitor, hall, slot, .. } = meeting
  again = Request { id, buyer, exhibitor, hall }
  plan = find_plan(timetable, again, slot.start, now, effort) catch :no_room {
    return :stranded(:no_room)
  }

  :planned(plan)
}
