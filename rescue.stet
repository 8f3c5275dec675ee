// Finds new slots for the meetings that an absence covers. It only reads the show, and its answer
// is checked like any other proposal.

import ./absence { AbsenceProposal, is_covered }
import ./diary { Show }
import ./meeting { Meeting }
import ./person { Absence, PersonId }
import ./problem { Problem, Stranded, StrandedReason }
import ./proposal { DiaryCopy, add_diaries, copy_diary }
import ./search { Effort, Request, find_plan }
import ./timetable { Timetable }
import ./venue { Minute }

// Rescues the covered meetings one at a time, earliest first.
pub fn rescue_all(show: Show, absence: Absence, now: Minute, effort: Effort) -> AbsenceProposal
    fails Problem {
  covered = show.diary(absence.person).filter(meeting => is_covered(meeting, absence))

  // A stranded meeting is never in the timetable, and leaves it as it was. So once those are
  // cancelled, each of the other rescues goes just as it did, step for step.
  var timetable = Timetable(show, absence), stranded = List<Stranded>()
  for meeting in covered {
    if rescue(edit timetable, meeting, now, effort) is some(reason) {
      stranded.push(Stranded { meeting, reason })
    }
  }

  if not stranded.is_empty() { fail :stranded(stranded) }

  moves = timetable.moves()
  var diaries = Map<PersonId, DiaryCopy>()
  diaries[absence.person] = copy_diary(show, absence.person)
  add_diaries(edit diaries, show, moves)
  AbsenceProposal { absence, moves, diaries }
}

// Gives a covered meeting a slot in the timetable, or else returns why it's stranded.
fn rescue(
  edit timetable: Timetable,
  meeting: Meeting,
  now: Minute,
  effort: Effort,
) -> StrandedReason? fails Problem {
  if meeting.slot.has_begun(now) { return :begun }
  if meeting.is_pinned { return :pinned }

  plan = find_plan(
    timetable,
    request_again(meeting),
    meeting.slot.start,
    now,
    effort,
  ) catch :no_room {
    return :no_room
  }

  timetable.carry_out(plan)
  none
}

// Asks for the same meeting, in any slot.
fn request_again(meeting: Meeting) -> Request {
  Meeting { id, buyer, exhibitor, hall, .. } = meeting
  Request { id, buyer, exhibitor, hall }
}
