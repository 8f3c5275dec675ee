// A slow model of a show, written from the spec. It tries every timetable, and calls none of the
// library's functions, so that a mistake in one of those isn't made here too.

import ./meeting { Meeting, MeetingId }
import ./person { PersonId }
import ./problem { Stranded, StrandedReason }
import ./proposal { Move }
import ./quota { Shortfall }
import ./request { Request }
import ./venue { Span, Venue }

// People 0 to 3 are buyers, whose quota is their number, and 4 to 6 are exhibitors.
pub const buyer_count = 4
pub const person_count = 7

pub data Model {
  venue: Venue,
  absences: List<List<Span>> = List.filled(person_count, List<Span>()),
  meetings: List<Meeting> = [],
  now: i32 = -1,
  // Has a person once for each change to their diary.
  history: List<PersonId> = [],
}

pub fn parties(meeting: Meeting) -> [PersonId; 2] { [meeting.buyer, meeting.exhibitor] }

pub fn is_during(slot: Span, absences: [Span]) -> Bool {
  absences.any(away => max(away.start, slot.start) < min(away.end, slot.end))
}

pub fn Model.allows(self, meeting: Meeting, others: [Meeting]) -> Bool {
  parties(meeting).all(person => {
    not is_during(meeting.slot, @absences[Int(person)]) and others.all(other => {
      if not parties(other).has(person) { return true }
      (first, second) = if other.slot.start < meeting.slot.start {
        (other, meeting)
      } else {
        (meeting, other)
      }

      Int(first.slot.end) + @venue.walks[first.hall][second.hall] <= second.slot.start
    })
  })
}

// Returns every way that the meetings that are left can join `timetable`, with so many moves.
fn Model.ways_to_finish(
  self,
  timetable: List<Meeting>,
  left: [Meeting],
  moves: Int,
) -> List<List<Meeting>> {
  was = left.first() else return [timetable]
  var ways = List<List<Meeting>>()
  for slot in Set.of(@venue.slots) {
    is_move = slot != was.slot
    if is_move and (moves == 0 or was.is_pinned or min(was.slot.start, slot.start) <= @now) {
      continue
    }

    meeting = Meeting { ..was, slot }
    if @allows(meeting, timetable) {
      // allow(may-not-terminate): One fewer meeting is left each time.
      ways.append(@ways_to_finish(timetable + [meeting], left[1..], moves - Int(is_move)))
    }
  }

  ways
}

// Returns the fewest moves that make room, and the earliest booking that they allow.
pub fn Model.best(self, request: Request, max_moves: Int) -> (Int, Meeting)? {
  Request { id, buyer, exhibitor, hall, is_pinned, .. } = request
  for moves in 0..=max_moves {
    for slot in @venue.slots.sorted_by(slot => slot.start) {
      if slot.start <= @now or (request.slot else slot) != slot { continue }
      booking = Meeting { id, buyer, exhibitor, hall, slot, is_pinned }
      if @allows(booking, []) and not @ways_to_finish([booking], @meetings, moves).is_empty() {
        return (moves, booking)
      }
    }
  }

  none
}

// Returns true if a pair's meeting, with those of one of them that haven't begun, would outnumber
// the slots that at least one of those meetings could use.
pub fn Model.either_is_full(self, pair: [PersonId; 2], timetable: [Meeting]) -> Bool {
  pair.any(person => {
    var pairs: List<[PersonId; 2]> = [pair]
    for meeting in timetable {
      if parties(meeting).has(person) and meeting.slot.start > @now { pairs.push(parties(meeting)) }
    }

    pairs.size > Set.of(@venue.slots).count(slot => {
      slot.start > @now
        and pairs.any(both => both.all(party => not is_during(slot, @absences[Int(party)])))
    })
  })
}

// Returns every timetable that the best rescue of a meeting could leave, or none if it has no
// rescue. The spec says which slot it gets, and not which of the others give way.
fn Model.rescues(
  self,
  meeting: Meeting,
  timetable: [Meeting],
  max_moves: Int,
) -> List<List<Meeting>> {
  to_come = @venue.slots.filter(slot => slot.start > @now).sorted_by(slot => slot.start)
  for moves in 0..=max_moves {
    for slot in to_come.sorted_by(slot => (slot.start - meeting.slot.start).abs()) {
      rescued = Meeting { ..meeting, slot }
      if not @allows(rescued, []) { continue }
      ways = @ways_to_finish([rescued], timetable, moves)
      if not ways.is_empty() { return ways }
    }
  }

  []
}

pub data Outcome { meetings: List<Meeting>, stranded: List<Stranded> = [] }

fn Outcome.stranding(self, meeting: Meeting, reason: StrandedReason) -> Outcome {
  Outcome { ..self, stranded: @stranded + [Stranded { meeting, reason }] }
}

// Returns every way that the rescues could end, once the model has some new absences.
pub fn Model.outcomes(self, max_moves: Int) -> List<Outcome> {
  covered = @meetings.filter(meeting => not @allows(meeting, []))
  var outcomes: List<Outcome> = [
    Outcome { meetings: @meetings.filter(meeting => not covered.has(meeting)) },
  ]
  for meeting in covered.sorted_by(meeting => meeting.slot.start) {
    var next = List<Outcome>()
    for so_far in outcomes {
      if meeting.slot.start <= @now {
        next.push(so_far.stranding(meeting, :begun))
      } else if meeting.is_pinned {
        next.push(so_far.stranding(meeting, :pinned))
      } else {
        ways = @rescues(meeting, so_far.meetings, max_moves)
        if ways.is_empty() { next.push(so_far.stranding(meeting, :no_room)) }
        for meetings in ways { next.push(Outcome { ..so_far, meetings }) }
      }
    }

    outcomes = next
  }

  outcomes
}

pub fn Model.with_absences(self, person: PersonId, absences: List<Span>) -> Model {
  var model = self
  model.absences[Int(person)] = absences
  model
}

pub fn Model.after(self, moves: [Move]) -> List<Meeting> {
  @meetings.filter(meeting => not moves.any(move => move.meeting == meeting))
    + moves.map(move => Meeting { ..move.meeting, slot: move.to })
}

// Returns the meetings once the moves and any bookings were made, or none if that breaks a rule.
pub fn Model.after_accepting(self, moves: [Move], bookings: [Meeting]) -> List<Meeting>? {
  if bookings.any(booking => booking.slot.start <= @now or @has(booking.id)) { return none }
  if moves.any(
    move => move.meeting.is_pinned or min(move.meeting.slot.start, move.to.start) <= @now
  ) {
    return none
  }

  meetings = @after(moves) + bookings
  for at, meeting in meetings {
    if not @allows(meeting, meetings[..at]) { return none }
  }

  meetings
}

pub fn Model.has(self, id: MeetingId) -> Bool { @meetings.any(meeting => meeting.id == id) }

pub fn Model.shortfalls(self, meetings: [Meeting]) -> List<Shortfall> {
  all = List.filled_by(buyer_count, number => {
    buyer = PersonId(number)
    Shortfall { buyer, missing: number - meetings.count(meeting => meeting.buyer == buyer) }
  })

  all.filter(entry => entry.missing > 0)
}
