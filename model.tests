// Runs small, crowded shows beside a slow model that's written from the spec. The model tries every
// timetable, and calls none of the library's functions.

import random
import ./diary { Show }
import ./meeting { Meeting, MeetingId }
import ./person { PersonId }
import ./proposal { Move, Proposal }
import ./quota { Shortfall }
import ./samples { draft }
import ./search { Effort, Request }
import ./venue { Span, Venue }

// People 0 to 3 are buyers, whose quota is their number, and 4 to 6 are exhibitors.
const buyer_count = 4
const person_count = 7

type Model {
  venue: Venue,
  absences: List<List<Span>> = List.filled(person_count, List<Span>()),
  meetings: List<Meeting> = [],
  now: i32 = -1,
  // Has a person once for each change to their diary.
  history: List<PersonId> = [],
}

fn parties(meeting: Meeting) -> [PersonId; 2] { [meeting.buyer, meeting.exhibitor] }

fn is_during(slot: Span, absences: [Span]) -> Bool {
  absences.any(away => max(away.start, slot.start) < min(away.end, slot.end))
}

fn Model.allows(self, meeting: Meeting, others: [Meeting]) -> Bool {
  parties(meeting).all(person => {
    not is_during(meeting.slot, @absences[Int(person)]) and others.all(other => {
      if not parties(other).has(person) { return true }
      (first, second) = if other.slot.start < meeting.slot.start {
        (other, meeting)
      } else {
        (meeting, other)
      }

      Int(first.slot.end) + @venue.walks[first.hall][second.hall] <= second.slot.start
    })
  })
}

// Returns true if the meetings that are left can join those in `timetable`, with so many moves.
fn Model.can_finish(self, timetable: List<Meeting>, left: [Meeting], moves: Int) -> Bool {
  was = left.first() else return true
  for slot in @venue.slots {
    is_move = slot != was.slot
    if is_move and (moves == 0 or was.is_pinned or min(was.slot.start, slot.start) <= @now) {
      continue
    }

    meeting = Meeting { ..was, slot }

    // allow(may-not-terminate): One fewer meeting is left each time.
    if @allows(meeting, timetable)
        and @can_finish(timetable + [meeting], left[1..], moves - Int(is_move)) {
      return true
    }
  }

  false
}

// Returns the fewest moves that make room, and the earliest booking that they allow.
fn Model.best(self, request: Request, max_moves: Int) -> (Int, Meeting)? {
  Request { id, buyer, exhibitor, hall, is_pinned, .. } = request
  for moves in 0..=max_moves {
    for slot in @venue.slots.sorted_by(slot => slot.start) {
      if slot.start <= @now or (request.slot else slot) != slot { continue }
      booking = Meeting { id, buyer, exhibitor, hall, slot, is_pinned }
      if @allows(booking, []) and @can_finish([booking], @meetings, moves) {
        return (moves, booking)
      }
    }
  }

  none
}

fn Model.has(self, id: MeetingId) -> Bool { @meetings.any(meeting => meeting.id == id) }

fn Model.shortfalls(self, meetings: [Meeting]) -> List<Shortfall> {
  all = List.filled_by(buyer_count, number => {
    buyer = PersonId(number)
    Shortfall { buyer, missing: number - meetings.count(meeting => meeting.buyer == buyer) }
  })

  all.filter(entry => entry.missing > 0)
}

// A proposal that hasn't been accepted yet, and how long the history was when it was made.
type Pending { proposal: Proposal, made_at: Size }

type Trial {
  rng: random.Rng,
  show: Show,
  model: Model,
  pending: List<Pending> = [],
  // What has happened, so that a test can tell whether the hard cases came up.
  seen: Set<Text> = Set(),
}

// The slots are out of order, and may overlap, start together or be listed twice. A walk may be
// longer than a detour.
fn Trial.new(seed: u64) -> Trial {
  var rng = random.new(seed)
  var slots =
    List.filled_by(5, i => Span { start: i32(30 * i), end: i32(30 * i + 15 + rng.below(17)) })
  if rng.below(4) == 0 {
    slots.push(Span { ..slots[2], end: slots[2].end + i32(rng.below(2)) })
  }

  rng.shuffle(edit slots)
  walks = List.filled_by(
    3,
    from => List.filled_by(3, to => u16(rng.below(if from == to { 3 } else { 45 }))),
  )
  venue = Venue { slots, walks }

  var show = Show.new(venue)
  for number in 0..person_count {
    show.add_person(
      PersonId(number),
      if number < buyer_count { :buyer(number) } else { :exhibitor },
    )
  }

  Trial { rng, show, model: Model { venue } }
}

fn Trial.propose(edit self, id: MeetingId) {
  request = Request {
    id,
    buyer: PersonId(@rng.below(buyer_count)),
    exhibitor: PersonId(buyer_count + @rng.below(person_count - buyer_count)),
    hall: @rng.below(3),
    slot: @model.venue.slots.get(@rng.below(15)),
    is_pinned: @rng.below(10) == 0,
  }

  if @model.has(id) {
    expect @show.propose(request, @model.now) fails :duplicate_meeting(id)
    return
  }

  if request.slot is some(slot) and slot.start <= @model.now {
    expect @show.propose(request, @model.now) fails :too_late(id)
    return
  }

  effort = Effort { max_moves: u8(@rng.below(5)) }
  (moves, booking) = @model.best(request, effort.max_moves) else {
    expect @show.propose(request, @model.now, effort) fails :no_room
    @seen.add("no room")
    return
  }

  offer = @show.propose(request, @model.now, effort)
  expect offer.proposal.booking == booking and offer.proposal.moves.size == moves
  expect offer.still_short == @model.shortfalls(@model.meetings + [booking])
  @seen.add("{moves} moves")
  @propose_in_a_hurry(request, effort, offer.proposal)
  @pending.push(Pending { proposal: offer.proposal, made_at: @model.history.size })
}

// With fewer steps, a search gives the same answer or says that it ran out.
fn Trial.propose_in_a_hurry(edit self, request: Request, effort: Effort, proposal: Proposal) {
  hurried = Effort { ..effort, max_steps: @rng.below(60) }
  offer = @show.propose(request, @model.now, hurried) catch :out_of_steps {
    @seen.add("out of steps")
    return
  }

  expect offer.proposal == proposal
}

// Sends a proposal that's made up at random, to a copy of the show.
fn Trial.accept_made_up(edit self, id: MeetingId) {
  booking = Meeting {
    id,
    buyer: PersonId(@rng.below(buyer_count)),
    exhibitor: PersonId(buyer_count + @rng.below(person_count - buyer_count)),
    hall: @rng.below(3),
    slot: @any_slot(),
  }

  var moves = List<Move>(), after = List<Meeting>()
  for meeting in copy @model.meetings {
    if @rng.below(4) == 0 {
      moves.push(Move { meeting, to: @any_slot() })
    } else {
      after.push(meeting)
    }
  }

  after.extend(moves.map(move => Meeting { ..move.meeting, slot: move.to }) + [booking])
  var is_valid = booking.slot.start > @model.now and not @model.has(id) and moves.all(move => {
    not move.meeting.is_pinned and min(move.meeting.slot.start, move.to.start) > @model.now
  })

  for at, meeting in after { is_valid = is_valid and @model.allows(meeting, after[..at]) }

  var show = copy @show
  if is_valid {
    show.accept(draft(show, booking, moves), @model.now)
    expect Set.of(show.snapshot().meetings) == Set.of(after)
    if not moves.is_empty() { @seen.add("made up and accepted") }
  } else {
    expect show.accept(draft(show, booking, moves), @model.now) fails
    expect show.snapshot() == @show.snapshot()
  }
}

fn Trial.any_slot(edit self) -> Span { @model.venue.slots[@rng.below(@model.venue.slots.size)] }

fn Trial.accept(edit self) {
  Pending { proposal, made_at } = @pending.pop() else return
  before = proposal.moves.map(move => move.meeting)
  after = proposal.moves.map(move => Meeting { ..move.meeting, slot: move.to }) + [proposal.booking]
  touched = after.flat_map(meeting => [meeting.buyer, meeting.exhibitor])

  if @model.history[made_at..].any(person => touched.has(person)) {
    expect @show.accept(proposal, @model.now) fails :stale(_)
    @seen.add("stale")
  } else if @model.has(proposal.booking.id) {
    expect @show.accept(proposal, @model.now) fails :duplicate_meeting(proposal.booking.id)
    @seen.add("id taken")
  } else if (before + after).any(meeting => meeting.slot.start <= @model.now) {
    expect @show.accept(proposal, @model.now) fails :too_late(_)
  } else {
    @show.accept(proposal, @model.now)
    expect before.all(meeting => @model.meetings.has(meeting) and not meeting.is_pinned)
    if made_at < @model.history.size { @seen.add("accepted after other changes") }
    @model.meetings = @model.meetings.filter(meeting => not before.has(meeting)) + after
    @model.history.extend(touched)
    expect @show.accept(proposal, @model.now) fails :stale(_)
  }
}

fn Trial.cancel_or_pin(edit self) {
  if @model.meetings.is_empty() { return }
  meeting = @model.meetings.remove(@rng.below(@model.meetings.size))
  if @rng.below(2) == 0 {
    expect @show.cancel(meeting.id) == meeting
  } else {
    @show.set_pinned(meeting.id, not meeting.is_pinned)
    @model.meetings.push(Meeting { ..meeting, is_pinned: not meeting.is_pinned })
  }

  @model.history.extend(parties(meeting))
}

fn Trial.set_absences(edit self) {
  person = PersonId(@rng.below(person_count))
  absences = List.filled_by(@rng.below(3), _ => {
    start = @rng.below(150)
    Span { start: i32(start), end: i32(start + 1 + @rng.below(40)) }
  })

  if @model.meetings.any(
    meeting => parties(meeting).has(person) and is_during(meeting.slot, absences)
  ) {
    expect @show.set_absences(person, absences) fails :away(_, _)
    return
  }

  @show.set_absences(person, absences)
  if absences != @model.absences[Int(person)] { @model.history.push(person) }
  @model.absences[Int(person)] = absences
}

fn Trial.compare(self) {
  for at, meeting in @model.meetings { expect @model.allows(meeting, @model.meetings[..at]) }
  for number in 0..person_count {
    own = @model.meetings.filter(meeting => parties(meeting).has(PersonId(number)))
    expect @show.diary(PersonId(number)) == own.sorted_by(meeting => meeting.slot.start)
  }

  expect @show.shortfalls() == @model.shortfalls(@model.meetings)
}

fn run_trial(seed: u64) -> Set<Text> {
  var trial = Trial.new(seed)
  for step in 0..40 {
    // Now and then, a request has the id of the one before.
    id = MeetingId(step - Int(trial.rng.below(8) == 0))
    trial.accept_made_up(id)
    match trial.rng.below(20) {
      0..=9 => {
        trial.propose(id)
        trial.accept()
      }
      10..=11 => trial.propose(id)
      12..=13 => trial.accept()
      14..=15 => trial.cancel_or_pin()
      16..=17 => trial.set_absences()
      18 => trial.show = Show.restore(trial.show.snapshot())
      else => trial.model.now += i32(trial.rng.below(8))
    }

    trial.compare()
  }

  trial.seen
}

test "a show agrees with the model" (seed: u64) { _ = run_trial(seed) }

test "the trials reach the hard cases" {
  var seen = Set<Text>()
  for seed in 0..100 { seen.add_all(run_trial(u64(seed))) }
  for case in [
    "2 moves",
    "3 moves",
    "4 moves",
    "no room",
    "out of steps",
    "stale",
    "id taken",
    "made up and accepted",
    "accepted after other changes",
  ] {
    expect seen.has(case)
  }
}
