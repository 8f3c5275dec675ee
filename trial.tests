// Makes random calls on a small, crowded show, and checks each answer against the slow model's.

import random
import ./diary { Show }
import ./meeting { Meeting, MeetingId }
import ./model { Model, buyer_count, is_during, parties, person_count }
import ./person { PersonId }
import ./problem { Problem }
import ./proposal { AbsenceProposal, Move, Proposal }
import ./request { Request }
import ./samples { draft, draft_absence }
import ./search { Effort }
import ./venue { Span, Venue }

// A proposal that hasn't been accepted yet, and how long the history was when it was made.
type Pending { proposal: Proposal, made_at: Size }
type PendingAbsence { proposal: AbsenceProposal, made_at: Size }

type Trial {
  rng: random.Rng,
  show: Show,
  model: Model,
  pending: List<Pending> = [],
  pending_absences: List<PendingAbsence> = [],
  // What has happened, so that a test can tell whether the hard cases came up.
  seen: Set<Text> = Set(),
}

// The slots are out of order, and may overlap, start together or be listed twice. A walk may be
// longer than a detour.
fn Trial.new(seed: u64, slot_count: Size) -> Trial {
  var rng = random.new(seed)
  var slots = List.filled_by(slot_count, i => Span {
    start: i32(30 * i),
    end: i32(30 * i + 15 + rng.below(17)),
  })

  if rng.below(4) == 0 {
    slots.push(Span { ..slots[2], end: slots[2].end + i32(rng.below(2)) })
  }

  rng.shuffle(edit slots)
  walks = List.filled_by(
    3,
    from => List.filled_by(3, to => u16(rng.below(if from == to { 3 } else { 45 }))),
  )
  venue = Venue { slots, walks }

  var show = Show.new(venue)
  for number in 0..person_count {
    show.add_person(
      PersonId(number),
      if number < buyer_count { :buyer(number) } else { :exhibitor },
    )
  }

  Trial { rng, show, model: Model { venue } }
}

fn Trial.propose(edit self, id: MeetingId) {
  request = Request {
    id,
    buyer: PersonId(@rng.below(buyer_count)),
    exhibitor: PersonId(buyer_count + @rng.below(person_count - buyer_count)),
    hall: @rng.below(3),
    slot: @model.venue.slots.get(@rng.below(15)),
    is_pinned: @rng.below(10) == 0,
  }

  if @model.has(id) {
    expect @show.propose(request, @model.now) fails :duplicate_meeting(id)
    return
  }

  if request.slot is some(slot) and slot.start <= @model.now {
    expect @show.propose(request, @model.now) fails :too_late(id)
    return
  }

  effort = Effort { max_moves: u8(@rng.below(5)) }
  @propose_with_no_steps(request, effort)
  (moves, booking) = @model.best(request, effort.max_moves) else {
    expect @show.propose(request, @model.now, effort) fails :no_room
    @seen.add("no room")
    return
  }

  offer = @show.propose(request, @model.now, effort)
  expect offer.proposal.booking == booking and offer.proposal.moves.size == moves
  expect offer.still_short == @model.shortfalls(@model.meetings + [booking])
  @seen.add("{moves} moves")
  @propose_in_a_hurry(request, effort, offer.proposal)
  @pending.push(Pending { proposal: offer.proposal, made_at: @model.history.size })
}

// With no steps, a pair is told that there's no room just if either has a full diary.
fn Trial.propose_with_no_steps(edit self, request: Request, effort: Effort) {
  is_full = @model.either_is_full([request.buyer, request.exhibitor], @model.meetings)
  problem: Problem = if is_full { :no_room } else { :out_of_steps }
  expect @show.propose(request, @model.now, Effort { ..effort, max_steps: 0 }) fails problem
  if is_full { @seen.add("a full diary") }
}

// With fewer steps, a search gives the same answer or says that it ran out.
fn Trial.propose_in_a_hurry(edit self, request: Request, effort: Effort, proposal: Proposal) {
  hurried = Effort { ..effort, max_steps: @rng.below(60) }
  offer = @show.propose(request, @model.now, hurried) catch :out_of_steps {
    @seen.add("out of steps")
    return
  }

  expect offer.proposal == proposal
}

fn Trial.make_up_booking(edit self, id: MeetingId) {
  booking = Meeting {
    id,
    buyer: PersonId(@rng.below(buyer_count)),
    exhibitor: PersonId(buyer_count + @rng.below(person_count - buyer_count)),
    hall: @rng.below(3),
    slot: @any_slot(),
  }

  moves = @any_moves()
  proposal = draft(@show, booking, moves)
  expected = @model.after_accepting(moves, [booking])
  @send_made_up(expected, (edit show, now) => show.accept(proposal, now))
  if expected is not none and not moves.is_empty() { @seen.add("made up and accepted") }
}

fn Trial.make_up_absence(edit self) {
  person = PersonId(@rng.below(person_count))
  absences = @any_absences(40)
  moves = @any_moves()
  proposal = draft_absence(@show, person, absences, moves)
  expected = @model.with_absences(person, absences).after_accepting(moves, [])
  @send_made_up(expected, (edit show, now) => show.accept_absence(proposal, now))
  if expected is not none and not moves.is_empty() { @seen.add("absence made up and accepted") }
}

// Sends a proposal that's made up at random to a copy of the show. It has to leave the expected
// meetings, or if there are none, be refused and change nothing.
fn Trial.send_made_up(self, expected: List<Meeting>?, send: fn(edit Show, i32) fails Problem) {
  var show = copy @show
  if expected is some(meetings) {
    send(edit show, @model.now)
    expect Set.of(show.snapshot().meetings) == Set.of(meetings)
  } else {
    expect send(edit show, @model.now) fails
    expect show.snapshot() == @show.snapshot()
  }
}

fn Trial.any_moves(edit self) -> List<Move> {
  var moves = List<Move>()
  for meeting in copy @model.meetings {
    if @rng.below(4) == 0 { moves.push(Move { meeting, to: @any_slot() }) }
  }

  moves
}

fn Trial.any_slot(edit self) -> Span { @model.venue.slots[@rng.below(@model.venue.slots.size)] }

fn Trial.accept(edit self) {
  Pending { proposal, made_at } = @pending.pop() else return
  before = proposal.moves.map(move => move.meeting)
  after = proposal.moves.map(move => Meeting { ..move.meeting, slot: move.to }) + [proposal.booking]
  touched = after.flat_map(meeting => [meeting.buyer, meeting.exhibitor])

  if @model.history[made_at..].any(person => touched.has(person)) {
    expect @show.accept(proposal, @model.now) fails :stale(_)
    @seen.add("stale")
  } else if @model.has(proposal.booking.id) {
    expect @show.accept(proposal, @model.now) fails :duplicate_meeting(proposal.booking.id)
    @seen.add("id taken")
  } else if (before + after).any(meeting => meeting.slot.start <= @model.now) {
    expect @show.accept(proposal, @model.now) fails :too_late(_)
  } else {
    @show.accept(proposal, @model.now)
    expect before.all(meeting => @model.meetings.has(meeting) and not meeting.is_pinned)
    if made_at < @model.history.size { @seen.add("accepted after other changes") }
    @model.meetings = @model.meetings.filter(meeting => not before.has(meeting)) + after
    @model.history.extend(touched)
    expect @show.accept(proposal, @model.now) fails :stale(_)
  }
}

fn Trial.cancel_or_pin(edit self) {
  if @model.meetings.is_empty() { return }
  meeting = @model.meetings.remove(@rng.below(@model.meetings.size))
  if @rng.below(2) == 0 {
    expect @show.cancel(meeting.id) == meeting
  } else {
    @show.set_pinned(meeting.id, not meeting.is_pinned)
    @model.meetings.push(Meeting { ..meeting, is_pinned: not meeting.is_pinned })
  }

  @model.history.extend(parties(meeting))
}

fn Trial.any_absences(edit self, longest: Int) -> List<Span> {
  List.filled_by(@rng.below(3), _ => {
    start = @rng.below(150)
    Span { start: i32(start), end: i32(start + 1 + @rng.below(longest)) }
  })
}

fn Trial.set_absences(edit self) {
  person = PersonId(@rng.below(person_count))
  absences = @any_absences(40)
  if @model.meetings.any(
    meeting => parties(meeting).has(person) and is_during(meeting.slot, absences)
  ) {
    expect @show.set_absences(person, absences) fails :away(_, _)
    return
  }

  @show.set_absences(person, absences)
  if absences != @model.absences[Int(person)] { @model.history.push(person) }
  @model.absences[Int(person)] = absences
}

// Random times seldom cover several meetings and leave room for them, so this is sometimes just the
// slots of two of the person's meetings.
fn Trial.propose_absence(edit self) {
  person = PersonId(@rng.below(person_count))
  var own = @model.meetings.filter(meeting => parties(meeting).has(person))
  @rng.shuffle(edit own)
  absences = if @rng.below(2) == 0 {
    own.first_items(2).map(meeting => meeting.slot)
  } else {
    @any_absences(70)
  }

  effort = Effort { max_moves: u8(@rng.below(4)) }
  outcomes = @model.with_absences(person, absences).outcomes(effort.max_moves)
  @propose_absence_with_no_steps(person, absences, effort)
  @propose_absence_in_a_hurry(person, absences, effort)

  offer = @show.propose_absence(person, absences, @model.now, effort) catch problem {
    :stranded(stranded) = problem else fail problem
    expect outcomes.any(outcome => outcome.stranded == stranded) and not stranded.is_empty()
    for entry in stranded { @seen.add("stranded: {entry.reason}") }
    return
  }

  moves = offer.proposal.moves
  after = @model.after(moves)
  expect after.size == @model.meetings.size and moves.all(move => move.to != move.meeting.slot)
  expect outcomes.any(
    outcome => outcome.stranded.is_empty() and Set.of(outcome.meetings) == Set.of(after)
  )
  expect offer.proposal.absence.person == person and offer.proposal.absence.spans == absences
  expect Set.of(offer.proposal.diaries.keys()) == Set.of(moved_parties(moves) + [person])
  expect offer.still_short == @model.shortfalls(after)

  rescued = moves.count(
    move => parties(move.meeting).has(person) and is_during(move.meeting.slot, absences)
  )
  if rescued > 1 and moves.size > rescued { @seen.add("several rescues, and other moves") }
  if moves.size - rescued > effort.max_moves { @seen.add("more moves than one rescue may make") }
  @pending_absences.push(PendingAbsence { proposal: offer.proposal, made_at: @model.history.size })
}

fn moved_parties(moves: [Move]) -> List<PersonId> {
  moves.flat_map(move => [move.meeting.buyer, move.meeting.exhibitor])
}

// With no steps, an absence runs out just if it covers a meeting that's worth a search.
fn Trial.propose_absence_with_no_steps(
  edit self,
  person: PersonId,
  absences: List<Span>,
  effort: Effort,
) {
  model = @model.with_absences(person, absences)
  left = model.meetings.filter(meeting => model.allows(meeting, []))
  movable = model.meetings.filter(
    meeting => not left.has(meeting) and not meeting.is_pinned and meeting.slot.start > model.now
  )
  needs_steps = movable.any(meeting => not model.either_is_full(parties(meeting), left))
  answer = absence_answer(@show, person, absences, model.now, Effort { ..effort, max_steps: 0 })
  expect (answer == :refused(:out_of_steps)) == needs_steps
  if not needs_steps and not movable.is_empty() { @seen.add("stranded by a full diary") }
}

// Finds about the fewest steps that give an answer. It's the same answer as with more, and those
// steps are still enough for a proposal once any stranded meetings are cancelled.
fn Trial.propose_absence_in_a_hurry(
  edit self,
  person: PersonId,
  absences: List<Span>,
  effort: Effort,
) {
  var hurried = Effort { ..effort, max_steps: 0 }
  while absence_answer(@show, person, absences, @model.now, hurried) == :refused(:out_of_steps) {
    hurried.max_steps += 1 + hurried.max_steps / 8
  }

  answer = absence_answer(@show, person, absences, @model.now, hurried)
  expect answer == absence_answer(@show, person, absences, @model.now, effort)

  :refused(:stranded(stranded)) = answer else return
  var show = copy @show
  for entry in stranded { _ = show.cancel(entry.meeting.id) }
  proposal = show.propose_absence(person, absences, @model.now, hurried).proposal
  show.accept_absence(proposal, @model.now)
  if proposal.moves.size > 1 { @seen.add("moves after cancelling the stranded") }
}

type AbsenceAnswer = proposed(AbsenceProposal) | refused(Problem)

fn absence_answer(
  show: Show,
  person: PersonId,
  absences: List<Span>,
  now: i32,
  effort: Effort,
) -> AbsenceAnswer {
  offer = show.propose_absence(person, absences, now, effort) catch problem {
    return :refused(problem)
  }

  :proposed(offer.proposal)
}

fn Trial.accept_absence(edit self) {
  PendingAbsence { proposal, made_at } = @pending_absences.pop() else return
  AbsenceProposal { absence, moves, .. } = proposal
  touched = moved_parties(moves) + [absence.person]

  if @model.history[made_at..].any(person => touched.has(person)) {
    expect @show.accept_absence(proposal, @model.now) fails :stale(_)
    @seen.add("stale absence")
  } else if moves.any(move => min(move.meeting.slot.start, move.to.start) <= @model.now) {
    expect @show.accept_absence(proposal, @model.now) fails :too_late(_)
  } else {
    @show.accept_absence(proposal, @model.now)
    if made_at < @model.history.size { @seen.add("absence accepted after other changes") }
    @model.meetings = @model.after(moves)
    @model.history.extend(moved_parties(moves))
    if absence.spans != @model.absences[Int(absence.person)] { @model.history.push(absence.person) }
    @model.absences[Int(absence.person)] = absence.spans
  }
}

fn Trial.move_stand(edit self) {
  exhibitor = PersonId(buyer_count + @rng.below(person_count - buyer_count))
  (from, to) = (@rng.below(3), @rng.below(3))
  var moved = List<Meeting>(), stayed = List<Meeting>()
  for meeting in @model.meetings.sorted_by(meeting => meeting.slot.start) {
    if meeting.exhibitor != exhibitor or meeting.hall != from or from == to {
      stayed.push(meeting)
    } else if meeting.slot.start <= @model.now {
      stayed.push(meeting)
      @seen.add("a meeting has begun")
    } else {
      moved.push(Meeting { ..meeting, hall: to })
    }
  }

  after = stayed + moved
  blocked =
    moved.filter(meeting => not @model.allows(meeting, after.filter(other => other != meeting)))
  if not blocked.is_empty() {
    before = @show.snapshot()
    (going, other) = clash_named(edit @show, exhibitor, from, to, @model.now) else panic("it moved")
    expect going != other and blocked.any(meeting => {
      meeting.id == going and not @model.allows(meeting, after.filter(each => each.id == other))
    })

    expect @show.snapshot() == before
    if blocked.size < moved.size { @seen.add("only some could go") }
    return
  }

  expect @show.move_stand(exhibitor, from, to, @model.now) == moved
  if moved.size > 1 { @seen.add("several go") }
  if moved.any(meeting => meeting.is_pinned) { @seen.add("a pinned meeting goes") }
  if moved.any(
    meeting => not @model.allows(meeting, @model.meetings.filter(other => other.id != meeting.id))
  ) {
    @seen.add("one couldn't have gone alone")
  }

  @model.meetings = after
  for meeting in moved { @model.history.extend(parties(meeting)) }
  if from != to { @model.history.push(exhibitor) }
}

// Returns the two meetings that a refusal names, or none if the stand is moved.
fn clash_named(
  edit show: Show,
  exhibitor: PersonId,
  from: Size,
  to: Size,
  now: i32,
) -> (MeetingId, MeetingId)? {
  _ = show.move_stand(exhibitor, from, to, now) catch :clash(going, other) { return (going, other) }
  none
}

fn Trial.compare(self) {
  for at, meeting in @model.meetings { expect @model.allows(meeting, @model.meetings[..at]) }
  for number in 0..person_count {
    own = @model.meetings.filter(meeting => parties(meeting).has(PersonId(number)))
    expect @show.diary(PersonId(number)) == own.sorted_by(meeting => meeting.slot.start)
    expect @show.person(PersonId(number)).absences == @model.absences[number]
  }

  expect @show.shortfalls() == @model.shortfalls(@model.meetings)
}

// Makes one of the calls that every trial has, or lets some time pass.
fn Trial.take_step(edit self, id: MeetingId) {
  @make_up_booking(id)
  match @rng.below(20) {
    0..=9 => {
      @propose(id)
      @accept()
    }
    10..=11 => @propose(id)
    12..=13 => @accept()
    14..=15 => @cancel_or_pin()
    16..=17 => @set_absences()
    18 => @show = Show.restore(@show.snapshot())
    else => @model.now += i32(@rng.below(8))
  }
}

// Something else that a trial may do after each step.
pub type Extra = make_up_absence | propose_absence | accept_absence | move_stand

fn Trial.take_extra(edit self, extra: Extra) {
  match extra {
    :make_up_absence => @make_up_absence()
    :propose_absence => if @rng.below(2) == 0 { @propose_absence() }
    :accept_absence => if @rng.below(3) == 0 { @accept_absence() }
    :move_stand => if @rng.below(2) == 0 { @move_stand() }
  }
}

// Returns the cases that came up.
pub fn run_trial(seed: u64, slot_count: Size, extras: [Extra]) -> Set<Text> {
  var trial = Trial.new(seed, slot_count)
  for step in 0..40 {
    // Now and then, a request has the id of the one before.
    trial.take_step(MeetingId(step - Int(trial.rng.below(8) == 0)))
    for extra in extras { trial.take_extra(extra) }
    trial.compare()
  }

  trial.seen
}
