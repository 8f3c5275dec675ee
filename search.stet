// Looks for room for a new meeting. It only reads the show, and its answer is checked like any
// other proposal. The terms and lemmas of its proof are in its two parts.

part proofs/best, proofs/search

import ./changes { check_parties }
import ./diary { Show, can_be_held }
import ./meeting { Meeting, MeetingId, can_both_be_held, clash }
import ./person { PersonId, is_away, is_clear_of }
import ./problem { Problem }
import ./proposal {
  DiaryCopy, Move, Proposal, copy_diary, has_room, has_seen, is_acceptable, is_moved, touches,
}
import ./venue { Hall, Minute, Span }

pub data Request {
  // The id that the meeting will have.
  id: MeetingId,
  buyer: PersonId,
  exhibitor: PersonId,
  hall: Hall,
  // The only slot that will do, if the time has been agreed. Unless the meeting is pinned, it may
  // still be moved later.
  slot: Span? = none,
  is_pinned: Bool = false,
}

fn Request.at(self, slot: Span) -> Meeting {
  Meeting {
    id: @id,
    buyer: @buyer,
    exhibitor: @exhibitor,
    hall: @hall,
    slot,
    is_pinned: @is_pinned,
  }
}

// Says that a meeting is the one that was asked for.
pub spec fn is_as_requested(booking: Meeting, request: Request) -> Bool {
  booking.id == request.id
    and booking.buyer == request.buyer
    and booking.exhibitor == request.exhibitor
    and booking.hall == request.hall
    and booking.is_pinned == request.is_pinned
    and (request.slot is none or request.slot == booking.slot)
}

// Says that a proposal would be accepted, and would book the meeting that was asked for.
pub spec fn would_do(rival: Proposal, show: Show, request: Request, now: Minute) -> Bool {
  is_acceptable(rival, show, now) and is_as_requested(rival.booking, request)
}

// Says that there's no way to fit the meeting in with so many moves or fewer.
pub spec fn needs_more_than(moves: Int, show: Show, request: Request, now: Minute) -> Bool {
  every rival: Proposal {
    if would_do(rival, show, request, now) { rival.moves.size > moves }
  }
}

// Says that no other way has fewer moves, or as few and an earlier slot for the new meeting.
pub spec fn is_best(proposal: Proposal, show: Show, request: Request, now: Minute) -> Bool {
  needs_more_than(proposal.moves.size - 1, show, request, now) and every rival: Proposal {
    if would_do(rival, show, request, now)
        and rival.booking.slot.start < proposal.booking.slot.start {
      rival.moves.size > proposal.moves.size
    }
  }
}

// How hard to look.
pub data Effort {
  // The most meetings that a proposal may move.
  max_moves: u8 = 3,
  // Bounds the time that a search takes. A step is one slot that's considered for one meeting, and
  // takes longer if its parties have more meetings and absences.
  max_steps: Size = 1_000_000,
}

// Returns a proposal with the fewest moves, and of those, the earliest slot for the new meeting.
pub fn find_room(show: Show, request: Request, now: Minute, effort: Effort) -> Proposal
    fails Problem {
  claim if succeeds {
    is_as_requested(result.booking, request) and result.moves.size <= effort.max_moves
  }

  claim if succeeds { is_acceptable(result, show, now) }
  claim if succeeds {
    every person: PersonId { result.diaries.has(person) == touches(result, person) }
  }

  claim if succeeds { is_best(result, show, request, now) }
  claim succeeds or fails :out_of_steps or needs_more_than(effort.max_moves, show, request, now)
  claim if fails and effort.max_steps >= 2 * show.venue.slots.size {
    needs_more_than(0, show, request, now)
  }

  check_request(show, request, now)
  if is_full(show, request.buyer, now) or is_full(show, request.exhibitor, now) { fail :no_room }

  var search = Search { now, steps_left: effort.max_steps }
  openings = search.first_openings(show, request)

  for max_moves in 0..=Int(effort.max_moves) {
    invariant search.placed.is_empty() and search.displaced.is_empty()

    invariant if max_moves == 0 {
      search.steps_left >= effort.max_steps - show.venue.slots.size
    }

    // Every shorter way has been ruled out, so the first that's found has the fewest moves.
    invariant needs_more_than(max_moves - 1, show, request, now)

    (search.max_moves, search.needs_more_moves) = (max_moves, false)
    if search.try_each(show, openings) {
      proof earlier_ones_ruled_out(search, show, request, openings, search.placed[0])
      return search.proposal(show)
    }

    proof all_ruled_out(search, show, request, openings)
    if not search.needs_more_moves { break }
  }

  fail :no_room
}

// A meeting in a slot that it could have, if some others gave way.
type Opening { meeting: Meeting, in_the_way: List<MeetingId> }

// Putting a meeting in a slot displaces those that are in its way, and each of them then needs a
// slot in turn. Once a meeting is placed, nothing later in the chain may displace it. That loses no
// answer, since each meeting is tried in every slot, including the one where it would end up.
type Search {
  now: Minute,
  steps_left: Size,
  max_moves: Int = 0,
  // True if a chain was given up just because it was too long.
  needs_more_moves: Bool = false,
  // The new meeting, and then as many of `displaced` as have been given slots, in the same order.
  placed: List<Meeting> = [],
  displaced: List<MeetingId> = [],
  // These depend only on the show, so each meeting's are worked out once.
  known_openings: Map<MeetingId, Frozen<List<Opening>>> = Map(),
}

// Returns true once one of the openings has led to a slot for every displaced meeting. If none
// does, the chain is left as it was.
fn Search.try_each(edit self, show: Show, openings: [Opening]) -> Bool fails Problem {
  proved require @placed.size <= @displaced.size and is_chain(show, @now, @placed, @displaced)
  proved require is_remembered_rightly(show, @now, @known_openings)
  proved require every opening in openings {
    is_opening(show, @now, opening) and belongs_at(show, @displaced, @placed.size, opening.meeting)
  }

  decreases @max_moves - @placed.size
  claim if succeeds { is_remembered_rightly(show, @now, @known_openings) }
  claim if succeeds and result {
    is_chain(show, @now, @placed, @displaced) and @placed.size == @displaced.size + 1
  }

  claim @max_moves == old @max_moves and @now == old @now
  claim if succeeds and not result { @placed == old @placed and @displaced == old @displaced }
  claim if succeeds and result {
    (old @placed).size < @placed.size <= @max_moves + 1
      and (old @placed).is_prefix_of(@placed)
      and any at in 0..openings.size {
        openings[at].meeting == @placed[(old @placed).size]
          and @has_ruled_out(show, old @placed, openings[..at])
      }
  }

  claim if succeeds and not result { @has_ruled_out(show, old @placed, openings) }
  claim if old @needs_more_moves { @needs_more_moves }
  claim succeeds or fails :out_of_steps
  claim if @max_moves == 0 and old @steps_left >= openings.size { succeeds }

  @spend(openings.size)
  displaced_before = @displaced.size
  for at, opening in openings {
    invariant @has_ruled_out(show, old @placed, openings[..at])
    invariant @placed == old @placed and @displaced == old @displaced

    moves = displaced_before + opening.in_the_way.count(id => not @displaced.has(id))
    if moves > @max_moves {
      proof too_long(show, @now, @placed, @displaced, opening, @max_moves)
      @needs_more_moves = true
      continue
    }

    if @placed.any(other => clash(show.venue, opening.meeting, other)) {
      proof clashes_with_chain(
        show, @now, @placed, @displaced, opening.meeting, @max_moves, @needs_more_moves,
      )
      continue
    }

    @placed.push(opening.meeting)
    displace(edit @displaced, opening.in_the_way)
    proof chain_grows(show, @now, old @placed, old @displaced, opening, @displaced)
    next = @displaced.get(@placed.size - 1) else return true
    elsewhere = @openings_for(show, next)
    if @try_each(show, elsewhere) { return true }
    proof nowhere_to_go(self, show, old @placed, opening.meeting, next, elsewhere)
    _ = @placed.pop()
    @displaced.truncate(displaced_before)
  }

  false
}

fn displace(edit displaced: List<MeetingId>, in_the_way: [MeetingId]) {
  claim (old displaced).is_prefix_of(displaced)
  claim if (old displaced).all_distinct(id => id) { displaced.all_distinct(id => id) }
  claim every id: MeetingId {
    displaced.has(id) == ((old displaced).has(id) or in_the_way.has(id))
  }

  claim displaced.size <= (old displaced).size + in_the_way.count(id => not (old displaced).has(id))

  for id in in_the_way { displaced.push_unique(id) }
}

// Returns the slots that the new meeting could have, with the earliest first.
fn Search.first_openings(edit self, show: Show, request: Request) -> List<Opening> fails Problem {
  proved require every slot in show.venue.slots { is_in_the_show(show, request.at(slot)) }
  claim if succeeds {
    every opening in result { is_opening(show, @now, opening) }
  }

  claim if succeeds { are_first_openings(show, @now, request, result) }
  claim succeeds or fails :out_of_steps
  claim if old @steps_left >= show.venue.slots.size { succeeds }
  claim if succeeds {
    result.size <= show.venue.slots.size and @steps_left >= old @steps_left - show.venue.slots.size
  }

  slots = show.venue.slots.filter(slot => request.slot is none or request.slot == slot)
  earliest = slots.sorted_by(slot => slot.start)
  choices = earliest.map(slot => request.at(slot))
  prove every meeting: Meeting {
    if is_as_requested(meeting, request) and is_open(show, @now, meeting) { choices.has(meeting) }
  } by {
    prove earliest.has(meeting.slot) and meeting == request.at(meeting.slot)
  }

  @find_openings(show, choices)
}

// Returns the other slots that a booked meeting could move to, with the nearest to its own first.
fn Search.openings_for(edit self, show: Show, id: MeetingId) -> Frozen<List<Opening>>
    fails Problem {
  proved require show.meetings.has(id) and is_remembered_rightly(show, @now, @known_openings)
  claim if succeeds {
    are_openings_for(show, @now, id, result) and is_remembered_rightly(show, @now, @known_openings)
  }

  claim succeeds or fails :out_of_steps

  if @known_openings.get(id) is some(known) { return known }

  meeting = show.meetings[id]
  slots = show.venue.slots.filter(slot => slot != meeting.slot)
  nearest = slots.sorted_by(slot => ((Int(slot.start) - meeting.slot.start).abs(), slot.start))
  choices = nearest.map(slot => Meeting { ..meeting, slot })
  prove every slot in show.venue.slots { slot == meeting.slot or nearest.has(slot) }
  prove every slot in nearest { choices.has(Meeting { ..meeting, slot }) }
  openings = Frozen.of(@find_openings(show, choices))
  @known_openings[id] = openings
  openings
}

// Takes one meeting in several slots, and keeps those where both parties are available and all
// that's in the way can be moved.
fn Search.find_openings(edit self, show: Show, choices: [Meeting]) -> List<Opening> fails Problem {
  proved require every meeting in choices {
    is_in_the_show(show, meeting) and meeting == Meeting { ..choices[0], slot: meeting.slot }
  }

  claim if succeeds {
    every opening in result {
      is_opening(show, @now, opening) and choices.has(opening.meeting)
    }
  }

  claim if succeeds {
    every meeting in choices {
      if is_open(show, @now, meeting) { has_opening(result, meeting) }
    }
  }

  claim if succeeds and is_earliest_first(choices) { is_in_time_order(result) }
  claim succeeds or fails :out_of_steps
  claim succeeds == (old @steps_left >= choices.size)
  claim if succeeds {
    result.size <= choices.size and @steps_left == old @steps_left - choices.size
  }

  @spend(choices.size)
  first = choices.first() else return []
  others = other_meetings(show, first)

  var openings = List<Opening>()
  for at, meeting in choices {
    invariant every opening in openings {
      is_opening(show, @now, opening) and choices[..at].has(opening.meeting)
    }

    if opening_at(show, meeting, others, @now) is some(opening) { openings.push(opening) }
  }

  openings
}

fn opening_at(show: Show, meeting: Meeting, others: [Meeting], now: Minute) -> Opening? {
  proved require is_in_the_show(show, meeting) and are_others_of(show, meeting, others)
  claim (result is not none) == is_open(show, now, meeting)
  claim if result is some(opening) {
    opening.meeting == meeting and is_opening(show, now, opening)
  }

  if not is_available(show, meeting.buyer, meeting.slot, now) { return none }
  if not is_available(show, meeting.exhibitor, meeting.slot, now) { return none }
  in_the_way = others.filter(other => clash(show.venue, meeting, other))
  prove every other in in_the_way {
    blocks(show, other.id, meeting) and show.meetings[other.id] == other
  }

  if in_the_way.any(other => other.is_pinned or other.slot.has_begun(now)) { return none }
  Opening { meeting, in_the_way: in_the_way.map(other => other.id) }
}

// Returns the other meetings that either party has, in an order that doesn't depend on when they
// were booked.
fn other_meetings(show: Show, meeting: Meeting) -> List<Meeting> {
  proved require is_in_the_show(show, meeting)
  claim are_others_of(show, meeting, result)

  ids = show.booked[meeting.buyer].union(show.booked[meeting.exhibitor])
  others = ids.filter_map(id => if id == meeting.id { none } else { show.meetings[id] })
  prove every id in ids { show.meetings.has(id) }
  prove every id in ids { id == meeting.id or others.has(show.meetings[id]) }
  prove are_others_of(show, meeting, others)
  others.sorted_by(other => Int(other.id))
}

fn Search.spend(edit self, steps: Size) fails Problem {
  if steps > @steps_left { fail :out_of_steps }
  @steps_left -= steps
}

fn Search.proposal(self, show: Show) -> Proposal {
  proved require is_chain(show, @now, @placed, @displaced) and @placed.size == @displaced.size + 1
  claim carries_out(result, show, @placed) and is_acceptable(result, show, @now)
  claim every person: PersonId { result.diaries.has(person) == touches(result, person) }

  var diaries = Map<PersonId, DiaryCopy>()
  for at, meeting in @placed {
    invariant every person: PersonId {
      diaries.has(person) == any done in @placed[..at] { done.involves(person) }
    }

    for person in [meeting.buyer, meeting.exhibitor] { diaries[person] = copy_diary(show, person) }
  }

  moves = @placed[1..].map(moved => Move { meeting: show.meetings[moved.id], to: moved.slot })
  proposal = Proposal { booking: @placed[0], moves, diaries }
  proof finished_chain_is_acceptable(show, @now, @placed, @displaced, proposal)
  proposal
}

fn check_request(show: Show, request: Request, now: Minute) fails Problem {
  if show.meetings.has(request.id) { fail :duplicate_meeting(request.id) }
  check_parties(show, request.buyer, request.exhibitor, request.hall)
  slot = request.slot else return
  if not show.venue.slots.has(slot) { fail :unknown_slot(slot) }
  if slot.has_begun(now) { fail :too_late(request.id) }
}

// Returns true if a person has a meeting for every slot that they could still use. No moves can
// help then, and a search would take all of its steps to find that out.
fn is_full(show: Show, person: PersonId, now: Minute) -> Bool {
  require show.people.has(person)
  claim if result { is_beyond_help(show, person, now) }

  proof no_spare_slot(show, person, now)
  to_come = show.booked[person].count(id => not show.meetings[id].slot.has_begun(now))
  to_come >= show.venue.slots.count(slot => is_available(show, person, slot, now))
}

// Returns true if the person could use the slot, were it not for their other meetings.
fn is_available(show: Show, person: PersonId, slot: Span, now: Minute) -> Bool {
  require show.people.has(person)

  not slot.has_begun(now) and not is_away(show.people[person].absences, slot)
}
