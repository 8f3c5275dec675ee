// Searches for the shortest chain of moves that gives a slot to a meeting that has none, which is
// a new one or one that an absence covers. The terms and lemmas of its proof are in its two parts.

part proofs/best, proofs/search

import ./full_diary { check_neither_is_full, either_is_full }
import ./meeting { Meeting, MeetingId, can_both_be_held, clash }
import ./problem { Problem }
import ./proposal { Move, is_moved }
import ./request { Request, answers, is_as_requested }
import ./timetable { Plan, Timetable, can_move, could_use_its_slot }
import ./venue { Minute, Span }

// How hard to look.
pub data Effort {
  // The most other meetings that may move, for a booking or for each rescue of a covered meeting.
  max_moves: u8 = 3,
  // Bounds the time that a search takes. A step is one slot that's considered for one meeting, and
  // takes longer if its parties have more meetings and absences.
  max_steps: Size = 1_000_000,
}

// Says that one slot starts nearer to the ideal time than another, or as near and earlier.
pub spec fn is_nearer(a: Span, b: Span, ideal: Minute) -> Bool {
  (Int(a.start) - ideal).abs() < (Int(b.start) - ideal).abs()
    or (Int(a.start) - ideal).abs() == (Int(b.start) - ideal).abs() and a.start < b.start
}

fn nearest_first(slots: [Span], ideal: Minute) -> List<Span> {
  claim is_permutation(result, slots)
  claim every j in 0..result.size {
    every i in 0..j { not is_nearer(result[j], result[i], ideal) }
  }

  slots.sorted_by(slot => ((Int(slot.start) - ideal).abs(), slot.start))
}

// Says that no plan within so many moves would give the meeting a slot in the timetable.
pub spec fn has_no_plan(timetable: Timetable, request: Request, now: Minute, moves: Int) -> Bool {
  every rival: Plan {
    if answers(rival, timetable, request, now) { rival.moves.size > moves }
  }
}

// Says that no other plan has fewer moves, or as few and a slot that's nearer to the ideal.
pub spec fn is_best_plan(
  plan: Plan,
  timetable: Timetable,
  request: Request,
  ideal: Minute,
  now: Minute,
) -> Bool {
  has_no_plan(timetable, request, now, plan.moves.size - 1) and every rival: Plan {
    if answers(rival, timetable, request, now)
        and is_nearer(rival.booking.slot, plan.booking.slot, ideal) {
      rival.moves.size > plan.moves.size
    }
  }
}

// Finds the best way to give a slot to a meeting that has none in the timetable.
pub fn find_plan(
  timetable: Timetable,
  request: Request,
  ideal: Minute,
  now: Minute,
  effort: Effort,
) -> Plan fails Problem {
  proved require timetable.is_valid(now), timetable.held(request.id) is none
  proved require timetable.show.people.has(request.buyer),
    timetable.show.people.has(request.exhibitor)
  proved require every slot in timetable.show.venue.slots {
    is_in_the_show(timetable, request.at(slot))
  }

  claim if succeeds {
    answers(result, timetable, request, now) and result.moves.size <= effort.max_moves
  }

  claim if succeeds { is_best_plan(result, timetable, request, ideal, now) }
  claim succeeds or fails :out_of_steps or fails :no_room
  claim if fails :no_room { has_no_plan(timetable, request, now, effort.max_moves) }
  claim if either_is_full(timetable, request, now) { fails :no_room }
  claim if fails and effort.max_steps >= 2 * timetable.show.venue.slots.size {
    has_no_plan(timetable, request, now, 0)
  }

  check_neither_is_full(timetable, request, now)

  var search = Search { now, steps_left: effort.max_steps }
  openings = search.first_openings(timetable, request, ideal)

  for max_moves in 0..=Int(effort.max_moves) {
    invariant search.placed.is_empty() and search.displaced.is_empty()

    invariant if max_moves == 0 {
      search.steps_left >= effort.max_steps - timetable.show.venue.slots.size
    }

    // Every shorter way has been ruled out, so the first that's found has the fewest moves.
    invariant has_no_plan(timetable, request, now, max_moves - 1)

    (search.max_moves, search.needs_more_moves) = (max_moves, false)
    if search.try_each(timetable, openings) {
      proof nearer_ones_ruled_out(search, timetable, request, ideal, openings, search.placed[0])
      return search.plan(timetable)
    }

    proof all_ruled_out(search, timetable, request, ideal, openings)
    if not search.needs_more_moves { break }
  }

  fail :no_room
}

// A meeting in a slot that it could have, if some others gave way.
type Opening { meeting: Meeting, in_the_way: List<MeetingId> }

// Putting a meeting in a slot displaces those that are in its way, and each of them then needs a
// slot in turn. Once a meeting is placed, nothing later in the chain may displace it. That loses no
// answer, since each meeting is tried in every slot, including the one where it would end up.
type Search {
  now: Minute,
  steps_left: Size,
  max_moves: Int = 0,
  // True if a chain was given up just because it was too long.
  needs_more_moves: Bool = false,
  // The new meeting, and then as many of `displaced` as have been given slots, in the same order.
  placed: List<Meeting> = [],
  displaced: List<MeetingId> = [],
  // These depend only on the timetable, so each meeting's are worked out once.
  known_openings: Map<MeetingId, Frozen<List<Opening>>> = Map(),
}

// Returns true once one of the openings has led to a slot for every displaced meeting. If none
// does, the chain is left as it was.
fn Search.try_each(edit self, timetable: Timetable, openings: [Opening]) -> Bool fails Problem {
  proved require @placed.size <= @displaced.size and is_chain(timetable, @now, @placed, @displaced)
  proved require is_remembered_rightly(timetable, @now, @known_openings)
  proved require every opening in openings {
    is_opening(timetable, @now, opening)
      and belongs_at(timetable, @displaced, @placed.size, opening.meeting)
  }

  decreases @max_moves - @placed.size
  claim if succeeds { is_remembered_rightly(timetable, @now, @known_openings) }
  claim if succeeds and result {
    is_chain(timetable, @now, @placed, @displaced) and @placed.size == @displaced.size + 1
  }

  claim @max_moves == old @max_moves and @now == old @now
  claim if succeeds and not result { @placed == old @placed and @displaced == old @displaced }
  claim if succeeds and result {
    (old @placed).size < @placed.size <= @max_moves + 1
      and (old @placed).is_prefix_of(@placed)
      and any at in 0..openings.size {
        openings[at].meeting == @placed[(old @placed).size]
          and @has_ruled_out(timetable, old @placed, openings[..at])
      }
  }

  claim if succeeds and not result { @has_ruled_out(timetable, old @placed, openings) }
  claim if old @needs_more_moves { @needs_more_moves }
  claim succeeds or fails :out_of_steps
  claim if @max_moves == 0 and old @steps_left >= openings.size { succeeds }

  @spend(openings.size)
  displaced_before = @displaced.size
  for at, opening in openings {
    invariant @has_ruled_out(timetable, old @placed, openings[..at])
    invariant @placed == old @placed and @displaced == old @displaced

    moves = displaced_before + opening.in_the_way.count(id => not @displaced.has(id))
    if moves > @max_moves {
      proof too_long(timetable, @now, @placed, @displaced, opening, @max_moves)
      @needs_more_moves = true
      continue
    }

    if @placed.any(other => clash(timetable.show.venue, opening.meeting, other)) {
      proof clashes_with_chain(
        timetable, @now, @placed, @displaced, opening.meeting, @max_moves, @needs_more_moves,
      )
      continue
    }

    @placed.push(opening.meeting)
    displace(edit @displaced, opening.in_the_way)
    proof chain_grows(timetable, @now, old @placed, old @displaced, opening, @displaced)
    next = @displaced.get(@placed.size - 1) else return true
    elsewhere = @openings_for(timetable, next)
    if @try_each(timetable, elsewhere) { return true }
    proof nowhere_to_go(self, timetable, old @placed, opening.meeting, next, elsewhere)
    _ = @placed.pop()
    @displaced.truncate(displaced_before)
  }

  false
}

fn displace(edit displaced: List<MeetingId>, in_the_way: [MeetingId]) {
  claim (old displaced).is_prefix_of(displaced)
  claim if (old displaced).all_distinct(id => id) { displaced.all_distinct(id => id) }
  claim every id: MeetingId {
    displaced.has(id) == ((old displaced).has(id) or in_the_way.has(id))
  }

  claim displaced.size <= (old displaced).size + in_the_way.count(id => not (old displaced).has(id))

  for id in in_the_way { displaced.push_unique(id) }
}

// Returns the slots that the new meeting could have, with the nearest to the ideal first.
fn Search.first_openings(
  edit self,
  timetable: Timetable,
  request: Request,
  ideal: Minute,
) -> List<Opening> fails Problem {
  proved require every slot in timetable.show.venue.slots {
    is_in_the_show(timetable, request.at(slot))
  }

  claim if succeeds {
    every opening in result { is_opening(timetable, @now, opening) }
  }

  claim if succeeds { are_first_openings(timetable, @now, request, ideal, result) }
  claim succeeds or fails :out_of_steps
  claim if old @steps_left >= timetable.show.venue.slots.size { succeeds }
  claim if succeeds {
    result.size <= timetable.show.venue.slots.size
      and @steps_left >= old @steps_left - timetable.show.venue.slots.size
  }

  slots = timetable.show.venue.slots.filter(slot => request.slot is none or request.slot == slot)
  nearest = nearest_first(slots, ideal)
  choices = nearest.map(slot => request.at(slot))
  prove every meeting: Meeting {
    if is_as_requested(meeting, request) and is_open(timetable, @now, meeting) {
      choices.has(meeting)
    }
  } by {
    prove nearest.has(meeting.slot) and meeting == request.at(meeting.slot)
  }

  prove is_nearest_first(choices, ideal)
  openings = @find_openings(timetable, choices)
  prove is_nearest_first(openings.map(opening => opening.meeting), ideal)
  openings
}

// Returns the other slots that a booked meeting could move to, with the nearest to its own first.
fn Search.openings_for(edit self, timetable: Timetable, id: MeetingId) -> Frozen<List<Opening>>
    fails Problem {
  proved require timetable.held(id) is not none
    and is_remembered_rightly(timetable, @now, @known_openings)
  claim if succeeds {
    are_openings_for(timetable, @now, id, result)
      and is_remembered_rightly(timetable, @now, @known_openings)
  }

  claim succeeds or fails :out_of_steps

  if @known_openings.get(id) is some(known) { return known }

  meeting = timetable.meeting(id)
  slots = timetable.show.venue.slots.filter(slot => slot != meeting.slot)
  nearest = nearest_first(slots, meeting.slot.start)
  choices = nearest.map(slot => Meeting { ..meeting, slot })
  prove every slot in timetable.show.venue.slots { slot == meeting.slot or nearest.has(slot) }
  openings = Frozen.of(@find_openings(timetable, choices))
  @known_openings[id] = openings
  openings
}

// Takes one meeting in several slots, and keeps those where both parties are available and all
// that's in the way can be moved.
fn Search.find_openings(edit self, timetable: Timetable, choices: [Meeting]) -> List<Opening>
    fails Problem {
  proved require every meeting in choices {
    is_in_the_show(timetable, meeting) and meeting == Meeting { ..choices[0], slot: meeting.slot }
  }

  claim if succeeds {
    every opening in result {
      is_opening(timetable, @now, opening) and choices.has(opening.meeting)
    }
  }

  // None is left out, and they stay in the same order.
  claim if succeeds {
    result.map(opening => opening.meeting)
      == choices.filter(meeting => is_open(timetable, @now, meeting))
  }

  claim succeeds or fails :out_of_steps
  claim succeeds == (old @steps_left >= choices.size)
  claim if succeeds {
    result.size <= choices.size and @steps_left == old @steps_left - choices.size
  }

  @spend(choices.size)
  first = choices.first() else return []
  others = other_meetings(timetable, first)

  var openings = List<Opening>()
  for at, meeting in choices {
    // Each opening so far is a real one, for a choice that has been tried.
    invariant every opening in openings {
      is_opening(timetable, @now, opening) and choices[..at].has(opening.meeting)
    }

    invariant openings.map(opening => opening.meeting)
      == choices[..at].filter(each => is_open(timetable, @now, each))

    if opening_at(timetable, meeting, others, @now) is some(opening) { openings.push(opening) }
  }

  openings
}

fn opening_at(timetable: Timetable, meeting: Meeting, others: [Meeting], now: Minute) -> Opening? {
  proved require is_in_the_show(timetable, meeting) and are_others_of(timetable, meeting, others)
  claim (result is not none) == is_open(timetable, now, meeting)
  claim if result is some(opening) {
    opening.meeting == meeting and is_opening(timetable, now, opening)
  }

  if not could_use_its_slot(timetable, meeting, now) { return none }
  in_the_way = others.filter(other => clash(timetable.show.venue, meeting, other))
  prove every other in in_the_way {
    blocks(timetable, other.id, meeting) and timetable.held(other.id) == other
  }

  if in_the_way.any(other => other.is_pinned or other.slot.has_begun(now)) { return none }
  Opening { meeting, in_the_way: in_the_way.map(other => other.id) }
}

// Returns the other meetings that either party has, in an order that doesn't depend on when they
// were booked.
fn other_meetings(timetable: Timetable, meeting: Meeting) -> List<Meeting> {
  proved require is_in_the_show(timetable, meeting)
  claim are_others_of(timetable, meeting, result)

  ids = timetable.show.booked[meeting.buyer].union(timetable.show.booked[meeting.exhibitor])
  others = ids.filter_map(id => if id == meeting.id { none } else { timetable.get(id) })
  prove every id in ids {
    if id != meeting.id and timetable.held(id) is some(other) { others.has(other) }
  }

  prove are_others_of(timetable, meeting, others)
  others.sorted_by(other => Int(other.id))
}

fn Search.spend(edit self, steps: Size) fails Problem {
  if steps > @steps_left { fail :out_of_steps }
  @steps_left -= steps
}

fn Search.plan(self, timetable: Timetable) -> Plan {
  proved require is_chain(timetable, @now, @placed, @displaced)
    and @placed.size == @displaced.size + 1
  claim carries_out(result, timetable, @placed) and timetable.allows(result, @now)

  moves = @placed[1..].map(moved => Move { meeting: timetable.meeting(moved.id), to: moved.slot })
  plan = Plan { booking: @placed[0], moves }
  proof finished_chain_is_allowed(timetable, @now, @placed, @displaced, plan)
  plan
}
