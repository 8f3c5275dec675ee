// The people, times and shows that several modules' tests start from.

import ./diary { Show }
import ./diary_copy { DiaryCopy, copy_diary }
import ./meeting { Meeting, MeetingId }
import ./person { Absence, PersonId }
import ./proposal { AbsenceProposal, Move, Proposal }
import ./quota { Shortfall }
import ./request { Request }
import ./venue { Minute, Span, Venue }

pub const ann = PersonId(1)
pub const bob = PersonId(2)
pub const cat = PersonId(3)
pub const acme = PersonId(11)
pub const bolt = PersonId(12)
pub const cogs = PersonId(13)

// Times in tests are written as on a clock, so 930 is half past nine.
pub fn at(time: Int) -> Minute { i32(time / 100 * 60 + time % 100) }

pub fn span(start: Int, end: Int) -> Span { Span { start: at(start), end: at(end) } }

pub fn slot_at(time: Int) -> Span { Span { start: at(time), end: at(time) + 20 } }

// A sample show has a slot every half hour from 9:00. In a long one, the hours go on past 24.
pub fn nth_start(index: Int) -> Int { 900 + index / 2 * 100 + index % 2 * 30 }

// Halls 0 and 1 are near enough for meetings in neighboring slots, and hall 2 isn't.
const three_halls: List<List<u16>> = [[0, 10, 11], [10, 0, 11], [11, 11, 0]]

// Two halls that are too far apart for meetings in neighboring slots.
pub const far_halls: List<List<u16>> = [[0, 15], [15, 0]]

pub fn sample_show(slot_count: Size = 4, walks: List<List<u16>> = three_halls) -> Show {
  show_in(Venue { slots: List.filled_by(slot_count, i => slot_at(nth_start(i))), walks })
}

pub fn show_in(venue: Venue) -> Show {
  var show = Show.new(venue)
  for buyer in [ann, bob, cat] { show.add_person(buyer, :buyer(2)) }
  for exhibitor in [acme, bolt, cogs] { show.add_person(exhibitor, :exhibitor) }
  show
}

pub fn meeting_at(
  id: Int,
  buyer: PersonId,
  exhibitor: PersonId,
  time: Int,
  hall: Size = 0,
) -> Meeting {
  Meeting { id: MeetingId(id), buyer, exhibitor, hall, slot: slot_at(time) }
}

// Makes a proposal by hand, from the diaries as they are now.
pub fn draft(show: Show, booking: Meeting, moves: List<Move> = []) -> Proposal {
  Proposal { booking, moves, diaries: all_diaries(show) }
}

pub fn draft_absence(
  show: Show,
  person: PersonId,
  spans: List<Span>,
  moves: List<Move> = [],
) -> AbsenceProposal {
  AbsenceProposal { absence: Absence { person, spans }, moves, diaries: all_diaries(show) }
}

fn all_diaries(show: Show) -> Map<PersonId, DiaryCopy> {
  Map.of_pairs(show.people.map((id, _) => (id, copy_diary(show, id))))
}

pub fn book(edit show: Show, booking: Meeting) { show.accept(draft(show, booking), at(800)) }

// Books a meeting under the next id, in a show where none has been cancelled, and returns it.
pub fn meet(
  edit show: Show,
  buyer: PersonId,
  exhibitor: PersonId,
  time: Int,
  hall: Size = 0,
  is_pinned: Bool = false,
) -> Meeting {
  meeting = Meeting { ..meeting_at(show.meetings.size, buyer, exhibitor, time, hall), is_pinned }
  book(edit show, meeting)
  meeting
}

pub fn request_for(id: Int, buyer: PersonId, exhibitor: PersonId, hall: Size = 0) -> Request {
  Request { id: MeetingId(id), buyer, exhibitor, hall }
}

pub fn short_by(buyer: PersonId, missing: Int) -> Shortfall { Shortfall { buyer, missing } }

// One of the many people whom a host meets in a long show.
pub fn guest(index: Int) -> PersonId { PersonId(100 + index) }

// There are as many guests as slots, and all are away for the last. The host, who is Acme or Ann,
// has all but the last guest in the other slots, in order. Returns the last guest's request too.
pub fn show_with_lunch(slot_count: Size, host: PersonId = acme) -> (Show, Request) {
  var show = sample_show(slot_count)
  last = slot_count - 1
  for index in 0..slot_count {
    show.add_person(guest(index), if host == acme { :buyer(0) } else { :exhibitor })
    show.set_absences(guest(index), [slot_at(nth_start(last))])
  }

  for index in 0..last {
    Request { id, buyer, exhibitor, hall, .. } = request_for_guest(host, index)
    book(edit show, Meeting { id, buyer, exhibitor, hall, slot: slot_at(nth_start(index)) })
  }

  (show, request_for_guest(host, last))
}

fn request_for_guest(host: PersonId, index: Int) -> Request {
  if host == acme {
    request_for(index, guest(index), host)
  } else {
    request_for(index, host, guest(index))
  }
}
