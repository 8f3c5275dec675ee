// The people who have diaries.

import ./venue { Span }

// The caller chooses the ids. Buyers and exhibitors share one set of them.
pub type PersonId = distinct Int

// A buyer who isn't hosted has a quota of 0.
pub type Role = buyer(quota: Size) | exhibitor

// Goes up whenever a person's diary changes.
pub type Revision = Int

pub data Person {
  role: Role,
  // The times when they can't meet anyone. These may overlap, and be in any order.
  absences: List<Span>,
  revision: Revision,
}

// Setting them to what they already are isn't a change.
pub fn Person.set_absences(edit self, take absences: List<Span>) {
  if @absences == absences { return }
  @absences = absences
  @revision += 1
}

// All of the times when one person can't meet, to take the place of those in their diary.
pub data Absence { person: PersonId, spans: List<Span> }

// Returns a person's absences as they'd be if `absence` were accepted.
pub fn absences_of(people: Map<PersonId, Person>, absence: Absence?, id: PersonId) -> [Span] {
  require people.has(id)

  if absence is some(new) and new.person == id { new.spans } else { people[id].absences }
}

pub spec fn is_clear_of(absences: [Span], slot: Span) -> Bool {
  every away in absences { away.end <= slot.start or slot.end <= away.start }
}

// Says that a person wouldn't be away for any of the slot, if `absence` were accepted.
pub spec fn would_be_there(
  people: Map<PersonId, Person>,
  absence: Absence?,
  id: PersonId,
  slot: Span,
) -> Bool {
  if absence is some(new) and new.person == id { return is_clear_of(new.spans, slot) }
  people.has(id) and is_clear_of(people[id].absences, slot)
}

// Returns true if any part of the slot is in one of the absences.
pub fn is_away(absences: [Span], slot: Span) -> Bool {
  claim result == not is_clear_of(absences, slot)

  absences.any(away => away.overlaps(slot))
}
