// Moves an exhibitor's stand to another hall, with the meetings that are still to be held there.

part of diary

// Puts an exhibitor's meetings that are in hall `from`, and haven't begun, in hall `to`. Returns
// them as they now are, earliest first. If that would leave anyone too little time to walk, it's
// refused as a `clash`, and none of them goes.
export fn Show.move_stand(
  edit self,
  exhibitor: PersonId,
  from: Hall,
  to: Hall,
  now: Minute,
) -> List<Meeting> fails Problem {
  check_stand(self, exhibitor, from, to)
  if from == to { return [] }

  moved = @diary(exhibitor)
    .filter(meeting => meeting.hall == from and not meeting.slot.has_begun(now))
    .map(meeting => Meeting { ..meeting, hall: to })
  changes = Map.of(moved, meeting => (meeting.id, meeting))
  check_fit(self, changes)
  @apply(changes)
  moved
}

// Checks that there are such halls and such an exhibitor, in the order that a request does.
fn check_stand(show: Show, exhibitor: PersonId, from: Hall, to: Hall) fails Problem {
  if not show.venue.has_hall(from) { fail :unknown_hall(from) }
  if not show.venue.has_hall(to) { fail :unknown_hall(to) }
  if show.person(exhibitor).role is not :exhibitor { fail :not_an_exhibitor(exhibitor) }
}
