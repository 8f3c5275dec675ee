// Moves an exhibitor's stand to another hall, with the meetings that are still to be held there.

part of diary

// What `move_stand` is asked to do, for its claims.
spec data StandMove { exhibitor: PersonId, from: Hall, to: Hall, now: Minute }

// Says that there are such halls and such an exhibitor.
spec fn names_a_stand(move: StandMove, show: Show) -> Bool {
  move.from < show.venue.walks.size
    and move.to < show.venue.walks.size
    and show.people.get(move.exhibitor)?.role == :exhibitor
}

spec fn is_to_go(meeting: Meeting, move: StandMove) -> Bool {
  meeting.exhibitor == move.exhibitor
    and meeting.hall == move.from
    and move.from != move.to
    and meeting.slot.start > move.now
}

// A meeting as it would be once the stand had moved.
spec fn after_move(meeting: Meeting, move: StandMove) -> Meeting {
  if is_to_go(meeting, move) { Meeting { ..meeting, hall: move.to } } else { meeting }
}

// Says that everyone could still get to all of their meetings once the stand had moved.
spec fn leaves_time_to_walk(move: StandMove, show: Show) -> Bool {
  every a_id, a in show.meetings {
    every b_id, b in show.meetings {
      a_id == b_id or can_both_be_held(show.venue, after_move(a, move), after_move(b, move))
    }
  }
}

// Says that the list has each meeting that's to go, in its new hall, and no others. Their starts
// rise, so none is listed twice.
spec fn lists_those_to_go(list: [Meeting], move: StandMove, show: Show) -> Bool {
  (every meeting in list {
    show.meetings.get(meeting.id) is some(was)
      and is_to_go(was, move)
      and meeting == after_move(was, move)
  })
    and (every _, was in show.meetings {
      if is_to_go(was, move) { list.has(after_move(was, move)) }
    })
    and every j in 0..list.size {
      every i in 0..j { list[i].slot.start < list[j].slot.start }
    }
}

// Puts an exhibitor's meetings that are in hall `from`, and haven't begun, in hall `to`. Returns
// them as they now are, earliest first. If that would leave anyone too little time to walk, it's
// refused as a `clash`, and none of them goes. A move between two different halls changes the
// exhibitor's diary, even if no meeting goes. Give the true time as `now`, since a meeting that
// seems to have begun is left behind.
export fn Show.move_stand(
  edit self,
  exhibitor: PersonId,
  from: Hall,
  to: Hall,
  now: Minute,
) -> List<Meeting> fails Problem {
  spec move = StandMove { exhibitor, from, to, now }

  claim succeeds == (names_a_stand(move, old self) and leaves_time_to_walk(move, old self))

  // No meeting is booked, cancelled, or changed except in its hall. Nor is that changed if it has
  // begun.
  claim every id: MeetingId { @meetings.has(id) == (old @meetings).has(id) }
  claim every id, was in old @meetings {
    @meetings[id] == Meeting { ..was, hall: @meetings[id].hall }
      and (@meetings[id] == was or was.slot.start > now)
  }

  // All of the meetings that are to go do, and no others. The answer lists them.
  claim if succeeds {
    every id, was in old @meetings { @meetings[id] == after_move(was, move) }
  }

  claim if succeeds { lists_those_to_go(result, move, old self) }

  // It raises the exhibitor's revision if the halls differ, and a buyer's if their meeting goes.
  claim if succeeds {
    every id, was in old @people {
      (@people[id].revision > was.revision)
        == (id == exhibitor and from != to
          or any _, meeting in old @meetings { is_to_go(meeting, move) and meeting.involves(id) })
    }
  }

  // With no meeting to go, it isn't refused for a clash, and only the exhibitor's revision changes.
  claim if names_a_stand(move, old self)
      and (every _, was in old @meetings { not is_to_go(was, move) }) {
    succeeds
      and identical(@meetings, old @meetings)
      and every id, was in old @people { id == exhibitor or @people[id] == was }
  }

  claim if from == to { identical(self, old self) }

  check_stand(self, exhibitor, from, to)
  if from == to { return [] }

  moved = meetings_to_go(self, exhibitor, from, to, now)
  changes = Map.of(moved, meeting => (meeting.id, meeting))
  prove are_changes_for(changes, move, self)
  proof changes_fit(self, move, changes)
  check_fit(self, changes)

  // The exhibitor's diary has to change whether or not any meeting goes, since a proposal that's
  // waiting may still name the old hall.
  revision = @people[exhibitor].revision
  @apply(changes)
  if @people[exhibitor].revision == revision { @people[exhibitor].revision += 1 }
  moved
}

// Returns the meetings that are to go, as they'd be in the new hall.
fn meetings_to_go(
  show: Show,
  exhibitor: PersonId,
  from: Hall,
  to: Hall,
  now: Minute,
) -> List<Meeting> fails Problem {
  proved require from != to
  claim succeeds == show.people.has(exhibitor)
  claim if succeeds and show.people[exhibitor].role is :exhibitor {
    lists_those_to_go(result, StandMove { exhibitor, from, to, now }, show)
  }

  diary = show.diary(exhibitor)
  prove every j in 0..diary.size {
    every i in 0..j { diary[i].slot.start < diary[j].slot.start }
  }

  going = diary.filter(meeting => meeting.hall == from and not meeting.slot.has_begun(now))
  prove every j in 0..going.size {
    every i in 0..j { going[i].slot.start < going[j].slot.start }
  }

  going.map(meeting => Meeting { ..meeting, hall: to })
}

// Checks that there are such halls and such an exhibitor, in the order that a request does.
fn check_stand(show: Show, exhibitor: PersonId, from: Hall, to: Hall) fails Problem {
  if not show.venue.has_hall(from) { fail :unknown_hall(from) }
  if not show.venue.has_hall(to) { fail :unknown_hall(to) }
  if show.person(exhibitor).role is not :exhibitor { fail :not_an_exhibitor(exhibitor) }
}

// Says that the changes are just the meetings that are to go, in their new hall.
spec fn are_changes_for(changes: Changes, move: StandMove, show: Show) -> Bool {
  (every id, meeting in changes {
    show.meetings.has(id)
      and is_to_go(show.meetings[id], move)
      and meeting == after_move(show.meetings[id], move)
  })
    and every id, was in show.meetings {
      if is_to_go(was, move) { changes.has(id) }
    }
}

proof fn changes_fit(show: Show, move: StandMove, changes: Changes) {
  require names_a_stand(move, show), are_changes_for(changes, move, show)
  claim keeps_parties(show, changes)
  claim fits(show, changes, none) == leaves_time_to_walk(move, show)

  prove every id, was in show.meetings { after_move(was, move) == (changes.get(id) else was) }
  prove every _, meeting in changes { could_be_held(show.venue, show.people, meeting, none) }
}
