import ./samples {
  acme, ann, before_opening, bob, bolt, book, cat, cogs, draft, draft_absence, meeting_at,
  request_for, sample_show, slot,
}

fn bob_and_acme() -> Meeting { meeting_at(1, bob, acme, 0) }

fn show_with(first: Meeting) -> Show {
  var show = sample_show(3)
  book(edit show, first)
  show
}

// Gives Bob's slot with Acme to Ann.
fn displacing(show: Show) -> Proposal {
  draft(show, meeting_at(2, ann, acme, 0), [
    Move { meeting: show.meetings[MeetingId(1)], to: slot(1) },
  ])
}

test "a booking and its moves go into everyone's diaries, once" {
  var show = show_with(bob_and_acme())
  proposal = displacing(show)
  show.accept(proposal, before_opening)
  expect show.diary(acme) == [meeting_at(2, ann, acme, 0), meeting_at(1, bob, acme, 1)]
  expect show.diary(bob) == [meeting_at(1, bob, acme, 1)]
  expect show.accept(proposal, before_opening) fails :stale(ann)
}

test "a proposal that's sent again doesn't bring back a meeting that was cancelled" {
  var show = sample_show(1)
  proposal = draft(show, bob_and_acme())
  show.accept(proposal, before_opening)
  _ = show.cancel(MeetingId(1))
  expect show.accept(proposal, before_opening) fails :stale(bob)
}

test "a change to any diary that it touches makes a proposal stale, even if it's undone" {
  var show = show_with(bob_and_acme())
  proposal = displacing(show)
  person = each(ann, acme, bob)
  show.set_absences(person, [slot(2)])
  show.set_absences(person, [])
  expect show.accept(proposal, before_opening) fails :stale(person)
}

test "a change to other diaries doesn't" {
  var show = show_with(bob_and_acme())
  proposal = displacing(show)
  book(edit show, meeting_at(3, cat, cogs, 0))
  show.accept(proposal, before_opening)
}

test "a proposal can't leave out a diary that it touches" {
  var show = show_with(bob_and_acme()), proposal = displacing(show)
  proposal.diaries.swap_remove(bob)
  expect show.accept(proposal, before_opening) fails :stale(bob)
}

test "a pinned meeting isn't moved, even by a proposal that says it isn't pinned" {
  var show = show_with(Meeting { ..bob_and_acme(), is_pinned: true }), proposal = displacing(show)
  expect show.accept(proposal, before_opening) fails :pinned(MeetingId(1))
  proposal.moves[0].meeting.is_pinned = false
  expect show.accept(proposal, before_opening) fails :misquoted(MeetingId(1))
}

test "a meeting can't be moved twice, or onto another, or if it isn't booked" {
  var show = show_with(bob_and_acme())
  booking = meeting_at(2, ann, acme, 1)
  onto = Move { meeting: bob_and_acme(), to: slot(1) }
  unbooked = Move { meeting: meeting_at(9, bob, acme, 0), to: slot(2) }
  expect show.accept(draft(show, booking, [onto, onto]), before_opening) fails :moved_twice(
    MeetingId(1)
  )
  expect show.accept(draft(show, booking, [onto]), before_opening) fails :clash(
    MeetingId(2),
    MeetingId(1),
  )
  expect show.accept(draft(show, booking, [unbooked]), before_opening) fails :unknown_meeting(
    MeetingId(9)
  )
}

test "a slot that has begun is closed" {
  var show = show_with(meeting_at(1, bob, acme, 1))
  booking = meeting_at(2, ann, bolt, 2)
  move = Move { meeting: show.meetings[MeetingId(1)], to: slot(2) }
  expect show.accept(draft(show, booking), 60) fails :too_late(MeetingId(2))
  expect show.accept(draft(show, booking, [move]), 30) fails :too_late(MeetingId(1))
  expect show.accept(draft(show, booking, [Move { ..move, to: slot(0) }]), 0) fails :too_late(
    MeetingId(1)
  )
  show.accept(draft(show, booking, [move]), 29)
}

test "being stale is reported before a taken id, and a taken id before being too late" {
  var show = sample_show(4)
  show.set_absences(ann, [slot(2), slot(3)])
  proposal = show.propose(request_for(1, ann, acme), before_opening).proposal
  expect proposal.booking.slot == slot(0)
  expect show.accept(proposal, 0) fails :too_late(MeetingId(1))
  book(edit show, meeting_at(1, bob, bolt, 1))
  expect show.accept(proposal, 0) fails :duplicate_meeting(MeetingId(1))
  show.set_absences(ann, [slot(3), slot(2)])
  expect show.accept(proposal, 0) fails :stale(ann)
}

test "a booking that can't be held is refused" {
  var show = show_with(bob_and_acme())
  show.set_absences(cogs, [Span { start: 49, end: 60 }])
  (booking, problem) = each(
    (meeting_at(1, ann, bolt, 0), Problem.duplicate_meeting(MeetingId(1))),
    (meeting_at(2, ann, acme, 0), Problem.clash(MeetingId(2), MeetingId(1))),
    (meeting_at(2, bob, bolt, 1, hall: 2), Problem.clash(MeetingId(2), MeetingId(1))),
    (meeting_at(2, ann, cogs, 1), Problem.away(cogs, MeetingId(2))),
    (meeting_at(2, ann, bolt, 3), Problem.unknown_slot(slot(3))),
    (meeting_at(2, ann, bolt, 0, hall: 3), Problem.unknown_hall(3)),
    (meeting_at(2, cogs, bolt, 0), Problem.not_a_buyer(cogs)),
    (meeting_at(2, ann, ann, 0), Problem.not_an_exhibitor(ann)),
    (meeting_at(2, ann, PersonId(99), 0), Problem.unknown_person(PersonId(99))),
  )
  expect book(edit show, booking) fails problem
}

test "an absence can't cover a meeting" {
  var show = show_with(bob_and_acme())
  expect show.set_absences(bob, [Span { start: 19, end: 30 }]) fails :away(bob, MeetingId(1))
  show.set_absences(bob, [Span { start: 20, end: 30 }, Span { start: -10, end: 0 }])
}

// Acme has Ann in slot 0 and Bob in slot 1, and Ann is away for slot 1.
fn show_with_two_meetings() -> Show {
  var show = sample_show(3)
  show.set_absences(ann, [slot(1)])
  book(edit show, meeting_at(1, ann, acme, 0))
  book(edit show, meeting_at(2, bob, acme, 1))
  show
}

// Has Ann away for slot 0 instead, and swaps the two meetings.
fn swapping(show: Show) -> AbsenceProposal {
  draft_absence(
    show,
    ann,
    [slot(0)],
    [
      Move { meeting: show.meetings[MeetingId(1)], to: slot(1) },
      Move { meeting: show.meetings[MeetingId(2)], to: slot(0) },
    ],
  )
}

test "an absence replaces the old ones, and its moves go into everyone's diaries, once" {
  var show = show_with_two_meetings()
  proposal = swapping(show)
  show.accept_absence(proposal, before_opening)
  expect show.person(ann).absences == [slot(0)]
  expect show.diary(acme) == [meeting_at(2, bob, acme, 0), meeting_at(1, ann, acme, 1)]
  expect show.diary(bob) == [meeting_at(2, bob, acme, 0)]
  expect show.accept_absence(proposal, before_opening) fails :stale(ann)
}

test "an absence with no moves has the effect of setting it directly, even if it's no change" {
  spans: List<Span> = each([], [slot(1)], [slot(2), slot(1)])
  var show = show_with_two_meetings(), direct = show_with_two_meetings()
  show.accept_absence(draft_absence(show, ann, spans), 1_000)
  direct.set_absences(ann, spans)
  expect show.snapshot() == direct.snapshot()
}

test "a change to any diary that it touches makes an absence stale, even if it's undone" {
  var show = show_with_two_meetings()
  proposal = swapping(show)
  person = each(ann, acme, bob)
  absences = show.person(person).absences
  show.set_absences(person, [slot(2)])
  show.set_absences(person, absences)
  expect show.accept_absence(proposal, before_opening) fails :stale(person)
}

test "an absence with no moves still goes stale with the absent person's diary" {
  var show = show_with_two_meetings()
  proposal = draft_absence(show, cat, [slot(0)])
  book(edit show, meeting_at(3, cat, cogs, 2))
  expect show.accept_absence(proposal, before_opening) fails :stale(cat)
}

test "an absence can't move a pinned meeting" {
  var show = show_with_two_meetings()
  show.set_pinned(MeetingId(1), true)
  expect show.accept_absence(swapping(show), before_opening) fails :pinned(MeetingId(1))
}

test "an absence that was tampered with is refused, and changes nothing" {
  var show = show_with_two_meetings(), proposal = swapping(show)
  problem: Problem = match each(0..9) {
    0 => {
      proposal.moves.clear()
      :away(ann, MeetingId(1))
    }
    1 => {
      proposal.absence.spans.push(slot(1))
      :away(ann, MeetingId(1))
    }
    2 => {
      proposal.absence.person = cat  // So Ann is still away for slot 1.
      :away(ann, MeetingId(1))
    }
    3 => {
      proposal.absence.person = PersonId(99)
      :unknown_person(PersonId(99))
    }
    4 => {
      proposal.moves[1].to = slot(1)
      :clash(MeetingId(1), meeting.MeetingId(2))
    }
    5 => {
      proposal.moves[1].to = slot(3)
      :unknown_slot(slot(3))
    }
    6 => {
      proposal.moves[1].meeting.hall = 1
      :misquoted(MeetingId(2))
    }
    7 => {
      proposal.moves.push(proposal.moves[0])
      :moved_twice(MeetingId(1))
    }
    else => {
      proposal.diaries.swap_remove(bob)
      :stale(bob)
    }
  }

  expect show.accept_absence(proposal, before_opening) fails problem
  expect show.snapshot() == show_with_two_meetings().snapshot()
}
