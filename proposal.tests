import ./samples {
  acme, ann, at, bob, bolt, book, cat, cogs, draft, draft_absence, meeting_at, request_for,
  sample_show, slot_at, span,
}

fn bob_and_acme() -> Meeting { meeting_at(1, bob, acme, 900) }

fn show_with(first: Meeting) -> Show {
  var show = sample_show(3)
  book(edit show, first)
  show
}

// Gives Bob's slot with Acme to Ann.
fn displacing(show: Show) -> Proposal {
  draft(show, meeting_at(2, ann, acme, 900), [
    Move { meeting: show.meetings[MeetingId(1)], to: slot_at(930) },
  ])
}

test "a booking and its moves go into everyone's diaries, once" {
  var show = show_with(bob_and_acme())
  proposal = displacing(show)
  show.accept(proposal, at(800))
  expect show.diary(acme) == [meeting_at(2, ann, acme, 900), meeting_at(1, bob, acme, 930)]
  expect show.diary(bob) == [meeting_at(1, bob, acme, 930)]
  expect show.accept(proposal, at(800)) fails :stale(ann)
}

test "a proposal that's sent again doesn't bring back a meeting that was cancelled" {
  var show = sample_show(1)
  proposal = draft(show, bob_and_acme())
  show.accept(proposal, at(800))
  _ = show.cancel(MeetingId(1))
  expect show.accept(proposal, at(800)) fails :stale(bob)
}

test "a change to any diary that it touches makes a proposal stale, even if it's undone" {
  var show = show_with(bob_and_acme())
  proposal = displacing(show)
  person = each(ann, acme, bob)
  show.set_absences(person, [slot_at(1000)])
  show.set_absences(person, [])
  expect show.accept(proposal, at(800)) fails :stale(person)
}

test "a change to other diaries doesn't" {
  var show = show_with(bob_and_acme())
  proposal = displacing(show)
  book(edit show, meeting_at(3, cat, cogs, 900))
  show.accept(proposal, at(800))
}

test "a proposal can't leave out a diary that it touches" {
  var show = show_with(bob_and_acme()), proposal = displacing(show)
  proposal.diaries.swap_remove(bob)
  expect show.accept(proposal, at(800)) fails :stale(bob)
}

test "a pinned meeting isn't moved, even by a proposal that says it isn't pinned" {
  var show = show_with(Meeting { ..bob_and_acme(), is_pinned: true }), proposal = displacing(show)
  expect show.accept(proposal, at(800)) fails :pinned(MeetingId(1))
  proposal.moves[0].meeting.is_pinned = false
  expect show.accept(proposal, at(800)) fails :misquoted(MeetingId(1))
}

test "a meeting can't be moved twice, or onto another, or if it isn't booked" {
  var show = show_with(bob_and_acme())
  booking = meeting_at(2, ann, acme, 930)
  onto = Move { meeting: bob_and_acme(), to: slot_at(930) }
  unbooked = Move { meeting: meeting_at(9, bob, acme, 900), to: slot_at(1000) }
  expect show.accept(draft(show, booking, [onto, onto]), at(800)) fails :moved_twice(MeetingId(1))
  expect show.accept(draft(show, booking, [onto]), at(800)) fails :clash(MeetingId(2), MeetingId(1))
  expect show.accept(draft(show, booking, [unbooked]), at(800)) fails :unknown_meeting(MeetingId(9))
}

test "a slot that has begun is closed" {
  var show = show_with(meeting_at(1, bob, acme, 930))
  booking = meeting_at(2, ann, bolt, 1000)
  move = Move { meeting: show.meetings[MeetingId(1)], to: slot_at(1000) }
  expect show.accept(draft(show, booking), at(1000)) fails :too_late(MeetingId(2))
  expect show.accept(draft(show, booking, [move]), at(930)) fails :too_late(MeetingId(1))
  expect show.accept(
    draft(show, booking, [Move { ..move, to: slot_at(900) }]),
    at(900),
  ) fails :too_late(MeetingId(1))
  show.accept(draft(show, booking, [move]), at(929))
}

test "being stale is reported before a taken id, and a taken id before being too late" {
  var show = sample_show(4)
  show.set_absences(ann, [slot_at(1000), slot_at(1030)])
  proposal = show.propose(request_for(1, ann, acme), at(800)).proposal
  expect proposal.booking.slot == slot_at(900)
  expect show.accept(proposal, at(900)) fails :too_late(MeetingId(1))
  book(edit show, meeting_at(1, bob, bolt, 930))
  expect show.accept(proposal, at(900)) fails :duplicate_meeting(MeetingId(1))
  show.set_absences(ann, [slot_at(1030), slot_at(1000)])
  expect show.accept(proposal, at(900)) fails :stale(ann)
}

test "a booking that can't be held is refused" {
  var show = show_with(bob_and_acme())
  show.set_absences(cogs, [span(949, 1000)])
  (booking, problem) = each(
    (meeting_at(1, ann, bolt, 900), Problem.duplicate_meeting(MeetingId(1))),
    (meeting_at(2, ann, acme, 900), Problem.clash(MeetingId(2), MeetingId(1))),
    (meeting_at(2, bob, bolt, 930, hall: 2), Problem.clash(MeetingId(2), MeetingId(1))),
    (meeting_at(2, ann, cogs, 930), Problem.away(cogs, MeetingId(2))),
    (meeting_at(2, ann, bolt, 1030), Problem.unknown_slot(slot_at(1030))),
    (meeting_at(2, ann, bolt, 900, hall: 3), Problem.unknown_hall(3)),
    (meeting_at(2, cogs, bolt, 900), Problem.not_a_buyer(cogs)),
    (meeting_at(2, ann, ann, 900), Problem.not_an_exhibitor(ann)),
    (meeting_at(2, ann, PersonId(99), 900), Problem.unknown_person(PersonId(99))),
  )
  expect book(edit show, booking) fails problem
}

test "an absence can't cover a meeting" {
  var show = show_with(bob_and_acme())
  expect show.set_absences(bob, [span(919, 930)]) fails :away(bob, MeetingId(1))
  show.set_absences(bob, [span(920, 930), span(850, 900)])
}

// Acme has Ann at 9:00 and Bob at 9:30, and Ann is away at 9:30.
fn show_with_two_meetings() -> Show {
  var show = sample_show(3)
  show.set_absences(ann, [slot_at(930)])
  book(edit show, meeting_at(1, ann, acme, 900))
  book(edit show, meeting_at(2, bob, acme, 930))
  show
}

// Has Ann away at 9:00 instead, and swaps the two meetings.
fn swapping(show: Show) -> AbsenceProposal {
  draft_absence(
    show,
    ann,
    [slot_at(900)],
    [
      Move { meeting: show.meetings[MeetingId(1)], to: slot_at(930) },
      Move { meeting: show.meetings[MeetingId(2)], to: slot_at(900) },
    ],
  )
}

test "an absence replaces the old ones, and its moves go into everyone's diaries, once" {
  var show = show_with_two_meetings()
  proposal = swapping(show)
  show.accept_absence(proposal, at(800))
  expect show.person(ann).absences == [slot_at(900)]
  expect show.diary(acme) == [meeting_at(2, bob, acme, 900), meeting_at(1, ann, acme, 930)]
  expect show.diary(bob) == [meeting_at(2, bob, acme, 900)]
  expect show.accept_absence(proposal, at(800)) fails :stale(ann)
}

test "an absence with no moves has the effect of setting it directly, even if it's no change" {
  spans: List<Span> = each([], [slot_at(930)], [slot_at(1000), slot_at(930)])
  var show = show_with_two_meetings(), direct = show_with_two_meetings()
  show.accept_absence(draft_absence(show, ann, spans), at(2300))
  direct.set_absences(ann, spans)
  expect show.snapshot() == direct.snapshot()
}

test "a change to any diary that it touches makes an absence stale, even if it's undone" {
  var show = show_with_two_meetings()
  proposal = swapping(show)
  person = each(ann, acme, bob)
  absences = show.person(person).absences
  show.set_absences(person, [slot_at(1000)])
  show.set_absences(person, absences)
  expect show.accept_absence(proposal, at(800)) fails :stale(person)
}

test "an absence with no moves still goes stale with the absent person's diary" {
  var show = show_with_two_meetings()
  proposal = draft_absence(show, cat, [slot_at(900)])
  book(edit show, meeting_at(3, cat, cogs, 1000))
  expect show.accept_absence(proposal, at(800)) fails :stale(cat)
}

test "an absence can't move a pinned meeting" {
  var show = show_with_two_meetings()
  show.set_pinned(MeetingId(1), true)
  expect show.accept_absence(swapping(show), at(800)) fails :pinned(MeetingId(1))
}

test "an absence that was tampered with is refused, and changes nothing" {
  var show = show_with_two_meetings(), proposal = swapping(show)
  problem: Problem = match each(0..9) {
    0 => {
      proposal.moves.clear()
      :away(ann, MeetingId(1))
    }
    1 => {
      proposal.absence.spans.push(slot_at(930))
      :away(ann, MeetingId(1))
    }
    2 => {
      proposal.absence.person = cat  // So Ann is still away at 9:30.
      :away(ann, MeetingId(1))
    }
    3 => {
      proposal.absence.person = PersonId(99)
      :unknown_person(PersonId(99))
    }
    4 => {
      proposal.moves[1].to = slot_at(930)
      :clash(MeetingId(1), meeting.MeetingId(2))
    }
    5 => {
      proposal.moves[1].to = slot_at(1030)
      :unknown_slot(slot_at(1030))
    }
    6 => {
      proposal.moves[1].meeting.hall = 1
      :misquoted(MeetingId(2))
    }
    7 => {
      proposal.moves.push(proposal.moves[0])
      :moved_twice(MeetingId(1))
    }
    else => {
      proposal.diaries.swap_remove(bob)
      :stale(bob)
    }
  }

  expect show.accept_absence(proposal, at(800)) fails problem
  expect show.snapshot() == show_with_two_meetings().snapshot()
}
