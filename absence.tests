import ./meeting { MeetingId }
import ./samples {
  acme, ann, before_opening, bob, book, cat, cogs, draft_absence, meeting_at, sample_show, slot,
}
import ./venue { Span }

// Acme has Ann in slot 0 and Bob in slot 1, and Ann is away for slot 1.
fn show_with_two_meetings() -> Show {
  var show = sample_show(3)
  show.set_absences(ann, [slot(1)])
  book(edit show, meeting_at(1, ann, acme, 0))
  book(edit show, meeting_at(2, bob, acme, 1))
  show
}

// Has Ann away for slot 0 instead, and swaps the two meetings.
fn swapping(show: Show) -> AbsenceProposal {
  draft_absence(
    show,
    ann,
    [slot(0)],
    [
      Move { meeting: show.meetings[MeetingId(1)], to: slot(1) },
      Move { meeting: show.meetings[MeetingId(2)], to: slot(0) },
    ],
  )
}

test "an absence replaces the old ones, and its moves go into everyone's diaries, once" {
  var show = show_with_two_meetings()
  proposal = swapping(show)
  show.accept_absence(proposal, before_opening)
  expect show.person(ann).absences == [slot(0)]
  expect show.diary(acme) == [meeting_at(2, bob, acme, 0), meeting_at(1, ann, acme, 1)]
  expect show.diary(bob) == [meeting_at(2, bob, acme, 0)]
  expect show.accept_absence(proposal, before_opening) fails :stale(ann)
}

test "an absence with no moves has the effect of setting it directly, even if it's no change" {
  spans: List<Span> = each([], [slot(1)], [slot(2), slot(1)])
  var show = show_with_two_meetings(), direct = show_with_two_meetings()
  show.accept_absence(draft_absence(show, ann, spans), 1_000)
  direct.set_absences(ann, spans)
  expect show.snapshot() == direct.snapshot()
}

test "a change to any diary that it touches makes an absence stale, even if it's undone" {
  var show = show_with_two_meetings()
  proposal = swapping(show)
  person = each(ann, acme, bob)
  absences = show.person(person).absences
  show.set_absences(person, [slot(2)])
  show.set_absences(person, absences)
  expect show.accept_absence(proposal, before_opening) fails :stale(person)
}

test "an absence with no moves still goes stale with the absent person's diary" {
  var show = show_with_two_meetings()
  proposal = draft_absence(show, cat, [slot(0)])
  book(edit show, meeting_at(3, cat, cogs, 2))
  expect show.accept_absence(proposal, before_opening) fails :stale(cat)
}

test "an absence can't move a pinned meeting" {
  var show = show_with_two_meetings()
  show.set_pinned(MeetingId(1), true)
  expect show.accept_absence(swapping(show), before_opening) fails :pinned(MeetingId(1))
}

test "an absence that was tampered with is refused, and changes nothing" {
  var show = show_with_two_meetings(), proposal = swapping(show)
  problem: Problem = match each(0..9) {
    0 => {
      proposal.moves.clear()
      :away(ann, MeetingId(1))
    }
    1 => {
      proposal.absence.spans.push(slot(1))
      :away(ann, MeetingId(1))
    }
    2 => {
      proposal.absence.person = cat  // So Ann is still away for slot 1.
      :away(ann, MeetingId(1))
    }
    3 => {
      proposal.absence.person = PersonId(99)
      :unknown_person(PersonId(99))
    }
    4 => {
      proposal.moves[1].to = slot(1)
      :clash(MeetingId(1), MeetingId(2))
    }
    5 => {
      proposal.moves[1].to = slot(3)
      :unknown_slot(slot(3))
    }
    6 => {
      proposal.moves[1].meeting.hall = 1
      :misquoted(MeetingId(2))
    }
    7 => {
      proposal.moves.push(proposal.moves[0])
      :moved_twice(MeetingId(1))
    }
    else => {
      proposal.diaries.swap_remove(bob)
      :stale(bob)
    }
  }

  expect show.accept_absence(proposal, before_opening) fails problem
  expect show.snapshot() == show_with_two_meetings().snapshot()
}
