import ./samples { acme, ann, bob, bolt, book, meeting_at, sample_show, slot }

fn show_with_three_meetings() -> Show {
  var show = sample_show(4)
  show.set_absences(ann, [slot(3)])
  book(edit show, meeting_at(1, ann, acme, 0))
  book(edit show, meeting_at(2, ann, bolt, 1))
  book(edit show, meeting_at(3, bob, bolt, 0))
  show
}

test "an absence replaces one person's, and takes just their meetings out of the timetable" {
  show = show_with_three_meetings()
  timetable = Timetable(show, Absence { person: ann, spans: [slot(0)] })
  expect timetable.absences(ann) == [slot(0)] and timetable.absences(bob).is_empty()
  expect timetable.get(MeetingId(1)) is none
  for id in [MeetingId(2), MeetingId(3)] { expect timetable.get(id) == show.meetings[id] }
}

test "a meeting that moves twice makes one move, and one that comes back makes none" {
  show = show_with_three_meetings()
  var timetable = Timetable(show, Absence { person: ann, spans: [slot(0)] })
  timetable.carry_out(Plan {
    booking: meeting_at(1, ann, acme, 1),
    moves: [Move { meeting: meeting_at(2, ann, bolt, 1), to: slot(2) }],
  })

  expect timetable.get(MeetingId(2)) == meeting_at(2, ann, bolt, 2)

  timetable.carry_out(Plan {
    booking: meeting_at(1, ann, acme, 3),
    moves: [Move { meeting: meeting_at(2, ann, bolt, 2), to: slot(1) }],
  })

  expect timetable.moves() == [Move { meeting: meeting_at(1, ann, acme, 0), to: slot(3) }]
}
