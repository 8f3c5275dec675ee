import ./samples { acme, ann, bob, bolt, book, meeting_at, sample_show, slot_at }

fn show_with_three_meetings() -> Show {
  var show = sample_show(4)
  show.set_absences(ann, [slot_at(1030)])
  book(edit show, meeting_at(1, ann, acme, 900))
  book(edit show, meeting_at(2, ann, bolt, 930))
  book(edit show, meeting_at(3, bob, bolt, 900))
  show
}

test "an absence replaces one person's, and takes just their meetings out of the timetable" {
  show = show_with_three_meetings()
  timetable = Timetable(show, Absence { person: ann, spans: [slot_at(900)] })
  expect timetable.absences(ann) == [slot_at(900)] and timetable.absences(bob).is_empty()
  expect timetable.get(MeetingId(1)) is none
  for id in [MeetingId(2), MeetingId(3)] { expect timetable.get(id) == show.meetings[id] }
}

test "a meeting that moves twice makes one move, and one that comes back makes none" {
  show = show_with_three_meetings()
  var timetable = Timetable(show, Absence { person: ann, spans: [slot_at(900)] })
  timetable.carry_out(Plan {
    booking: meeting_at(1, ann, acme, 930),
    moves: [Move { meeting: meeting_at(2, ann, bolt, 930), to: slot_at(1000) }],
  })

  expect timetable.get(MeetingId(2)) == meeting_at(2, ann, bolt, 1000)

  timetable.carry_out(Plan {
    booking: meeting_at(1, ann, acme, 1030),
    moves: [Move { meeting: meeting_at(2, ann, bolt, 1000), to: slot_at(930) }],
  })

  expect timetable.moves() == [Move { meeting: meeting_at(1, ann, acme, 900), to: slot_at(1030) }]
}
