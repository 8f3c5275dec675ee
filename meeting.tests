// The way from hall 0 to hall 1 is uphill, so it takes longer than the way back.
const hill = Venue { slots: [], walks: [[0, 10], [5, 0]] }

fn half_hour(buyer: Int, exhibitor: Int, hall: Hall, start: i32) -> Meeting {
  Meeting {
    id: MeetingId(0),
    buyer: PersonId(buyer),
    exhibitor: PersonId(exhibitor),
    hall,
    slot: Span { start, end: start + 30 },
  }
}

test "meetings at the same time clash only if someone is in both" {
  expect clash(hill, half_hour(1, 11, 0, 0), half_hour(1, 12, 0, 29))
  expect clash(hill, half_hour(1, 11, 0, 0), half_hour(2, 11, 0, 0))
  expect not clash(hill, half_hour(1, 11, 0, 0), half_hour(2, 12, 0, 0))
}

test "meetings in one hall can be back to back" {
  expect not clash(hill, half_hour(1, 11, 0, 0), half_hour(1, 12, 0, 30))
}

test "a walk needs all of its minutes, in the direction that it's made" {
  (from, to, minutes) = each((0, 1, 10), (1, 0, 5))
  first = half_hour(1, 11, from, 0)
  late = half_hour(1, 12, to, i32(29 + minutes))
  in_time = half_hour(1, 12, to, i32(30 + minutes))
  expect clash(hill, first, late) and clash(hill, late, first)
  expect not clash(hill, first, in_time) and not clash(hill, in_time, first)
}

test "the earliest and latest times don't overflow" {
  expect not clash(hill, half_hour(1, 11, 0, -2_147_483_648), half_hour(1, 12, 1, 2_147_483_617))
}
