import ./samples { acme, ann, sample_show, slot }

test "a new person has an empty diary" {
  show = sample_show(2)
  expect show.person(ann) == Person { role: :buyer(2), absences: [], revision: 0 }
  expect show.diary(ann).is_empty()
}

test "an id can't be given to two people" {
  var show = sample_show(2)
  expect show.add_person(acme, :buyer(1)) fails :duplicate_person(acme)
  expect show.person(acme).role == :exhibitor
}

test "a stranger has no diary" {
  var show = sample_show(2)
  expect show.person(PersonId(99)) fails :unknown_person(PersonId(99))
  expect show.diary(PersonId(99)) fails :unknown_person(PersonId(99))
  expect show.set_absences(PersonId(99), []) fails :unknown_person(PersonId(99))
}

test "new absences change a diary, and the same ones don't" {
  var show = sample_show(2)
  show.set_absences(ann, [slot(0)])
  show.set_absences(ann, [slot(0)])
  expect show.person(ann).absences == [slot(0)] and show.person(ann).revision == 1
}
