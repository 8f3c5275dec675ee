// The reasons why a call can be refused. A call that's refused changes nothing.

import ./meeting { MeetingId }
import ./person { PersonId }
import ./venue { Hall, Span }

pub type Problem =
  | unknown_person(PersonId)
  | unknown_meeting(MeetingId)
  | unknown_hall(Hall)
  | unknown_slot(Span)
  | duplicate_person(PersonId)
  | duplicate_meeting(MeetingId)
  | not_a_buyer(PersonId)
  | not_an_exhibitor(PersonId)
  // The meeting would be held during one of this person's absences.
  | away(person: PersonId, meeting: MeetingId)
  // Someone couldn't attend both of these.
  | clash(MeetingId, MeetingId)

Problem is Shown {
  fn text(self) -> Text {
    match self {
      :unknown_person(id) => "there's no person {Int(id)}"
      :unknown_meeting(id) => "there's no meeting {Int(id)}"
      :unknown_hall(hall) => "there's no hall {hall}"
      :unknown_slot(slot) => "there's no slot from minute {slot.start} to {slot.end}"
      :duplicate_person(id) => "there's already a person {Int(id)}"
      :duplicate_meeting(id) => "there's already a meeting {Int(id)}"
      :not_a_buyer(id) => "person {Int(id)} isn't a buyer"
      :not_an_exhibitor(id) => "person {Int(id)} isn't an exhibitor"
      :away(person, meeting) => "person {Int(person)} would be away for meeting {Int(meeting)}"
      :clash(a, b) => "someone couldn't attend both meeting {Int(a)} and meeting {Int(b)}"
    }
  }
}
