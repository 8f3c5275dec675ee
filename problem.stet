// The reasons why a call can be refused. A call that's refused changes nothing.

import ./meeting { Meeting, MeetingId }
import ./person { PersonId }
import ./venue { Hall, Span }

pub type Problem =
  | unknown_person(PersonId)
  | unknown_meeting(MeetingId)
  | unknown_hall(Hall)
  | unknown_slot(Span)
  | duplicate_person(PersonId)
  | duplicate_meeting(MeetingId)
  | not_a_buyer(PersonId)
  | not_an_exhibitor(PersonId)
  // The meeting would be held during one of this person's absences.
  | away(person: PersonId, meeting: MeetingId)
  // Someone couldn't attend both of these.
  | clash(MeetingId, MeetingId)
  // This person's diary isn't the one that the proposal was made from. Check the stand's hall, or
  // read the absences again, and then ask for a new proposal.
  | stale(PersonId)
  // The meeting would be put in, or taken out of, a slot that has begun.
  | too_late(MeetingId)
  // The proposal would move a pinned meeting.
  | pinned(MeetingId)
  // The proposal's copy of this meeting isn't what's in the diaries.
  | misquoted(MeetingId)
  | moved_twice(MeetingId)
  // The pair can't be fitted in with `max_moves` moves or fewer.
  | no_room
  // The search used up its `max_steps`, so there may be room that it didn't find.
  | out_of_steps
  // A snapshot gives this person a revision that no diary could have reached.
  | impossible_revision(PersonId)
  // A proposed absence covers these meetings, earliest first, and they can't be given new slots.
  // Once they're cancelled, it gets a proposal.
  | stranded(List<Stranded>)

pub data Stranded { meeting: Meeting, reason: StrandedReason }

// The first of these that applies is the one that's given.
pub type StrandedReason = begun | pinned | no_room

Problem is Shown {
  fn text(self) -> Text {
    match self {
      :unknown_person(id) => "there's no person {Int(id)}"
      :unknown_meeting(id) => "there's no meeting {Int(id)}"
      :unknown_hall(hall) => "there's no hall {hall}"
      :unknown_slot(slot) => "there's no slot from minute {slot.start} to {slot.end}"
      :duplicate_person(id) => "there's already a person {Int(id)}"
      :duplicate_meeting(id) => "there's already a meeting {Int(id)}"
      :not_a_buyer(id) => "person {Int(id)} isn't a buyer"
      :not_an_exhibitor(id) => "person {Int(id)} isn't an exhibitor"
      :away(person, meeting) => "person {Int(person)} would be away for meeting {Int(meeting)}"
      :clash(a, b) => "someone couldn't attend both meeting {Int(a)} and meeting {Int(b)}"
      :stale(id) => "the diary of person {Int(id)} has changed since the proposal was made"
      :too_late(id) => "a slot for meeting {Int(id)} has already begun"
      :pinned(id) => "meeting {Int(id)} is pinned"
      :misquoted(id) => "meeting {Int(id)} isn't as the proposal describes it"
      :moved_twice(id) => "the proposal moves meeting {Int(id)} twice"
      :no_room => "there's no room for the meeting within max_moves"
      :out_of_steps => "the search used up max_steps before it found room"
      :impossible_revision(id) => "the revision of person {Int(id)} is out of range"
      :stranded(meetings) =>
        "the absence would strand {meetings.size.with_noun("meeting", "meetings")}"
    }
  }
}
