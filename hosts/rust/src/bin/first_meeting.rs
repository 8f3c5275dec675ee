use stet_diary::{Effort, MeetingId, PersonId, Request, Role, Show, Span, Venue};

fn main() -> Result<(), Box<dyn std::error::Error>> {
    // Times here are minutes since midnight. There's one hall, with slots at 9:00 and 9:30.
    let slots = vec![Span { start: 540, end: 560 }, Span { start: 570, end: 590 }];
    let mut show = Show::new(&Venue { slots, walks: vec![vec![0]] })?;

    let (ann, acme) = (PersonId(1), PersonId(2));
    show.add_person(ann, &Role::Buyer { quota: 2 })?;
    show.add_person(acme, &Role::Exhibitor)?;

    // Proposing changes nothing. The meeting is booked when the proposal is accepted.
    let (hall, now) = (0, 480);
    let request = Request::with_defaults(MeetingId(1), ann, acme, hall);
    let offer = show.propose(&request, now, &Effort::with_defaults())?;
    show.accept(&offer.proposal, now)?;

    println!("Ann meets Acme at minute {}.", offer.proposal.booking.slot.start);
    println!("She needs {} more for her quota.", offer.still_short[0].missing);
    Ok(())
}
