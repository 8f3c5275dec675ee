//! A small organizer: it books a morning's requests, rearranges them around two late flights,
//! moves a stand, and prints the messages that it would send.
use std::error::Error;
use stet_diary::{
    stet, Effort, MeetingId, Move, PersonId, Problem, Request, Role, Shortfall, Show, Span,
    Stranded, StrandedReason, Venue,
};

const NAMES: [&str; 6] = ["Ann", "Bob", "Cat", "Acme", "Bolt", "Cogs"];
const ANN: PersonId = PersonId(0);
const BOB: PersonId = PersonId(1);
const CAT: PersonId = PersonId(2);
const ACME: PersonId = PersonId(3);
const BOLT: PersonId = PersonId(4);
const COGS: PersonId = PersonId(5);

// Times here are minutes since midnight.
const NOW: i32 = 8 * 60;

fn name(person: PersonId) -> &'static str {
    NAMES[person.0 as usize]
}

fn clock(time: i32) -> String {
    format!("{}:{:02}", time / 60, time % 60)
}

fn open_show() -> Result<Show, Box<dyn Error>> {
    let slots = [540, 570, 600].map(|start| Span { start, end: start + 20 }).to_vec();
    let mut show = Show::new(&Venue { slots, walks: vec![vec![0, 15], vec![15, 0]] })?;
    for buyer in [ANN, BOB, CAT] {
        show.add_person(buyer, &Role::Buyer { quota: 2 })?;
    }
    for exhibitor in [ACME, BOLT, COGS] {
        show.add_person(exhibitor, &Role::Exhibitor)?;
    }
    show.set_absences(ANN, &[Span { start: 560, end: 720 }])?;
    Ok(show)
}

fn arrange(show: &mut Show, request: &Request) -> Result<(), Box<dyn Error>> {
    print!("{} with {}: ", name(request.buyer), name(request.exhibitor));
    let offer = match show.propose(request, NOW, &Effort::with_defaults()) {
        Err(stet::Error::Failed(problem @ (Problem::NoRoom | Problem::OutOfSteps))) => {
            println!("{problem}");
            return Ok(());
        }
        answer => answer?,
    };

    // A real service would ask the people involved first. If this were then stale, it would check
    // which hall the stand is in now, and propose again.
    show.accept(&offer.proposal, NOW)?;

    println!("{}", clock(offer.proposal.booking.slot.start));
    announce(&offer.proposal.moves, &offer.still_short);
    Ok(())
}

fn report_late_flight(
    show: &mut Show,
    buyer: PersonId,
    arrives: i32,
) -> Result<(), Box<dyn Error>> {
    println!("{}'s flight is late, until {}", name(buyer), clock(arrives));

    // The list replaces all of their absences, so it has to have those that they had already.
    // If the proposal went stale, a real service would start again from here.
    let mut absences = show.person(buyer)?.absences;
    absences.push(Span { start: NOW, end: arrives });

    let propose =
        |show: &Show| show.propose_absence(buyer, &absences, NOW, &Effort::with_defaults());
    let offer = match propose(show) {
        Err(stet::Error::Failed(Problem::Stranded(stranded))) => {
            for Stranded { meeting, reason } in stranded {
                show.cancel(meeting.id)?;
                let why = match reason {
                    StrandedReason::Begun => "it has begun",
                    StrandedReason::Pinned => "it's pinned",
                    StrandedReason::NoRoom => "there's no room",
                };
                let (buyer, exhibitor) = (name(meeting.buyer), name(meeting.exhibitor));
                println!("  {buyer} with {exhibitor} is cancelled, as {why}");
            }
            propose(show)?
        }
        // Nothing has changed. A real service would try again with more steps.
        Err(stet::Error::Failed(problem @ Problem::OutOfSteps)) => {
            println!("  not recorded: {problem}");
            return Ok(());
        }
        answer => answer?,
    };

    show.accept_absence(&offer.proposal, NOW)?;
    announce(&offer.proposal.moves, &offer.still_short);
    Ok(())
}

fn move_stand(
    show: &mut Show,
    exhibitor: PersonId,
    from: usize,
    to: usize,
) -> Result<(), Box<dyn Error>> {
    println!("{}'s stand moves from hall {from} to hall {to}", name(exhibitor));
    let moved = match show.move_stand(exhibitor, from, to, NOW) {
        // Nothing has changed. A real service would cancel one of the two, move the stand, and only
        // then rebook it.
        Err(stet::Error::Failed(problem @ Problem::Clash(..))) => {
            println!("  refused: {problem}");
            return Ok(());
        }
        answer => answer?,
    };

    for meeting in moved {
        let (buyer, time) = (name(meeting.buyer), clock(meeting.slot.start));
        println!("  {buyer} with {} at {time} is now in hall {}", name(exhibitor), meeting.hall);
    }
    Ok(())
}

fn announce(moves: &[Move], still_short: &[Shortfall]) {
    for step in moves {
        let (buyer, exhibitor) = (name(step.meeting.buyer), name(step.meeting.exhibitor));
        let (from, to) = (clock(step.meeting.slot.start), clock(step.to.start));
        println!("  {buyer} with {exhibitor} moves from {from} to {to}");
    }
    let short: Vec<_> = still_short.iter().map(|entry| name(entry.buyer)).collect();
    println!("  still short: {}", short.join(", "));
}

fn main() -> Result<(), Box<dyn Error>> {
    let mut show = open_show()?;
    let wanted = [(BOB, ACME, 0), (BOB, COGS, 1), (ANN, ACME, 0), (ANN, BOLT, 0), (CAT, ACME, 0)];
    for (id, (buyer, exhibitor, hall)) in (1..).zip(wanted) {
        arrange(&mut show, &Request::with_defaults(MeetingId(id), buyer, exhibitor, hall))?;
    }
    report_late_flight(&mut show, BOB, 570)?;
    report_late_flight(&mut show, CAT, 600)?;
    move_stand(&mut show, ACME, 0, 1)
}

#[test]
fn the_organizer_carries_on_after_an_absence_runs_out_of_steps() -> Result<(), Box<dyn Error>> {
    // The slots overlap, so Bob's day is full though half of them are unused.
    let slots = (540..636).map(|start| Span { start, end: start + 2 }).collect();
    let mut show = Show::new(&Venue { slots, walks: vec![vec![0]] })?;
    show.add_person(BOB, &Role::Buyer { quota: 0 })?;
    show.add_person(ACME, &Role::Exhibitor)?;
    for id in 0..48 {
        arrange(&mut show, &Request::with_defaults(MeetingId(id), BOB, ACME, 0))?;
    }
    let late = [Span { start: NOW, end: 542 }];
    let answer = show.propose_absence(BOB, &late, NOW, &Effort::with_defaults());
    assert!(matches!(answer, Err(stet::Error::Failed(Problem::OutOfSteps))));

    let before = show.snapshot()?;
    report_late_flight(&mut show, BOB, 542)?;
    assert_eq!(show.snapshot()?, before);
    Ok(())
}
