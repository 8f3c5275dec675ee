//! Checks that a call's time grows no faster than the show, since it holds up every other caller.
mod common;

use common::{slot, NOW};
use std::time::{Duration, Instant};
use stet_diary::*;

const MEETINGS_EACH: i64 = 20;

/// Returns a show of so many buyers and as many exhibitors, whose last slot is free for everyone.
fn busy_show(buyers: i64) -> Snapshot {
    let person = |id| {
        let role = if id < buyers { Role::Buyer { quota: 99 } } else { Role::Exhibitor };
        (PersonId(id), Person { role, absences: vec![], revision: 0 })
    };
    let meeting = |id| {
        let (buyer, index) = (id / MEETINGS_EACH, id % MEETINGS_EACH);
        let exhibitor = PersonId(buyers + (buyer + index) % buyers);
        Meeting::with_defaults(MeetingId(id), PersonId(buyer), exhibitor, 0, slot(index))
    };
    let walks = vec![vec![0, 5], vec![5, 0]];
    Snapshot {
        venue: Venue { slots: (0..=MEETINGS_EACH).map(slot).collect(), walks },
        people: (0..2 * buyers).map(person).collect(),
        meetings: (0..buyers * MEETINGS_EACH).map(meeting).collect(),
    }
}

/// Returns a proposal that puts every meeting one slot later, and books one in the first slot.
fn delay_everything(show: &Show, snapshot: &Snapshot) -> Proposal {
    let delay = |meeting: &Meeting| Move {
        meeting: meeting.clone(),
        to: slot(i64::from(meeting.slot.start) / 30 + 1),
    };
    let copy_diary = |&id| {
        let Person { revision, absences, .. } = show.person(id).unwrap();
        let meetings = show.diary(id).unwrap().into_iter().map(|each| (each.id, each)).collect();
        (id, DiaryCopy { revision, absences, meetings })
    };
    Proposal {
        booking: Meeting { id: MeetingId(-1), ..snapshot.meetings[0].clone() },
        moves: snapshot.meetings.iter().map(delay).collect(),
        diaries: snapshot.people.keys().map(copy_diary).collect(),
    }
}

/// Returns the least time of several runs, since a busy machine can only add to it.
fn time(buyers: i64, call: fn(&mut Show, &Snapshot, &Proposal)) -> Duration {
    let snapshot = busy_show(buyers);
    let proposal = delay_everything(&Show::restore(&snapshot).unwrap(), &snapshot);
    let run = |_| {
        let mut show = Show::restore(&snapshot).unwrap();
        let began = Instant::now();
        call(&mut show, &snapshot, &proposal);
        began.elapsed()
    };
    (0..3).map(run).min().unwrap()
}

/// A show 64 times the size should take 64 times as long, or a few times that once it outgrows the
/// caches. Comparing every pair of its meetings would take 4,096 times as long. The extra
/// 50 ms is for calls so quick that one pause of the thread would outweigh them.
fn assert_keeps_pace(name: &str, call: fn(&mut Show, &Snapshot, &Proposal)) {
    let (small, large) = (time(64, call), time(64 * 64, call));
    println!("{name}: {small:?}, then {large:?}");
    let allowed = 512 * small + Duration::from_millis(50);
    assert!(large < allowed, "{name} went from {small:?} to {large:?}");
}

// The calls are timed in one test, so that they don't compete for the caches.
#[test]
fn every_call_keeps_pace_with_the_show() {
    assert_keeps_pace("snapshot", |show, _, _| drop(show.snapshot().unwrap()));
    assert_keeps_pace("restore", |_, snapshot, _| drop(Show::restore(snapshot).unwrap()));
    assert_keeps_pace("shortfalls", |show, _, _| drop(show.shortfalls().unwrap()));
    assert_keeps_pace("propose", |show, _, Proposal { booking, .. }| {
        let request = Request::with_defaults(booking.id, booking.buyer, booking.exhibitor, 0);
        show.propose(&request, NOW, &Effort::with_defaults()).unwrap();
    });
    assert_keeps_pace("propose_absence", |show, _, _| {
        show.propose_absence(PersonId(0), &[slot(0)], NOW, &Effort::with_defaults()).unwrap();
    });
    assert_keeps_pace("a call for each person", |show, snapshot, _| {
        for &id in snapshot.people.keys() {
            show.add_person(PersonId(-1 - id.0), &Role::Exhibitor).unwrap();
            show.set_absences(id, &[slot(MEETINGS_EACH)]).unwrap();
            show.person(id).unwrap();
            show.diary(id).unwrap();
        }
    });
    assert_keeps_pace("a call for each meeting", |show, snapshot, _| {
        for meeting in &snapshot.meetings {
            show.set_pinned(meeting.id, true).unwrap();
            show.cancel(meeting.id).unwrap();
        }
    });
    assert_keeps_pace("moving every stand", |show, snapshot, _| {
        for (&id, _) in snapshot.people.iter().filter(|(_, each)| each.role == Role::Exhibitor) {
            assert_eq!(show.move_stand(id, 0, 1, NOW).unwrap().len(), MEETINGS_EACH as usize);
        }
    });
    assert_keeps_pace("accept", |show, _, proposal| show.accept(proposal, NOW).unwrap());
    assert_keeps_pace("accept_absence", |show, _, Proposal { moves, diaries, .. }| {
        let absence = Absence { person: PersonId(0), spans: vec![slot(0)] };
        let proposal = AbsenceProposal { absence, moves: moves.clone(), diaries: diaries.clone() };
        show.accept_absence(&proposal, NOW).unwrap();
    });
}
