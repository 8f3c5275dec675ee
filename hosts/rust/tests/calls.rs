//! Calls the library as the organizer's service would.
mod common;

use common::{slot, NOW};
use std::sync::{Barrier, Mutex};
use std::thread;
use stet_diary::{stet::Error, *};

const ACME: PersonId = PersonId(100);

/// Returns a show with two halls too far apart for neighboring slots, one exhibitor and buyers 0
/// to 7.
fn show_with_slots(count: i64) -> Show {
    let walks = vec![vec![0, 15], vec![15, 0]];
    let mut show = Show::new(&Venue { slots: (0..count).map(slot).collect(), walks }).unwrap();
    show.add_person(ACME, &Role::Exhibitor).unwrap();
    for buyer in 0..8 {
        show.add_person(PersonId(buyer), &Role::Buyer { quota: 1 }).unwrap();
    }
    show
}

fn request(buyer: i64) -> Request {
    Request::with_defaults(MeetingId(buyer), PersonId(buyer), ACME, 0)
}

fn book(show: &mut Show, buyer: i64) -> Meeting {
    let offer = show.propose(&request(buyer), NOW, &Effort::with_defaults()).unwrap();
    show.accept(&offer.proposal, NOW).unwrap();
    offer.proposal.booking
}

fn slots_taken(show: &Show, person: PersonId) -> Vec<Span> {
    show.diary(person).unwrap().into_iter().map(|meeting| meeting.slot).collect()
}

#[derive(Default)]
struct Setbacks {
    /// Whom each refusal as stale named.
    stale: Vec<PersonId>,
    /// Why each caller who gave up got no proposal.
    refusals: Vec<Problem>,
}

/// Has callers 0 to 7 each make a proposal on their own thread, and wait until all have. Each then
/// accepts theirs, and proposes again for as long as it's stale.
fn race<Offered>(
    show: &mut Show,
    propose: impl Fn(&Show, i64) -> Result<Offered, Error<Problem>> + Sync,
    accept: impl Fn(&mut Show, &Offered) -> Result<(), Error<Problem>> + Sync,
) -> Setbacks {
    let (show, all_proposed) = (Mutex::new(show), Barrier::new(8));
    let setbacks = Mutex::new(Setbacks::default());
    let take_part = |caller| {
        let mut answer = propose(&show.lock().unwrap(), caller);
        all_proposed.wait();
        while let Ok(offer) = &answer {
            let outcome = accept(&mut show.lock().unwrap(), offer);
            let Err(Error::Failed(Problem::Stale(person))) = outcome else {
                return outcome.unwrap();
            };
            setbacks.lock().unwrap().stale.push(person);
            answer = propose(&show.lock().unwrap(), caller);
        }
        let Err(Error::Failed(problem)) = answer else { panic!("the call was stopped") };
        setbacks.lock().unwrap().refusals.push(problem);
    };
    thread::scope(|scope| {
        for caller in 0..8 {
            scope.spawn(move || take_part(caller));
        }
    });
    setbacks.into_inner().unwrap()
}

#[test]
fn the_second_of_two_proposals_for_one_diary_is_stale() {
    let mut show = show_with_slots(2);
    let first = show.propose(&request(0), NOW, &Effort::with_defaults()).unwrap().proposal;
    let second = show.propose(&request(1), NOW, &Effort::with_defaults()).unwrap().proposal;
    show.accept(&first, NOW).unwrap();

    let refusal = show.accept(&second, NOW).unwrap_err();
    assert!(matches!(refusal, Error::Failed(Problem::Stale(ACME))));
    assert_eq!(
        refusal.to_string(),
        "the diary of person 100 has changed since the proposal was made"
    );
    assert_eq!(show.diary(ACME).unwrap(), [first.booking]);
}

#[test]
fn a_proposal_is_accepted_after_a_restart_and_is_stale_after_the_next() {
    let restart = |show: Show| Show::restore(&show.snapshot().unwrap()).unwrap();
    let show = show_with_slots(2);
    let proposal = show.propose(&request(0), NOW, &Effort::with_defaults()).unwrap().proposal;
    let mut show = restart(show);
    show.accept(&proposal, NOW).unwrap();
    assert_eq!(show.cancel(MeetingId(0)).unwrap(), proposal.booking);

    let refusal = restart(show).accept(&proposal, NOW).unwrap_err();
    assert!(matches!(refusal, Error::Failed(Problem::Stale(PersonId(0)))));
}

#[test]
fn a_proposal_is_stale_if_a_crash_lost_a_meeting_that_it_was_fitted_around() {
    let mut show = show_with_slots(2);
    let stored = show.snapshot().unwrap();
    book(&mut show, 0);
    let proposal = show.propose(&request(1), NOW, &Effort::with_defaults()).unwrap().proposal;

    let mut show = Show::restore(&stored).unwrap();
    book(&mut show, 2);
    assert!(matches!(show.accept(&proposal, NOW), Err(Error::Failed(Problem::Stale(ACME)))));
}

#[test]
fn a_malformed_argument_is_rejected_and_the_show_survives() {
    let ragged = Venue { slots: vec![], walks: vec![vec![0, 5], vec![5]] };
    assert!(Show::new(&ragged).is_err());

    let mut show = show_with_slots(1);
    let backward = Span { start: 10, end: 0 };
    assert!(matches!(show.set_absences(ACME, &[backward]), Err(Error::Call(_))));
    assert!(show.propose(&request(0), NOW, &Effort::with_defaults()).is_ok());
}

#[test]
fn buyers_who_race_for_an_exhibitor_get_one_slot_each_until_they_run_out() {
    let mut show = show_with_slots(5);
    let setbacks = race(
        &mut show,
        |show, buyer| show.propose(&request(buyer), NOW, &Effort::with_defaults()),
        |show, offer| show.accept(&offer.proposal, NOW),
    );

    assert_eq!(setbacks.refusals, vec![Problem::NoRoom; 3]);
    assert_eq!(slots_taken(&show, ACME), (0..5).map(slot).collect::<Vec<_>>());
}

#[test]
fn a_refused_absence_says_which_meetings_are_stranded() {
    let mut show = show_with_slots(2);
    let meetings = [book(&mut show, 0), book(&mut show, 1)];
    let closed = [slot(0), slot(1)];
    let refusal = show.propose_absence(ACME, &closed, 0, &Effort::with_defaults()).unwrap_err();
    assert_eq!(refusal.to_string(), "the absence would strand 2 meetings");

    let Error::Failed(Problem::Stranded(stranded)) = refusal else { panic!("{refusal}") };
    let listed: Vec<_> = stranded.into_iter().map(|each| (each.meeting, each.reason)).collect();
    let [first, second] = meetings;
    assert_eq!(listed, [(first, StrandedReason::Begun), (second, StrandedReason::NoRoom)]);
}

#[test]
fn late_buyers_who_race_for_an_exhibitors_free_slots_all_keep_their_meetings() {
    let mut show = show_with_slots(16);
    for buyer in 0..8 {
        book(&mut show, buyer);
    }
    let late = [Span { start: 0, end: slot(8).start }];
    let setbacks = race(
        &mut show,
        |show, buyer| show.propose_absence(PersonId(buyer), &late, NOW, &Effort::with_defaults()),
        |show, offer| show.accept_absence(&offer.proposal, NOW),
    );

    assert_eq!(setbacks.refusals, []);
    assert!(setbacks.stale.iter().all(|&person| person == ACME));
    assert_eq!(slots_taken(&show, ACME), (8..16).map(slot).collect::<Vec<_>>());
}

#[test]
fn desks_that_race_to_add_an_absence_lose_none_if_they_read_the_list_again() {
    let mut show = show_with_slots(9);
    let meeting = book(&mut show, 0);
    let setbacks = race(
        &mut show,
        |show, desk| {
            let mut absences = show.person(meeting.buyer).unwrap().absences;
            absences.push(slot(desk));
            show.propose_absence(meeting.buyer, &absences, NOW, &Effort::with_defaults())
        },
        |show, offer| show.accept_absence(&offer.proposal, NOW),
    );

    assert_eq!(setbacks.refusals, []);
    let mut absences = show.person(meeting.buyer).unwrap().absences;
    absences.sort_by_key(|away| away.start);
    assert_eq!(absences, (0..8).map(slot).collect::<Vec<_>>());
    assert_eq!(show.diary(ACME).unwrap(), [Meeting { slot: slot(8), ..meeting }]);
}

#[test]
fn a_stand_that_cannot_be_reached_in_time_is_not_moved() {
    let mut show = show_with_slots(2);
    let meetings = [book(&mut show, 0), book(&mut show, 1)];
    let refusal = show.move_stand(ACME, 0, 1, slot(0).start).unwrap_err();
    assert!(matches!(refusal, Error::Failed(Problem::Clash(MeetingId(1), MeetingId(0)))));
    assert_eq!(show.diary(ACME).unwrap(), meetings);
}

#[test]
fn callers_who_race_to_move_a_stand_move_it_once_and_make_its_proposals_stale() {
    let mut show = show_with_slots(8);
    let moved: Vec<_> = (0..4).map(|buyer| Meeting { hall: 1, ..book(&mut show, buyer) }).collect();
    let (show, all_proposed) = (Mutex::new(show), Barrier::new(4));
    let listed = Mutex::new(vec![]);
    thread::scope(|scope| {
        for buyer in 4..8 {
            let (show, all_proposed, listed) = (&show, &all_proposed, &listed);
            scope.spawn(move || {
                let effort = Effort::with_defaults();
                let offer = show.lock().unwrap().propose(&request(buyer), NOW, &effort).unwrap();
                all_proposed.wait();
                let answer = show.lock().unwrap().move_stand(ACME, 0, 1, NOW).unwrap();
                listed.lock().unwrap().extend(answer);
                let outcome = show.lock().unwrap().accept(&offer.proposal, NOW);
                assert!(matches!(outcome, Err(Error::Failed(Problem::Stale(ACME)))));
            });
        }
    });

    assert_eq!(*listed.lock().unwrap(), moved);
    assert_eq!(show.lock().unwrap().diary(ACME).unwrap(), moved);
}
