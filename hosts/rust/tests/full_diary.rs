//! Asks for stands that are full but for the lunch that all of their buyers take.
mod common;

use common::{slot, NOW};
use std::time::{Duration, Instant};
use stet_diary::{stet::Error, *};

/// Returns a show whose buyers are numbered up from 0, and whose exhibitors go down from -1.
fn show_with_lunch(slots: i64, lunch: &[Span], buyers: i64, exhibitors: i64) -> Show {
    let venue = Venue { slots: (0..slots).map(slot).collect(), walks: vec![vec![0]] };
    let mut show = Show::new(&venue).unwrap();
    for buyer in (0..buyers).map(PersonId) {
        show.add_person(buyer, &Role::Buyer { quota: 0 }).unwrap();
        show.set_absences(buyer, lunch).unwrap();
    }
    for exhibitor in (-exhibitors..0).map(PersonId) {
        show.add_person(exhibitor, &Role::Exhibitor).unwrap();
    }
    show
}

fn request(id: i64, buyer: i64, exhibitor: i64) -> Request {
    Request::with_defaults(MeetingId(id), PersonId(buyer), PersonId(exhibitor), 0)
}

#[test]
fn a_show_with_one_lunch_hour_fills_every_stand_and_then_has_no_room() {
    let mut show = show_with_lunch(48, &[slot(8), slot(9)], 600, 200);
    let effort = Effort::with_defaults();
    for id in 0..12_000 {
        let (exhibitor, place_in_line) = (-1 - id / 60, id % 60);
        let answer = show.propose(&request(id, id * 7 % 599, exhibitor), NOW, &effort);
        if place_in_line < 46 {
            show.accept(&answer.unwrap().proposal, NOW).unwrap();
        } else {
            assert!(matches!(answer, Err(Error::Failed(Problem::NoRoom))));
        }
    }

    for exhibitor in (-200..0).map(PersonId) {
        let meeting = show.diary(exhibitor).unwrap().remove(0);
        let refusal = show.propose_absence(exhibitor, &[slot(0)], NOW, &effort).unwrap_err();
        let Error::Failed(Problem::Stranded(stranded)) = refusal else { panic!("{refusal}") };
        assert_eq!(stranded, [Stranded { meeting, reason: StrandedReason::NoRoom }]);
    }
}

#[test]
fn a_full_stand_is_refused_in_well_under_a_second_however_high_the_limits_are() {
    for (slots, max_moves) in [(16, 9), (279, 3)] {
        let (last, effort) = (slots - 1, Effort { max_moves, max_steps: 1 << 50 });
        let mut show = show_with_lunch(slots, &[slot(last)], slots, 1);
        for buyer in 0..last {
            let offer = show.propose(&request(buyer, buyer, -1), NOW, &effort).unwrap();
            show.accept(&offer.proposal, NOW).unwrap();
        }

        let began = Instant::now();
        let answer = show.propose(&request(last, last, -1), NOW, &effort);
        assert!(began.elapsed() < Duration::from_millis(500));
        assert!(matches!(answer, Err(Error::Failed(Problem::NoRoom))));
    }
}
