//! Books a show as large as the largest real ones, and takes the search to its limits.
use std::time::{Duration, Instant};
use stet_diary::{stet::Error, *};

const BUYERS: i64 = 4_000;
const EXHIBITORS: i64 = 3_000;
const REQUESTS: i64 = 80_000;
const HALLS: usize = 8;
const DAY: i32 = 24 * 60;
const NOW: i32 = -1;

struct Random(u64);

impl Random {
    fn below(&mut self, limit: i64) -> i64 {
        self.0 = self.0.wrapping_mul(6364136223846793005).wrapping_add(1442695040888963407);
        (self.0 >> 33) as i64 % limit
    }
}

/// Returns three days of 16 slots. Most buyers miss one day, and a walk of over three halls takes
/// longer than the gap between slots.
fn large_show(random: &mut Random) -> Show {
    let starts = (0..48).map(|index| index / 16 * DAY + index % 16 * 30);
    let slots = starts.map(|start| Span { start, end: start + 20 }).collect();
    let walks_from = |from: usize| (0..HALLS).map(|to| 3 * from.abs_diff(to) as u16).collect();
    let mut show =
        Show::new(&Venue { slots, walks: (0..HALLS).map(walks_from).collect() }).unwrap();
    for buyer in (0..BUYERS).map(PersonId) {
        show.add_person(buyer, &Role::Buyer { quota: 16 }).unwrap();
        let start = random.below(4) as i32 * DAY;
        show.set_absences(buyer, &[Span { start, end: start + DAY }]).unwrap();
    }
    for exhibitor in (BUYERS..BUYERS + EXHIBITORS).map(PersonId) {
        show.add_person(exhibitor, &Role::Exhibitor).unwrap();
    }
    show
}

fn assert_can_be_attended(diary: &[Meeting], absences: &[Span], venue: &Venue) {
    for pair in diary.windows(2) {
        let walk = i32::from(venue.walks[pair[0].hall][pair[1].hall]);
        assert!(pair[0].slot.end + walk <= pair[1].slot.start);
    }
    for Meeting { slot, .. } in diary {
        assert!(absences.iter().all(|away| away.end <= slot.start || slot.end <= away.start));
    }
}

#[test]
fn a_large_show_is_booked_restored_and_rearranged() {
    let mut random = Random(1);
    let mut show = large_show(&mut random);
    let (mut by_moves, mut no_room, mut out_of_steps) = ([0; 4], 0, 0);
    let (began, mut slowest, mut pinned) = (Instant::now(), Duration::ZERO, vec![]);
    for id in 0..REQUESTS {
        // Some exhibitors are much more popular than others.
        let stand = random.below(EXHIBITORS).min(random.below(EXHIBITORS));
        let request = Request {
            id: MeetingId(id),
            buyer: PersonId(random.below(BUYERS)),
            exhibitor: PersonId(BUYERS + stand),
            hall: stand as usize % HALLS,
            slot: None,
            is_pinned: random.below(10) == 0,
        };
        let asked = Instant::now();
        let answer = show.propose(&request, NOW, &Effort::with_defaults());
        slowest = slowest.max(asked.elapsed());
        match answer {
            Ok(Offer { proposal, .. }) => {
                show.accept(&proposal, NOW).unwrap();
                by_moves[proposal.moves.len()] += 1;
                pinned.extend(request.is_pinned.then_some(proposal.booking));
            }
            Err(Error::Failed(Problem::NoRoom)) => no_room += 1,
            Err(Error::Failed(Problem::OutOfSteps)) => out_of_steps += 1,
            Err(other) => panic!("{other}"),
        }
    }
    println!("booked in {:?}, and the slowest search took {slowest:?}", began.elapsed());
    println!("by moves: {by_moves:?}, no room: {no_room}, out of steps: {out_of_steps}");
    assert!(by_moves.iter().all(|&count| count > 0));
    assert_eq!(out_of_steps, 0, "the default steps should be enough for a real show");

    let snapshot = show.snapshot().unwrap();
    let began = Instant::now();
    let restored = Show::restore(&snapshot).unwrap();
    println!("restored in {:?}", began.elapsed());
    assert_eq!(snapshot.meetings.len(), by_moves.iter().sum::<usize>());
    assert_eq!(restored.shortfalls().unwrap(), show.shortfalls().unwrap());
    for (&id, person) in &snapshot.people {
        assert_can_be_attended(&restored.diary(id).unwrap(), &person.absences, &snapshot.venue);
    }
    for meeting in pinned {
        assert!(restored.diary(meeting.buyer).unwrap().contains(&meeting));
    }
    assert_absences_keep_pace(&snapshot);
    move_every_stand(&snapshot);
}

/// Moves each stand to the next hall on the second morning, which some buyers can't walk in time.
fn move_every_stand(snapshot: &Snapshot) {
    let mut show = Show::restore(snapshot).unwrap();
    let (began, mut moved, mut refused) = (Instant::now(), 0, 0);
    for stand in 0..EXHIBITORS {
        let (exhibitor, from) = (PersonId(BUYERS + stand), stand as usize % HALLS);
        let to = (from + 1) % HALLS;
        let mut expected = show.diary(exhibitor).unwrap();
        match show.move_stand(exhibitor, from, to, DAY) {
            Ok(listed) => {
                let first_to_go = expected.partition_point(|meeting| meeting.slot.start <= DAY);
                expected[first_to_go..].iter_mut().for_each(|meeting| meeting.hall = to);
                assert_eq!(listed, expected[first_to_go..]);
                moved += 1;
            }
            Err(Error::Failed(Problem::Clash(..))) => refused += 1,
            Err(other) => panic!("{other}"),
        }
        assert_eq!(show.diary(exhibitor).unwrap(), expected);
    }
    println!("{moved} stands moved and {refused} were refused, in {:?}", began.elapsed());
    assert!(moved > 0 && refused > 0);

    for (&id, person) in &snapshot.people {
        assert_can_be_attended(&show.diary(id).unwrap(), &person.absences, &snapshot.venue);
    }
}

/// Cancels what's stranded and rearranges the rest. Returns how many meetings were lost.
fn rearrange(show: &mut Show, person: PersonId, absences: &[Span]) -> usize {
    let propose =
        |show: &Show| show.propose_absence(person, absences, NOW, &Effort::with_defaults());
    let (offer, lost) = match propose(show) {
        Err(Error::Failed(Problem::Stranded(stranded))) => {
            for each in &stranded {
                show.cancel(each.meeting.id).unwrap();
            }
            (propose(show), stranded.len())
        }
        answer => (answer, 0),
    };
    show.accept_absence(&offer.unwrap().proposal, NOW).unwrap();
    lost
}

/// Cancels each covered meeting, and asks for it again unless it was pinned. Returns how many
/// meetings were lost.
fn book_anew(show: &mut Show, person: PersonId, absences: &[Span]) -> usize {
    let mut covered = show.diary(person).unwrap();
    covered.retain(|Meeting { slot, .. }| {
        absences.iter().any(|away| away.start < slot.end && slot.start < away.end)
    });
    for meeting in &covered {
        show.cancel(meeting.id).unwrap();
    }
    show.set_absences(person, absences).unwrap();

    let mut lost = covered.len();
    for meeting in covered.iter().filter(|meeting| !meeting.is_pinned) {
        let request =
            Request::with_defaults(meeting.id, meeting.buyer, meeting.exhibitor, meeting.hall);
        if let Ok(offer) = show.propose(&request, NOW, &Effort::with_defaults()) {
            show.accept(&offer.proposal, NOW).unwrap();
            lost -= 1;
        }
    }
    lost
}

/// Has every seventh buyer and exhibitor miss the first two hours.
fn time_absences(
    snapshot: &Snapshot,
    handle: fn(&mut Show, PersonId, &[Span]) -> usize,
) -> Duration {
    let mut show = Show::restore(snapshot).unwrap();
    let (began, mut lost) = (Instant::now(), 0);
    for person in (0..BUYERS + EXHIBITORS).step_by(7).map(PersonId) {
        let mut absences = show.person(person).unwrap().absences;
        absences.push(Span { start: 0, end: 120 });
        lost += handle(&mut show, person, &absences);
    }
    let took = began.elapsed();

    let after = show.snapshot().unwrap();
    assert_eq!(after.meetings.len() + lost, snapshot.meetings.len());
    for (&id, person) in &after.people {
        assert_can_be_attended(&show.diary(id).unwrap(), &person.absences, &after.venue);
    }
    took
}

/// Compares the least times of several runs, since a busy machine can only add to them.
fn assert_absences_keep_pace(snapshot: &Snapshot) {
    let (mut rearranged, mut anew) = (Duration::MAX, Duration::MAX);
    for _ in 0..3 {
        rearranged = rearranged.min(time_absences(snapshot, rearrange));
        anew = anew.min(time_absences(snapshot, book_anew));
    }
    println!("1,000 absences took {rearranged:?}, and booking their meetings anew took {anew:?}");
    assert!(rearranged < 3 * anew);
}

#[test]
fn the_longest_chain_fits_in_an_ordinary_threads_stack() {
    let slots = (0..=255).map(|start| Span { start, end: start + 1 }).collect();
    let mut show = Show::new(&Venue { slots, walks: vec![vec![0]] }).unwrap();
    let exhibitor = PersonId(1_000);
    show.add_person(exhibitor, &Role::Exhibitor).unwrap();

    // Buyer n is there for slots n - 1 and n, and takes the earlier. Buyer 0 comes last, and pushes
    // them all along.
    for n in (1..=255).chain([0]) {
        let buyer = PersonId(n.into());
        show.add_person(buyer, &Role::Buyer { quota: 1 }).unwrap();
        let absences = [Span { start: -9, end: n - 1 }, Span { start: n + 1, end: 999 }];
        show.set_absences(buyer, &absences).unwrap();
        let request = Request::with_defaults(MeetingId(n.into()), buyer, exhibitor, 0);
        let effort = Effort { max_moves: 255, ..Effort::with_defaults() };
        let proposal = show.propose(&request, NOW, &effort).unwrap().proposal;
        assert_eq!(proposal.moves.len(), if n == 0 { 255 } else { 0 });
        show.accept(&proposal, NOW).unwrap();
    }
}

#[test]
fn a_hopeless_search_stops_at_its_step_limit() {
    // The slots overlap, so 24 meetings fill the exhibitor's day, though half the slots are unused.
    let slots = (0..48).map(|start| Span { start, end: start + 2 }).collect();
    let mut show = Show::new(&Venue { slots, walks: vec![vec![0]] }).unwrap();
    let exhibitor = PersonId(1_000);
    show.add_person(exhibitor, &Role::Exhibitor).unwrap();
    let effort = Effort { max_moves: 255, ..Effort::with_defaults() };
    for n in 0..=24 {
        show.add_person(PersonId(n), &Role::Buyer { quota: 1 }).unwrap();
        let request = Request::with_defaults(MeetingId(n), PersonId(n), exhibitor, 0);
        let began = Instant::now();
        let answer = show.propose(&request, NOW, &effort);
        if n < 24 {
            show.accept(&answer.unwrap().proposal, NOW).unwrap();
        } else {
            println!("gave up after {:?}", began.elapsed());
            assert!(matches!(answer, Err(Error::Failed(Problem::OutOfSteps))));
        }
    }
}
