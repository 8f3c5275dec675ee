# Trade Show Meeting Diary

This library keeps the diaries of a trade show's buyers and exhibitors, for an organizer's service that's written in Rust. Hosted buyers have their travel paid in return for a quota of meetings, so a request is worth fitting in even when the pair have no free slot in common. The library finds the shortest chain of moves that opens one. It returns that as a proposal to accept, along with the buyers who'd still be short of their quota.

It can also rearrange the diaries around a new absence, and move a stand's meetings to another hall. Your service keeps the messages, the storage and the clock.

## Book a meeting
This program starts a show, proposes a meeting and accepts it.
```rust
use stet_diary::{Effort, MeetingId, PersonId, Request, Role, Show, Span, Venue};

fn main() -> Result<(), Box<dyn std::error::Error>> {
    // Times here are minutes since midnight. There's one hall, with slots at 9:00 and 9:30.
    let slots = vec![Span { start: 540, end: 560 }, Span { start: 570, end: 590 }];
    let mut show = Show::new(&Venue { slots, walks: vec![vec![0]] })?;

    let (ann, acme) = (PersonId(1), PersonId(2));
    show.add_person(ann, &Role::Buyer { quota: 2 })?;
    show.add_person(acme, &Role::Exhibitor)?;

    // Proposing changes nothing. The meeting is booked when the proposal is accepted.
    let (hall, now) = (0, 480);
    let request = Request::with_defaults(MeetingId(1), ann, acme, hall);
    let offer = show.propose(&request, now, &Effort::with_defaults())?;
    show.accept(&offer.proposal, now)?;

    println!("Ann meets Acme at minute {}.", offer.proposal.booking.slot.start);
    println!("She needs {} more for her quota.", offer.still_short[0].missing);
    Ok(())
}
```
The library is written in Stet, which builds it as a crate. To run the program, give these commands in this folder.
```sh
stet build --lib rust diary.stet -o dist/rust
cargo run --manifest-path hosts/rust/Cargo.toml --bin first_meeting
```
```text
Ann meets Acme at minute 540.
She needs 1 more for her quota.
```
Leave out `--bin first_meeting` to run [a small organizer](hosts/rust/src/main.rs), which also handles refusals, and is the place to start your own from. Ann can only meet at 9:00, so Bob's two meetings swap to let her in. Then two flights are late, and a stand is moved.
```text
Bob with Acme: 9:00
  still short: Ann, Bob, Cat
Bob with Cogs: 10:00
  still short: Ann, Cat
Ann with Acme: 9:00
  Bob with Acme moves from 9:00 to 10:00
  Bob with Cogs moves from 10:00 to 9:00
  still short: Ann, Cat
Ann with Bolt: there's no room for the meeting within max_moves
Cat with Acme: 9:30
  still short: Ann, Cat
Bob's flight is late, until 9:30
  Bob with Cogs is cancelled, as there's no room
  still short: Ann, Bob, Cat
Cat's flight is late, until 10:00
  Cat with Acme moves from 9:30 to 10:00
  Bob with Acme moves from 10:00 to 9:30
  still short: Ann, Bob, Cat
Acme's stand moves from hall 0 to hall 1
  Ann with Acme at 9:00 is now in hall 1
  Bob with Acme at 9:30 is now in hall 1
  Cat with Acme at 10:00 is now in hall 1
```
For your own service, build the crate with `stet release` in place of `stet build`, and add `stet_diary = { path = "dist/rust" }` to its dependencies. With `--serde`, proposals and snapshots implement `Serialize` and `Deserialize`.

## The calls
You choose the ids of people and meetings. Times are minutes from any moment that you like, and a hall is its position in the table of walking times. A call that takes `now` changes no meeting that has begun by then. A meeting that's *pinned* is never moved to make room, and a diary's *revision* is a number that goes up whenever it changes.

| Call | What it does |
|-|-|
| `Show::new(&venue)` | Starts a show, from its slots and walking times |
| `add_person(id, &role)` | Adds an exhibitor, or a buyer with a quota |
| `set_absences(id, &spans)` | Replaces the times when someone can't meet, unless they'd miss a meeting |
| `propose(&request, now, &effort)` | Returns a proposal, and the buyers who'd still be short. It changes nothing |
| `accept(&proposal, now)` | Books the meeting and makes all of the moves, or else changes nothing |
| `propose_absence(id, &spans, now, &effort)` | Returns a proposal that moves the meetings they'd miss, and the buyers who are short. It changes nothing |
| `accept_absence(&proposal, now)` | Replaces their absences and makes all of the moves, or else changes nothing |
| `move_stand(id, from, to, now)` | Puts an exhibitor's meetings in another hall and returns them, or else changes nothing |
| `set_pinned(id, is_pinned)`, `cancel(id)` | Change one meeting |
| `diary(id)`, `person(id)`, `shortfalls()` | Read the show |
| `snapshot()`, `Show::restore(&snapshot)` | Turn a show into plain data, and back |

### Limits on a search
- `Effort` limits a search, by default to 3 moves and 1,000,000 steps. `NoRoom` means that there's no way within that many moves. `OutOfSteps` means that the search stopped before it knew, so try again with more steps before you turn the pair away. The default can run out on a nearly full diary of about 35 slots or more.
- A *full diary* gets `NoRoom` at once, whatever the limits. That's when the meeting that needs a slot, and one party's others that have one and haven't begun, outnumber the slots that at least one of them could use. A meeting could use any slot that hasn't begun and for which neither party is away.
- **Raising both limits can make a search take minutes,** and the show can't be changed meanwhile. With 17 slots, a stand whose one free slot suited only a pinned meeting took about 2 minutes to refuse at 8 moves. So raise `max_steps` by degrees, since it's what bounds the time.

### Accepting a proposal
- A proposal is plain data, so it can wait in a message, even across a restart. The keys of its `diaries` are the people to tell. If one of those diaries changes meanwhile, the proposal is refused as `Stale`.
- A proposal holds a copy of each of those people's meetings and absences. So keep it within your service, and show people just its `booking` and `moves`.
- If `accept` fails with `Stale`, **check which hall the stand is in now,** and then propose again. The show doesn't record that, so the old request may name a hall that the stand has left.
- If `accept_absence` fails with `Stale`, **read the person's absences again** with `person(id)`, make your change to that list, and propose it. The old list would erase any absence that was added meanwhile.
- Let no other caller change the show between that check or read and the proposal, even the first time. A change that comes before a proposal can't make it stale.
- To give people notice of a booking, pass a later `now` to `propose` and `accept`. **Give the true time for an absence or a stand's move.** A later one makes a meeting count as begun, so it's stranded when it could be rescued, or left in the old hall.

### A late flight
Give `propose_absence` the person's whole list of absences, with any that they had already. The meetings that overlap it are *covered*, and are rescued one at a time, earliest first. Each gets the slot that needs the fewest other moves, and of those the nearest to its old start. `Effort` applies to each rescue separately.

- `Stranded` lists each covered meeting that has begun, is pinned or has no room, with the reason. Cancel just those, and the same request gets a proposal. Or unpin one, and ask again.
- **Going one at a time may strand a meeting that a wider search could save.** An earlier rescue can take the only slot that a later one could use. A higher `max_moves` may help.
- **A stranded meeting may fit if it's requested again once the absence is accepted,** since a later rescue can make room for it. So ask for it again before you tell the buyer that it's lost.
- **An absence that reaches into the past strands any meeting that it covers there, even one that was held.** Cancelling that meeting takes it off the buyer's quota.
- If any rescue runs out of steps, the answer is `OutOfSteps`, and nothing is called stranded. The absence isn't recorded, so try again with more steps.

### A stand that moves
`move_stand` takes effect at once. The exhibitor's meetings that are in hall `from` and haven't begun go to hall `to`, even pinned ones, and keep their times. It returns them earliest first, so that you can tell the buyers.

- **If the new hall would leave anyone too little time to walk, the answer is `Clash`, and no meeting goes.** It names a meeting that was to go, and one that it would clash with. There may be more.
- After a `Clash`, **cancel, then move the stand, and then rebook.** Cancel either meeting and ask again, until the stand has moved. Only then request the cancelled ones, each in the hall where its stand now is. Before that, there may be no room for a meeting that fits afterward.
- **Stands move one at a time, so two that have to leave a hall may block each other.** If Ann has Acme and then Bolt with no time to walk between halls, moving either stand is a `Clash`, though she'd have no walk once both had moved. Cancel one of her meetings, move both stands, and then request it again.
- Proposals that touch those buyers go stale, and so do all that touch the exhibitor, even if no meeting goes. Naming the same hall twice changes nothing. Each later request still names its own hall.

### Storing a show
- **Store a snapshot after each change,** even a stand's move that lists no meetings. Restoring an older one loses what came after it, and can let a proposal be accepted a second time.
- **Guard the snapshots and proposals that you store, since damage that keeps the rules isn't noticed.** A snapshot that has lost a meeting is restored without it, and a proposal that was rewritten may be accepted.

### Speed
In a test with 7,000 people, 48 slots and 80,000 requests, booking them all took about 6 s, the slowest search 4 ms, and restoring the show 0.3 s. A search that used up the default steps took 10 ms, and refusing a full diary of 279 slots took under 1 ms. In that show, 1,000 absences of two hours took 0.3 s, or about as long as booking their meetings anew. Asking to move each of its 3,000 stands took 0.2 s in all.

## What's proved
Stet's compiler proves these rules for every call that returns, whatever its input.

1. **Nobody has two meetings at once, or too little time to walk between them.** Every meeting is in one of the show's slots, and outside both parties' absences.
2. **Making room never cancels a meeting, and never moves one that's pinned or has begun.** Accepting a proposal does just what it lists, and a call that's refused changes nothing.
3. **A proposal is refused as `Stale` once a diary that it touches has changed,** even if the change is undone. That holds across a restart if the snapshot was taken after the last change.
4. **If a pair can be fitted in within `max_moves`, `propose` finds the way with the fewest moves,** and of those the earliest slot, or else says that it ran out of steps.
5. **The buyers who are reported short of their quota are exactly those who are.**

Tampering with a proposal or a snapshot can't break any proved rule, though it can make a stale proposal look fresh.

### Where the proofs stop
- The search for one rescue is proved, but **how `propose_absence` uses those searches is only tested.** So it isn't proved that each covered meeting gets the best rescue, or that `NoRoom` is given for just those that have none.
- Nothing is proved about how many steps it takes to find moves. So the proofs let `propose` answer `OutOfSteps` whenever a booking needs any, unless a diary is full, and they let `propose_absence` do so whenever a meeting is covered.
- An older or an edited snapshot can put a diary back exactly as a proposal saw it, revision and all. The show then knows of no change, and accepts the proposal, even one that was accepted before. Your latest snapshot counts as an older one if the show has changed since.
- A proposal isn't signed. One that was rewritten, with its `diaries` as they are now, counts as a new one, and has to keep every other rule.
- The time and the walking times are taken on trust.

### What else is proved
You can skip this part until you need the details of a call.

**A booking.** A proposal books the id, pair, hall and pin that were asked for, and the slot if one was named. It's within `max_moves` and would be accepted at once, and the keys of its `diaries` are just the people whom it touches. A request that needs no moves always gets one, if `max_steps` is at least twice the number of slots. A request for a full diary is always refused, and never as `OutOfSteps`.

**An absence.** A proposal has the person and the absences that were asked for, and would be accepted at once. It lists no meeting twice and none that stays where it is, and the keys of its `diaries` are just the absent person and the parties to its moves. If nothing is covered, there's always a proposal with no moves, and accepting that while it's fresh is the same as calling `set_absences`.

The only refusals are `Stranded`, `OutOfSteps` and, for an unknown person, `UnknownPerson`. `Stranded` lists only covered meetings, earliest first, and all of those that have begun or are pinned. The reason is `Begun` if it has begun, or else `Pinned` if it's pinned, or else `NoRoom`. The search for one rescue takes the fewest moves, then the start nearest to the old one, and then the earlier. It keeps to `max_moves`, says that there's no room only if there's none within that, and always says so of a full diary.

**Accepting either.** Any change to a diary raises its revision, and a call leaves the revisions of those whom it doesn't concern. A proposal can't be accepted twice, unless it's an absence that changes nothing, and an absence never books a meeting. Even after restoring an older or an edited snapshot, a proposal is refused if anyone it touches has different meetings or absences than when it was made. While those diaries and the venue are unchanged, it's accepted, unless one of its slots has begun or another meeting has taken its id.

**A stand's move.** It never books or cancels a meeting, and changes nothing of one but its hall. Unless it's refused, all of the exhibitor's meetings that are in the old hall and haven't begun go, and no others, and the answer lists each once, as it now is, earliest first. It's refused just if a hall is unknown, the person isn't a known exhibitor, or it would leave someone too little time to walk. With the same hall twice, nothing changes. Otherwise it raises the revisions of just the exhibitor and the buyers whose meetings go, and every earlier proposal that touches the exhibitor is then `Stale`.

**The other calls.** No call changes the slots, the walking times, a role or a quota, and only `set_absences` and `accept_absence` change absences, for just the named person. `add_person`, `set_absences`, `set_pinned` and `cancel` do just what they're asked, and are refused only for an id that's taken or unknown, or an absence over a meeting. `diary` lists each of a person's meetings once, earliest first, and no others. A list of shortfalls has each buyer once, by the right number and in order of id, and an offer's list is the one that accepting it at once would leave.

**Snapshots.** A snapshot has just the show's venue, people, revisions and meetings, and a restored show has just the snapshot's. A snapshot is restored exactly if its meetings keep the rules and its revisions are from 0 to 2^62. So one that wasn't edited always is, unless a revision has passed that.

**Panics.** `propose` and `propose_absence` always end, and can't panic unless the stack or the memory runs out. In the other calls, no index or lookup can fail.

## What's only tested
- Cancelling just the stranded meetings is enough to get a proposal, with no more steps than the refusal took.
- Rescues go earliest first, each with all of the `Effort` and the diaries that the earlier ones left. Their moves make up the proposal, and one that runs out of steps makes the whole answer `OutOfSteps`.
- A search keeps to `max_steps`, and gives the same answer with fewer steps unless it runs out. The default never runs out in one show of 80,000 random requests.
- A moved meeting tries the nearest slots first, and a chain of 255 moves fits in an ordinary thread's stack.
- Each refusal gives the right `Problem`, where no proved rule names one, and a `Clash` from `move_stand` names two meetings that would clash.
- A full diary of 279 slots is refused in well under a second, and a full stand's absence names the meeting to cancel.
- An absence takes about as long as booking its meetings anew. No call's time grows much faster than the number of people and meetings, for diaries of a given length.
- Values cross to and from Rust intact, and callers on several threads can compete for one diary. If each reads a person's absences again after `Stale`, none is lost.

Small shows are also run beside a model that tries every timetable and shares no code with the claims, in case a claim says the wrong thing.

A few things are checked as the library runs. Each span that comes from Rust has to end after it starts, and the table of walks has to be square. Raising a revision is checked for overflow, which would take 2^62 changes to one diary. `propose` and `propose_absence` also run each answer through the checks for accepting it, though it's proved to pass them.

## Working on the library
After a change, run `stet prove --thorough` and then `stet test --thorough --scripts`. NOTES.md has the rules that must always hold, and the finer ones that this page leaves out.

| File | What it has |
|-|-|
| diary.stet, stand.stet, storage.stet | `Show`, the rules that it keeps, and its calls |
| venue.stet, person.stet, meeting.stet, problem.stet | The data, and when two meetings clash |
| proposal.stet, diary_copy.stet, changes.stet | What a proposal of either kind has to pass, and how it's applied |
| request.stet, booking.stet | A request for a meeting, and the making of its proposal |
| rescue.stet | The rescues of the meetings that an absence covers |
| search.stet | The search for a chain of moves, for a booking or a rescue |
| full_diary.stet | When a diary is full, and the check that spares it a search |
| timetable.stet | What a search sees: the show, with any absence and moves that aren't accepted yet |
| quota.stet | Shortfalls |
| proved.stet | The rules that span several calls |
| proofs/ | The lemmas of the modules with the same names, why the search misses nothing (best.stet), and the prover's saved proofs |
| samples.tests | The people, times and shows that the tests share |
| model.tests, trial.tests, random_shows.tests | The slow model, the random calls that are checked against it, and the tests that make them |
| hosts/rust/ | The two Rust programs and their tests, which test/hosts.sh runs |
