# Trade Show Meeting Diary

A library, called from Rust, that keeps the diaries of a trade show's buyers and exhibitors. When a pair has no free slot in common, it finds the shortest chain of moves that opens one. It returns that as a proposal to accept, along with the buyers who'd still be short of their quota. Your service keeps the messages, the storage and the clock.

## Try it
```sh
stet build --lib rust diary.stet -o dist/rust
cargo run --manifest-path hosts/rust/Cargo.toml
```
That runs [a small organizer](hosts/rust/src/main.rs), which is the place to start your own from. Ann can only meet at 9:00, so Bob's two meetings swap to let her in:
```text
Bob with Acme: 9:00
  still short: Ann, Bob, Cat
Bob with Cogs: 10:00
  still short: Ann, Cat
Ann with Acme: 9:00
  Bob with Acme moves from 9:00 to 10:00
  Bob with Cogs moves from 10:00 to 9:00
  still short: Ann, Cat
Ann with Bolt: there's no room for the meeting within max_moves
Cat with Acme: 9:30
  still short: Ann, Cat
```
For your own service, build the crate with `stet release` in place of `stet build`, and add `stet_diary = { path = "dist/rust" }` to its dependencies.

## The calls
You choose the ids of people and meetings. Times are minutes from any moment that you like, and a hall is its position in the table of walking times.

| Call | What it does |
|-|-|
| `Show::new(&venue)` | Starts a show, from its slots and walking times |
| `add_person(id, &role)` | Adds an exhibitor, or a buyer with a quota |
| `set_absences(id, &spans)` | Replaces the times when someone can't meet |
| `propose(&request, now, &effort)` | Returns a proposal, and the buyers who'd still be short. It changes nothing |
| `accept(&proposal, now)` | Books the meeting and makes all of the moves, or else changes nothing |
| `set_pinned(id, is_pinned)`, `cancel(id)` | Change one meeting |
| `diary(id)`, `person(id)`, `shortfalls()` | Read the show |
| `snapshot()`, `Show::restore(&snapshot)` | Turn a show into plain data, and back |

- `Effort` limits a search, by default to 3 moves and 1,000,000 steps. `NoRoom` means that there's no way within that many moves. `OutOfSteps` means that the search stopped before it knew.
- If `accept` fails with `Stale`, propose again.
- A proposal is plain data, so it can wait in a message, even across a restart. The keys of its `revisions` are the people to tell.
- Store each change, with its people's revisions, before you send out a proposal that was made after it. Otherwise a crash could let a revision be used twice, and a stale proposal pass as fresh. It would still be checked against every other rule.

In a test with 7,000 people, 48 slots and 80,000 requests, booking them all took about 6 s, the slowest search 4 ms, and restoring the show 0.3 s. A search that used up the default steps took 10 ms.

## What's proved
These hold for every call that returns, even with a proposal or a snapshot that has been tampered with.
- Nobody has two meetings at once, or too little time to walk between them.
- Every meeting is in one of the show's slots, and outside both parties' absences.
- Accepting a proposal never cancels a meeting, and never moves one that's pinned or has begun. It books the meeting and makes the moves that the proposal lists, and changes no other meeting.
- Any change to a diary raises its revision. A proposal records the revisions of the diaries that it touches, and can't change a diary that's at any other.
- A call that's refused changes nothing, and checking a proposal can't panic.
- A list of shortfalls has every buyer who is short, by the right number, and nobody else.
- A restored show has just the venue, people, revisions and meetings that were in the snapshot.

## What's checked or tested
The search isn't proved. Each proposal that it finds is checked on every call, by the same rules as `accept`.

The rest is only tested, mostly against a model that tries every timetable of a small show:
- The search finds room whenever its limits allow, for the meeting that was asked for, with the fewest moves and then the earliest slot.
- A proposal is accepted if its diaries haven't changed and its slots haven't begun.
- `diary` and `snapshot` report what the show holds, and a snapshot can always be restored.
- Values cross to and from Rust intact, and callers on several threads can compete for one diary.

## Layout
| File | What it has |
|-|-|
| diary.stet, storage.stet | `Show`, the rules that it keeps, and its calls |
| venue.stet, person.stet, meeting.stet, problem.stet | The data, and when two meetings clash |
| search.stet | The search for a chain of moves |
| proposal.stet, changes.stet | What a proposal has to pass, and how it's applied |
| quota.stet | Shortfalls |
| model.tests | The slow model |
| hosts/rust/ | The Rust caller and its tests, which test/hosts.sh runs |
