# Reviews

## 2027-01-07, at 2c0b3a5
**No bug was found.**

### What was tried
All of it went through a Rust caller that isn't committed.
- 40,000 small shows of 70 random steps, beside a new model that tries every timetable. They mixed bookings, absences, stand moves, pins, cancellations, waiting proposals and restarts. They had tied, repeated and overlapping slots, one-way walks, and extreme ids, times and quotas. The model agreed with every answer, and cancelling just the stranded meetings was always enough.
- Each search was repeated after a restart, and gave the same answer. Where a stand's move has several clashes, a restart can change which is named, but it was always a real one.
- Malformed and edited snapshots and proposals, eight threads booking and moving stands, 300,000 buyers, and whole days away in shows of 7,000 and 2,000 people (10 ms at worst).
- Full diaries of up to 279 slots. The default steps first ran out at 34 slots, about as README.md says. With 3 moves and no limit on steps, the slowest took 1 s.
- `stet release --serde` writes its crate. That wasn't compiled, for want of serde, so a trip through JSON is still untried.

### For the owner to decide
These follow from README.md and NOTES.md, so they aren't bugs, but each could hurt a user. Each was seen with slots of 20 minutes every half hour from 9:00, and two halls 15 minutes apart.

1. **Stands can't leave a hall together.** Ann has Acme at 9:00 and Bolt at 9:30, both in hall 0, which springs a leak. Moving either stand to hall 1 is refused as `Clash`, though with both there she'd have no walk. The service has to cancel or rebook a meeting that would have fitted, or edit a snapshot. Should one call move several stands?
2. **Rebooking before the stand has moved can lose a meeting.** There are three slots. Acme has Ann, Bob and Cat in that order, and Ann has Bolt at 9:30, all in hall 0. Moving Acme is refused for Ann's 9:00. Cancel it and ask for it in hall 1, and the answer is `NoRoom`, since Acme's others are still in hall 0. Move the stand first, and the same request gets a proposal. README.md's "Cancel or rebook either, and ask again" suggests the worse order. Should it say to cancel, move and then rebook?
3. **A waiting proposal can book a hall that the stand has left.** Acme has no meetings. Propose Ann with Acme in hall 0, move Acme to hall 1, and accept. Ann is booked in hall 0, with no warning. Should moving a stand always make the exhibitor's proposals stale?
4. **An absence that's reported late costs a meeting that was held.** Ann meets Acme from 9:00, and leaves at 9:19. Reported at 9:30, that strands the meeting as begun. The sample organizer would cancel it, and it would stop counting toward her quota. Should the part of an absence that's past be ignored?
5. **A crash can revive a proposal.** Take a snapshot, propose, accept, cancel the meeting, and restore the snapshot. The proposal is accepted again. Is the service to store a snapshot after every change?
6. **Damage to stored data isn't noticed if the result keeps the rules.** A snapshot without its last meeting is restored. A proposal of a short absence, rewritten to cover the whole show, is accepted if the person has no meetings. Is guarding those the service's job?

### What's called proved
README.md said too much in two places, which the next commit corrects.
- **Rescues.** The search for one rescue is proved, but no claim ties it to the answer of `propose_absence`. In a scratch copy, all 242 claims were still proved when each rescue was given no moves, and when `OutOfSteps` was returned at once for two covered meetings. The committed code does neither.
- **Restarts.** Staleness is proved for a snapshot that has every change so far, and "the latest snapshot" may not (5, above).

## 2027-01-07, at 5e1afd9
**No bug was found.** This review looked where the one above didn't.

### What was tried
All of it went through a Rust caller that isn't committed, and the crate from `stet release`.
- 1,500 packed shows of up to 49 slots and 106 people, with random 64-bit ids. In them, 15,000 requests were built from a known answer, by taking a meeting out and moving up to three others. Each got a proposal, with no more moves than that.
- 60,000 random bookings, absences and stand moves in those shows. Each search gave the same answer in a copy whose meetings and slots were shuffled, and with the crate from `stet build`. Cancelling just the stranded meetings was always enough.
- One size at a time: 3,000 halls, 3,000 slots, 2,000 absences each, and 100,000 people with ids in patterns that might collide in a hash table. None of those runs took over about 2 s.
- 400,000 rounds of refusals, bookings and restarts, and 30,000 short-lived threads. Memory didn't grow. Sixteen threads that read one show without a lock all got the same answers.
- Small stacks and memory limits. A chain of 255 moves fits in 256 KB, and in 128 KB it's refused as `TooDeep`. No show was lost. Under a limit of less than 48 bytes, `move_stand` takes effect but returns `AnswerLost`, as the crate documents.
- README.md's demo prints what it shows. A trip through JSON is still untried, for want of serde.

### For the owner to decide
These follow from README.md and NOTES.md, so they aren't bugs, but each could hurt a user. Slots and halls are as above, and the numbers go on from there.

7. **Proposing again after `Stale` can erase an absence.** Ann has Acme at 9:30. Two callers each propose her whole list: one as 9:00 to 9:30, and the other as 9:30 to 10:00. The first is accepted, so the second is `Stale`. Proposed again as it was, it's accepted. That drops her first absence, and moves the meeting to 9:00, when she's away. Should README.md say to read her absences again first, or should there be a call that adds one?
8. **Passing a later `now`, to give notice, can cost a meeting.** Ann has Acme at 9:00 in hall 0. It's 8:50, and the service passes 9:05. An absence until 9:30 strands the meeting as `Begun`, though with the true time it's rescued. Moving Acme to hall 1 returns an empty list, and leaves Ann going to the hall that Acme has left. Should NOTES.md give that advice just for bookings?
9. **With more moves and more steps, a refusal can take minutes.** There are 16 slots, and every buyer is away for the last. Acme has 15 buyers in the others, and a sixteenth asks. The defaults give `NoRoom` at once, but `max_moves` of 5 gives `OutOfSteps`. With 2^50 steps, `NoRoom` takes 1 s for 6 moves, 12 s for 7 and 130 s for 8, and 9 was stopped after 6 minutes. The show can't be changed meanwhile. At 3 moves, the same show takes 0.4 s with 96 slots and 48 s with 279, so the 1 s above isn't the worst case. Should README.md warn of that where it suggests more of each, or should the search notice a slot that nobody can use?
10. **A full stand's absence can't be recorded with the default steps.** Take the show in 9 with 35 slots or more, and have Acme miss the first. `propose_absence` gives `OutOfSteps`, which names no meeting, and `set_absences` gives `Away`. The sample organizer handles `OutOfSteps` for a booking, but for an absence it would exit. Should it show how to try again?
11. **A later rescue can make room for a meeting that was called stranded.** There are four slots, and `max_moves` is 2. Ann has Acme at 9:30, and Cogs at 10:00 and 10:30. Bob has Acme at 9:00, Cogs at 9:30 and Bolt at 10:30. Only Bolt is in hall 1. Acme is away until 10:00, which strands Bob's 9:00 as `NoRoom`. Cancel it, accept the absence and request it again, and it gets 10:30 with 2 moves. That was so for 5 of 18,255 such meetings in the random shows. Should the service ask for each again before it tells the buyer?
