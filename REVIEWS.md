# Reviews

## 2027-01-07, at 2c0b3a5
**No bug was found.**

### What was tried
All of it went through a Rust caller that isn't committed.
- 40,000 small shows of 70 random steps, beside a new model that tries every timetable. They mixed bookings, absences, stand moves, pins, cancellations, waiting proposals and restarts. They had tied, repeated and overlapping slots, one-way walks, and extreme ids, times and quotas. The model agreed with every answer, and cancelling just the stranded meetings was always enough.
- Each search was repeated after a restart, and gave the same answer. Where a stand's move has several clashes, a restart can change which is named, but it was always a real one.
- Malformed and edited snapshots and proposals, eight threads booking and moving stands, 300,000 buyers, and whole days away in shows of 7,000 and 2,000 people (10 ms at worst).
- Full diaries of up to 279 slots. The default steps first ran out at 34 slots, about as README.md says. With 3 moves and no limit on steps, the slowest took 1 s.
- `stet release --serde` writes its crate. That wasn't compiled, for want of serde, so a trip through JSON is still untried.

### For the owner to decide
These follow from README.md and NOTES.md, so they aren't bugs, but each could hurt a user. Each was seen with slots of 20 minutes every half hour from 9:00, and two halls 15 minutes apart.

1. **Stands can't leave a hall together.** Ann has Acme at 9:00 and Bolt at 9:30, both in hall 0, which springs a leak. Moving either stand to hall 1 is refused as `Clash`, though with both there she'd have no walk. The service has to cancel or rebook a meeting that would have fitted, or edit a snapshot. Should one call move several stands?
2. **Rebooking before the stand has moved can lose a meeting.** There are three slots. Acme has Ann, Bob and Cat in that order, and Ann has Bolt at 9:30, all in hall 0. Moving Acme is refused for Ann's 9:00. Cancel it and ask for it in hall 1, and the answer is `NoRoom`, since Acme's others are still in hall 0. Move the stand first, and the same request gets a proposal. README.md's "Cancel or rebook either, and ask again" suggests the worse order. Should it say to cancel, move and then rebook?
3. **A waiting proposal can book a hall that the stand has left.** Acme has no meetings. Propose Ann with Acme in hall 0, move Acme to hall 1, and accept. Ann is booked in hall 0, with no warning. Should moving a stand always make the exhibitor's proposals stale?
4. **An absence that's reported late costs a meeting that was held.** Ann meets Acme from 9:00, and leaves at 9:19. Reported at 9:30, that strands the meeting as begun. The sample organizer would cancel it, and it would stop counting toward her quota. Should the part of an absence that's past be ignored?
5. **A crash can revive a proposal.** Take a snapshot, propose, accept, cancel the meeting, and restore the snapshot. The proposal is accepted again. Is the service to store a snapshot after every change?
6. **Damage to stored data isn't noticed if the result keeps the rules.** A snapshot without its last meeting is restored. A proposal of a short absence, rewritten to cover the whole show, is accepted if the person has no meetings. Is guarding those the service's job?

### What's called proved
README.md said too much in two places, which the next commit corrects.
- **Rescues.** The search for one rescue is proved, but no claim ties it to the answer of `propose_absence`. In a scratch copy, all 242 claims were still proved when each rescue was given no moves, and when `OutOfSteps` was returned at once for two covered meetings. The committed code does neither.
- **Restarts.** Staleness is proved for a snapshot that has every change so far, and "the latest snapshot" may not (5, above).
