# Notes

## Open questions about the spec
None.

## Rules that must always hold
1. Nobody has two meetings at once, or too little time to walk between them.
2. Nobody has a meeting while they're away, or outside the show's slots.
3. Making room, for a booking or an absence, never cancels a meeting, and never moves one that's pinned or has begun. Accepting an absence never books one.
4. A proposal of either kind is refused as stale if any diary it touches has changed since it was made. An exhibitor's diary changes whenever their stand moves to another hall.
5. A proposal whose diaries haven't changed is accepted, unless one of its slots has begun or its id has been taken.
6. A proposal is applied whole, exactly as it reads, or not at all.
7. If a pair can be fitted in within the limits, they are, with the fewest moves. So is a meeting that an absence covers, given the rescues before it. "No room" is said only when there's no way within the moves allowed.
8. If an absence strands some meetings, cancelling just those is enough: with nothing else changed, the same request then gets a proposal.
9. The buyers who are reported short of their quota are exactly those who are.
10. No call changes the slots, the walking times, a role or a quota, and a restart changes nothing.
11. Moving a stand never books or cancels a meeting, or changes its time, and a meeting that has begun stays in its hall.
12. A stand is never half moved. All of the meetings that are to go do, or else none does, as when the move would leave anyone too little time to walk.

## Other rules
These are the ones that neither SPEC.md nor README.md gives.

### Slots, walks and people
- A slot has begun from its first minute, and is then closed: nothing is booked into it, moved into it or moved out of it.
- Any slot will do for any meeting, whatever its length. Slots may overlap, and may be listed in any order.
- Walking times apply to exhibitors as well as buyers, and may differ by direction. A hall's time to itself applies between two meetings in it. No walk is needed before or after an absence.
- The walk has to fit between any two of a person's meetings, and not just neighbors, so that cancelling one between them never strands anyone.
- An id is one person, so an exhibitor with two staff who meet separately needs two ids.
- Every booked meeting counts toward a quota, even a second one with the same exhibitor. The library isn't told who turned up, so the service cancels one that was missed.
- A pinned meeting can still be cancelled by `cancel`, and so can one that's over.
- When `set_absences` is refused because of a meeting, the refusal names it.
- To change the slots, the walking times or a quota, edit a snapshot and restore it. Such an edit makes no proposal stale, but each one is checked against the new venue when it's accepted.

### Proposals
- A diary changes when a meeting in it is booked, moved, cancelled, pinned, unpinned or put in another hall, or its absences are replaced by a different list. Setting a pin or absences to what they already are isn't a change.
- A booking touches the diaries of the new meeting's pair, and of both parties to each meeting that it moves.
- A proposal reserves nothing, not even its id. If another pair's meeting takes that first, it's refused as `DuplicateMeeting`.
- A proposal's move changes a meeting's slot, and never its hall. It may go to another day.
- The slot that a request names binds the booking alone, so pin the meeting to keep it there.
- The count for a full diary ignores pins, walks and a request's named slot. A slot that's listed twice counts once.

### Absences
- All of the covered meetings are out of their slots from the outset, even one that's pinned or has begun.
- Of two slots that start together, a rescue takes the one that the venue lists first.
- A rescue's own move isn't counted against `max_moves`. Moving a meeting that an earlier rescue placed is counted, and that meeting tries the slots nearest to where it was placed.
- A proposal with no moves is never too late.

### Stands
- The walks are judged with all of the meetings that are to go in the new hall, against every other meeting of the exhibitor and the buyers, even one that has begun.
- The halls and the exhibitor are checked even if nothing would go. As in a request, an unknown hall is reported before a wrong person, and the hall they're leaving comes first.
