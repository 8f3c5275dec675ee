# Notes

## Open questions about the spec
None.

## Rules that must always hold
1. Nobody has two meetings at once, or too little time to walk between them.
2. Nobody has a meeting while they're away, or outside the show's slots.
3. Making room never cancels a meeting, and never moves one that's pinned or has begun. Nor does accepting an absence, which never books one either.
4. A proposal, of a booking or of an absence, is refused if any diary it touches has changed since it was made.
5. A proposal is applied whole, exactly as it reads, or not at all.
6. If a pair can be fitted in within the limits, they are, with the fewest moves. So is a meeting that an absence covers, given the rescues before it.
7. The buyers who are reported short of their quota are exactly those who are.
8. A proposal whose diaries haven't changed is accepted, unless one of its slots has begun or its id has been taken.
9. No call changes the slots, the walking times, a role or a quota, and a restart changes nothing.
10. If an absence strands some meetings, cancelling just those is enough: with nothing else changed, the same request then gets a proposal.
11. Moving a stand never books or cancels a meeting, or changes its time.
12. A meeting that has begun stays in its hall.
13. A stand is never half moved: of the meetings that are to go, all go or none does.
14. Once a stand has moved to another hall, every earlier proposal that touches its exhibitor is stale.
15. "No room" is said only when there's no way within the moves allowed.
16. A stand's move that would leave anyone too little time to walk is refused whole.

## Other rules
- Every booked meeting counts toward a quota, even a second one with the same exhibitor. The library isn't told who turned up, so the service cancels one that was missed.
- Setting an absence directly over a meeting is refused, and the meeting is named.
- The caller gives the time, and a slot that has begun is closed: nothing is booked into it, moved into it or moved out of it.
- By default a search stops at 1,000,000 steps, even though it can then miss a short chain in a nearly full diary.
- A booking or a rescue gets "no room" at once, whatever the limits, if its meeting and those of either one party that have a slot and haven't begun outnumber the slots that at least one of them could use. A meeting could use any slot that hasn't begun and for which neither party is away, so this count ignores pins, walks and a request's named slot. A slot that's listed twice counts once.
- Proposals stay within the service, since each holds a copy of the diaries that it touches.
- A diary changes when a meeting in it is booked, moved, cancelled, pinned, unpinned or put in another hall, or its absences are replaced by a different list. An exhibitor's also changes when their stand moves to another hall. Undoing the change doesn't revive a proposal. Setting a pin or absences to what they already are isn't a change.
- A proposal touches the diaries of the new meeting's pair or of the absent person, and of both parties to each meeting that it moves. It reserves nothing, not even its id: if another pair's meeting takes that first, it's refused as `DuplicateMeeting`.
- A slot has begun from its first minute. To give people notice of a booking, pass a later `now`. An absence or a stand's move needs the true time.
- Any slot will do for any meeting, whatever its length. Slots may overlap, and may be listed in any order.
- A proposal's move changes a meeting's slot, and never its hall. Slots nearer to the old one are tried first, but it may go to another day.
- A request may name the only slot that will do. That binds the booking alone, so pin the meeting to keep it there.
- A pinned meeting can still be cancelled by `cancel`, and so can one that's over.
- Walking times apply to exhibitors as well as buyers, and may differ by direction. A hall's time to itself applies between two meetings in it. No walk is needed before or after an absence.
- The walk has to fit between any two of a person's meetings, and not just neighbors, so that cancelling one between them never strands anyone.
- An id is one person, so an exhibitor with two staff who meet separately needs two ids.
- To change the slots, the walking times or a quota, edit a snapshot and restore it. That's refused if a meeting no longer fits. Such an edit makes no proposal stale, but `accept` checks each one against the new venue. Editing someone's meetings or absences does make the proposals that touch them stale.

## Proposing an absence
- A proposed list of absences replaces the person's whole list. Their meetings that overlap it are *covered*, and all of those are out of their slots from the outset, even one that's pinned or has begun.
- Covered meetings are rescued one at a time, earliest first. A rescue takes the fewest moves of other meetings, and then the slot that starts nearest to the old start, and then the earlier. Of two slots that start together, it takes the one that the venue lists first.
- Each rescue has the whole of `max_moves` and `max_steps`. Its own move isn't counted. Moving a meeting that an earlier rescue placed is counted, and that meeting tries the slots nearest to where it was placed.
- A covered meeting is *stranded* if it has begun (even if it's over), is pinned, or has no rescue within `max_moves`. The refusal lists them all, earliest first, each with the first of those reasons that applies. If any rescue runs out of steps, that's the whole answer.
- The proposal lists each moved meeting once, from where it is to where it ends up. One that ends up where it is isn't listed, and doesn't make the proposal touch anyone.
- If nothing is covered, accepting is the same as setting the absences directly. So it's never too late, and a proposal of the list that the person already has changes nothing and can be accepted again.

## Moving a stand
- The meetings that are to go are the exhibitor's that are in the hall they're leaving and haven't begun, pinned or not. Only their hall changes. If the two halls are the same, nothing changes.
- A move between two different halls changes the exhibitor's diary, even if no meeting goes. It changes those meetings' buyers' too, and nobody else's, so the proposals that touch them go stale.
- The walks are judged with all of those meetings in the new hall, against every other meeting of the exhibitor and the buyers, even one that has begun.
- The show doesn't record where a stand is. A later request may name the old hall.
- The halls and the exhibitor are checked even if nothing would go. As in a request, an unknown hall is reported before a wrong person, and the hall they're leaving comes first.
