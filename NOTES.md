# Notes

## Open questions about the spec
- **What counts toward a quota?** The spec pays buyers for attending, but the library isn't told who turned up. So every booked meeting counts, and the service cancels one that was missed. A second meeting with the same exhibitor is allowed, and counts too.
- **What if an absence is reported over a booked meeting?** Nothing may be cancelled silently, so the absence is refused and the meeting is named. The service cancels it first, and asks for it again afterward.
- **May the past be rearranged?** The spec doesn't mention the clock. The caller gives the time, and a slot that has begun is closed: nothing is booked into it, moved into it or moved out of it.
- **Should a search stop early by default?** The spec limits only the moves. The default also stops at 1,000,000 steps, or about 5 ms, which can miss a chain of three moves in a nearly full diary of about 35 slots or more. The answer is then `OutOfSteps`, and never `NoRoom`. Without that limit, such a search took 20 ms with 48 slots and 260 ms with 96.
- **Will a proposal be sent whole to a buyer or an exhibitor?** It holds a copy of each diary that it touches, which is how a change is noticed after a crash. So it's meant to stay within the service. A hash of each diary would show less and be smaller, but the refusal could no longer be proved outright.

## Rules that must always hold
1. Nobody has two meetings at once, or too little time to walk between them.
2. Nobody has a meeting while they're away, or outside the show's slots.
3. Making room never cancels a meeting, and never moves one that's pinned or has begun.
4. A proposal is refused if any diary it touches has changed since it was made.
5. A proposal is applied whole, exactly as it reads, or not at all.
6. If a pair can be fitted in within the limits, they are, with the fewest moves.
7. The buyers who are reported short of their quota are exactly those who are.
8. A proposal whose diaries haven't changed is accepted, unless one of its slots has begun or its id has been taken.
9. No call changes the slots, the walking times, a role or a quota, and a restart changes nothing.

## Other rules
- A diary changes when a meeting in it is booked, moved, cancelled, pinned or unpinned, or its absences are replaced by a different list. Undoing the change doesn't revive a proposal. Setting a pin or absences to what they already are isn't a change.
- A proposal touches the diaries of the new meeting's pair, and of both parties to each meeting that it moves. It reserves nothing, not even its id: if another pair's meeting takes that first, it's refused as `DuplicateMeeting`.
- A slot has begun from its first minute. To give people notice, pass a later `now`.
- Any slot will do for any meeting, whatever its length. Slots may overlap, and may be listed in any order.
- A move changes a meeting's slot, and never its hall. Slots nearer to the old one are tried first, but it may go to another day.
- A request may name the only slot that will do. That binds the booking alone, so pin the meeting to keep it there.
- A pinned meeting can still be cancelled by `cancel`, and so can one that's over.
- Walking times apply to exhibitors as well as buyers, and may differ by direction. A hall's time to itself applies between two meetings in it. No walk is needed before or after an absence.
- The walk has to fit between any two of a person's meetings, and not just neighbors, so that cancelling one between them never strands anyone.
- An id is one person, so an exhibitor with two staff who meet separately needs two ids.
- To change the slots, the walking times or a quota, edit a snapshot and restore it. That's refused if a meeting no longer fits. Such an edit makes no proposal stale, but `accept` checks each one against the new venue. Editing someone's meetings or absences does make the proposals that touch them stale.
