# Notes

## Open questions about the spec
- **What counts toward a quota?** The spec pays buyers for attending, but the library isn't told who turned up. So every booked meeting counts, and the service cancels one that was missed. A second meeting with the same exhibitor is allowed, and counts too.
- **What if an absence is reported over a booked meeting?** Nothing may be cancelled silently, so the absence is refused and the meeting is named. The service cancels it first, and asks for it again afterward.
- **May the past be rearranged?** The spec doesn't mention the clock. The caller gives the time, and a slot that has begun is closed: nothing is booked into it, moved into it or moved out of it.

## Rules that must always hold
1. Nobody has two meetings at once, or too little time to walk between them.
2. Nobody has a meeting while they're away, or outside the show's slots.
3. Making room never cancels a meeting, and never moves one that's pinned or has begun.
4. A proposal is refused if any diary it touches has changed since it was made.
5. A proposal is applied whole, exactly as it reads, or not at all.
6. If a pair can be fitted in within the limits, they are, with the fewest moves.
7. The buyers who are reported short of their quota are exactly those who are.
