# Notes

## Open questions
- **Is a shovel occupied while a truck only stands under it?** Here it isn't: a shovel or dump is occupied while a truck is loading or dumping there. So a line at a broken shovel is `stopped`, not `queuing`, though the shovel report still counts it as trucks waiting.
- **Are five phases enough?** They can't add up to a cycle that has a breakdown or a radio outage without hiding it, so there are two more: `stopped` and `unobserved`.
- **Should a finished shift be frozen?** Here it isn't. Figures follow from all the readings so far and from today's zones, trucks and shift times, so a late message or a corrected zone changes past shifts. Give a zone a new name when its use changes.
- **Who sees a truck's past when it changes hands?** Its present contractor sees all of it. To keep the past apart, register the truck under a new name.

## Rules that must always hold
1. Each load counts once, in the shift when it was dumped.
2. A cycle's phases add up to its length.
3. A stop counts as queuing only near an occupied shovel or dump.
4. A load with no observed destination is listed as unresolved, and adds to no route's tonnage.
5. A contractor reads figures only for their own vehicles.
6. A reading that was accepted is never lost or changed, and only its own truck can send it.
7. The figures are the same however late, repeated or out of order the readings arrive.
