# Notes

## Open questions
None.

## Rules that must always hold
1. Within the limits that README.md gives, each load counts once, on its own route and in the shift when it was dumped, or is listed once as unresolved, whatever carryback under half of it stays behind.
2. A cycle's phases add up to its length.
3. A stop counts as queuing only near an occupied shovel or dump.
4. A load with no observed destination is listed as unresolved, and adds to no route's tonnage. Settlements change only statements.
5. A contractor reads figures only for their own vehicles, and the signed lines that bear their name. Their statement shows none of another contractor's figures.
6. A reading that was accepted is never lost or changed, and only its own truck can send it.
7. The observed figures are the same however late, repeated or out of order the readings arrive.
8. Carryback never counts as a load, except in the three cases in README.md where the readings can't tell.
9. Reports go by just the readings that were accepted, as today's rules condense them, whichever release stored them.
10. A malformed reading is never stored, and never changes what becomes of the others in its batch.
11. A shovel is never waiting for trucks while one is heard standing in its zone under 75% full.
12. A signed revision is never lost, and its lines and totals never change.
13. Over all statements, lines plus changes count each load once if it has an observed or settled dump and isn't void, and otherwise not at all.
14. Only dispatchers settle, withdraw and sign.
15. In one reply, all the cycles on a route have the same `route_cycles` and `route_median_seconds`.
16. A cycle has the same two figures with or without `?truck=`.
17. One wrong zone or tray reading in a fully heard trip never adds a load.
18. Within the limits that README.md gives, a load that a truck is heard to hold for a minute and then tip counts once, or is listed once as unresolved, whatever zones it reports.

## Other rules
**Readings**
- Times are kept to the second, and weights and speeds to a tenth. A different reading for a second that the truck already has is rejected as `conflicting`.
- A reading from before 2000 or over 5 minutes ahead is rejected as `wrong_clock`, and one beyond ±200 km/h or ±2,000 t as `out_of_range`. One with a missing, unknown, repeated or ill-formed field is `malformed`, and its `at` in the reply is null if that can't be read. The rest of its batch is kept.
- A body gets a 400 if it isn't JSON, has anything but one list of `readings`, or has over 1,000 of them, malformed or not.
- A name is 1 to 64 letters, digits, hyphens or underscores. A reading's zone may be left out.
- A reading holds until the next, if that's within 2 minutes. A longer silence is `unobserved`.
- Readings are kept for good. After an upgrade that changes how they're condensed, reports are right at once, but slower until the server has been through them in the background. After a truck's capacity is corrected, reports on its earlier shifts stay slower.

**Reports**
- Only a statement's signed lines and totals are frozen. Other figures follow from all the readings so far and from today's zones, trucks and shift times, so a late message or a corrected zone changes past shifts. Give a zone a new name when its use changes.
- A truck's present contractor sees all of its past, with its settlements and their notes, but not the lines that were signed under another's name. To keep that apart when it changes hands, register it under a new name.
- A contractor learns that a site was occupied while their own truck waited there, since that makes its stop `queuing`. They aren't told by whom.

**Settlements**
- A settlement's zones are checked when it's made, and it keeps their names if their use changes. A field that's null, or `"void":false`, is taken as left out, and isn't listed.
- A `counted_at` with a fraction of a second names no load, and nor does an unknown truck.
- A load is aboard from its first laden reading until its last, or until its tip ends if that's later.
- A settlement is `lapsed` while its load is `aboard`, as late readings can show it to be.
- Where two of a truck's loads share a `counted_at`, a settlement goes to the earlier of those that wouldn't refuse it.
- A lapsed settlement still belongs to the load that it follows, so it has to be withdrawn before that can have another. It applies again if what made it lapse is undone.
- A settled shovel or dump that's then observed has no effect, even if they agree. A settlement that gives both is `applied` while either has one.
- Withdrawing a settlement again is a 204 that changes nothing. A withdrawn one is listed only in the shift that it was made for, which is the one that has the `counted_at` that was sent.

**Statements**
- Today's lines bear each truck's present contractor. Names are sorted by their bytes, so capitals come first.
- Signing again is refused as the first time is, even if there are no changes. A load that's `aboard`, or only lacks a shovel, doesn't hold up signing.
- Signing takes the figures from one moment during the request. Whatever arrives after that is in `changes`.
- A contractor sees a statement's `signed`, even if the revision changed only another's lines.
- Only statements are cut short by a signed one. The other reports go by today's shift times.

**Loads**
- A truck is stopped below 2 km/h, and laden from 15% of its capacity. A load is at least 25%. Anything lighter is taken for mud, and is in no report.
- A load weighs the median of its stints' medians on the haul, which is within the scale's jitter. The haul begins where the truck last stood at a shovel before any tip, and ends at the first tip of its last visit. Buckets that come before the truck first moves aren't part of it, and if it never leaves a shovel's zone, the haul is its heaviest steady drive.
- Two weights are the same if they're less than a bucket apart, which is 9% of capacity.
- A reading is outvoted only if it's a bucket away from those on both sides, and they're one load's. So a low one can still end a load as the tray comes up or down, or at a shovel after a chance to dump. A high one of up to 120% of capacity can still be a load, if the truck then had a chance to dump.
- A weight that drops out and comes back is the same load, unless while it was out the truck lowered its tray, left a dump, fell silent or came to a shovel. One low reading as the tray comes down, or just before a shovel, isn't enough to split it.
- Whatever the tray, zone or radio did, it's the same load if its weight on the haul is back within 5 minutes of the last laden reading, and stays for a minute, give or take 30 seconds of stray weights. That takes at most three low readings in between, and no reading at a shovel.
- A truck that's laden with its tray up, and is next heard laden at a shovel, has another load only after a gap. One of over 2 minutes will do. After one of over 30 seconds its tray has to be down, and it has to be a fifth lighter, or heard twice on each side of the gap.
- It's a new load if the truck had a chance to dump as the weight went, drove empty for over a minute and at least four readings, and had a chance to load as it came back. A gap of over 30 seconds is a chance for either, a dump or a raised tray for the first, and a stop for the second.
- A weight is held until the next reading, if that's within 30 seconds and it was heard at least four times. It's tipped if the tray is up within 2 minutes of its going, or just as it goes if it came on the move.
- A weight that's never heard tipped, and comes and goes in one zone, is a load only if it's beside a silence, or if it came at a stop, was driven for 30 seconds, and went in a gap of over 30 seconds.
- Readings between two silences agree if they have the same weight as their median. A truck that hasn't been heard since has that load `aboard`.
- Any other weight that lasts under a minute in all is jitter if the truck had no chance to be loaded, or to lose it. So is one that comes and goes, never stays for a minute, and is mostly gone. Once a truck may have dumped, a weight that's back for up to 30 seconds at a later tip is jitter too.
- If the truck isn't heard standing with its tray up as the weight goes, a destination is observed if the tray was up, or the weight went, inside a dump. If the weight went in a gap of up to 2 minutes, a dump on either side will do. But after more than 30 seconds it won't if there's another dump on the other side, or if the truck stood tipping somewhere else.
- For the stop that's a load's tip, the weight goes when it falls under half, and is back if it's then heard four times, or more often than it was low. The truck need only be standing with its tray up on one side of that. If the stop has no zone, a dump that the truck drives straight into or out of with its tray up will do.
- If a tray was already up at an earlier stop, a load that's tipped outside a dump counts as the truck stops to tip it. Dumping ends at the next stop, unless that's in the same visit to a dump.
- A load counts at the moment its tray rose, or came into its dump already up, or else at its last laden reading. A truck that turns up empty after a gap of over 30 seconds, and tips in another zone, has a `dump_missed`.
- An unresolved load is `tipped_outside_dump`, `dump_missed`, or still `aboard` a truck that has been silent for 10 minutes. It's listed in the shift when it was tipped, first seen to be gone, or last seen, respectively.
- A load whose loading was missed is credited to a shovel if the truck was last heard standing there, within 10 minutes. Otherwise its route's shovel is null.
- A load that two shovels filled is credited to the first, though each is shown loading. A shovel gets no credit for a load that only stops in its zone to tip.
- A truck that falls silent on the haul for over 15 minutes, and comes back laden, has the same load only if it was last heard standing and has the same weight. Otherwise the first load is `dump_missed` as the silence ends, and the second is one whose loading was missed. That goes for a shovel's approach too, but not for its own zone.
- If that silence began with the tray up in a dump, the load was dumped there. A truck that's next heard in the same dump has another only if it's a bucket heavier.
- A standing truck whose zone drops out hasn't left its shovel, for its loading and waiting as well as its load. That lasts until it moves, tips out a bucket or more, or comes out of a gap that much lighter. It outlasts a silence only if the shovel's zone then comes back before anything else changes. A tray that's up meanwhile is believed only if the weight then falls. Any other reading with no zone is taken to be on a road.

**Carryback**
- What a truck drives away with is the median of its next 2 minutes of readings. In a dump, it drives away when it leaves the zone or is last heard, so two tips in one visit are one load. The last that lightens the truck decides the shift. It has also driven away if it moves, has under half for a minute, and is then loaded.
- A load has also gone if its weight falls under half inside a dump, across a gap of over 30 seconds, or by the time that the truck comes to a shovel. If the weight comes back, the rule for one that drops out applies.
- If under half of a load turns up after missed messages, however long, the load is `dump_missed`. What's then tipped before any shovel is its carryback.
- A truck with carryback is laden again from a bucket on top of it at a shovel, or from 15% of its capacity elsewhere. One that's left with under 15% is empty, even if that's half of a small load.
- The half is of the haul since the truck was last loaded, even in a long silence, or stood at a shovel, as far as its first 50 different weights. Until that has lasted a minute, a load is believed only up to 120% of capacity.
- Low readings at a shovel show that carryback has fallen off.
- Carryback is known by the load that left it. If that load was never seen, as before a truck's first reading, it's taken for a load until the truck is next loaded.

**Cycles**
- A cycle runs from the end of one dump to the end of the next, and is listed in its load's shift. A truck's first runs from its first reading. A load that's still aboard has none.
- A shovel that's credited for a missed loading counts as observed, so its cycle is on a route.
- Loading runs from the first bucket until the truck pulls away, and dumping while the tray is up. Each ends at most 2 minutes after the weight settles. Loading begins again with the next bucket, at whichever shovel gives it.
- In a clean tray, a first bucket of under 15% of capacity isn't loading. With a small shovel, that bucket's time is `idle_with_trucks`, which leans the verdict toward `shovels`.
- A shovel or dump is occupied only while a truck is loading or dumping there. So a line at a broken shovel is `stopped`, not `queuing`, though the shovel report counts it as trucks waiting.
- A truck has buckets to come if another does come, or if it stands in a shovel's own zone with under 75% of its capacity. It's then waiting even if its tray is up. A weight that lasts three readings or fewer, or under 30 seconds, can be outvoted by those around it in the same stop.
- A truck queues for a shovel only if it's empty or has more buckets to come, and for a dump only once it's full.
- A report follows a trip for about 50,000 changes of zone, motion, tray or weight beyond its shift. A longer one, from a sensor that flickers for days, has its cycle cut short, and may lose its shovel or take carryback for a load.

**Shovels**
- Trucks wait for a shovel while it's `loading_with_queue` or `idle_with_trucks`. It's `waiting_for_trucks` while none is loading, or standing there with buckets to come, and after an hour of that it's `out_of_use`.
- A shovel is `unobserved` while no truck in the mine is reporting, and for up to 10 minutes after one falls silent near it, unless another is loading.
- Production is held up by whichever was waited for longer by the clock, or by `neither` if they're within 5% of the working time.
