# Notes

README.md explains the words that these rules use, and has the main rules with their limits.

## Rules that must always hold
1. Within the limits that README.md gives, each load counts once, on its own route and in the shift when it was dumped, or is listed once as unresolved. That's so whatever carryback under half of it stays behind. If the truck is heard to hold it for a minute and then tip it, that's so whatever zones it reports.
2. One wrong zone or tray reading in a fully heard trip never adds a load. Nor does carryback, except in the three cases in README.md.
3. A load with no observed destination is listed as unresolved, and adds to no route's tonnage.
4. A cycle's phases add up to its length.
5. A stop counts as queuing only near an occupied shovel or dump.
6. A shovel is never waiting for trucks while one is heard standing in its zone under 75% full.
7. All of a shift's cycles on a route show a caller the same `route_cycles` and `route_median_seconds`, with or without `?truck=`.
8. A contractor reads figures only for their own vehicles, and the signed lines that bear their name.
9. A reading that was accepted is never lost or changed, and only its own truck can send it.
10. A malformed reading is never stored, and never changes what becomes of the others in its batch.
11. The observed figures go by just the readings that were accepted, as today's rules condense them. They're the same however late, repeated or out of order those arrived, and whichever release stored them.
12. Only dispatchers settle, withdraw and sign, and settlements change only statements.
13. A signed revision is never lost, and its lines and totals never change.
14. Over all statements, lines plus changes count each load once if it has an observed or settled dump and isn't void, and otherwise not at all.

## Other rules
**Readings**
- Times are kept to the second, and weights and speeds to a tenth. A different reading for a second that the truck already has is rejected as `conflicting`.
- A reading from before 2000 or over 5 minutes ahead is rejected as `wrong_clock`, and one beyond ±200 km/h or ±2,000 t as `out_of_range`. One with a missing, unknown, repeated or ill-formed field is `malformed`, and its `at` in the reply is null if that can't be read.
- A body gets a 400 if it isn't JSON, has anything but one list of `readings`, or has over 1,000 of them, malformed or not.
- A name is 1 to 64 letters, digits, hyphens or underscores.
- After an upgrade that changes how readings are condensed, reports are right at once, but slower until the server has been through them in the background. After a truck's capacity is corrected, reports on its earlier shifts stay slower.

**Reports**
- Every figure but a statement's signed lines and totals follows from today's zones, trucks and shift times, so a corrected zone changes past shifts. Give a zone a new name when its use changes.
- A contractor learns that a site was occupied while their own truck waited there, since that makes its stop `queuing`. They aren't told by whom.
- A report follows a trip for about 50,000 changes of zone, motion, tray or weight beyond its shift. A longer one, from a sensor that flickers for days, has its cycle cut short, and may lose its shovel.

**Settlements**
- A settlement's zones are checked when it's made, and it keeps their names if their use changes. A field that's null, or `"void":false`, is taken as left out, and isn't listed.
- A `counted_at` with a fraction of a second names no load, and nor does an unknown truck.
- A lapsed settlement still belongs to the load that it follows, so it has to be withdrawn before that can have another. It applies again if what made it lapse is undone.
- A settled shovel or dump that's then observed has no effect, even if they agree. A settlement that gives both is `applied` while either has one.
- Withdrawing a settlement again is a 204 that changes nothing. A withdrawn one is listed only in the shift that it was made for, which is the one that has the `counted_at` that was sent.

**Statements**
- Today's lines bear each truck's present contractor. Names are sorted by their bytes, so capitals come first.
- Signing again is refused as the first time is, even if there are no changes.
- Signing takes the figures from one moment during the request. Whatever arrives after that is in `changes`.
- A contractor sees a statement's `signed`, even if the revision changed only another's lines.

**What a load weighs**
- A load weighs the median of its stints' medians on the haul, which is within the scale's jitter. The haul begins where the truck last stood at a shovel before any tip, and ends at the first tip of its last visit. Buckets that come before the truck first moves aren't part of it, and if it never leaves a shovel's zone, the haul is its heaviest steady drive.
- A reading is outvoted only if it's a bucket away from those on both sides, and they're one load's. So a low one can still end a load as the tray comes up or down, or at a shovel after a chance to dump. A high one of up to 120% of capacity can still be a load, if the truck then had a chance to dump.

**One load or two**
- A weight that drops out and comes back is the same load, unless while it was out the truck lowered its tray, left a dump, fell silent or came to a shovel. One low reading as the tray comes down, or just before a shovel, isn't enough to split it.
- It's a new load if the truck had a chance to dump as the weight went, drove empty for over a minute and at least four readings, and had a chance to load as it came back. A gap of over 30 seconds is a chance for either, a dump or a raised tray for the first, and a stop for the second.
- A truck that's laden with its tray up, and is next heard laden at a shovel, has another load only after a gap. A silence will do. After a gap of over 30 seconds its tray has to be down, and it has to be a fifth lighter, or heard twice on each side of the gap.
- If a silence of over 15 minutes began with the tray up in a dump, the load was dumped there. A truck that's next heard in the same dump has another only if it's a bucket heavier.

**A load or jitter**
- A weight is held until the next reading, if that's within 30 seconds and it was heard at least four times. It's tipped if the tray is up within 2 minutes of its going, or just as it goes if it came on the move.
- A weight that's never heard tipped, and comes and goes in one zone, is a load only if it's beside a silence, or if it came at a stop, was driven for 30 seconds, and went in a gap of over 30 seconds.
- Readings between two silences agree if they have the same weight as their median. A truck that hasn't been heard since has that load `aboard`.
- Any other weight that lasts under a minute in all is jitter if the truck had no chance to be loaded, or to lose it. So is one that comes and goes, never stays for a minute, and is mostly gone. Once a truck may have dumped, a weight that's back for up to 30 seconds at a later tip is jitter too.

**Where a load came from**
- A load whose loading was missed is credited to a shovel if the truck was last heard standing there, within 10 minutes. If it was heard doing anything else in between, it has a minute. Such a shovel counts as observed, so the cycle is on a route.
- A load that two shovels filled is credited to the first, though each is shown loading. A shovel gets no credit for a load that only stops in its zone to tip.
- A truck whose zone drops out at a shovel stays there for its loading and waiting as well as its load. It has left once it tips out a bucket or more, or comes out of a gap that much lighter. A tray that's up meanwhile is believed only if the weight then falls. Any other reading with no zone is taken to be on a road.

**Where and when a load went**
- For the stop that's a load's tip, the weight goes when it falls under half, and is back if it's then heard four times, or more often than it was low. The truck need only be standing with its tray up on one side of that. If the stop has no zone, a dump that the truck drives straight into or out of with its tray up will do.
- With no such stop, a destination is observed if the tray was up, or the weight went, inside a dump. If the weight went in a gap of up to 2 minutes, a dump on either side will do. But after more than 30 seconds it won't if there's another dump on the other side, or if the truck stood tipping somewhere else.
- A load counts at the moment its tray rose, or came into its dump already up, or else at its last laden reading. A truck that turns up empty after a gap of over 30 seconds, and tips in another zone, has a `dump_missed`.
- If a tray was already up at an earlier stop, a load that's tipped outside a dump counts as the truck stops to tip it. Dumping ends at the next stop, unless that's in the same visit to a dump.

**Carryback**
- What a truck drives away with is the median of its next 2 minutes of readings. In a dump, it drives away when it leaves the zone or is last heard, and the last tip that lightens it decides the shift. It has also driven away if it moves, has under half for a minute, and is then loaded.
- A load has also gone if its weight falls under half inside a dump, across a gap of over 30 seconds, or by the time that the truck comes to a shovel. If under half turns up after missed messages, what's then tipped before any shovel is its carryback. If the weight comes back, the rule for one that drops out applies.
- Away from a shovel, a truck with carryback is laden again from 15% of its capacity on top. One that's left with under 15% is empty, even if that's half of a small load.
- The half is of the haul since the truck was last loaded, even in a long silence, or stood at a shovel, as far as its first 50 different weights. Until that has lasted a minute, a load is believed only up to 120% of capacity.
- Low readings at a shovel show that carryback has fallen off. If the load that left it was never seen, it's taken for a load until the truck is next loaded.

**Phases**
- Loading runs from the first bucket until the truck pulls away, and dumping while the tray is up. Each ends at most 2 minutes after the weight settles. Loading begins again with the next bucket, at whichever shovel gives it.
- A truck queues for a shovel only if it's empty or has more buckets to come, and for a dump only once it's full. A line at a broken shovel is `stopped`, though the shovel report counts it as trucks waiting.
- A truck has buckets to come if another does come, as well as when it's under 75% full in a shovel's own zone. It's then waiting even if its tray is up. A weight that lasts three readings or fewer, or under 30 seconds, can be outvoted by those around it in the same stop.
