# Reviews

Each review is of the commit that it names. Bugs 1 and 4 to 7 have since been mended, and README.md lists bugs 2 and 3 as limits.

## 2027-01-07, of 4bbc902

Three bugs, all seen in the built server. None is in the new route figures.

In the cases, A has a capacity of 220 t and reports every 10 seconds from 06:00:00 on 2027-01-04, UTC. S1 and S2 are shovels, crusher and waste are dumps, and ramp is unlisted. A *trip* goes from S1 to crusher in 630 s:
- *Return:* drive on the ramp for 60 s at 0 t.
- *Loading:* stand at the shovel for 30 s at 0 t, 40 s at 100 t and 60 s at 200 t.
- *Haul:* drive on the ramp for 300 s at 200 t.
- *Tip:* stand in the dump for 20 s at 200 t, 20 s at 200 t with the tray up and 20 s at 0 t with it up. Then drive at 0 t for 20 s in the dump and 60 s on the ramp.

### Bugs, worst first

**1. A truck that reports no zone loses its loads, with no warning.**
- Input: A makes five trips. In the middle three its readings have no zone, as when its GPS is out. Their speed, payload and tray are as usual, and all are accepted.
- Right: two loads from S1 to crusher, and three unresolved loads of 200 t. SPEC.md says that a load with no observed destination is listed as unresolved, as do rules 1 and 4 in NOTES.md, and a zone may be left out. A trip that lacks a zone for just its tip is listed so.
- Seen: `/tonnage` has 2 loads, 400 t and `"unresolved":[]`. The statement has nothing `incomplete`, and can be signed. Settling a missing load, at 06:19:00, gets a 404, so its 200 t can't be paid for. `/cycles` has two cycles, of 550 and 2,520 s, and the second counts toward the route's figures.
- A trip between two usual ones also leaves no load, counted or unresolved, if:
  - just its loading and its tip have no zone, and the haul is on the ramp;
  - its zone is stuck at S1, at crusher or at an unlisted name;
  - it's loaded and tipped on the ramp, or its loading is in a gap of 2 minutes and it's tipped on the ramp;
  - it's loaded at S1, hauled, and brought back and tipped at S1;
  - it's loaded at a stockpile in crusher's zone, hauled on the ramp, and tipped at crusher.

**2. After a capacity is corrected, a truck that had been parked can't have its load settled.**
- Input: A makes two trips, and then stands at 0 t in an unlisted workshop for 30 days, reporting every second, until 06:00:00. It then makes a return, a loading and a haul, is silent for 300 s, drives empty for 60 s, and makes 30 trips. `PUT /trucks/A` changes its capacity to 230. The statement lists the load at 06:13:10 as incomplete. Settle it with the dump crusher.
- Right: a 201, after which the shift can be signed. NOTES.md says only that reports are slower after such a correction.
- Seen: a 422 `over_cpu` after 1 s, on all four tries, two of them after a restart. Signing gets a 409 `incomplete`, so the shift can't be signed. The statement takes 2.5 s. With 14 days parked the settlement passed, in 0.84 s, so the edge depends on the machine. Voids were refused too, in a run with 60 days at a reading every 2 seconds.

**3. A silence of just over 2 minutes makes two loads of one, if the truck is next heard standing at a shovel.**
- Input: A makes a return, stands at S1 for 30 s at 0 t and 60 s at 100 t, and drives on the ramp for 60 s at 100 t. Twelve readings are missed, which is a gap of 130 s. It stands at S2 for 60 s at 100 t and 60 s at 200 t, and then makes a haul and a tip.
- Right: one load of 200 t from S1 to crusher, which is what eleven missed readings give. NOTES.md credits a load that two shovels filled to the first. README.md splits a load at a silence on the haul only after 15 minutes, and here the weight never fell.
- Seen: 200 t from S2 to crusher, and also a `dump_missed` load of 100 t from S1.
- It's the same for a full truck that stops in S2's zone after that gap, or whose zone reads ramp as it stands at S1 and is S1 again after the gap. The extra load is then 200 t. It holds up signing, and giving it a dump would pay for the load twice.

### For the owner to decide
README.md or NOTES.md gives each of these rules. Each was tried, and could hurt a user.
- **A contractor's route figures aren't the fleet's,** though the ticket asks for those. In its case 1, bolt sees 2 cycles and 750 s where a dispatcher sees 5 and 730. This is the open question in NOTES.md.
- **A broken scale loses loads, with no warning.** Five trips with the scale at 0 t give no load, and five with it stuck at 200 t give one, though the tray rose in the dump each time. A tip that leaves 110 t of 200, followed by a reload, gives one load for two trips. Nothing is unresolved, and a dispatcher can't add a load.
- **A long silence can lose a load too.** A truck that's silent for 3 hours from S1's zone at 200 t, and then hauls 150 t to waste, has one load of 150 t. Any silence on the haul of up to 15 minutes is one load, though a trip here takes 10½. At 16 minutes, one load is listed as two.
- **Four low readings can pay for a load twice.** At a reading a second, 4 s at 0 t as a laden truck drives out of waste gives 200 t to waste, and then 200 t to crusher.
- **A gap can give a load to a dump that the truck only drove through.** Laden on the ramp, unheard for 110 s, and then empty as it crosses waste is a load dumped at waste. That counts as observed, so a settlement can't correct it. A load that's tipped 90 t at crusher and 110 t at waste is all credited to waste.
- **A late reading can end a void.** The load is then paid for, and only the settlement's `lapsed` shows it.
- **A void that's sent twice voids two loads,** where they share a `counted_at`. Both got a 201, and the one that was delivered left the statement.
- **A load on a truck that's never heard again can't be settled.** It stays `aboard`, gets a 409, isn't in the statement, and doesn't hold up signing.
- **Carryback from before a truck's first reading is paid for.** 70 t that was tipped at waste became a line.
- **A truck that changes hands takes its past pay along.** The signed shift shows its loads as a change against the old contractor.
- **A full truck that stands at a shovel for 50 minutes,** as under a breakdown, makes the verdict `trucks`.

### Tried, and found right
- The ticket's six cases. Route figures against a plain count and median, on about 20,000 cycles from 1,440 trucks with random faults, posted out of order.
- The same readings cut into shifts of 12 hours and of 13 minutes gave the same cycles, loads and shovel times. Each of those loads could be voided, and stayed void under other shift times.
- The routes with no token, a wrong one, a truck's, a contractor's and a dispatcher's. Odd times, numbers, names and JSON, repeated posts, and an `Idempotency-Key`.
- Eight callers at once posting, settling and signing, a kill and a restart, and a change of time zone over a signed shift and a clock change.
- A shift of 100 trucks and 6,000 loads, whose reports took at most 0.15 s, and a batch of 1,000 late readings spread over a week.

## 2027-01-07, of 22a6070

A second review of the same code, which looked where the first didn't. Four more bugs, all seen in the built server. A and its *trip* are as above, so its tray rises at 06:08:30. Unless a case says otherwise, the statement has nothing `incomplete`, and the shift can be signed.

### Bugs, worst first

**4. One wrong zone or tray reading pays for a load twice.**
- Input: A makes a trip. Its reading at 06:08:40, which has 200 t and the tray up, gives the zone S1 in place of crusher, as it might where a dump is beside a shovel.
- Right: one load of 200 t, which is what ramp or no zone in that reading gives. Each load counts once, and the weight fell only once.
- Seen: 2 loads and 400 t from S1 to crusher, counted at 06:08:30 and 06:08:40. The second's cycle is 30 s long. If the three readings from 06:08:30 all say S1, there's no load at all.
- With every zone right: the haul is 100 s on the ramp, 30 s through waste, 30 s through S2 and 140 s on the ramp, with no stop and always at 200 t. The last reading in waste says that the tray is up. That pays 200 t from S1 to waste, and 200 t from S2 to crusher.
- If that one reading is on the ramp, just before S2, the extra load is `tipped_outside_dump` and holds up signing. The real one is again credited to S2.

**5. One wild weight sets a load's tonnes, or loses the load, if the haul wasn't heard.**
- Input: A makes a trip, and its readings from 06:03:10 to 06:08:10 are missed. The one at 06:08:20, as it stands in crusher, says 400 t.
- Right: 200 t, as the six readings before it and the two after it say. SPEC.md asks for jittery weights and missed messages to be tolerated, and NOTES.md has a load's weight within the scale's jitter.
- Seen: a line of 400 t, on a truck of 220 t. A settlement can't correct a weight. If that reading says 120 t, the load is 120 t. If it says 40 t, there's no load, counted or unresolved.
- It's 400 t too if the wild reading is the only one that's heard on the ramp, or one of two as A stands in crusher, or if it's the first to be heard and has the tray up.

**6. A load that's heard for under a minute between two silences vanishes.**
- Input: A makes a trip and a return, and is silent for 250 s. It drives on the ramp for 60 s at 200 t, is silent for 260 s, and makes another trip.
- Right: two loads from S1 to crusher, and a `dump_missed` of 200 t, which is what one more laden reading gives. NOTES.md takes a brief weight for jitter only if the truck had no chance to be loaded, or to lose it, and here it had both.
- Seen: two loads and `"unresolved":[]`, so there's nothing to settle. The second cycle is 1,260 s.
- It's the same at a reading a second, with 60 in a row at 200 t, or if A was last heard in S1's approach, or if it spent that minute standing in crusher. With radio for only 40 s of each haul and each return, four trips give no load.

**7. A tray that stays up gives a load to the wrong dump.**
- Input: A's tray sensor sticks up from 06:04:10, on the haul, until the end of its tip. At 06:04:50 A stands in waste for 20 s, and drives on, still at 200 t. It tips at crusher as usual.
- Right: 200 t to crusher, where the weight went, which is what it gives if A crosses waste without stopping. README.md says that a load whose tip was seen is credited to no other place.
- Seen: 200 t to waste, counted at 06:04:50, with 260 s of dumping. Settling it with crusher gets a 409 `observed`.
- The other way round: A tips on the ramp, drives for 60 s at 0 t with its tray still up, and stands in waste for 20 s. That should be `tipped_outside_dump`, as it is without the stop, but it's paid as 200 t to waste.

### For the owner to decide
Each follows from README.md or NOTES.md, or from how the store recovers. Each was tried, and could hurt a user.
- **A load that takes two tips can be underpaid.** A tips 80 t of 200 at crusher, waits for 5 minutes in its approach, and tips the other 120 t there. The load is 120 t, since the haul runs to its last visit.
- **A slow shovel with a small bucket is shown idle as it loads.** With 18 t every 70 s, which is under 9% of capacity, a loading has 480 s of `loading`, and trucks waited for 300 s. With 20 t it has 700 s, and they waited for 100 s.
- **Two low readings at a shovel split a load.** A laden truck that stands in S2's zone on its haul, and reads 0 t twice, has a `dump_missed` from S1, and its real load is credited to S2. A full truck that's switched off at S1 for an hour, and reads 0 t twice as it wakes, has an extra `dump_missed` too.
- **One wrong zone can change a route.** Waste in the reading where the tray rises, or S2 in the one at 06:01:40, just after the first bucket, takes the load. Both count as observed, so a settlement can't correct them.
- **A journal that's cut short after a kill loses what was at its end.** The server starts, says in its log that it removed some bytes, and answers from what's left. After a clean stop, it refuses to start.

### Tried, and found right
- Upgrades from the data of 16d819c and e75dc56, with a kill just after the first start. All four reports were as for a fresh store. Going back to e75dc56 after signing was refused, and lost nothing.
- Each data file of a small store cut short, with a byte changed, and removed, after a kill and after a clean stop. Apart from the journal above, the server refused to start or gave the same reports. A linked data folder worked, and a second server on one folder was refused.
- About 4,000 simulated loads, at a reading every 2 to 60 s, with 3 to 9 buckets, carryback, missed messages and one kind of scattered sensor fault. None was lost, counted twice, or given a wrong weight or place. Some lacked a shovel or a dump, and some with small buckets had the wrong loading time.
- One gap of every length and place in a trip, in steps of 20 s, and one or three wrong readings at every place. What went wrong was of the kinds above, or a load that was never heard full.
- Carryback with the scale dropping out as the tray rose, on the return, and after parking. It never became a load.
- 720 trucks with wholly random readings and capacities of 1 to 1,000 t. No request failed, and their 11,622 cycles were the same under shifts of 12 hours and of 9 minutes.
- A month of 60 trucks. Reports took under 0.1 s, and `/cycles` took 1 s where a truck had stood in a shovel's approach for 29 days.
- The current shift, on each side of the 10 minutes for `aboard`, and reports for the years 2000 and 2999.
