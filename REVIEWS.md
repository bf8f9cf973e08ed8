# Reviews

## 2027-01-07, of 4bbc902

Three bugs, all seen in the built server. None is in the new route figures.

In the cases, A has a capacity of 220 t and reports every 10 seconds from 06:00:00 on 2027-01-04, UTC. S1 and S2 are shovels, crusher and waste are dumps, and ramp is unlisted. A *trip* goes from S1 to crusher in 630 s:
- *Return:* drive on the ramp for 60 s at 0 t.
- *Loading:* stand at the shovel for 30 s at 0 t, 40 s at 100 t and 60 s at 200 t.
- *Haul:* drive on the ramp for 300 s at 200 t.
- *Tip:* stand in the dump for 20 s at 200 t, 20 s at 200 t with the tray up and 20 s at 0 t with it up. Then drive at 0 t for 20 s in the dump and 60 s on the ramp.

### Bugs, worst first

**1. A truck that reports no zone loses its loads, with no warning.**
- Input: A makes five trips. In the middle three its readings have no zone, as when its GPS is out. Their speed, payload and tray are as usual, and all are accepted.
- Right: two loads from S1 to crusher, and three unresolved loads of 200 t. SPEC.md says that a load with no observed destination is listed as unresolved, as do rules 1 and 4 in NOTES.md, and a zone may be left out. A trip that lacks a zone for just its tip is listed so.
- Seen: `/tonnage` has 2 loads, 400 t and `"unresolved":[]`. The statement has nothing `incomplete`, and can be signed. Settling a missing load, at 06:19:00, gets a 404, so its 200 t can't be paid for. `/cycles` has two cycles, of 550 and 2,520 s, and the second counts toward the route's figures.
- A trip between two usual ones also leaves no load, counted or unresolved, if:
  - just its loading and its tip have no zone, and the haul is on the ramp;
  - its zone is stuck at S1, at crusher or at an unlisted name;
  - it's loaded and tipped on the ramp, or its loading is in a gap of 2 minutes and it's tipped on the ramp;
  - it's loaded at S1, hauled, and brought back and tipped at S1;
  - it's loaded at a stockpile in crusher's zone, hauled on the ramp, and tipped at crusher.

**2. After a capacity is corrected, a truck that had been parked can't have its load settled.**
- Input: A makes two trips, and then stands at 0 t in an unlisted workshop for 30 days, reporting every second, until 06:00:00. It then makes a return, a loading and a haul, is silent for 300 s, drives empty for 60 s, and makes 30 trips. `PUT /trucks/A` changes its capacity to 230. The statement lists the load at 06:13:10 as incomplete. Settle it with the dump crusher.
- Right: a 201, after which the shift can be signed. NOTES.md says only that reports are slower after such a correction.
- Seen: a 422 `over_cpu` after 1 s, on all four tries, two of them after a restart. Signing gets a 409 `incomplete`, so the shift can't be signed. The statement takes 2.5 s. With 14 days parked the settlement passed, in 0.84 s, so the edge depends on the machine. Voids were refused too, in a run with 60 days at a reading every 2 seconds.

**3. A silence of just over 2 minutes makes two loads of one, if the truck is next heard standing at a shovel.**
- Input: A makes a return, stands at S1 for 30 s at 0 t and 60 s at 100 t, and drives on the ramp for 60 s at 100 t. Twelve readings are missed, which is a gap of 130 s. It stands at S2 for 60 s at 100 t and 60 s at 200 t, and then makes a haul and a tip.
- Right: one load of 200 t from S1 to crusher, which is what eleven missed readings give. NOTES.md credits a load that two shovels filled to the first. README.md splits a load at a silence on the haul only after 15 minutes, and here the weight never fell.
- Seen: 200 t from S2 to crusher, and also a `dump_missed` load of 100 t from S1.
- It's the same for a full truck that stops in S2's zone after that gap, or whose zone reads ramp as it stands at S1 and is S1 again after the gap. The extra load is then 200 t. It holds up signing, and giving it a dump would pay for the load twice.

### For the owner to decide
README.md or NOTES.md gives each of these rules. Each was tried, and could hurt a user.
- **A contractor's route figures aren't the fleet's,** though the ticket asks for those. In its case 1, bolt sees 2 cycles and 750 s where a dispatcher sees 5 and 730. This is the open question in NOTES.md.
- **A broken scale loses loads, with no warning.** Five trips with the scale at 0 t give no load, and five with it stuck at 200 t give one, though the tray rose in the dump each time. A tip that leaves 110 t of 200, followed by a reload, gives one load for two trips. Nothing is unresolved, and a dispatcher can't add a load.
- **A long silence can lose a load too.** A truck that's silent for 3 hours from S1's zone at 200 t, and then hauls 150 t to waste, has one load of 150 t. Any silence on the haul of up to 15 minutes is one load, though a trip here takes 10½. At 16 minutes, one load is listed as two.
- **Four low readings can pay for a load twice.** At a reading a second, 4 s at 0 t as a laden truck drives out of waste gives 200 t to waste, and then 200 t to crusher.
- **A gap can give a load to a dump that the truck only drove through.** Laden on the ramp, unheard for 110 s, and then empty as it crosses waste is a load dumped at waste. That counts as observed, so a settlement can't correct it. A load that's tipped 90 t at crusher and 110 t at waste is all credited to waste.
- **A late reading can end a void.** The load is then paid for, and only the settlement's `lapsed` shows it.
- **A void that's sent twice voids two loads,** where they share a `counted_at`. Both got a 201, and the one that was delivered left the statement.
- **A load on a truck that's never heard again can't be settled.** It stays `aboard`, gets a 409, isn't in the statement, and doesn't hold up signing.
- **Carryback from before a truck's first reading is paid for.** 70 t that was tipped at waste became a line.
- **A truck that changes hands takes its past pay along.** The signed shift shows its loads as a change against the old contractor.
- **A full truck that stands at a shovel for 50 minutes,** as under a breakdown, makes the verdict `trucks`.

### Tried, and found right
- The ticket's six cases. Route figures against a plain count and median, on about 20,000 cycles from 1,440 trucks with random faults, posted out of order.
- The same readings cut into shifts of 12 hours and of 13 minutes gave the same cycles, loads and shovel times. Each of those loads could be voided, and stayed void under other shift times.
- The routes with no token, a wrong one, a truck's, a contractor's and a dispatcher's. Odd times, numbers, names and JSON, repeated posts, and an `Idempotency-Key`.
- Eight callers at once posting, settling and signing, a kill and a restart, and a change of time zone over a signed shift and a clock change.
- A shift of 100 trucks and 6,000 loads, whose reports took at most 0.15 s, and a batch of 1,000 late readings spread over a week.
