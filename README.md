# Haul truck cycle times

An HTTP service that cuts mine truck telemetry into cycles, and shows whether trucks or shovels are holding up production. Dispatchers settle doubtful loads, and sign off each shift's statement.

## Running it

    stet build
    export TOKEN=$(openssl rand -hex 16)
    DISPATCHERS=dee:$TOKEN tmp/main &

| Setting | Default | |
|-|-|-|
| `DISPATCHERS` | required | `name:token` pairs, with commas between them |
| `TIME_ZONE` | UTC | the mine's, such as `Australia/Perth` |
| `SHIFT_STARTS` | `06:00,18:00` | in local time |
| `HOST`, `PORT`, `HOSTS` | `127.0.0.1`, `8080` | where it listens, and the names that it answers to |
| `DATA` | `data` | the folder for its data |

Describe the mine, give a truck a key, post a trip, and read the shift's tonnage:

    call() { curl -s -H "Authorization: Bearer $1" -X "$2" "127.0.0.1:8080$3" ${4:+--json "$4"}; }
    call $TOKEN PUT /zones/S1 '{"kind":"shovel"}'
    call $TOKEN PUT /zones/S1-line '{"kind":"approach","to":"S1"}'
    call $TOKEN PUT /zones/crusher '{"kind":"dump"}'
    call $TOKEN PUT /trucks/T1 '{"capacity_tonnes":220,"contractor":"acme"}'
    KEY=$(call $TOKEN POST /keys '{"holder":{"truck":"T1"}}' | sed 's/.*"token":"\([^"]*\)".*/\1/')
    call $KEY POST /readings '{"readings":[
      {"at":"2027-01-04T08:00:00Z","speed_kph":0,"payload_tonnes":60,"zone":"S1","tray_raised":false},
      {"at":"2027-01-04T08:02:00Z","speed_kph":25,"payload_tonnes":218.4,"zone":"ramp","tray_raised":false},
      {"at":"2027-01-04T08:04:00Z","speed_kph":0,"payload_tonnes":140,"zone":"crusher","tray_raised":true},
      {"at":"2027-01-04T08:05:00Z","speed_kph":30,"payload_tonnes":1.5,"zone":"ramp","tray_raised":false}]}'
    call $TOKEN GET '/tonnage?at=2027-01-04T08:00:00Z'

The last reply has `"routes":[{"shovel":"S1","dump":"crusher","loads":1,"tonnes":218.4}],"unresolved":[]`.

## Routes

| Route | Who | |
|-|-|-|
| `PUT /zones/:id`, `GET /zones` | dispatchers | A zone is a `shovel`, a `dump`, an `approach` where trucks line up for one of those, or a `road`. Unlisted zones are roads |
| `PUT /trucks/:id` | dispatchers | Leave out `contractor` for the mine's own trucks |
| `POST /keys`, `GET /keys`, `DELETE /keys/:id` | dispatchers | The holder is `{"truck":"T1"}` or `{"contractor":"acme"}`. The token is shown once |
| `POST /readings` | trucks | Up to 1,000, in any order. The reply counts those `accepted` and `repeated`, and lists those `rejected`. A bad one, even if it's `malformed`, costs none of the others |
| `GET /trucks` | dispatchers, contractors | The trucks that the caller may see |
| `GET /tonnage` | dispatchers, contractors | Loads and tonnes by route, and the unresolved loads |
| `GET /cycles` | dispatchers, contractors | Each cycle, with its seconds in each phase and what's usual for its route. `?truck=T1` picks one truck |
| `GET /shovels` | dispatchers | Each shovel's periods of loading and waiting, and whether it and the mine are `held_up_by` `trucks`, `shovels` or `neither` |
| `GET /statement` | dispatchers, contractors | What each contractor hauled, as observed or settled. `&revision=1` picks a signed revision |
| `POST /settlements`, `DELETE /settlements/:id` | dispatchers | Settles a load, or withdraws a settlement |
| `POST /statement/sign` | dispatchers | Takes `{"at":…}`, and replies with that shift's statement |
| `GET /healthz` | anyone | |

A report is for the current shift, or with `?at=` for the shift that has that time. NOTES.md says how phases and loads are inferred.

## What's usual for a route

A route is an observed shovel and an observed dump. Each cycle in `/cycles` has two figures to compare its `seconds` with:

| Field | |
|-|-|
| `route_cycles` | How many cycles the fleet made on its route in its shift, including this one |
| `route_median_seconds` | The median of those cycles' `seconds`. For an even count, it's the lower of the middle two |

A cycle that lacks a shovel or a dump has null in both, and counts toward no route. Every other counts, even if it's a truck's first or has long stops or unobserved seconds. Late readings change the figures. Settlements, voids, signing and `?truck=` don't.

**For a contractor, the fleet is just their own trucks,** since they may read no others' figures. So on a shared route, a contractor and a dispatcher can see different figures beside the same cycle, and a contractor with one truck has only its own cycles to compare.

## Settling and signing

The other reports show only what was observed. A statement adds what dispatchers have settled:

| Part | |
|-|-|
| `lines`, `totals` | Loads and tonnes by contractor, truck, shovel and dump, and by contractor. A load is there if it has an observed or settled dump, and isn't void |
| `incomplete` | The loads that still lack a shovel or a dump, and aren't void or aboard |
| `settlements` | Those that were made for the shift, or now follow a load in it. Each is `applied`, `lapsed` or `withdrawn` |
| `signed` | Null, or the `revision`, `by` and `at` |
| `changes` | Today's lines minus the signed ones |

A settlement names a load by its `truck` and exact `counted_at`. It has a `note` of 1 to 200 characters, and either `"void":true` or one or both of `shovel` and `dump`. It gets a 409 if the load is aboard, already has a settlement, or has an observed value for a field that's given. This voids the load above, and signs its shift:

    call $TOKEN POST /settlements '{"truck":"T1","counted_at":"2027-01-04T08:04:00Z","note":"scale test","void":true}'
    call $TOKEN POST /statement/sign '{"at":"2027-01-04T08:00:00Z"}'

Two of a truck's loads can share a `counted_at`, as when it comes out of a long silence already tipping. A settlement then goes to the earlier of those that wouldn't refuse it. The limit is that it can't say which it means: one that suits both, as a void does, reaches the later only once the earlier has a settlement, and **a void that's sent twice voids both**. To void just the later, send the void twice and withdraw the first.

A shift can be signed once it has ended, and no incomplete load lacks a dump. Its `lines` and `totals` are then fixed, and whatever alters them later is in `changes`. Signing again makes the next revision, if there are any. If shift times change, a signed statement keeps its start and end, and others are cut short where they meet it.

A contractor sees the lines, totals and changes that bear their name, and their present trucks' incomplete loads and settlements. So when a truck changes hands, each signed shift shows its loads as a change from one contractor to the other, and signing again moves them. To avoid that, register it under a new name.

Readings may arrive after a load is settled. These rules then apply, as they do if a zone or a capacity is corrected:

| Rule | Its limit |
|-|-|
| **A settlement follows whichever load was aboard** at the time of its own load's last laden reading, even to another shift. | If one load turns out to be two, it follows only the later, and the earlier needs its own. If two turn out to be one, a dump that was settled for the first goes to the whole. It lapses if no load was aboard then, or for as long as that load is still `aboard`. |
| **An observed shovel or dump outranks a settled one.** | A wrong observation can't be corrected by a settlement, though the load can be voided. |
| **A void holds only while the load's shovel, dump and `counted_at` are as they were.** | One late reading that moves `counted_at` by a second ends it. The load then counts again, or is incomplete, until the void is withdrawn and made afresh. A change to its weight alone doesn't end it. |
| **If several settlements come to one load, none applies.** | That's so even if they agree, or one had lapsed. Withdraw all but one, and that one can apply again. |

Nothing announces that a settlement has lapsed, or that a signed shift has changes. They show only in its statement.

## Material that sticks in the tray

A truck that tips, and drives away with **less than half** of its load's weight, has dumped that load. One that drives away with half or more still has it aboard. If a truck falls silent with a load, and comes back to a shovel with less than half, the load is unresolved as `dump_missed`.

What's left is carryback. It's never a load, even if it's tipped out later, and nothing is taken off a load's weight for it. A truck with only carryback is empty, and its loading begins with the first bucket on top.

Carryback of 25% of capacity or more can pass for a load, if it's tipped out, in three cases: wrong low readings at a shovel made it seem to have fallen off, the load that left it came before the truck's first reading, or a sensor has flickered for days since that load.

## When the readings can't tell

The service then goes by a simple rule, and each has its limit. *The same weight* is less than a bucket apart, which is 9% of the truck's capacity.

| Rule | Its limit |
|-|-|
| **A long silence.** A truck that's silent on the haul for over 15 minutes, and comes back laden, has the same load only if it was last heard standing and has the same weight. Otherwise the first is `dump_missed`, and the second is a load whose loading was missed. | One load that's driven through such a silence is listed as two, as is a parked one whose last two readings said empty. Two loads are taken for one if the silence is shorter, begins in a shovel's zone, or lies between a stop and the same weight. A second load of under half of the first is taken for its carryback. |
| **A load that seems dumped.** It's the same load if the same weight is back within 5 minutes of the last laden reading and stays for a minute, with at most three low readings between and none at a shovel. | Past any of those, a load that only seemed dumped counts twice. Within them, a real dump and an equal load from a stockpile count as one. |
| **A zone that drops out.** A truck that was standing at a shovel is still there, until it moves or tips. | One that drives off unheard, and stands with no zone within 2 minutes, seems to be at the shovel. One that comes out of a silence with no zone has left, unless the shovel's zone comes back before anything else changes. |
| **A part load.** A truck that stands in a shovel's zone with under 75% of its capacity has buckets to come, so the shovel isn't waiting for trucks. | A shovel that breaks down over a load of 75% or more, with nobody in line, is `waiting_for_trucks` unless another bucket comes. A light load that's finished, and parked there, blames the shovel. |
| **Zones that are missing, stuck or wrong.** A load that a truck holds for at least a minute and then tips is a load, whatever zones it reports. Outside a dump, it's `tipped_outside_dump`. | A zone that sticks at a dump gives it the load. A wrong weight that lasts a minute, and ends near a raised tray, is a load too. A load that comes and goes in one zone is lost if it's held for less, if the truck is heard throughout and its tray never reads up, or if it's never driven and is within a minute or three readings of another. With no shovel's zone, a load can be underweighed if it's moved part full, or tipped straight after its last bucket. It can be taken for the last one if it adds under 15% of capacity to carryback, or if there's carryback and the tray stays up. |
| **One wrong zone or tray.** One reading's zone or tray never makes two loads of one, where the truck is heard throughout and its weight falls only once. | It can still give the load a wrong shovel or dump. Beside a silence of over 2 minutes, or together with wild weights, it can still make two. A truck that really dumps and is loaded as heavily again, all within 2 minutes unheard, can have one load for two. |
| **A tray that stays up.** If a truck is heard standing with its tray up as the weight goes, that stop is its tip, and no other stop is. | If the weight goes on the move, or in a gap with no such stop on either side, the load goes to the first dump where the truck stood with its tray up. A burst of wild weights can make it seem to go so. A haul with the tray up all the way is weighed as one that wasn't heard. |
| **One wild weight.** If a load's readings on both sides of one reading have the same weight, they outvote it, even across a gap. | If the haul wasn't heard, two wild weights in a row can still set the tonnes, as can a load's first or last reading. So can one of up to 120% of capacity just before a gap, if it makes the real load look like carryback. A load that's heard full just once is outvoted too, if a bucket before it and the middle of its tip happen to agree. |
| **A load that's heard briefly.** A truck that was empty has a load if it's then heard between two silences in at least four readings, however close together, that agree on a load's weight. If it's next heard empty, and no dump was observed, the load is `dump_missed`. | Four wrong weights that agree are a load. A real one that's heard for under a minute is still lost if it has fewer readings, or a gap of 2 minutes or less on one side, unless its shovel or its tip was seen. |

## Other limits

- After a capacity is corrected, a long-parked truck's settlement can be refused as `over_cpu`. Putting the old capacity back lets it through.
- A laden truck that stands at a shovel after a silence of over 2 minutes can gain an extra `dump_missed`.
- A load is underweighed if it's tipped in two visits, or first heard partway through its tip.
- A scale that's dead, stuck or steadily wrong gives no warning.

## What's proved, and what isn't

The proofs cover calls that return, and take the store's word for its rows. A *stint* is a run of a truck's readings in which it does one thing, and a *page* is ten minutes of stints, stored for reports to read.

**Proved**

Three gaps apply throughout:
- **Finding the loads is only tested.** The proofs are about the loads that were found in the readings. They don't show that every real load is found, or found once, with the right weight, shovel, dump and times. A load that isn't found is in no report, not even as unresolved. The limits above have cases.
- **Each proof is about one shift.** That a request gets the right shift, and that neighboring shifts agree on a load, are only tested.
- **Signing in is only tested,** as is passing the right caller to the code that makes a reply.

| Rule | What else is only tested |
|-|-|
| A truck's loads are in order and don't overlap. Each counts at a time between its loading and the end of its dumping. | |
| A shift's tonnage has each of its loads once, for every truck that the caller may see, except those still on their way. Each is on its own route or is listed as unresolved. A route is listed once, with just its own loads and tonnes. | The details that are shown for an unresolved load. |
| A load's destination is a registered dump in which its truck was seen. A load without one is unresolved. | That the truck was there when the load went. |
| Outvoting a wild weight changes only a single reading, and never its time, zone, speed or tray. | Which readings are outvoted, and with what weight. |
| Filling in a lost zone never changes a zone that the truck gave, and only ever puts the truck at a shovel. | When a zone is filled in, and with which shovel. |
| Each finished load has one cycle, and a cycle's phases add up to its length. | Which phase a second belongs to. |
| `route_cycles` and `route_median_seconds` are the count and the lower median of the shift's cycles on that route. They're from all the trucks that the caller may see and no others, with or without `?truck=`. In one reply, a route's cycles all have the same two figures. A cycle that lacks a shovel or a dump has null in both. | That late readings change the figures, and that settlements, voids and signing don't. |
| A stop is queuing for just the seconds in which a truck was loading or dumping at the same site. Marking it loses no time, and changes no other phase. | Telling from the readings who was stopped, loading or dumping, and where. Gathering that from the other trucks, and putting the result in the reports. |
| A shovel's periods cover the time that's reported on, with no gap or overlap. Each has the activity that NOTES.md gives for what the trucks were doing at every second of it. The seconds of queuing and waiting add up, and the verdict follows from them. | What the trucks were doing, and putting those figures in the reply. |
| Allowing for carryback can only make a truck count as empty. It never does if the truck has at least half of the most that it has weighed, plus 15% of its capacity. It always does as the truck drives off from a *plain dump*, which is defined below. | That the truck stays empty after that first stint, and that its carryback never counts as a load. Every other kind of dump, such as a missed one, or one where the truck lingers. |
| `/trucks`, `/cycles` and `/tonnage` answer only dispatchers and contractors. A contractor's reply has only their own trucks' figures, though other trucks decide which of their stops were queuing. `/cycles` refuses to pick another's truck, as it does an unknown one. `/tonnage` doesn't even ask for another's pages. | That those two refusals read the same, and that asking for one truck's pages fetches no other's. |
| A load is aboard at its own last laden reading, and no other load of that truck is aboard then. | That a settlement is matched to the load that was aboard at that time. |
| A settlement never changes a load's weight or contractor, or overrides an observed shovel or dump. A load with no observed dump is on a line just when it has gone, and its only settlement gives a dump. A load with an observed dump is left off just when its only settlement is a void, and its shovel, dump and `counted_at` haven't changed since. | A settled shovel, the refusals, `incomplete` and each settlement's status. |
| As a statement is worked out, each load that counts goes once into the lines for its contractor, truck, shovel and dump. The signed lines plus the changes come to today's lines. Each contractor's total is the sum of their lines. | That signing saves today's lines, and that the reply carries these lines and changes, for the right revision. The order of the lines, and that none is split in two. |
| `/statement` answers only dispatchers and contractors. A contractor's has only the lines, totals and changes that bear their name, and their own trucks' incomplete loads and settlements. It doesn't ask for another's pages. | |

In a *plain dump*, the truck is heard, and laden, from its last bucket to the end of its tip, with no other shovel or rise in weight on the way. Its next stint is over two minutes of driving outside any dump. What it has left is under half of each weight on the haul, and under 60% of its capacity. The proofs on carryback go by the weights as they are once wild ones have been outvoted.

**Checked on every write**
- Only dispatchers change zones, trucks, keys and settlements, and only they sign.
- A signed revision is never changed or removed.
- A reading is added by its own truck, and never changed.
- A page that's written is just what its readings give, none is removed, and no reading is added without its page.

**Checked on every report:** that the stints and phases that it works from are in order of time, which the proofs rely on.

**Only tested**
- Drawn shifts give just what was hauled, whether a loading is interrupted, topped up or unheard, with any carryback under half, and with either constant jitter or single wild weights in one reading of ten. Bursts of up to three wild weights are tried one at a time.
- A truck is loading at each bucket, and for no more than two minutes after one. A load is credited to no other place than where its truck stood with the tray up as the weight went, however long the tray stays up.
- Drawn trips keep each load once, with its weight, whatever zones they report. No one wrong zone or tray reading in them adds or loses a load.
- The first four rules for when the readings can't tell, on drawn cases and on each side of their limits. No shovel waits for trucks while one stands in its zone under 75% full, unless that's only a burst of low weights.
- A wild weight is outvoted on drawn hauls that are barely heard. Between two silences, four readings that agree are a load, and on a road fewer aren't.
- A malformed reading is never stored, and changes nothing for the others in its batch.
- A day of flickering sensors doesn't hold up a report.
- Missed messages are tolerated, and the order of arrival doesn't matter.
- No reply to a contractor depends on whether another has a truck, or on what it hauled while theirs weren't waiting for it.
- Readings stored by an earlier release give today's figures. A test fails if a fixed sample of readings gives other pages and `stints.edition` hasn't gone up.
- Statements match a plain model through drawn late readings, settlements, withdrawals, signings, changes of hands and changes of shift times. Over them all, lines plus changes count each load once, and signed lines and totals stay as they were.
- However shift times change, each second is in one statement.
- Dispatchers who race settle a load once, and make no needless revision.
- Shifts are right across clock changes, and accepted readings and signed revisions outlast crashes and disk faults.
