# Haul truck cycle times

At an open-pit mine, trucks shuttle between the shovels that fill them and the dumps where they tip. This HTTP service works out from the trucks' own readings how much was hauled, where the time went, and whether production was held up by trucks or by shovels. Dispatchers can see the whole mine, settle doubtful loads and sign off each shift's statement. Contractors can see only their own trucks.

Each truck posts *readings* as it works. A reading has the time, the truck's speed, the weight in its tray, whether the tray is raised, and the name of the zone that the truck is in, which may be left out. Readings may be late, out of order or missing, and weights may jitter. A report is worked out afresh from all the readings so far.

## A first run

Build the server, and start it with one dispatcher, called dee:

    stet build
    TOKEN=$(openssl rand -hex 16)
    DISPATCHERS=dee:$TOKEN tmp/main &
    curl -s --retry 10 --retry-connrefused 127.0.0.1:8080/healthz

Describe a mine that has one shovel, a place to line up for it, one dump and two trucks:

    call() { curl -s -H "Authorization: Bearer $1" -X "$2" "127.0.0.1:8080$3" ${4:+--json "$4"}; echo; }
    call $TOKEN PUT /zones/S1 '{"kind":"shovel"}'
    call $TOKEN PUT /zones/S1-line '{"kind":"approach","to":"S1"}'
    call $TOKEN PUT /zones/crusher '{"kind":"dump"}'
    call $TOKEN PUT /trucks/T1 '{"capacity_tonnes":220,"contractor":"acme"}'
    call $TOKEN PUT /trucks/T2 '{"capacity_tonnes":220}'

Give each truck a key, and post its readings with that. T2 gets to the shovel's line first, but T1 is loaded before it:

    drive() {
      key=$(call $TOKEN POST /keys '{"holder":{"truck":"'$1'"}}' | sed 's/.*"token":"\([^"]*\)".*/\1/')
      while read clock speed tonnes zone tray; do
        call $key POST /readings '{"readings":[{"at":"2027-01-04T'$clock':00Z","speed_kph":'$speed',
          "payload_tonnes":'$tonnes',"zone":"'$zone'","tray_raised":'$tray'}]}'
      done
    }
    drive T1 <<END
    08:00 30 0     ramp    false
    08:02 0  110   S1      false
    08:03 0  218.4 S1      false
    08:04 25 218.4 ramp    false
    08:06 25 218.4 ramp    false
    08:08 0  140   crusher true
    08:09 30 1.5   ramp    false
    END
    drive T2 <<END
    08:00 30 0     ramp    false
    08:01 0  0     S1-line false
    08:03 0  0     S1-line false
    08:04 0  100   S1      false
    08:05 0  205   S1      false
    08:06 25 205   ramp    false
    08:08 25 205   ramp    false
    08:10 0  130   crusher true
    08:11 30 0     ramp    false
    END

A report is for the shift that has the time in `?at=`, or else for the one that's under way. The replies below leave out their `shift`, which has its start and end.

### How much was hauled

    call $TOKEN GET '/tonnage?at=2027-01-04T08:00:00Z'

```json
{"routes":[{"shovel":"S1","dump":"crusher","loads":2,"tonnes":423.4}],"unresolved":[]}
```

A *route* is a shovel and a dump, and its shovel is null if the loading was missed. Each load counts in the shift when it was dumped. A load that wasn't seen to reach a dump is on no route, and is listed as `unresolved` with a `reason`:

| Reason | What happened | It's listed in the shift when it was |
|-|-|-|
| `tipped_outside_dump` | The truck tipped somewhere that isn't a registered dump. | tipped |
| `dump_missed` | The truck was next heard without the load. | first seen to be gone |
| `aboard` | The load is still on a truck that has been silent for 10 minutes. | last seen |

### Where the time went

    call $TOKEN GET '/cycles?at=2027-01-04T08:00:00Z&truck=T2'

```json
{"cycles":[{"truck":"T2","shovel":"S1","dump":"crusher","tonnes":205.0,
  "counted_at":"2027-01-04T08:10:00Z","start":"2027-01-04T08:00:00Z","end":"2027-01-04T08:11:00Z",
  "seconds":660,
  "phase_seconds":{"returning":60,"queuing":120,"loading":120,"hauling":240,"dumping":60,"stopped":60,"unobserved":0},
  "route_cycles":2,"route_median_seconds":540}]}
```

A *cycle* runs from the end of one dump to the end of the next, and a truck's first runs from its first reading. It's listed in the shift that has `counted_at`, which is when its load counts. A load that's still on its truck has no cycle yet. The phases add up to the cycle's `seconds`:

| Phase | The truck was |
|-|-|
| `returning` | driving empty. |
| `queuing` | waiting for a shovel or a dump while another truck was loading or dumping there. |
| `loading` | being filled by a shovel. |
| `hauling` | driving with its load. |
| `dumping` | tipping its load. |
| `stopped` | standing for any other reason. |
| `unobserved` | silent for over 2 minutes. Over a shorter gap, a reading holds until the next. |

T2 stood in line for three minutes. The two in which T1 was being loaded are `queuing`, and the one before that is `stopped`.

The last two figures say what's usual. `route_cycles` is how many cycles the fleet made on this route in the shift, including this one, and `route_median_seconds` is the median of their `seconds`. Of a middle two it's the lower, which here is T1's.

### Who held up production

    call $TOKEN GET '/shovels?at=2027-01-04T08:00:00Z'

```json
{"verdict":{"held_up_by":"trucks","loading_seconds":240,"shovel_waited_seconds":300,"trucks_waited_seconds":180},
 "shovels":[{"id":"S1",
  "verdict":{"held_up_by":"trucks","loading_seconds":240,"shovel_waited_seconds":300,"trucks_waited_seconds":180},
  "truck_seconds_queuing":120,
  "periods":[
   {"start":"2027-01-04T06:00:00Z","end":"2027-01-04T08:00:00Z","activity":"unobserved"},
   {"start":"2027-01-04T08:00:00Z","end":"2027-01-04T08:01:00Z","activity":"out_of_use"},
   {"start":"2027-01-04T08:01:00Z","end":"2027-01-04T08:02:00Z","activity":"idle_with_trucks"},
   {"start":"2027-01-04T08:02:00Z","end":"2027-01-04T08:04:00Z","activity":"loading_with_queue"},
   {"start":"2027-01-04T08:04:00Z","end":"2027-01-04T08:06:00Z","activity":"loading"},
   {"start":"2027-01-04T08:06:00Z","end":"2027-01-04T08:11:00Z","activity":"waiting_for_trucks"},
   {"start":"2027-01-04T08:11:00Z","end":"2027-01-04T18:00:00Z","activity":"unobserved"}]}]}
```

The shovel waited 300 seconds for trucks, and trucks waited 180 for the shovel, so production was held up by `trucks`. The verdict names whichever was waited for longer by the clock, however many trucks were in line. It's `neither` if the two are within 5% of the working time, which is the time spent loading or waiting. The first verdict is the whole mine's. `truck_seconds_queuing` adds up every truck's queuing for that shovel.

| Activity | What it means | Who waited |
|-|-|-|
| `loading` | It was filling a truck, with none in line. | nobody |
| `loading_with_queue` | It was filling a truck, with another in line. | trucks |
| `idle_with_trucks` | It wasn't loading, though a truck was there that was empty or had more to take on. | trucks |
| `waiting_for_trucks` | It had no truck to fill. | the shovel |
| `out_of_use` | It had had no truck to fill for an hour. | nobody |
| `unobserved` | No truck in the mine was reporting. It's so too for up to 10 minutes after one falls silent near the shovel, unless another is loading. | nobody |

### What each contractor is owed

A shift's *statement* has its loads by contractor, along with what dispatchers have settled. This voids T1's load, and signs the shift. The reply is the signed statement, whose only line is T2's:

    call $TOKEN POST /settlements '{"truck":"T1","counted_at":"2027-01-04T08:08:00Z","note":"scale test","void":true}'
    call $TOKEN POST /statement/sign '{"at":"2027-01-04T08:00:00Z"}'

Stop the server with `kill $!`. Its data stays in the folder `data`.

## What's proved, in short

It's proved that a shift's tonnage has each finished load that was found just once, that a cycle's phases add up to its length, and that a contractor's tonnage and cycles are only those of their own trucks. Signing in is only tested. So is finding the loads and the phases in the readings, which can go wrong in the ways that [Limits](#limits) lists. [The last section](#whats-proved-and-whats-only-tested) goes through each rule.

## Settings

| Setting | Default | What it is |
|-|-|-|
| `DISPATCHERS` | required | `name:token` pairs, with commas between them |
| `TIME_ZONE` | UTC | The mine's time zone, such as `Australia/Perth` |
| `SHIFT_STARTS` | `06:00,18:00` | When shifts begin, in local time |
| `HOST`, `PORT`, `HOSTS` | `127.0.0.1`, `8080` | Where it listens, and the names that it answers to |
| `DATA` | `data` | The folder for its data |

## Requests

| Request | Who may send it | What it does |
|-|-|-|
| `PUT /zones/:id`, `GET /zones` | dispatchers | A zone is a `shovel`, a `dump`, an `approach` where trucks line up for one of those, or a `road`. Unlisted zones are roads. |
| `PUT /trucks/:id` | dispatchers | Registers a truck. Leave out `contractor` for the mine's own. |
| `POST /keys`, `GET /keys`, `DELETE /keys/:id` | dispatchers | A key's holder is `{"truck":"T1"}` or `{"contractor":"acme"}`. Its token is shown once. |
| `POST /readings` | trucks | Takes up to 1,000, in any order. The reply counts those `accepted` and `repeated`, and lists those `rejected`. A bad one costs none of the others. |
| `GET /trucks` | dispatchers, contractors | Lists the trucks that the caller may see. |
| `GET /tonnage` | dispatchers, contractors | Gives loads and tonnes by route, and the unresolved loads. |
| `GET /cycles` | dispatchers, contractors | Lists the cycles. `?truck=T1` picks one truck. |
| `GET /shovels` | dispatchers | Shows who waited for whom. |
| `GET /statement` | dispatchers, contractors | Shows what each contractor hauled. `?revision=1` picks a signed revision. |
| `POST /settlements`, `DELETE /settlements/:id` | dispatchers | Settles a load, or withdraws a settlement. |
| `POST /statement/sign` | dispatchers | Takes `{"at":…}`, and replies with that shift's statement. |
| `GET /healthz` | anyone | Says that the server is up. |

## Settling and signing

The other reports show only what was observed. A statement adds what dispatchers have settled:

| Part | What it has |
|-|-|
| `lines`, `totals` | Loads and tonnes by contractor, truck, shovel and dump, and by contractor. A load is there if it has an observed or settled dump, and isn't void. |
| `incomplete` | The loads that still lack a shovel or a dump, and aren't void or `aboard`. |
| `settlements` | Those that were made for the shift, or now follow a load in it. Each is `applied`, `withdrawn`, or `lapsed` if it no longer has any effect. |
| `signed` | Null, or the `revision`, `by` and `at`. |
| `changes` | Today's lines minus the signed ones. |

A settlement names a load by its `truck` and exact `counted_at`. It has a `note` of 1 to 200 characters, and either `"void":true` or one or both of `shovel` and `dump`. It gets a 409 if the load is `aboard`, already has a settlement, or has an observed value for a field that's given.

A shift can be signed once it has ended, and no incomplete load lacks a dump. Its `lines` and `totals` are then fixed, and whatever alters them later is in `changes`. Signing again makes the next revision, if there are any changes. If shift times change, a signed statement keeps its start and end, and other statements are cut short where they meet it.

A contractor sees the lines, totals and changes that bear their name, and their present trucks' incomplete loads and settlements.

## Limits

Where the readings can't tell what happened, the service goes by a simple rule, which is sometimes wrong. Look for the heading that says what happened: the rule comes first, and its limits are listed below it. NOTES.md has the finer rules. Both use these words:

| Word | What it means |
|-|-|
| standing | The truck's speed is under 2 km/h. |
| laden | The truck has at least 15% of its capacity in its tray. |
| load | A load is at least 25% of capacity. Anything lighter is taken for mud, and is in no report. |
| bucket | This is one scoop from a shovel, which is taken to be at least 9% of capacity. |
| the same weight | Two weights are the same if they're less than a bucket apart. |
| haul | This is the drive with a load, from the shovel to the tip. |
| tip | The truck raises its tray, and the load falls out. |
| aboard | A load is aboard from its first laden reading until its last, or until its tip ends if that's later. |
| carryback | This is material that sticks in the tray after a tip. |
| silence | This is a gap of over 2 minutes between a truck's readings. |
| wild weight | This is a wrong weight in a reading, far from the true one. |

### Material sticks in the tray

A truck that tips, and drives away with **less than half** of its load's weight, has dumped that load. One that drives away with half or more still has it aboard. If under half turns up after missed messages, however long, the load is `dump_missed`.

What's left is carryback. It's never a load, even if it's tipped out later, and nothing is taken off a load's weight for it. A truck with only carryback is empty, and its loading begins with the first bucket on top.

- A truck that keeps half or more, and is then loaded again, has one load for two trips.
- Carryback of 25% of capacity or more can pass for a load, if it's tipped out, in three cases:
  - Wrong low readings at a shovel made it seem to have fallen off.
  - The load that left it came before the truck's first reading.
  - A sensor has flickered for days since that load.

### A load takes two tips

Two tips in one visit to a dump are one load.

- A load is underweighed if it's tipped in two visits, or first heard partway through its tip.
- If half or more is left after the first dump, and is tipped at another, the second gets the whole load.

### A truck is silent for a long time

A truck that's silent on the haul for over 15 minutes, and comes back laden, has the same load only if it was last heard standing and has the same weight. Otherwise the first is `dump_missed` as the silence ends, and the second is a load whose loading was missed.

- One load that's driven through such a silence is listed as two. So is a parked one whose last two readings said empty.
- Two loads are taken for one if the silence is shorter, begins in a shovel's own zone, or lies between a stop and the same weight.
- A second load of under half of the first is taken for its carryback.

### A truck is silent for a few minutes

- A laden truck that stands at a shovel after a silence can gain an extra `dump_missed`. That holds up signing, and giving it a dump would pay for the load twice.
- If the weight goes in a gap of up to 2 minutes, the load can go to a dump that the truck only drove through.

### A load is heard only briefly

A truck that was empty has a load if it's then heard between two silences in at least four readings, however close together, that agree on a load's weight. If it's next heard empty, and no dump was observed, the load is `dump_missed`.

- Four wrong weights that agree are a load.
- A real load that's heard for under a minute is lost if it has fewer readings, or a gap of 2 minutes or less on one side, unless its shovel or its tip was seen.

### A load seems dumped, and its weight comes back

It's the same load if the same weight as on its haul is back within 5 minutes of the last laden reading, and stays for a minute, give or take 30 seconds of wild weights. There may be at most three low readings in between, and no reading at a shovel.

- Past any of those, a load that only seemed dumped counts twice. At a reading a second, four seconds of low weights are enough.
- Within them, a real dump and an equal load from a stockpile count as one.
- Two low readings at a shovel split a load, as when a full truck is switched on there. It gains an extra `dump_missed`, and the real load is credited to that shovel.

### One weight is wild

If a load's readings on both sides of one reading have the same weight, they outvote it, even across a gap.

- If the haul wasn't heard, the tonnes can still be set by:
  - two wild weights in a row,
  - the load's first or last reading,
  - or one of up to 120% of capacity just before a gap, if it makes the real load look like carryback.
- A load that's heard full just once is outvoted too, if a bucket before it and the middle of its tip happen to agree.

### A scale is broken

- A scale that's dead, stuck or steadily wrong gives no warning. A dead one gives no loads, and a stuck one can make many trips into one.
- A dispatcher can't add a load that was lost, or correct a weight.

### A zone drops out at a shovel

A truck that was standing at a shovel is still there, until it moves or tips.

- One that drives off unheard, and stands with no zone within 2 minutes, seems to be at the shovel.
- One that comes out of a silence with no zone has left, unless the shovel's zone comes back before anything else changes.

### Zones are missing, stuck or wrong

A load that a truck holds for at least a minute and then tips is a load, whatever zones it reports. Outside a dump, it's `tipped_outside_dump`.

- A zone that sticks at a dump gives it the load.
- A wrong weight that lasts a minute, and ends near a raised tray, is a load too.
- A load that comes and goes in one zone is lost if:
  - it's held for under a minute,
  - the truck is heard throughout and its tray never reads up,
  - or it's never driven, and is within a minute or three readings of another.
- With no shovel's zone, a load can be underweighed if it's moved part full, or tipped straight after its last bucket.
- With no shovel's zone, a load can be taken for the last one if it adds under 15% of capacity to carryback, or if there's carryback and the tray stays up.

### One zone or tray reading is wrong

One reading's zone or tray never makes two loads of one, where the truck is heard throughout and its weight falls only once.

- It can still give the load a wrong shovel or dump.
- Beside a silence, or together with wild weights, it can still make two loads.
- A truck that really dumps and is loaded as heavily again, all within 2 minutes unheard, can have one load for two.

### A tray stays up

If a truck is heard standing with its tray up as the weight goes, that stop is its tip, and no other stop is.

- If the weight goes on the move, or in a gap with no such stop on either side, the load goes to the first dump where the truck stood with its tray up. A burst of wild weights can make it seem to go so.
- A haul with the tray up all the way is weighed as one that wasn't heard.

### A shovel is slow, or breaks down

A truck that stands in a shovel's zone with under 75% of its capacity has buckets to come, so the shovel isn't waiting for trucks.

- A shovel that breaks down over a load of 75% or more, with nobody in line, is `waiting_for_trucks` unless another bucket comes.
- A light load that's finished, and parked there, blames the shovel.
- A slow shovel whose scoops are under 9% of capacity is shown as `idle_with_trucks` for part of its loading.
- In a clean tray, a first bucket of under 15% of capacity isn't loading. With a small shovel its time is `idle_with_trucks`, which leans the verdict toward `shovels`.

### Comparing a cycle with its route

A cycle that lacks an observed shovel or dump has null for `route_cycles` and `route_median_seconds`, and counts toward no route. Late readings change those figures. Settlements, voids, signing and `?truck=` don't.

- Every other cycle counts, even if it's a truck's first, or has long stops or unobserved seconds.
- **For a contractor, the fleet is just their own trucks,** since they may read no others' figures. So a contractor and a dispatcher can see different figures beside the same cycle, and a contractor with one truck has only its own cycles to compare.

### Readings arrive after a load is settled

These rules apply then, as they do if a zone or a capacity is corrected. Nothing announces that a settlement has lapsed, or that a signed shift has changes. They show only in its statement.

**A settlement follows whichever load was aboard** at the time of its own load's last laden reading, even to another shift.

- If one load turns out to be two, it follows only the later, and the earlier needs its own.
- If two turn out to be one, a dump that was settled for the first goes to the whole.
- It lapses if no load was aboard then, or for as long as that load is still `aboard`.

**An observed shovel or dump outranks a settled one.**

- A wrong observation can't be corrected by a settlement, though the load can be voided.

**A void holds only while the load's shovel, dump and `counted_at` are as they were.** A change to its weight alone doesn't end it.

- One late reading that moves `counted_at` by a second ends it. The load then counts again, or is incomplete, until the void is withdrawn and made afresh.

**If several settlements come to one load, none applies.**

- That's so even if they agree, or one had lapsed. Withdraw all but one, and that one can apply again.

### Two loads count in the same second

Two of a truck's loads can share a `counted_at`, as when it comes out of a long silence already tipping. A settlement then goes to the earlier of those that wouldn't refuse it.

- A settlement can't say which it means. One that suits both, as a void does, reaches the later only once the earlier has a settlement.
- **A void that's sent twice voids both.** To void just the later, send the void twice and withdraw the first.

### A load can't be settled

- A load on a truck that's never heard again stays `aboard`. It can't be settled, isn't in the statement, and doesn't hold up signing.
- After a capacity is corrected, a long-parked truck's settlement can be refused as `over_cpu`. Putting the old capacity back lets it through.

### A truck changes hands

A truck's present contractor sees all of its past, with its settlements and their notes, but not the lines that were signed under another's name.

- Each signed shift shows its loads as a change from one contractor to the other, and signing again moves them. To keep the past apart, register the truck under a new name.

### The data is damaged

- If the server is killed, and the end of its journal in the data folder is then cut off, what was there is lost. The server starts, says in its log that it removed some bytes, and answers from what's left. After a clean stop, it refuses to start.

## What's proved, and what's only tested

A proof covers every input, where a test tries some. The proofs cover calls that return, and take the store's word for its rows. A *stint* is a run of a truck's readings in which it does one thing, and a *page* is ten minutes of stints, stored for reports to read.

### Proved

Three gaps apply throughout:
- **Finding the loads is only tested.** The proofs are about the loads that were found in the readings. They don't show that every real load is found, or found once, with the right weight, shovel, dump and times. A load that isn't found is in no report, not even as unresolved. [Limits](#limits) has cases.
- **Each proof is about one shift.** That a request gets the right shift, and that neighboring shifts agree on a load, are only tested.
- **Signing in is only tested,** as is passing the right caller to the code that makes a reply.

| Rule | What else is only tested |
|-|-|
| A truck's loads are in order and don't overlap. Each counts at a time between its loading and the end of its dumping. | |
| A shift's tonnage has each of its loads once, for every truck that the caller may see, except those still on their way. Each is on its own route or is listed as unresolved. A route is listed once, with just its own loads and tonnes. | The details that are shown for an unresolved load. |
| A load's destination is a registered dump in which its truck was seen. A load without one is unresolved. | That the truck was there when the load went. |
| Outvoting a wild weight changes only a single reading, and never its time, zone, speed or tray. | Which readings are outvoted, and with what weight. |
| Filling in a lost zone never changes a zone that the truck gave, and only ever puts the truck at a shovel. | When a zone is filled in, and with which shovel. |
| Each finished load has one cycle, and a cycle's phases add up to its length. | Which phase a second belongs to. |
| `route_cycles` and `route_median_seconds` are the count and the lower median of the shift's cycles on that route. They're from all the trucks that the caller may see and no others, with or without `?truck=`. In one reply, a route's cycles all have the same two figures. A cycle that lacks a shovel or a dump has null in both. | That late readings change the figures, and that settlements, voids and signing don't. |
| A stop is queuing for just the seconds in which a truck was loading or dumping at the same site. Marking it loses no time, and changes no other phase. | Telling from the readings who was stopped, loading or dumping, and where. Gathering that from the other trucks, and putting the result in the reports. |
| A shovel's periods cover the time that's reported on, with no gap or overlap. Each has the activity that's given above for what the trucks were doing at every second of it. The seconds of queuing and waiting add up, and the verdict follows from them. | What the trucks were doing, and putting those figures in the reply. |
| Allowing for carryback can only make a truck count as empty. It never does if the truck has at least half of the most that it has weighed, plus 15% of its capacity. It always does as the truck drives off from a *plain dump*, which is defined below. | That the truck stays empty after that first stint, and that its carryback never counts as a load. Every other kind of dump, such as a missed one, or one where the truck lingers. |
| `/trucks`, `/cycles` and `/tonnage` answer only dispatchers and contractors. A contractor's reply has only their own trucks' figures, though other trucks decide which of their stops were queuing. `/cycles` refuses to pick another's truck, as it does an unknown one. `/tonnage` doesn't even ask for another's pages. | That those two refusals read the same, and that asking for one truck's pages fetches no other's. |
| A load is aboard at its own last laden reading, and no other load of that truck is aboard then. | That a settlement is matched to the load that was aboard at that time. |
| A settlement never changes a load's weight or contractor, or overrides an observed shovel or dump. A load with no observed dump is on a line just when it has gone, and its only settlement gives a dump. A load with an observed dump is left off just when its only settlement is a void, and its shovel, dump and `counted_at` haven't changed since. | A settled shovel, the refusals, `incomplete` and each settlement's status. |
| As a statement is worked out, each load that counts goes once into the lines for its contractor, truck, shovel and dump. The signed lines plus the changes come to today's lines. Each contractor's total is the sum of their lines. | That signing saves today's lines, and that the reply carries these lines and changes, for the right revision. The order of the lines, and that none is split in two. |
| `/statement` answers only dispatchers and contractors. A contractor's has only the lines, totals and changes that bear their name, and their own trucks' incomplete loads and settlements. It doesn't ask for another's pages. | |

In a *plain dump*, the truck is heard, and laden, from its last bucket to the end of its tip, with no other shovel or rise in weight on the way. Its next stint is over two minutes of driving outside any dump. What it has left is under half of each weight on the haul, and under 60% of its capacity. The proofs on carryback go by the weights as they are once wild ones have been outvoted.

### Checked as it runs

These are checked on every write:
- Only dispatchers change zones, trucks, keys and settlements, and only they sign.
- A signed revision is never changed or removed.
- A reading is added by its own truck, and never changed.
- A page that's written is just what its readings give, none is removed, and no reading is added without its page.

Every report checks that the stints and phases that it works from are in order of time, which the proofs rely on.

### Only tested

A *drawn* case is one that a test makes up at random.
- Drawn shifts give just what was hauled, whether a loading is interrupted, topped up or unheard, with any carryback under half, and with either constant jitter or single wild weights in one reading of ten. Bursts of up to three wild weights are tried one at a time.
- A truck is loading at each bucket, and for no more than two minutes after one. A load is credited to no other place than where its truck stood with the tray up as the weight went, however long the tray stays up.
- Drawn trips keep each load once, with its weight, whatever zones they report. No one wrong zone or tray reading in them adds or loses a load.
- The rules for a long silence, a load that seems dumped, a zone that drops out and a part load hold on drawn cases, and on each side of their limits. No shovel waits for trucks while one stands in its zone under 75% full, unless that's only a burst of low weights.
- A wild weight is outvoted on drawn hauls that are barely heard. Between two silences, four readings that agree are a load, and on a road fewer aren't.
- A malformed reading is never stored, and changes nothing for the others in its batch.
- A day of flickering sensors doesn't hold up a report.
- Missed messages are tolerated, and the order of arrival doesn't matter.
- No reply to a contractor depends on whether another has a truck, or on what it hauled while theirs weren't waiting for it.
- Readings stored by an earlier release give today's figures. A test fails if a fixed sample of readings gives other pages and `stints.edition` hasn't gone up.
- Statements match a plain model through drawn late readings, settlements, withdrawals, signings, changes of hands and changes of shift times. Over them all, lines plus changes count each load once, and signed lines and totals stay as they were.
- However shift times change, each second is in one statement.
- Dispatchers who race settle a load once, and make no needless revision.
- Shifts are right across clock changes, and accepted readings and signed revisions outlast crashes and disk faults.
