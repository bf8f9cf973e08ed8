# Haul truck cycle times

An HTTP service that cuts mine truck telemetry into cycles, and shows whether trucks or shovels are holding up production.

## Running it

    stet build
    export TOKEN=$(openssl rand -hex 16)
    DISPATCHERS=dee:$TOKEN tmp/main &

| Setting | Default | |
|-|-|-|
| `DISPATCHERS` | required | `name:token` pairs, with commas between them |
| `TIME_ZONE` | UTC | the mine's, such as `Australia/Perth` |
| `SHIFT_STARTS` | `06:00,18:00` | in local time |
| `HOST`, `PORT`, `HOSTS` | `127.0.0.1`, `8080` | where it listens, and the names that it answers to |
| `DATA` | `data` | the folder for its data |

Describe the mine, give a truck a key, post a trip, and read the shift's tonnage:

    call() { curl -s -H "Authorization: Bearer $1" -X "$2" "127.0.0.1:8080$3" ${4:+--json "$4"}; }
    call $TOKEN PUT /zones/S1 '{"kind":"shovel"}'
    call $TOKEN PUT /zones/S1-line '{"kind":"approach","to":"S1"}'
    call $TOKEN PUT /zones/crusher '{"kind":"dump"}'
    call $TOKEN PUT /trucks/T1 '{"capacity_tonnes":220,"contractor":"acme"}'
    KEY=$(call $TOKEN POST /keys '{"holder":{"truck":"T1"}}' | sed 's/.*"token":"\([^"]*\)".*/\1/')
    call $KEY POST /readings '{"readings":[
      {"at":"2027-01-04T08:00:00Z","speed_kph":0,"payload_tonnes":60,"zone":"S1","tray_raised":false},
      {"at":"2027-01-04T08:02:00Z","speed_kph":25,"payload_tonnes":218.4,"zone":"ramp","tray_raised":false},
      {"at":"2027-01-04T08:04:00Z","speed_kph":0,"payload_tonnes":140,"zone":"crusher","tray_raised":true},
      {"at":"2027-01-04T08:05:00Z","speed_kph":30,"payload_tonnes":1.5,"zone":"ramp","tray_raised":false}]}'
    call $TOKEN GET '/tonnage?at=2027-01-04T08:00:00Z'

The last reply has `"routes":[{"shovel":"S1","dump":"crusher","loads":1,"tonnes":218.4}],"unresolved":[]`.

## Routes

| Route | Who | |
|-|-|-|
| `PUT /zones/:id`, `GET /zones` | dispatchers | A zone is a `shovel`, a `dump`, an `approach` where trucks line up for one of those, or a `road`. Unlisted zones are roads |
| `PUT /trucks/:id` | dispatchers | Leave out `contractor` for the mine's own trucks |
| `POST /keys`, `GET /keys`, `DELETE /keys/:id` | dispatchers | The holder is `{"truck":"T1"}` or `{"contractor":"acme"}`. The token is shown once |
| `POST /readings` | trucks | Up to 1,000, in any order. The reply counts those `accepted` and `repeated`, and lists those `rejected` |
| `GET /trucks` | dispatchers, contractors | The trucks that the caller may see |
| `GET /tonnage` | dispatchers, contractors | Loads and tonnes by route, and the unresolved loads |
| `GET /cycles` | dispatchers, contractors | Each cycle, with its seconds in each phase. `?truck=T1` picks one truck |
| `GET /shovels` | dispatchers | Each shovel's periods of loading and waiting, and whether it and the mine are `held_up_by` `trucks`, `shovels` or `neither` |
| `GET /healthz` | anyone | |

A report is for the current shift, or with `?at=` for the shift that has that time. NOTES.md says how phases and loads are inferred.

## Material that sticks in the tray

A truck that tips, and drives away with **less than half** of its load's weight, has dumped that load. One that drives away with half or more still has it aboard. If a truck falls silent with a load, and comes back to a shovel with less than half, the load is unresolved as `dump_missed`.

What's left is carryback. It's never a load, even if it's tipped out later, and nothing is taken off a load's weight for it. A truck with only carryback is empty, and its loading begins with the first bucket on top.

## What's proved, and what isn't

**Proved**
- A cycle's phases add up to its length in seconds.
- Each load that's found for a shift is either counted on a route or listed as unresolved, the routes' tonnes add up to what was delivered, and no other shift's load is included. Finding each load just once, when it was dumped, and which route it goes on, are only tested.
- A load's destination is a registered dump in which its truck was seen, and a load without one is unresolved. That it's the right dump is only tested.
- Allowing for carryback can only make a truck count as empty, and changes no time, zone or weight that it reported. Telling carryback from a load is only tested.
- Queuing is always part of a stop, while a truck was loading or dumping at the same site. Telling stops, their sites, loading and dumping from the readings is only tested.
- The trucks, loads and cycles that are gathered for a contractor are all under their own trucks' names. That the routes send nothing else is only tested.

**Checked on every write:** only dispatchers change zones, trucks and keys, and a reading is added by its own truck and never changed.

**Only tested:** tolerance of jitter and missed messages, that the order of arrival doesn't matter, that readings stored by an earlier release give today's figures, shifts across clock changes, the shovel report, and that accepted readings outlast crashes and disk faults.
