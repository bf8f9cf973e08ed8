import codec
import random
import sha256
import ./mine { Kph, Tonnes }
import ./testing/drives { Drive, capacity }
import ./testing/writes { is_allowed }

// The first edition ran a load together with the carryback that was seen after a lapse.
fn first_edition_of(drive: Drive) -> Logbook {
  var book = Logbook()
  _ = book.add("T1", capacity, drive.readings)
  for (key, page) in book.pages.all().to_list() {
    book.pages.put(key, Page { capacity, stints: page.stints.first_items(1) })
  }

  book
}

test "pages of an earlier edition give today's stints, before and after they're renewed" {
  var drive = Drive {}
  for _ in 0..50 { drive = drive.travel(200, 200).silent(80).travel(320, 40) }
  var book = first_edition_of(drive)
  all = Span { start: 0, end: drive.now }
  before = book.excerpt("T1", capacity, all, 0, 0)
  expect before.stints.size == 100
    and before.stints.first_items(2).map(it => it.payload) == [200, 40]

  var reached: (Text, Second)? = ("", 0)
  while reached is some(after) { reached = book.renew_pages(after) }
  expect book.pages.all().values().all(page => page.is_current(capacity))
  expect book.excerpt("T1", capacity, all, 0, 0) == before
}

// Mostly one field changes at a time, to any value near a threshold, so that moving a threshold by
// its smallest step changes some stint. The second half is calmer, so it has longer stints.
fn restless_readings() -> List<(Second, Reading)> {
  var rng = random.new(1), at = 0
  var reading = Reading { speed: 0, payload: 0, zone: none, is_tray_raised: false }
  var readings = List<(Second, Reading)>()
  for count in 0..120_000 {
    at += 1 + rng.below(if rng.below(8) == 0 { 150 } else { 5 })
    match rng.below(if count < 60_000 { 12 } else { 80 }) {
      0 => reading.speed = Kph.units(rng.below(81) - 40)
      1 => reading.zone = if rng.below(3) == 0 { none } else { "zone-{rng.below(2)}" }
      2 => reading.is_tray_raised = not reading.is_tray_raised
      3 => reading.payload = Tonnes.units(rng.below(2_500) - 100)
      4..=8 => reading.payload += Tonnes.units(rng.below(501) - 250)
      else => {}
    }

    readings.push((at, reading))
  }

  readings
}

// What each edition, from the second on, stores for those readings. If the test below fails, add a
// pair here and raise `stints.edition`. Never change a pair: a mine may have that edition's pages.
const fingerprints: List<(Int, Text)> = [
  (2, "16a72989b3db6ed8"),
  (3, "a8ee605644cfae20"),
  (4, "9412fa32c97ab54c"),
  (5, "0a79a9786143040a"),
  (6, "16fe809d3ad0ffff"),
  (7, "10a3a12ce8854ee9"),
]

test "the edition goes up whenever the same readings give other pages" {
  var book = Logbook(), hash = sha256.Sha256.new()
  _ = book.add("T1", capacity, restless_readings())
  for ((_, start), page) in book.pages.all().to_list() {
    for stint in page.stints {
      // A new field won't compile until it's listed here.
      Stint {
        first,
        last,
        reading_count,
        zone,
        is_stopped,
        is_tray_raised,
        is_laden,
        payload,
        stray_count,
      } = stint

      hash.add("{start} {first} {last} {reading_count} {zone else "-"} ")
      hash.add("{is_stopped} {is_tray_raised} {is_laden} {payload} {stray_count}\n")
    }
  }

  expect fingerprints.last() == (stints.edition, codec.hex(hash.digest()[..8]))
  expect every index, (edition, _) in fingerprints { edition == index + 2 }
}

test "a page changes with its readings, and in no other way" {
  reading = Reading { speed: 0, payload: 0, zone: none, is_tray_raised: false }
  expect is_allowed("k1", state => {
    _ = state.logbook.add("T1", capacity, [(5, reading), (5_000, reading)])
  })

  expect is_allowed("k1", state => state.logbook.write_page("T1", 900, 0))

  expect not is_allowed("k1", state => state.logbook.readings.put(("T1", 5), reading))
  expect not is_allowed("k1", state => state.logbook.pages.remove(("T1", 0)))
  expect not is_allowed("k1", state => state.logbook.write_page("T1", capacity, 300))
  expect not is_allowed("k1", state => {
    _ = state.logbook.pages.update(("T1", 0), page => page.stints.clear())
  })

  expect not is_allowed("k1", state => {
    _ = state.logbook.pages.update(("T1", 0), page => page.capacity = 900)
  })

  expect not is_allowed("k1", state => {
    _ = state.logbook.pages.update(("T1", 0), page => page.edition = 1)
  })

  expect not is_allowed(
    "k1",
    state => state.logbook.pages.put(
      ("T2", 0),
      state.logbook.pages.get(("T1", 0)) else panic("no page"),
    ),
  )
}
