import ./drives { Drive, capacity }

// The first edition ran a load together with the carryback that was seen after a lapse.
fn first_edition_of(drive: Drive) -> Logbook {
  var book = Logbook()
  _ = book.add("T1", capacity, drive.readings)
  for (key, page) in book.pages.all().to_list() {
    book.pages.put(key, Page { capacity, stints: page.stints.first_items(1) })
  }

  book
}

test "pages of an earlier edition give today's stints, before and after they're renewed" {
  var drive = Drive {}
  for _ in 0..50 { drive = drive.travel(200, 200).silent(80).travel(320, 40) }
  var book = first_edition_of(drive)
  all = Span { start: 0, end: drive.now }
  before = book.excerpt("T1", capacity, all, 0, 0)
  expect before.stints.size == 100
    and before.stints.first_items(2).map(it => it.payload) == [200, 40]

  var reached: (Text, Second)? = ("", 0)
  while reached is some(after) { reached = book.renew_pages(after) }
  expect book.pages.all().values().all(page => page.is_current(capacity))
  expect book.excerpt("T1", capacity, all, 0, 0) == before
}
