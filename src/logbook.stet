// Everything that the trucks have reported.
import server/store
import ./mine { Capacity, Reading }
import ./spans { Second, Span }
import ./stints { Stint }

const page_seconds = 600

// Trucks' posts wait while this many pages are renewed.
const renewal_batch = 20

// The stints in ten minutes of a truck's readings, kept so that a report needn't read every one.
data Page { capacity: Capacity, stints: List<Stint>, edition: Int = 1 }

// A page is out of date if the truck's capacity has been corrected since, or the rules for stints.
fn Page.is_current(self, capacity: Capacity) -> Bool {
  @capacity == capacity and @edition == stints.edition
}

// Both tables go by truck and time.
pub type Logbook {
  readings: store.Table<(Text, Second), Reading, store.OnDisk> = store.Table(),
  pages: store.Table<(Text, Second), Page, store.OnDisk> = store.Table(),
  oldest_edition: Int = 1,  // that any page may have
}

pub Logbook is store.Tables

pub fn Logbook.new() -> Logbook { Logbook {} }

// A reading is repeated if the truck already has the same one for that second, and conflicts if it
// has another.
pub type Filing = added | repeated | conflicting

// Returns what became of each reading.
pub fn Logbook.add(
  edit self,
  truck: Str,
  capacity: Capacity,
  readings: [(Second, Reading)],
) -> List<Filing> {
  var filings = List<Filing>(), changed_pages = Set<Second>()
  for (at, reading) in readings {
    if @readings.get((truck, at)) is some(earlier) {
      filings.push(if earlier == reading { :repeated } else { :conflicting })
    } else {
      @readings.insert((truck, at), reading)
      changed_pages.add(page_start(at))
      filings.push(:added)
    }
  }

  for start in changed_pages { @write_page(truck, capacity, start) }

  filings
}

fn Logbook.write_page(edit self, truck: Str, capacity: Capacity, start: Second) {
  page = Page { capacity, stints: @condense(truck, capacity, start), edition: stints.edition }
  @pages.put((truck, start), page)
}

// Rewrites the pages of earlier editions, among the next few after `after`, so that reports needn't
// condense them again. Returns where to go on from, or none once they're all done.
pub fn Logbook.renew_pages(edit self, after: (Text, Second)) -> (Text, Second)? {
  if @oldest_edition == stints.edition { return none }
  batch = @pages.all().after(after).limit(renewal_batch).to_list()
  for ((truck, start), page) in batch {
    if page.edition != stints.edition { @write_page(truck, page.capacity, start) }
  }

  if batch.is_empty() { @oldest_edition = stints.edition }
  batch.last()?.0
}

fn page_start(at: Second) -> Second { at - at.floor_mod(page_seconds) }

fn Logbook.condense(self, truck: Str, capacity: Capacity, start: Second) -> List<Stint> {
  rows = @readings.all().from((truck, start)).before((truck, start + page_seconds))
  stints.condense(rows.map(row => (row.key().1, row.value())), capacity)
}

// Part of a truck's stints, and whether it's known to have the first and the last of them.
pub data Excerpt { stints: List<Stint>, has_first: Bool, has_last: Bool }

// Drops stints at each end where the logbook may go on.
pub fn Excerpt.trim(edit self, from_start: Int, from_end: Int) {
  if not @has_first { @stints.remove_range(0, from_start) }
  if not @has_last { @stints.truncate(max(@stints.size - from_end, 0)) }
}

// The pages that `span` touches, and some more on each side, however far off those are.
pub fn Logbook.excerpt(
  self,
  truck: Str,
  capacity: Capacity,
  span: Span,
  pages_before: Int,
  pages_after: Int,
) -> Excerpt {
  start = (truck, page_start(span.start))
  end = (truck, span.end)
  before = @pages.all().under(truck).before(start).reversed().limit(pages_before).to_list()
  within = @pages.all().from(start).before(end).to_list()
  after = @pages.all().under(truck).from(end).limit(pages_after).to_list()

  var excerpt = Excerpt {
    stints: [],
    has_first: before.size < pages_before,
    has_last: after.size < pages_after,
  }

  for ((_, at), page) in before.reversed() + within + after {
    excerpt.stints.append(
      if page.is_current(capacity) { page.stints } else { @condense(truck, capacity, at) }
    )
  }

  excerpt
}

// Whether the only change to the readings since `before` is that `sender` has new ones.
pub fn Logbook.only_adds_to(self, before: Logbook, sender: Text?) -> Bool {
  @readings.all_changes(before.readings, ((truck, _), earlier, _) => {
    earlier is none and sender == some(truck)
  })
}

// Whether each page that has changed since `before` is just what its readings give today, and no
// reading has changed without its page. So a report can't lose a reading, or see one that wasn't
// sent.
pub fn Logbook.keeps_pages_true(self, before: Logbook) -> Bool {
  var rewritten = Set<(Text, Second)>()
  are_true = @pages.all_changes(before.pages, ((truck, start), _, after) => {
    page = after else return false
    rewritten.add((truck, start))
    start == page_start(start)
      and page.edition == stints.edition
      and page.stints == @condense(truck, page.capacity, start)
  })

  are_true and @readings.all_changes(before.readings, ((truck, at), _, _) => {
    rewritten.has((truck, page_start(at)))
  })
}
