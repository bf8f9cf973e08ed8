// Reads a drive as the reports do, through a logbook.
import ../history { History }
import ../loads { Load }
import ../logbook { Logbook }
import ../phases { Phase }
import ../spans { Second, Span }
import ./drives { Drive, capacity, plan }
import ./rounds { Hauled }

pub fn logbook_of(drive: Drive) -> Logbook {
  var book = Logbook()
  _ = book.add("T1", capacity, drive.readings)
  book
}

pub fn whole_history(drive: Drive) -> History {
  History.read(logbook_of(drive), "T1", capacity, plan, Span { start: 0, end: drive.now })
}

// The loads that hourly reports on the drive would have between them.
pub fn counted_hourly(drive: Drive) -> List<Hauled> {
  book = logbook_of(drive)
  var counted = List<Load>()
  for start in 0..drive.now by 3600 {
    hour = Span { start, end: start + 3600 }
    found = History.read(book, "T1", capacity, plan, hour).loads
    counted.append(found.filter(load => hour.has(load.counted_at)))
  }

  counted.map(Hauled.new)
}

// This moves a drive across the edges of pages and hours.
pub type Offset = Int where 0 <= it < 3_600

// The phase and site of each stretch that has this time.
pub fn doing_at(history: History, at: Second) -> List<(Phase, Text?)> {
  history.during(Span { start: at, end: at + 1 }).map(it => (it.phase, it.site))
}
