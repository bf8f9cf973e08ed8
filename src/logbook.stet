// Everything that the trucks have reported.
import server/store
import ./mine { Reading }
import ./spans { Second }

pub type Logbook {
  // by truck and time
  readings: store.Table<(Text, Second), Reading, store.OnDisk> = store.Table(),
}

pub Logbook is store.Tables

pub fn Logbook.new() -> Logbook { Logbook {} }

// A reading is repeated if the truck already has the same one for that second, and conflicts if it
// has another.
pub type Filing = added | repeated | conflicting

// Returns what became of each reading.
pub fn Logbook.add(edit self, truck: Str, readings: [(Second, Reading)]) -> List<Filing> {
  var filings = List<Filing>()
  for (at, reading) in readings {
    if @readings.get((truck, at)) is some(earlier) {
      filings.push(if earlier == reading { :repeated } else { :conflicting })
    } else {
      @readings.insert((truck, at), reading)
      filings.push(:added)
    }
  }

  filings
}

// Whether the only change to the readings since `before` is that `sender` has new ones.
pub fn Logbook.only_adds_to(self, before: Logbook, sender: Text?) -> Bool {
  @readings.all_changes(before.readings, ((truck, _), earlier, _) => {
    earlier is none and sender == some(truck)
  })
}
