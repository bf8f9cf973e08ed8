// The figures that a statement pays by.
import json { Json }
import ./mine { Tonnes }

// The contractor is none for the mine's own trucks, and the shovel is none if it isn't known.
pub data Line {
  contractor: Text?,
  truck: Text,
  shovel: Text?,
  dump: Text,
  loads: Int,
  tonnes: Tonnes,
}

pub Line is Json { writes_null = true }

// What a line is for, in a form that sorts as a statement does.
type Heading = ((Bool, Text), Text, (Bool, Text), Text)

fn Line.heading(self) -> Heading {
  (nulls_first(@contractor), @truck, nulls_first(@shovel), @dump)
}

fn nulls_first(name: Text?) -> (Bool, Text) { (name is not none, name else "") }

// One line for each heading, in order.
pub fn add_up(parts: [Line]) -> List<Line> {
  var sums = List<Line>()
  for part in parts.sorted_by(line => line.heading()) {
    if edit sums.last() is some(last) and last.heading() == part.heading() {
      last.loads += part.loads
      last.tonnes += part.tonnes
    } else {
      sums.push(part)
    }
  }

  sums
}

// Today's lines minus the signed ones, leaving out those that come to nothing.
pub fn changes(signed: [Line], today: [Line]) -> List<Line> {
  taken_back = signed.map(line => Line { ..line, loads: -line.loads, tonnes: -line.tonnes })
  add_up(today + taken_back).filter(line => line.loads != 0 or line.tonnes != 0)
}

pub data Total { contractor: Text?, loads: Int, tonnes: Tonnes }
pub Total is Json { writes_null = true }

// Each contractor's, in the order of their first lines.
pub fn totals(lines: [Line]) -> List<Total> {
  var sums = List<Total>()
  for line in lines {
    match sums.find_where(total => total.contractor == line.contractor) {
      some(index) => {
        sums[index].loads += line.loads
        sums[index].tonnes += line.tonnes
      }
      none =>
        sums.push(Total { contractor: line.contractor, loads: line.loads, tonnes: line.tonnes })
    }
  }

  sums
}
