// The figures that a statement pays by.
import json { Json }
import ./mine { Tonnes }

// The contractor is none for the mine's own trucks, and the shovel is none if it isn't known.
pub data Line {
  contractor: Text?,
  truck: Text,
  shovel: Text?,
  dump: Text,
  loads: Int,
  tonnes: Tonnes,
}

pub Line is Json { writes_null = true }

// What a line is for, in a form that sorts as a statement does.
type Heading = ((Bool, Text), Text, (Bool, Text), Text)

fn Line.heading(self) -> Heading {
  (nulls_first(@contractor), @truck, nulls_first(@shovel), @dump)
}

fn nulls_first(name: Text?) -> (Bool, Text) { (name is not none, name else "") }

pub spec fn are_alike(one: Line, other: Line) -> Bool {
  one.contractor == other.contractor
    and one.truck == other.truck
    and one.shovel == other.shovel
    and one.dump == other.dump
}

// The loads, and the tenths of a tonne, on the lines that have the same heading as `like`.
pub spec fn loads_under(lines: [Line], like: Line) -> Int {
  lines.sum(line => if are_alike(line, like) { line.loads } else { 0 })
}

pub spec fn units_under(lines: [Line], like: Line) -> Int {
  lines.sum(line => if are_alike(line, like) { line.tonnes.units } else { 0 })
}

// One line for each heading, in order.
pub fn add_up(parts: [Line]) -> List<Line> {
  claim every like: Line { loads_under(result, like) == loads_under(parts, like) }
  claim every like: Line { units_under(result, like) == units_under(parts, like) }
  claim every line in result {
    any part in parts { are_alike(line, part) }
  }

  sorted = parts.sorted_by(line => line.heading())
  var sums = List<Line>()
  for done, part in sorted {
    invariant every like: Line { loads_under(sums, like) == loads_under(sorted[..done], like) }
    invariant every like: Line { units_under(sums, like) == units_under(sorted[..done], like) }

    if edit sums.last() is some(last) and last.heading() == part.heading() {
      last.loads += part.loads
      last.tonnes += part.tonnes
    } else {
      sums.push(part)
    }
  }

  sums
}

// Today's lines minus the signed ones, leaving out those that come to nothing.
pub fn changes(signed: [Line], today: [Line]) -> List<Line> {
  claim every like: Line {
    loads_under(signed, like) + loads_under(result, like) == loads_under(today, like)
  }

  claim every like: Line {
    units_under(signed, like) + units_under(result, like) == units_under(today, like)
  }

  claim every line in result {
    any part in today + signed { are_alike(line, part) }
  }

  taken_back = signed.map(line => Line { ..line, loads: -line.loads, tonnes: -line.tonnes })
  add_up(today + taken_back).filter(line => line.loads != 0 or line.tonnes != 0)
}

pub data Total { contractor: Text?, loads: Int, tonnes: Tonnes }
pub Total is Json { writes_null = true }

// Each contractor who has a line has one total, which is the sum of just their lines.
pub spec fn are_totals_of(totals: [Total], lines: [Line]) -> Bool {
  every line in lines {
    any total in totals { total.contractor == line.contractor }
  }
    and every j, total in totals {
      any line in lines { line.contractor == total.contractor }
        and total.loads
          == lines.sum(line => if line.contractor == total.contractor { line.loads } else { 0 })
        and total.tonnes.units == lines.sum(line => if line.contractor == total.contractor {
          line.tonnes.units
        } else {
          0
        })
        and every i in 0..j { totals[i].contractor != total.contractor }
    }
}

// Each contractor's, in the order of their first lines.
pub fn totals(lines: [Line]) -> List<Total> {
  claim are_totals_of(result, lines)

  var sums = List<Total>()
  for line in lines {
    match sums.find_where(total => total.contractor == line.contractor) {
      some(index) => {
        sums[index].loads += line.loads
        sums[index].tonnes += line.tonnes
      }
      none =>
        sums.push(Total { contractor: line.contractor, loads: line.loads, tonnes: line.tonnes })
    }
  }

  sums
}
