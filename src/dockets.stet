// A docket is a load as a statement has it.
import ./lines { Line }
import ./loads { Load }

pub data Docket { contractor: Text?, truck: Text, load: Load }

pub fn Docket.shovel(self) -> Text? { @load.shovel }
pub fn Docket.dump(self) -> Text? { @load.dump() }

pub fn Docket.is_incomplete(self) -> Bool {
  (@shovel() is none or @dump() is none) and @load.fate is not :aboard
}

fn Docket.line(self) -> Line? {
  Line {
    contractor: @contractor,
    truck: @truck,
    shovel: @shovel(),
    dump: try @dump(),
    loads: 1,
    tonnes: @load.tonnes,
  }
}

pub fn lines_of(dockets: [Docket]) -> List<Line> {
  lines.add_up(dockets.filter_map(docket => docket.line()))
}
