// A docket is a load as a statement has it: what was observed, and what was settled.
import ./lines { Line }
import ./loads { Load }
import ./settlements { Ends, Ruling, Settlement }

pub data Docket {
  contractor: Text?,
  truck: Text,
  load: Load,
  settlements: List<(Text, Settlement)>,  // those that follow the load, with their ids
}

// The ruling that applies. Settlements of what seemed to be different loads may not agree, so none
// of several does.
pub fn Docket.ruling(self) -> Ruling? {
  [(_, only)] = @settlements else return none
  if only.affects(@load) { only.ruling } else { none }
}

fn Docket.settled_ends(self) -> Ends? {
  if @ruling() is some(:fill_in(given)) { given } else { none }
}

pub fn Docket.shovel(self) -> Text? { @load.shovel else @settled_ends()?.shovel }
pub fn Docket.dump(self) -> Text? { @load.dump() else @settled_ends()?.dump }
fn Docket.is_void(self) -> Bool { @ruling() is some(:void(_)) }

pub fn Docket.is_incomplete(self) -> Bool {
  (@shovel() is none or @dump() is none) and @load.fate is not :aboard and not @is_void()
}

fn Docket.line(self) -> Line? {
  if @is_void() { return none }
  Line {
    contractor: @contractor,
    truck: @truck,
    shovel: @shovel(),
    dump: try @dump(),
    loads: 1,
    tonnes: @load.tonnes,
  }
}

pub fn lines_of(dockets: [Docket]) -> List<Line> {
  lines.add_up(dockets.filter_map(docket => docket.line()))
}

pub type Status = applied | lapsed | withdrawn

// A settlement as a statement lists it.
pub data Listing { id: Text, settlement: Settlement, status: Status }

// That of each settlement that follows the load.
fn Docket.status(self) -> Status {
  if @ruling() is none { :lapsed } else { :applied }
}

pub fn Docket.listings(self) -> List<Listing> {
  @settlements.map(((id, settlement)) => Listing { id, settlement, status: @status() })
}

// `dockets` are its truck's, and include any load that it follows.
pub fn status_among(dockets: [Docket], settlement: Settlement) -> Status {
  if settlement.is_withdrawn { return :withdrawn }
  followed = dockets.first_where(docket => docket.load.time_aboard().has(settlement.last_laden_at))
  followed?.status() else :lapsed
}
