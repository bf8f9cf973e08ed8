// A docket is a load as a statement has it: what was observed, and what was settled.
import ./lines { Line }
import ./loads { Load }
import ./settlements { Ends, Ruling, Settlement }

pub data Docket {
  contractor: Text?,
  truck: Text,
  load: Load,
  settlements: List<(Text, Settlement)>,  // those that follow the load, with their ids
}

// The ruling that applies. Settlements of what seemed to be different loads may not agree, so none
// of several does.
pub fn Docket.ruling(self) -> Ruling? {
  [(_, only)] = @settlements else return none
  if only.affects(@load) { only.ruling } else { none }
}

fn Docket.settled_ends(self) -> Ends? {
  if @ruling() is some(:fill_in(given)) { given } else { none }
}

pub fn Docket.shovel(self) -> Text? { @load.shovel else @settled_ends()?.shovel }
pub fn Docket.dump(self) -> Text? { @load.dump() else @settled_ends()?.dump }
fn Docket.is_void(self) -> Bool { @ruling() is some(:void(_)) }

pub fn Docket.is_incomplete(self) -> Bool {
  (@shovel() is none or @dump() is none) and @load.fate is not :aboard and not @is_void()
}

fn Docket.line(self) -> Line? {
  // No settlement changes whose load it is or what it weighs, or overrides what was observed.
  claim if result is some(line) {
    line.contractor == @contractor
      and line.truck == @truck
      and line.loads == 1
      and line.tonnes == @load.tonnes
      and (@load.shovel is none or line.shovel == @load.shovel)
      and (if @load.fate is :dumped(dump) { line.dump == dump })
  }

  // A load with no observed dump is paid for only if it has gone, and its one settlement gives one.
  claim if @load.fate is not :dumped(_) {
    result?.dump
      == if @load.fate is not :aboard
          and @settlements is [(_, only)]
          and only.ruling is :fill_in(given) {
            given.dump
          } else {
            none
          }
  }

  // One with an observed dump goes unpaid only if it was voided just as it is now.
  claim if @load.fate is :dumped(dump) {
    (result is none)
      == (@settlements is [(_, only)]
        and only.ruling is :void(seen)
        and seen.shovel == @load.shovel
        and seen.dump == some(dump)
        and only.counted_at == @load.counted_at)
  }

  if @is_void() { return none }
  Line {
    contractor: @contractor,
    truck: @truck,
    shovel: @shovel(),
    dump: try @dump(),
    loads: 1,
    tonnes: @load.tonnes,
  }
}

pub fn lines_of(dockets: [Docket]) -> List<Line> {
  spec own_lines = dockets.filter_map(docket => docket.line())
  claim every like: Line {
    lines.loads_under(result, like) == lines.loads_under(own_lines, like)
      and lines.units_under(result, like) == lines.units_under(own_lines, like)
  }

  claim every line in result {
    any docket in dockets { docket.contractor == line.contractor }
  }

  lines.add_up(dockets.filter_map(docket => docket.line()))
}

pub type Status = applied | lapsed | withdrawn

// A settlement as a statement lists it.
pub data Listing { id: Text, settlement: Settlement, status: Status }

// That of each settlement that follows the load.
fn Docket.status(self) -> Status {
  if @ruling() is none { :lapsed } else { :applied }
}

pub fn Docket.listings(self) -> List<Listing> {
  @settlements.map(((id, settlement)) => Listing { id, settlement, status: @status() })
}

// `dockets` are its truck's, and include any load that it follows.
pub fn status_among(dockets: [Docket], settlement: Settlement) -> Status {
  if settlement.is_withdrawn { return :withdrawn }
  followed = dockets.first_where(docket => docket.load.time_aboard().has(settlement.last_laden_at))
  followed?.status() else :lapsed
}
