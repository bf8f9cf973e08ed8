// A shift of three trucks, in which two of A's loads need settling.
import ./drives { Drive, from }
import ./scenes { add_truck, from_s1, send, settled, to_waste }

pub fn trips_of_a() -> Drive {
  from("06:00:00").trip("S1", 200, "crusher").trip("S1", 210, "crusher").trip("S1", 190, "waste")
}

// A's second tip and its third loading are withheld.
pub fn haul_with_outages() {
  heard = trips_of_a().withholding("06:18:40", "06:20:50").withholding("06:22:00", "06:24:00")
  send(add_truck("A", "acme"), heard)
  send(add_truck("B", "bolt"), from("06:00:00").trip("S2", 180, "waste"))
  send(add_truck("C", none), from("07:00:00").trip("S2", 220, "crusher"))
}

pub fn settle_outages() -> List<Text> {
  [settled("A", "06:21:00", to_waste), settled("A", "06:29:30", from_s1)]
}

pub const settled_lines: List<Text> = [
  "null C S2 crusher 1 220.0",
  "acme A S1 crusher 1 200.0",
  "acme A S1 waste 2 400.0",
  "bolt B S2 waste 1 180.0",
]
