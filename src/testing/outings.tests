// Drawn trips from S1 to the crusher, which are heard throughout until a test spoils a sensor.
import ../mine { Tonnes }
import ./drives { Drive }
import ./hourly { Offset }
import ./rounds { LoadTonnes, Share }

pub const drawn_zones: List<Text?> = ["S1", "S1-line", "S2", "ramp", "crusher", "waste", none]

pub type ZoneIndex = Int where 0 <= it < 7

// A zone that the truck crosses. It may stop there.
pub data Crossing { zone: ZoneIndex, stops: Bool }

pub fn Crossing.after(self, before: Drive, payload: Tonnes) -> Drive {
  entered = before.travel(10, payload).stand(if @stops { 20 } else { 0 }, "", payload)
  entered.travel(10, payload).with_zone(drawn_zones[@zone], before.now, before.now + 30)
}

pub data Outing {
  offset: Offset,
  tonnes: LoadTonnes,
  crossings: List<Crossing>,
  tips_slowly: Bool,
  left_share: Share,
} where crossings.size <= 3

pub fn Outing.weight(self) -> Tonnes { Tonnes.units(@tonnes * 10) }
pub fn Outing.left(self) -> Tonnes { Tonnes.units(@tonnes * @left_share / 100) }

// Takes on the load, and hauls it to the edge of the crusher.
pub fn Outing.haul(self, before: Drive) -> Drive {
  var drive = before.haul("S1", @weight())
  for crossing in @crossings { drive = crossing.after(drive, @weight()) }
  drive.travel(140, @weight())
}

// The tray rises after 20 seconds, and is still up at the end.
pub fn Outing.tip(self, hauled: Drive, zone: Str) -> Drive {
  var drive = hauled.stand(20, zone, @weight()).raise_tray(20, zone, @weight())
  if @tips_slowly {
    for thirds in [2, 1] {
      falling = Tonnes.units((@weight() - @left()).units * thirds / 3)
      drive = drive.raise_tray(10, zone, @left() + falling)
    }
  }

  drive.raise_tray(20, zone, @left())
}

pub fn Outing.drive_on(self, before: Drive) -> Drive {
  @tip(@haul(before), "crusher").travel(20, @left(), "crusher").travel(300, @left())
}

// It makes the trip twice, so the second begins with any carryback.
pub fn Outing.twice(self) -> Drive { @drive_on(@drive_on(Drive { now: @offset }.travel(60, 0))) }
