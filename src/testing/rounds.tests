// Drawn shifts, which come with a record of what was really hauled in them.
import ../loads
import ../mine { Tonnes }
import ../spans { Second }
import ../unloadings { Fate }
import ./drives { Drive }

// One load's trip, and what the truck does before its next.
pub data Round {
  is_from_s1: Bool,
  tonnes: LoadTonnes,
  filling: Filling,
  left_share: Share,
  ending: Ending,
  idle: Idle,
}

pub type LoadTonnes = Int where 130 <= it <= 200
pub type Share = Int where 0 <= it <= 499      // in thousandths of the load
pub type Change = Int where -180 <= it <= 180  // in tenths of a tonne, up to a bucket

pub type Filling =
  | at_once
  | after_breakdown
  | after_pulling_out
  | at_other_shovel
  | at_stockpile
  | unheard

pub type Ending = one_tip | two_tips | outside_dump | in_short_gap | in_silence
pub type Idle = not_at_all | tips_out | passes_shovel | waits_at_dump | parks | switches_off

fn Round.shovel(self) -> Str {
  if @is_from_s1 { "S1" } else { "S2" }
}

fn Round.weight(self) -> Tonnes { Tonnes.units(@tonnes * 10) }
fn Round.left(self) -> Tonnes { Tonnes.units(@tonnes * @left_share / 100) }

// The shovel that gives it its last bucket.
fn Round.last_shovel(self) -> Str {
  if @is_from_s1 == (@filling is :at_other_shovel) { "S2" } else { "S1" }
}

fn Round.known_shovel(self) -> Text? {
  if @filling is :at_stockpile | :unheard { none } else { @shovel() }
}

// Takes on the load, and hauls it.
fn Round.fill_and_haul(self, before: Drive) -> Drive {
  begun = before.stand(30, @shovel(), before.payload()).stand(40, @shovel(), 120)
  ready = match @filling {
    :at_once => begun
    :after_breakdown => begun.stand(1_500, @shovel(), 120)
    :after_pulling_out => begun.travel(20, 120).stand(900, "yard", 120).travel(20, 120)
    :at_other_shovel => begun.travel(700, 120).stand(30, @last_shovel(), 120)
    :at_stockpile => return before.haul("stockpile", @weight())
    :unheard =>
      return before.stand(60, "S1-line", before.payload()).silent(100).travel(300, @weight())
  }

  ready.stand(60, @last_shovel(), @weight()).travel(300, @weight())
}

// Returns the drive, and its load's fate and when that counts.
fn Round.drive_on(self, before: Drive, left: Tonnes) -> (Drive, Fate, Second) {
  hauled = @fill_and_haul(before)
  at = hauled.now
  match @ending {
    :one_tip => (hauled.tip("crusher", left), :dumped("crusher"), at + 20)
    :two_tips => {
      stuck = hauled.raise_tray(20, "waste", @weight()).stand(20, "waste", 110)
      (stuck.tip("waste", left), :dumped("waste"), at + 60)
    }
    :outside_dump => (hauled.tip("pad", left), :tipped_outside_dump, at + 20)
    :in_short_gap => (hauled.tip("crusher", left).without(at, at + 70), :dump_missed, at + 80)
    :in_silence => (hauled.tip("crusher", left).without(at, at + 190), :dump_missed, at + 200)
  }
}

fn Round.idle_after(self, drive: Drive, left: Tonnes) -> Drive {
  match @idle {
    :not_at_all => drive
    :tips_out => drive.tip("waste", 0)
    :passes_shovel => drive.stand(90, "S1", left).travel(300, left).tip("waste", left)
    :waits_at_dump => drive.stand(200, "crusher-line", left).travel(100, left)
    :parks => drive.stand(20_000, "yard", left).travel(100, left)
    :switches_off => drive.silent(20_000).travel(100, left)
  }
}

pub data Hauled { tonnes: Tonnes, shovel: Text?, fate: Fate, counted_at: Second }

pub fn Hauled.new(load: loads.Load) -> Hauled {
  Hauled { tonnes: load.tonnes, shovel: load.shovel, fate: load.fate, counted_at: load.counted_at }
}

// What a truck reports as it works these rounds, and what it hauls. `scraped` comes off each
// round's carryback.
pub fn work(rounds: [Round], scraped: Tonnes = 0) -> (Drive, List<Hauled>) {
  var drive = Drive {}, hauled = List<Hauled>()
  for round in rounds {
    left = max(round.left() - scraped, 0)
    (dumped, fate, counted_at) = round.drive_on(drive, left)
    hauled.push(Hauled { tonnes: round.weight(), shovel: round.known_shovel(), fate, counted_at })
    drive = round.idle_after(dumped, left)
  }

  (drive, hauled)
}
