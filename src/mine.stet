// The places in the mine, its trucks, and what they report.

import json

// The name of a zone, a truck or a contractor. It can go in a URL as it is.
pub type Name = Text where is_name(it), "must be 1 to 64 letters, digits, hyphens or underscores"

fn is_name(text: Str) -> Bool {
  1 <= text.size <= 64 and text.bytes.all(c => c.is_letter() or c.is_digit() or c is '-' | '_')
}

// An approach is where trucks line up for the shovel or dump that it names.
pub type Zone = shovel | dump | approach(Approach) | road
pub data Approach is json.Json { to: Name }
pub Zone is json.Json { tag = :member("kind") }

// A zone that isn't on the plan is a road.
pub data Plan { zones: Map<Text, Zone> }

fn Plan.zone(self, name: Text?) -> Zone { @zones.get(name else return :road) else :road }

pub fn Plan.is_shovel(self, name: Text?) -> Bool { @zone(name) is :shovel }
pub fn Plan.is_dump(self, name: Text?) -> Bool { @zone(name) is :dump }

// A site is a shovel or a dump. A truck is near one in its own zone, or on an approach to it.
pub fn Plan.site_near(self, name: Text?) -> Text? {
  match @zone(name) {
    :shovel | :dump => name
    :approach(approach) => approach.to
    :road => none
  }
}

pub type Tonnes = Decimal(1)
pub type Capacity = Tonnes where 1 <= it <= 1_000

// A truck with no contractor is the mine's own.
pub data Truck { capacity: Capacity, contractor: Name? }

pub type Kph = Decimal(1)
pub data Reading { speed: Kph, payload: Tonnes, zone: Text?, is_tray_raised: Bool }
