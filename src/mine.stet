// The places in the mine, its trucks, and what they report.

import json

// The name of a zone, a truck or a contractor. It can go in a URL as it is.
pub type Name = Text where is_name(it), "must be 1 to 64 letters, digits, hyphens or underscores"

fn is_name(text: Str) -> Bool {
  1 <= text.size <= 64 and text.bytes.all(c => c.is_letter() or c.is_digit() or c is '-' | '_')
}

// An approach is where trucks line up for the shovel or dump that it names.
pub type Zone = shovel | dump | approach(Approach) | road
pub data Approach is json.Json { to: Name }
pub Zone is json.Json { tag = :member("kind") }

pub type Tonnes = Decimal(1)
pub type Capacity = Tonnes where 1 <= it <= 1_000

// A truck with no contractor is the mine's own.
pub data Truck { capacity: Capacity, contractor: Name? }

pub type Kph = Decimal(1)
pub data Reading { speed: Kph, payload: Tonnes, zone: Text?, is_tray_raised: Bool }
