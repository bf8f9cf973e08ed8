// The mine's shifts, which begin at the same local times each day.
import settings
import time { TimeOfDay }
import tzdata
import zone
import ./spans { Second, Span }

pub type Roster { time_zone: zone.Zone, starts: List<TimeOfDay> } where not starts.is_empty()

const day_and_night: List<TimeOfDay> = [
  TimeOfDay { hour: 6, minute: 0, second: 0, ms: 0 },
  TimeOfDay { hour: 18, minute: 0, second: 0, ms: 0 },
]

pub fn Roster.from_settings() -> Roster {
  time_zone = settings.parsed("TIME_ZONE", tzdata.load, "a name such as Australia/Perth")
  starts = settings.parsed("SHIFT_STARTS", parse_starts, "times such as 06:00,18:00")
  Roster { time_zone: time_zone else zone.Zone.new_utc(), starts: starts else day_and_night }
}

fn parse_starts(text: Str) -> List<TimeOfDay>? {
  var starts = List<TimeOfDay>()
  for part in text.split(',') { starts.push(try TimeOfDay.parse("{part.trim()}:00")) }

  starts
}

pub fn Roster.shift_at(self, at: Second) -> Span {
  claim result.start <= at < result.end

  today = @time_zone.to_local(Moment.from_seconds(at)).date
  var changes = List<Second>()

  // Two days each way are enough even where a calendar has skipped one.
  for offset in -2..=2 {
    date = today.plus_days(offset) else panic("the time is far from the calendar's ends")
    for start in @starts {
      changes.push(@change_at(zone.LocalTime { date, time: start }))
    }
  }

  between(changes, at)
}

// If the clocks show that time twice, it's the first. If they skip it, it's as if they hadn't yet.
fn Roster.change_at(self, local: zone.LocalTime) -> Second {
  match @time_zone.to_moment(local) {
    :unique(moment) | :ambiguous(moment, _) | :skipped(_, moment) => moment.seconds()
  }
}

fn between(changes: [Second], at: Second) -> Span {
  claim result.start <= at < result.end
  claim every change in changes { change <= result.start or change >= result.end }

  start = changes.filter(change => change <= at).max() else panic("a shift began earlier")
  end = changes.filter(change => change > at).min() else panic("a shift begins later")
  Span { start, end }
}
