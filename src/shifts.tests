fn roster(time_zone: Str, starts: Str) -> Roster {
  Roster {
    time_zone: tzdata.load(time_zone) else panic("it's a time zone"),
    starts: parse_starts(starts) else panic("they're times"),
  }
}

fn second(text: Str) -> Second { (time.parse(text) else panic("it's a time")).seconds() }

fn Roster.show(self, at: Str) -> Text {
  shift = @shift_at(second(at))
  "{spans.timestamp(shift.start)} for {shift.seconds() / 3600}h"
}

test "a shift has its first second, and runs over midnight" {
  perth = roster("Australia/Perth", "18:00, 06:00")
  expect perth.show("2027-03-01T17:59:59+08:00") == "2027-02-28T22:00:00Z for 12h"
  expect perth.show("2027-03-01T18:00:00+08:00") == "2027-03-01T10:00:00Z for 12h"
  expect perth.show("2027-03-02T05:59:59+08:00") == "2027-03-01T10:00:00Z for 12h"
}

test "a shift is shorter or longer when the clocks change" {
  denver = roster("America/Denver", "06:00,18:00")
  expect denver.show("2027-03-14T08:00:00Z") == "2027-03-14T01:00:00Z for 11h"
  expect denver.show("2027-11-07T08:00:00Z") == "2027-11-07T00:00:00Z for 13h"
}

test "a year's shifts neither overlap nor leave a gap" {
  shifts = roster(
    each("America/Denver", "America/Santiago", "Pacific/Apia"),
    each("00:00", "01:30,02:30,03:00"),
  )
  var shift = shifts.shift_at(second("2011-02-01T00:00:00Z"))
  while shift.end < second("2012-02-01T00:00:00Z") {
    next = shifts.shift_at(shift.end)
    expect next.start == shift.end and shifts.shift_at(shift.end - 1) == shift
    shift = next
  }
}

test "shift starts are hours and minutes" {
  expect parse_starts(each("", "6", "24:00", "06:00,", "06:00:30")) is none
}
