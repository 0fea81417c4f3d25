// Whole hours, which are what the school plans in. They're counted in UTC, so a change of the
// clocks neither skips nor repeats one.
import time

// Hours since the start of 1970, up to the end of the year 9999.
pub type Hour = Int where 0 <= it < 70_389_528

// How many hours a plan covers, starting with the current one.
pub const horizon = 14 * 24

// The hours from `from` up to, but not including, `until`.
pub data Span { from: Hour, until: Hour } where from < until

// Five minutes of an hour. A plan holds for one slot, since what fits in an hour shrinks as it
// goes.
pub data Slot { hour: Hour, position: Int } where 0 <= position < slots_per_hour

const slots_per_hour = 12

pub fn Slot.at(moment: Moment) -> Slot {
  slots = moment.seconds().floor_div(3_600 / slots_per_hour)
  Slot {
    hour: Hour.of(slots.floor_div(slots_per_hour)) else panic("the clock is before 1970"),
    position: slots.floor_mod(slots_per_hour),
  }
}

pub fn Slot.slots_since(self, earlier: Slot) -> Int {
  (@hour - earlier.hour) * slots_per_hour + @position - earlier.position
}

// The part of an hourly amount that fits in this slot and the rest of its hour.
pub fn Slot.rest_of_hour(self, amount: Size) -> Size {
  (amount * (slots_per_hour - @position)).ceil_div(slots_per_hour)
}

// Returns none if the hour is over, or is past the horizon.
pub fn Slot.hours_until(self, hour: Hour) -> Size? {
  if @hour <= hour < @hour + horizon { hour - @hour } else { none }
}

// The spans' hours that aren't over, in order and once each. Returns none if any is past the
// horizon.
pub fn Slot.hours_in(self, spans: [Span]) -> List<Hour>? {
  claim (result is none) == any span in spans { span.until > @hour + 14 * 24 }
  claim if result is some(listed) {
    every hour: Hour {
      listed.has(hour) == (hour >= @hour and any span in spans { span.from <= hour < span.until })
    }
  }

  if spans.any(span => span.until > @hour + horizon) { return none }
  var hours = List<Hour>()
  for hour in @hour..@hour + horizon {
    invariant every done: Hour {
      hours.has(done)
        == (@hour <= done < hour and any span in spans { span.from <= done < span.until })
    }

    if spans.any(span => span.from <= hour < span.until) { hours.push(hour) }
  }

  hours
}

// Reads an hour such as 2027-03-01T09Z or 2027-03-01T11+02.
pub fn parse(word: Str) -> Hour? {
  zone = match try word.bytes.slice(13, word.size)?.utf8() {
    "Z" => "Z"
    offset if offset.size == 3 => "{offset}:00"
    else => return none
  }

  moment = try time.parse("{word[..13]}:00:00{zone}")
  Hour.of(moment.seconds().floor_div(3_600))
}

pub fn format(hour: Hour) -> Text { "{time.format(Moment.from_seconds(hour * 3_600))[..13]}Z" }

expect parse("1970-01-02T01Z") == 25
expect parse("2027-03-01T01+02") == parse("2027-02-28T23Z")
expect parse("9999-12-31T23Z") is not none

expect [
  "", "2027-03-01T09", "2027-03-01T24Z", "2027-02-29T09Z", "2027-03-01T09:30Z",
  "2027-03-01T09+05:30", "1969-12-31T23Z", "2027-03-01T0яZ",
].all(word => parse(word) is none)

expect parse("2027-03-01T09.5+02") is none

test "an hour reads back as it was written" (hour: Hour) { expect parse(format(hour)) == hour }

test "nothing may come between an hour and its zone, or after them" {
  extra = each(".", ":", ",", "-", "+", "0", "Z") + each("", "0", "5", "30", "000")
  zone = each("Z", "+02", "-11")
  expect parse("2027-03-01T09{zone}") is not none
  expect parse("2027-03-01T09{extra}{zone}") is none
  expect parse("2027-03-01T09{zone}{extra}") is none
}

test "spans may overlap, come in any order and begin in the past" {
  now = Slot { hour: 10, position: 11 }
  spans = [Span { from: 13, until: 15 }, Span { from: 0, until: 11 }, Span { from: 14, until: 16 }]
  expect now.hours_in(spans) == [10, 13, 14, 15]
  expect now.hours_in([Span { from: 345, until: 346 }]) == [345]
  expect now.hours_in([Span { from: 345, until: 347 }]) is none
}
