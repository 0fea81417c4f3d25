// Whole hours, which are what the school plans in. They're counted in UTC, so a change of the
// clocks neither skips nor repeats one.
import time

// Hours since the start of 1970, up to the end of the year 9999.
pub type Hour = Int where 0 <= it < 70_389_528

// Reads an hour such as 2027-03-01T09Z or 2027-03-01T11+02.
pub fn parse(word: Str) -> Hour? {
  zone = match try word.bytes.slice(13, word.size)?.utf8() {
    "Z" => "Z"
    offset => "{offset}:00"
  }

  moment = try time.parse("{word[..13]}:00:00{zone}")
  Hour.of(moment.seconds().floor_div(3_600))
}

pub fn format(hour: Hour) -> Text { "{time.format(Moment.from_seconds(hour * 3_600))[..13]}Z" }

expect parse("1970-01-02T01Z") == 25
expect parse("2027-03-01T01+02") == parse("2027-02-28T23Z")
expect parse("9999-12-31T23Z") is not none

expect [
  "", "2027-03-01T09", "2027-03-01T24Z", "2027-02-29T09Z", "2027-03-01T09:30Z",
  "2027-03-01T09+05:30", "1969-12-31T23Z", "2027-03-01T0яZ",
].all(word => parse(word) is none)

test "an hour reads back as it was written" (hour: Hour) { expect parse(format(hour)) == hour }
