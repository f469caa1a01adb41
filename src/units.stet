// Weights, distances, speeds, times of day and names: their ranges, and how people write them.
// Every quantity is a whole number, so that sums are exact.
import unicode

// The upper limits are far beyond any trek. They're here so that no arithmetic can overflow.
pub type Grams = Int where 0 <= it <= 1_000_000_000
pub type Meters = Int where 1 <= it <= 1_000_000_000
pub type MetersPerHour = Int where 1 <= it <= 1_000_000_000

pub const minutes_per_day = 24 * 60

// A time of day in minutes since midnight, or a pause that's shorter than a day.
pub type Minute = Int where 0 <= it < minutes_per_day

// A name is drawn on the screen and printed on cards, so it can't hold control characters.
pub type Name = Text where is_name(it), "must be one line of printable text"

fn is_name(text: Str) -> Bool {
  not text.is_empty() and text.chars.all(char => char >= ' ' and not char.is_unsafe_to_print())
}

pub fn read_name(text: Str) -> Name? { Name.of(unicode.trim(text)) }

type Thousandths = Decimal(3)

fn read_thousandths(text: Str) -> Int? { (try Thousandths.read(text.trim())).units }

// Reads kilograms, as in "1.25" or "1.25 kg", or grams, as in "350 g". Nothing is ever rounded.
pub fn read_weight(text: Str) -> Grams? {
  typed = text.trim().lower_ascii()
  if not typed.ends_with("kg") and typed.strip_suffix("g") is some(grams) {
    return Grams.of(try grams.trim().to_int())
  }

  Grams.of(try read_thousandths(typed.trim_suffix("kg")))
}

// Reads kilometers.
pub fn read_distance(text: Str) -> Meters? {
  Meters.of(try read_thousandths(text.trim().trim_suffix("km")))
}

// Reads kilometers an hour.
pub fn read_speed(text: Str) -> MetersPerHour? {
  MetersPerHour.of(try read_thousandths(text.trim().trim_suffix("km/h")))
}

pub fn read_pause(text: Str) -> Minute? {
  Minute.of(try text.trim().trim_suffix("min").trim().to_int())
}

// Reads a time on the 24-hour clock, such as "7:30".
pub fn read_clock(text: Str) -> Minute? {
  (hour_digits, some(minute_digits)) = text.trim().cut(':') else return none
  hour = try hour_digits.parse_digits(10)
  minute = try minute_digits.parse_digits(10)
  if hour >= 24 or minute >= 60 or minute_digits.size != 2 { return none }
  Minute.of(hour * 60 + minute)
}

// Writes grams as kilograms or meters as kilometers, with all three places, for a column.
pub fn three_places(thousandths: Int) -> Text { Thousandths.units(thousandths).text() }

// Writes the same number without its trailing zeros, for a sentence or a form.
pub fn short(thousandths: Int) -> Text { three_places(thousandths).without_trailing_zeros() }

pub fn kg(grams: Int) -> Text { "{short(grams)} kg" }

// A slow party may not arrive until after midnight, which is written as in "01:30+1d".
pub fn clock(minute: Int) -> Text {
  days = minute / minutes_per_day
  time = "{(minute / 60 % 24).zero_pad(2)}:{(minute % 60).zero_pad(2)}"
  if days == 0 { time } else { "{time}+{days}d" }
}
