// The names and quantities that the API takes. Each is checked once, as a request is read.

const name_characters = ascii_set("abcdefghijklmnopqrstuvwxyz0123456789-_")

// The manager names each person, stretch, gate and season. A name is also its id in a path.
pub type Name = Text
  where 1 <= it.size <= 64 and it.bytes.all(byte => name_characters.has(byte)),
    "must be 1 to 64 of a-z, 0-9, - and _"

// Litres a second, to the nearest millilitre. `units` counts millilitres a second.
pub type Litres = Decimal(3)
pub type Flow = Litres where 0 <= it <= 10_000_000

// A part of the whole, which has `whole` units.
pub type Fraction = Decimal(4)
pub const whole = 10_000

// An allotment or a trade. This is about two years, so it's more than any season has.
pub type Minutes = Int where 0 <= it <= 1_000_000

// A reply gives its times in UTC, and RFC 3339 can only write these years.
pub type Time = Moment
  where start_of_year_0 <= it < start_of_year_10000, "must be in the years 0 to 9999, in UTC"

const start_of_year_0 = Moment.from_seconds(-62_167_219_200)
const start_of_year_10000 = Moment.from_seconds(253_402_300_800)
