// Times and drift rates as people write them, such as 1.5ms and 20ppm.

// A suffix, and the power of ten that takes it to nanoseconds or to parts per billion.
pub data Unit { suffix: Text, places: Size }

pub const times: List<Unit> = [
  Unit { suffix: "ns", places: 0 },
  Unit { suffix: "us", places: 3 },
  Unit { suffix: "ms", places: 6 },
  Unit { suffix: "s", places: 9 },
]

pub const rates: List<Unit> = [Unit { suffix: "ppb", places: 0 }, Unit { suffix: "ppm", places: 3 }]

// Returns none unless the text is a whole number of the smallest unit, and fits in an Int.
pub fn parse(text: Str, units: [Unit]) -> Int? {
  unit = try units.first_where(unit => text.ends_with(unit.suffix))
  number = text.trim_suffix(unit.suffix)
  (whole, after_point) = number.trim_prefix("-").cut('.')
  if whole.is_empty() or after_point == "" { return none }
  var fraction: Text = after_point else ""
  while fraction.ends_with("0") { _ = fraction.pop() }
  if fraction.size > unit.places { return none }

  size = try Int.of(try "{whole}{fraction.pad_end(unit.places, '0')}".parse_digits(10))
  if number.starts_with("-") { -size } else { size }
}

// Writes the exact amount, in the largest unit that it has a whole one of.
pub fn show(amount: Int, units: [Unit]) -> Text {
  size = amount.abs()
  unit = units.last_where(unit => size == 0 or size >= 10.pow(unit.places))
    else panic("the first unit is the smallest amount")
  scale = 10.pow(unit.places)
  var number = "{size / scale}"
  if size % scale != 0 {
    number.add(".{(size % scale).zero_pad(unit.places)}")
    while number.ends_with("0") { _ = number.pop() }
  }

  "{if amount < 0 { "-" } else { "" }}{number}{unit.suffix}"
}

pub fn show_time(nanos: Int) -> Text { show(nanos, times) }
