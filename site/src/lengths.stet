// Every length is a whole number of micrometers. People write millimeters, so this file reads and
// writes those, digit by digit and with no floating point.

// No engine runs a gap near 2 mm, so a larger number is a slip, such as 15 for 0.15.
pub const max_gap = 2000
pub const min_thickness = 100
pub const max_thickness = 30_000

pub type Gap = Int where 0 <= it <= max_gap
pub type Thickness = Int where min_thickness <= it <= max_thickness

// The gaps that a valve may have. Both ends are allowed.
pub data Range { min: Gap, max: Gap } where min <= max

pub fn Range.has(self, gap: Int) -> Bool { @min <= gap <= @max }

// Reads millimeters with a comma or a point, such as "0,15", ".2" or "2.525 mm". A part of a
// micrometer is refused, and never rounded.
pub fn read_length(typed: Str) -> Int? {
  number = (typed.trim().strip_suffix("mm") else typed).trim().replace(",", ".")
  (whole, rest) = number.cut('.')
  decimals = rest else ""
  if whole.size + decimals.size == 0 or whole.size > 3 or decimals.size > 3 { return none }
  "{whole}{decimals.pad_end(3, fill: '0')}".parse_digits(10)
}

pub fn read_gap(typed: Str) -> Gap? { Gap.of(try read_length(typed)) }

pub fn read_thickness(typed: Str) -> Thickness? { Thickness.of(try read_length(typed)) }

// "2,5" and "2.50" are the same. What can't be read is the same only as itself.
pub fn is_same_length(one: Str, other: Str) -> Bool {
  claim if result { read_length(one) == read_length(other) }
  claim if one == other or (read_length(one) is some(length) and read_length(other) == length) {
    result
  }

  if read_length(one) is some(length) { read_length(other) == length } else { one == other }
}

// Writes millimeters with two decimals, as shims are marked, or three if the length needs them.
pub fn write_length(length: Int, decimal_mark: Str = ".") -> Text {
  sign = if length < 0 { "−" } else { "" }
  (whole, part) = (length.abs() / 1000, length.abs() % 1000)
  decimals = if part % 10 == 0 { (part / 10).zero_pad(2) } else { part.zero_pad(3) }
  "{sign}{whole}{decimal_mark}{decimals}"
}

pub proof fn thickness_reads_back(thickness: Thickness) {
  claim read_thickness(write_length(thickness)) == thickness
}

pub proof fn blank_is_no_length(typed: Str) {
  claim if typed.is_blank() { read_length(typed) is none }
}
