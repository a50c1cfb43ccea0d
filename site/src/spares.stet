// Reads a list of spare shims, as it's typed or pasted.
import ./jobs { Shim }
import ./lengths { read_thickness }

const max_of_a_size = 99

pub type Fault = no_thickness | no_decimals | lone_count
pub data UnreadableSpare { word: Text, fault: Fault }

// Spaces or semicolons part the thicknesses, since a comma is a decimal mark. "3x2,70" is three.
pub fn read_spares(typed: Str) -> List<Shim> {
  var shims = List<Shim>()
  for part in typed.lower_ascii().replace("×", "x").split(';') {
    joined =
      part.words().list().join(" ").replace(" mm", "mm").replace(" x", "x").replace("x ", "x")
    for word in joined.words() {
      entry = word.strip_suffix(",") else word
      if not entry.is_empty() {
        shims.append(read_entry(entry) catch fault { fail UnreadableSpare { word, fault } })
      }
    }
  }

  shims
}

fn read_entry(entry: Str) -> List<Shim> {
  (first, second) = entry.cut('x')
  count = (if second is none { 1 } else { first.parse_digits(10) }) else fail Fault.no_thickness
  if not (1 <= count <= max_of_a_size) { fail Fault.no_thickness }
  size = second else first
  if size.is_empty() { fail Fault.lone_count }

  // This comma may part it from the entry before, or be its decimal mark.
  if size.starts_with(",") { fail Fault.no_thickness }
  thickness = read_thickness(size) else fail Fault.no_thickness

  // A whole number may be a count.
  decimals = size.replace(",", ".").cut('.').1 else ""
  if decimals.bytes.first()?.is_digit() != true { fail Fault.no_decimals }
  List.filled(count, Shim { thickness })
}
