// Reads a list of spare shims, as it's typed or pasted.
import ./jobs { Shim }
import ./lengths { read_thickness }

const max_of_a_size = 99

pub data UnreadableSpare { word: Text }

// Spaces or semicolons part the thicknesses, since a comma is a decimal mark. "3x2,70" is three.
pub fn read_spares(typed: Str) -> List<Shim> {
  spaced = typed.lower_ascii().replace(";", " ").replace("×", "x").words().list().join(" ")
  joined = spaced.replace(" mm", "mm").replace(" x", "x").replace("x ", "x")
  var shims = List<Shim>()
  for word in joined.words() {
    entry = word.strip_suffix(",") else word
    if not entry.is_empty() {
      shims.append(read_entry(entry) else fail UnreadableSpare { word })
    }
  }

  shims
}

fn read_entry(entry: Str) -> List<Shim>? {
  // This comma may part it from the entry before, or be its decimal mark.
  if entry.starts_with(",") { return none }

  (first, second) = entry.cut('x')
  count = if second is none { 1 } else { try first.parse_digits(10) }
  if not (1 <= count <= max_of_a_size) { return none }
  List.filled(count, Shim { thickness: try read_thickness(second else first) })
}
