fn thicknesses(typed: Str) -> List<Int> { read_spares(typed).map(shim => Int(shim.thickness)) }

test "a list can be written in the usual ways" {
  typed =
    each("2,55 2,6", "2.55, 2.60", "2,55, 2,60,", "2,55;2,60", "2,55 mm , 2,60mm", "2,55\n\t2,6")
  expect thicknesses(typed) == [2550, 2600]
}

test "a count goes before its thickness" {
  expect thicknesses(each("3x2,7", "3 x 2,7", "3× 2,70", "3X2.7")) == [2700, 2700, 2700]
}

test "one slip refuses the whole list" {
  word = each("255", "2,5,5", "2.55,2.60", "0x2,5", "100x2,5", "2,5x3", "abc")
  expect read_spares("2,4 {word}") fails UnreadableSpare { .. }
}

test "a unit doesn't split an entry so that it reads as other shims" {
  expect read_spares(each("2.5mm,3mm", "2.5mm ,3mm", "4 mm x 3")) fails UnreadableSpare { .. }
}

test "a thickness needs a decimal mark, and a digit after it" {
  word = each("3", "3,", "3.", "3,mm", "3.mm", "3mm", "2x3", "2x3.")
  expect read_spares("2,4 {word} 2,6") fails UnreadableSpare { word: _, fault: :no_decimals }
  expect thicknesses("3,0 3.0mm .5") == [3000, 3000, 500]
}

test "no count reaches across a semicolon, or takes a comma for a decimal mark" {
  expect read_spares(each("2x;2,6", "2 × ; 2,6")) fails UnreadableSpare {
    word: "2x",
    fault: :lone_count,
  }

  expect read_spares(each("2;x2,6", "2,55 2x,3")) fails UnreadableSpare { .. }
}

test "the lists that README.md warns of are read as it says" {
  expect thicknesses("2,55 2x 2,60") == [2550, 2600, 2600]
  expect thicknesses("2,55 3,0") == [2550, 3000] and thicknesses("2,3") == [2300]
}

type Count = Int where 1 <= it <= 3
type CountPlace = nowhere | before | after

// Half of the sizes are whole millimeters, which look like counts and like decimals.
type HalfMillimeters = Int where 2 <= it <= 9
data Entry { count: Count, count_place: CountPlace, size: HalfMillimeters }

test "a list with units is read as it was meant, or refused" (first: Entry, second: Entry) {
  (mark, space) = (each(".", ","), each("", " "))
  var written = List<Text>(), meant = List<Int>()
  for entry in [first, second] {
    size = "{entry.size / 2}{if entry.size % 2 == 0 { "" } else { "{mark}5" }}{space}mm"
    written.push(match entry.count_place {
      :nowhere => size
      :before => "{entry.count}{space}x{space}{size}"
      :after => "{size}{space}x{space}{entry.count}"
    })

    meant.grow_by(if entry.count_place == :nowhere { 1 } else { entry.count }, entry.size * 500)
  }

  for separator in [" ", ";", ", ", " , ", ",", " ,"] {
    found = thicknesses(written.join(separator)) catch _ {
      expect separator.ends_with(",")
        or [first, second].any(entry => entry.count_place == :after or entry.size % 2 == 0)
      continue
    }

    expect found == meant
  }
}

type CountStyle =
  | uncounted
  | times_before
  | times_after
  | trailing_times
  | column_before
  | column_after

data Row { count: Count, style: CountStyle, size: HalfMillimeters, has_decimals: Bool }

fn Row.is_well_written(self) -> Bool {
  @style is :uncounted | :times_before and (@has_decimals or @size % 2 == 1)
}

fn Row.written(self, mark: Str) -> Text {
  decimals = if @size % 2 == 1 { "{mark}5" } else if @has_decimals { "{mark}00" } else { "" }
  size = "{@size / 2}{decimals}"
  match @style {
    :uncounted => size
    :times_before => "{@count}x{size}"
    :times_after => "{size} x {@count}"
    :trailing_times => "{size} {@count}x"
    :column_before => "{@count}\t{size}"
    :column_after => "{size}\t{@count}"
  }
}

test "a list adds just the shims that are meant if it's well written, and otherwise none" (
  rows: List<Row>,
) {
  (mark, separator) = (each(".", ","), each(";", "; ", ", ", " ", "\n"))
  listed = rows.first_items(3)

  // "2,5 3x 2,6" is also a well written list of other shims, as README.md warns.
  if separator.is_blank() and listed.any(row => row.style == :trailing_times) { return }
  found = thicknesses(listed.map(row => row.written(mark)).join(separator)) catch _ {
    expect not listed.all(row => row.is_well_written())
    return
  }

  expect listed.all(row => row.is_well_written())
  expect found == listed.flat_map(
    row => List.filled(if row.style == :uncounted { 1 } else { row.count }, row.size * 500)
  )
}
