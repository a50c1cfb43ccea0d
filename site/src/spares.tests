fn thicknesses(typed: Str) -> List<Int> { read_spares(typed).map(shim => Int(shim.thickness)) }

test "a list can be written in the usual ways" {
  typed =
    each("2,55 2,6", "2.55, 2.60", "2,55, 2,60,", "2,55;2,60", "2,55 mm , 2,60mm", "2,55\n\t2,6")
  expect thicknesses(typed) == [2550, 2600]
}

test "a count goes before its thickness" {
  expect thicknesses(each("3x2,7", "3 x 2,7", "3× 2,70", "3X2.7")) == [2700, 2700, 2700]
}

test "one slip refuses the whole list" {
  word = each("255", "2,5,5", "2.55,2.60", "0x2,5", "100x2,5", "2,5x3", "abc")
  expect read_spares("2,4 {word}") fails UnreadableSpare { word: _ }
}

test "a unit doesn't split an entry so that it reads as other shims" {
  expect read_spares(each("2.5mm,3mm", "2.5mm ,3mm", "4 mm x 3")) fails UnreadableSpare { word: _ }
}
