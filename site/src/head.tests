test "valves are listed by cylinder, with the intakes first" {
  places = Layout { cylinders: 2, intakes: 2 }.places()
  expect places.map(it => "{it.cylinder} {it.side.name} {it.number}")
    == ["1 intake 1", "1 intake 2", "1 exhaust 1", "2 intake 1", "2 intake 2", "2 exhaust 1"]
}

test "every cylinder has all its valves" (layout: Layout) {
  expect layout.places().size == layout.cylinders * (layout.intakes + layout.exhausts)
}

test "two banks share the cylinders, and the first gets an odd one" {
  expect Layout { cylinders: 3 }.banks() == [[1, 2, 3]]
  expect Layout { cylinders: 6, has_two_banks: true }.banks() == [[1, 2, 3], [4, 5, 6]]
  expect Layout { cylinders: 5, has_two_banks: true }.banks() == [[1, 2, 3], [4, 5]]
  expect Layout { cylinders: 1, has_two_banks: true }.banks() == [[1]]
}
