fn distance(a: Point, b: Point) -> F64 {
  ((a.x - b.x) * (a.x - b.x) + (a.y - b.y) * (a.y - b.y)).sqrt()
}

test "every disc is inside the picture, and clear of the others" (layout: Layout) {
  centers = layout.places().map(place => center_of(layout, place))
  for index, center in centers {
    expect disc_radius < center.x < width_of(layout) - disc_radius
    expect disc_radius < center.y < F64(layout.banks().size) * bank_height - disc_radius
    expect centers[..index].all(other => distance(center, other) > 3.0 * disc_radius)
  }
}

test "an arrow runs from the donor's rim to just short of the receiver's" (
  layout: Layout,
  one: u8,
  other: u8,
) {
  places = layout.places()
  (donor, receiver) = (places[one % places.size], places[other % places.size])
  if donor == receiver { return }
  arrow = arrow_between(layout, donor, receiver)
  expect distance(arrow.start, center_of(layout, donor)).round() == 21.0
  expect distance(arrow.end, center_of(layout, receiver)).round() == 25.0
  expect distance(arrow.start, arrow_between(layout, receiver, donor).end) > 14.0
}
