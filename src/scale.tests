test "the halves divide the scale" {
  note: Note = each(1..=8)
  expect Half.all.filter(half => half.notes.has(note)) == [half_of(note)]
}

test "partners share the scale, and the pairs take turns" {
  seat = each(Seat.all)
  note: Note = each(1..=8)
  expect seat.owns(note) != seat.partner().owns(note)
  expect seat.owns(note) == seat.rival().owns(note)
  expect seat.next().pair != seat.pair
}
