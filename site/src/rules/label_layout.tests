fn tops(grounds: [Ground]) -> List<Int?> {
  places_for(grounds.map(ground => LabelRequest { ground, reach: 40 }), 20)
    .map(place => place?.y.start)
}

test "labels on the same ground go down a line at a time, until there's no room" {
  ground = Ground(0, 50, 100, 59)
  expect tops([ground, ground, ground]) == [50, 70, none]
}

test "a label stays at the top unless another is in its way" {
  grounds = [Ground(0, 0, 80, 100), Ground(80, 0, 80, 100), Ground(0, 10, 160, 100)]
  expect tops(grounds) == [0, 0, 30]
}
