import ./samples { square_meter }

test "a patch shares a lane with the one that it follows, but not with a neighbor or a conflict" {
  patches = [
    square_meter(1, :lettuce, 0, "2027-04-01"),
    square_meter(2, :kale, 100, "2027-07-01"),
    square_meter(3, :beans, 0, "2027-05-30"),
    square_meter(4, :leeks, 0, "2027-06-30"),
  ]
  expect lanes_for(patches.map(patch => patch.spell())) == [0, 1, 0, 2]
}
