import ./season { usual_frosts }

test "spare ground only runs out when the garden is full" {
  // These leave a strip of 3 m along the bottom, which takes one row of beds with their paths.
  var garden = Garden(usual_frosts)
  for left in 0..5000 by 1250 {
    for top in [0, 1200, 2400, 3550] {
      garden.put_bed(new_bed(Ground(left, top, 1250, 1150), garden))
    }
  }

  for _ in 0..16 {
    garden.put_bed(new_bed(spare_ground(garden) else panic("it ran out early"), garden))
  }

  expect spare_ground(garden) is none
}
