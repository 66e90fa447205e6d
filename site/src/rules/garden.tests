import ./samples {
  garden_with, garlic, numbered_crop, pumpkins, random_garden, saved_with_the_21,
  saved_without_a_day, square_meter, square_meter_of,
}

const side_bed = Bed { id: 2, name: "Side bed", ground: Ground(300, 0, 100, 100) }

fn two_planted_beds() -> Garden {
  var garden = garden_with([square_meter(1, :kale, 200, "2026-05-01")])
  garden.put_bed(side_bed)
  garden.put_patch(square_meter(2, :beans, 300, "2027-05-10"))
  garden
}

test "a patch has to lie within one bed" {
  var garden = two_planted_beds()
  expect garden.put_patch(square_meter(3, :peas, 250, "2027-04-01")) fails :outside_beds
}

test "a patch replaces the one that has its id" {
  var garden = two_planted_beds()
  garden.put_patch(square_meter(2, :peas, 0, "2027-04-01"))
  expect garden.patches.map(it => it.crop) == [Crop(:kale), Crop(:peas)]
}

test "removing a patch leaves the others on its ground, in its own year and in any other" {
  patches = [
    square_meter(1, :lettuce, 0, "2026-04-01"),
    square_meter(2, :lettuce, 0, "2027-04-01"),
    square_meter(3, :lettuce, 0, "2027-04-01"),
    square_meter(4, :beans, 0, "2027-06-01"),
  ]
  var garden = garden_with(patches)
  garden.remove_patch(3)
  expect garden == garden_with([patches[0], patches[1], patches[3]])
}

test "a bed is refused if it's on another, too long or off the land" {
  var garden = two_planted_beds()
  expect garden.move_bed(1, 1, 0) fails :overlaps(Bed { id: 2, .. })
  expect garden.move_bed(1, 0, -1) fails :off_the_land
  expect garden.put_bed(Bed { ..side_bed, ground: Ground(300, 0, 1501, 100) }) fails :too_long
}

test "a bed can't shrink out from under a patch of any year" {
  var garden = two_planted_beds()
  shorter = Bed { ..garden.beds[0], ground: Ground(0, 0, 290, 100) }
  expect garden.put_bed(shorter) fails :strands(Patch { id: 1, .. })
}

test "a bed moves with its own patches, and no others" {
  var garden = two_planted_beds()
  garden.move_bed(1, 20, 150)
  expect garden.patches.map(it => it.ground) == [Ground(220, 150, 100, 100), side_bed.ground]
}

test "a bed is removed with its own patches, and no others" {
  var garden = two_planted_beds()
  garden.remove_bed(1)
  expect garden.beds == [side_bed] and garden.patches.map(it => it.crop) == [Crop(:beans)]
}

test "a saved garden reads back, unless it has been made to break a rule" {
  text = json.encode(two_planted_beds())
  expect json.try_decode<Garden>(text) == two_planted_beds()

  (good, bad) = each(
    (`"id":2,"crop"`, `"id":1,"crop"`),
    (`"id":2,"crop"`, `"id":9000000000,"crop"`),
    (`"start":200,"end":300`, `"start":200,"end":301`),
    (`"start":0,"end":300`, `"start":0,"end":301`),
    (`"spacing":15`, `"spacing":0`),
    (`"any_day"`, `"someday"`),
  )
  expect json.try_decode<Garden>(text.replace(good, bad)) is none
}

test "a garden that was saved before gardeners had their own crops reads as it was" {
  garden = json.decode<Garden>(saved_with_the_21)
  expect garden == garden_with([Patch { ..square_meter(4, :kale, 200, "2026-05-01"), spacing: 33 }])
}

test "a garden that was saved before there was a planting day reads as it was, with any day" {
  var expected = garden_with([square_meter(4, :kale, 200, "2026-05-01")])
  expected.put_crop(garlic)
  garden = json.decode<Garden>(saved_without_a_day)
  expect garden == expected and garden.planting_day == :any_day
}

test "any garden reads back as it was saved" (seed: u32, planting_day: PlantingDay) {
  var garden = random_garden(seed, 2027)
  garden.planting_day = planting_day
  expect json.try_decode<Garden>(json.encode(garden)) == garden
}

test "a garden whose file had the largest ids still reads back after it's added to" {
  largest = Int(u32.max_value())
  var garden = garden_with([
    square_meter(1, :kale, 0, "2027-05-01"),
    square_meter(largest, :peas, 100, "2027-05-01"),
  ])
  garden.put_bed(Bed { ..side_bed, id: largest })
  expect json.try_decode<Garden>(json.encode(garden)) == garden

  for left in [400, 500] {
    garden.put_bed(Bed { ..side_bed, id: garden.next_bed_id(), ground: Ground(left, 0, 100, 100) })
    garden.put_patch(square_meter(garden.next_patch_id(), :beans, left, "2027-06-01"))
  }

  expect garden.beds.size == 4 and garden.patches.size == 4
  expect json.try_decode<Garden>(json.encode(garden)) == garden
}

test "a patch can only have a crop as the garden knows it" {
  var garden = garden_with([])
  crop = each(garlic, Crop { ..Crop(:kale), indoors: 1 })
  expect garden.put_patch(square_meter_of(1, crop, 0, "2027-05-01")) fails :unknown_crop
}

test "every year's patches follow their crop, and keep their own figures" {
  patches = [
    square_meter_of(1, pumpkins, 0, "2025-05-20"),
    square_meter(2, :zucchini, 0, "2026-05-20"),
    Patch {
      ..square_meter_of(3, pumpkins, 0, "2027-05-20"),
      spacing: 40,
      growing: 55,
      picking: 56,
    },
  ]
  var garden = garden_with(patches)
  crop = Crop { ..garlic, id: pumpkins.id }
  garden.put_crop(crop)
  expect garden.patches == [Patch { ..patches[0], crop }, patches[1], Patch { ..patches[2], crop }]
}

test "a crop can't be removed until the last of its patches has been" {
  var garden = garden_with([square_meter_of(1, pumpkins, 0, "2020-05-20")])
  expect garden.remove_crop(pumpkins.id) fails :in_use([Patch { id: 1, .. }])
  garden.remove_patch(1)
  garden.remove_crop(pumpkins.id)
  expect garden == garden_with([])
}

test "a garden reads back with its crops, unless one breaks a rule or a patch's is missing" {
  patch = square_meter_of(1, pumpkins, 0, "2027-05-20")
  var garden = garden_with([Patch { ..patch, spacing: 40, growing: 55, picking: 56 }])
  garden.put_crop(garlic)
  garden.put_crop(Crop { ..Crop(:tomatoes), spacing: 60, earliest: 3 })
  text = json.encode(garden)
  expect json.try_decode<Garden>(text) == garden

  (good, bad) = each(
    (`"Garlic"`, `""`),
    (`"Garlic"`, `"kale"`),
    (`"Garlic"`, `"PUMPKINS"`),
    (`"Garlic"`, `"Abcdefghijklmnopqrstuvwxy"`),
    (`"Tomatoes"`, `"Love apples"`),
    (`"nightshade"`, `"mint"`),
    (`"indoors":0`, `"indoors":17`),
    (`"earliest":-6`, `"earliest":-13`),
    (`"earliest":2`, `"earliest":0`),
    (`"earliest":3`, `"earliest":0`),
    (`"own":2`, `"own":1`),
    (`"own_crop":1`, `"own_crop":3`),
    (`"own_crop":1`, `"own_crop":1,"crop":"kale"`),
    (`"own_crop":1`, `"crop":"garlic"`),
    (`"own_crop":1,`, ""),
  )
  expect json.try_decode<Garden>(text.replace(good, bad)) is none
}

test "a name in a file has the spaces at its ends dropped, as one that's typed does" {
  garden = garden_with([square_meter_of(1, garlic, 0, "2027-10-20")])
  expect json.try_decode<Garden>(json.encode(garden).replace("Garlic", " Garlic ")) == garden
}

test "a file may have a hundred crops of its own, and no more" {
  count = each(100, 101)
  crops = List.filled_by(count, n => numbered_crop(n))
  text = json.encode(Saved { ..garden_with([]).stand_in(), crops })
  expect (json.try_decode<Garden>(text) is none) == (count == 101)
}
