import ./catalog { Catalog }
import ./samples { numbered_crop }

// An older garden could have all of these.
fn untidy_catalog() -> Catalog {
  var catalog = Catalog()
  for at, label in ["PAK  CHOI", "Pak choi", "\u{200b}"] {
    catalog.put(Crop { ..numbered_crop(at + 1), label })
  }

  catalog
}

test "the catalog itself refuses a typed name that looks blank, or like another crop's" {
  var catalog = untidy_catalog()
  new = numbered_crop(9)
  for typed in ["", " ", "\u{200b}", " \u{200b}\u{a0}"] {
    label = typed_crop_name(new.id, typed, catalog.crops)
    expect catalog.put(Crop { ..new, label }) fails :bad_name
  }

  for typed in ["Pak choi", "pak   choi ", "Pa\u{200b}k\u{a0}choi"] {
    label = typed_crop_name(new.id, typed, catalog.crops)
    expect catalog.put(Crop { ..new, label }) fails :name_taken(Crop { id: :own(1), .. })
  }
}

test "a typed name is tidied, unless it's just the one that its crop has" {
  crops = untidy_catalog().crops
  expect typed_crop_name(:own(9), " Wild  rocket", crops) == "Wild rocket"
  expect typed_crop_name(:own(1), "PAK  CHOI", crops) == "PAK  CHOI"
  expect typed_crop_name(:own(3), "\u{200b}", crops) == "\u{200b}"
}
