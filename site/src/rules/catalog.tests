import ./samples { garlic, numbered_crop, pumpkins }

fn with_garlic() -> Catalog {
  var catalog = Catalog()
  catalog.put(garlic)
  catalog
}

fn own_names(catalog: Catalog) -> List<Text> { catalog.crops[21..].map(crop => crop.label) }

test "a gardener's crops come after the 21 in the order added, whatever their ids" {
  var catalog = with_garlic()
  catalog.put(pumpkins)
  catalog.put(Crop { ..garlic, label: "Wild garlic" })
  expect catalog.crops[..21] == usual_crops and own_names(catalog) == ["Wild garlic", "Pumpkins"]
  catalog.remove(garlic.id)
  catalog.put(Crop { ..garlic, id: catalog.next_id() })
  expect own_names(catalog) == ["Pumpkins", "Garlic"]
}

test "a name has 1 to 24 characters, however many bytes each takes" {
  var catalog = Catalog()
  letter = each("a", "é", "e\u{301}", "菜", "🧑‍🌾")
  catalog.put(Crop { ..garlic, label: letter })
  catalog.put(Crop { ..garlic, label: letter.repeat(24) })
  for label in ["", " ", "{letter} ", letter.repeat(25)] {
    expect catalog.put(Crop { ..garlic, label }) fails :bad_name
  }
}

test "no two crops share a name in any case, but a crop can change its own name's case" {
  var catalog = with_garlic()
  catalog.put(Crop { ..pumpkins, label: "Mâche" })
  for label in ["KALE", "garlic", "MÂCHE", "Ma\u{302}che"] {
    expect catalog.put(Crop { ..numbered_crop(9), label }) fails :name_taken(_)
  }

  catalog.put(Crop { ..garlic, label: "garlic" })
  expect own_names(catalog) == ["garlic", "Mâche"]
}

test "a hundred crops can be added and then still be changed, but no more" {
  var catalog = Catalog()
  for number in 1..=100 { catalog.put(numbered_crop(number)) }
  expect catalog.put(numbered_crop(101)) fails :too_many
  catalog.put(Crop { ..numbered_crop(100), spacing: 7 })
  catalog.put(Crop { ..Crop(:kale), spacing: 7 })
  expect catalog.crops.size == 121 and catalog.unusual().size == 101
}

test "of one of the 21, only the five figures can change" (staple: Staple) {
  var catalog = Catalog()
  usual = Crop(staple)
  packet = Crop { ..usual, spacing: 199, growing: 300, picking: 1, indoors: 16, earliest: 12 }
  catalog.put(packet)
  expect catalog.unusual() == [packet]

  other = Crop(if staple == :corn { :kale } else { :corn })
  for changed in [
    Crop { ..packet, label: "Mine" },
    Crop { ..packet, picture: other.picture },
    Crop { ..packet, family: other.family },
    Crop { ..packet, hardiness: if usual.is_tender() { :hardy } else { :tender } },
  ] {
    expect catalog.put(changed) fails :fixed
  }

  expect catalog.remove(usual.id) fails :fixed
  catalog.put(usual)
  expect catalog == Catalog()
}
