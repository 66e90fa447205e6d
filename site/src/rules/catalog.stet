// The crops that a garden knows: the 21 staples, and then the gardener's own.
import unicode
import ./crops { Crop, CropId, Staple, usual_crops }
import ./names { is_well_formed, namesake }

pub const most_own_crops = 100

// `name_taken` has the crop that already has the name.
pub type CropRefusal = bad_name | name_taken(Crop) | too_many | fixed

pub type Catalog { pub readonly crops: List<Crop> }
  claim 21 <= @crops.size <= 21 + 100
  claim every at, crop in @crops {
    if at < 21 { is_staple(crop, Staple.all[at]) } else { crop.id is :own(_) }
  }
  claim every i in 0..@crops.size {
    every j in 0..i { @crops[i].id != @crops[j].id }
  }
  // The gardener's names are of 1 to 24 characters, and each differs from all those before it.
  claim every i in 21..@crops.size {
    is_a_name(@crops[i].label)
      and every j in 0..i { not is_same_name(@crops[i].label, @crops[j].label) }
  }

pub fn Catalog.new() -> Catalog { Catalog { crops: usual_crops } }

pub fn Catalog.crop(self, id: CropId) -> Crop? {
  claim every crop: Crop { (result == crop) == (@crops.has(crop) and crop.id == id) }

  @crops.first_where(crop => crop.id == id)
}

// The staple with the figures that it has here.
pub fn Catalog.staple(self, staple: Staple) -> Crop {
  @crop(:staple(staple)) else panic("a staple is missing")
}

pub fn Catalog.is_full(self) -> Bool { @crops.size >= usual_crops.size + most_own_crops }

pub fn Catalog.next_id(self) -> CropId {
  claim result is :own(_) and every crop in @crops { crop.id != result }

  var number: u32 = 1
  while @crops.any(crop => crop.id == :own(number)) { number += 1 }
  :own(number)
}

// The gardener's own crops, and the staples that have the gardener's figures.
pub fn Catalog.unusual(self) -> List<Crop> {
  @crops.filter(crop => not (crop.id is :staple(staple) and crop == Crop(staple)))
}

// Adds the crop after all the others, or replaces the one that has its id.
pub fn Catalog.put(edit self, crop: Crop) {
  claim succeeds == may_have(old self, crop)
  claim if fails { identical(self, old self) } else { is_put(crop, old @crops, @crops) }

  if crop.id is :staple(staple) and not is_refigured(crop, staple) { fail CropRefusal.fixed }
  if not is_well_formed(crop.label) { fail CropRefusal.bad_name }
  if namesake(crop.id, crop.label, @crops) is some(other) { fail CropRefusal.name_taken(other) }

  match @crops.find_where(other => other.id == crop.id) {
    some(index) => @crops[index] = crop
    none if @is_full() => fail CropRefusal.too_many
    none => @crops.push(crop)
  }
}

pub fn Catalog.remove(edit self, id: CropId) {
  claim succeeds == (id is :own(_))
  claim if fails { identical(self, old self) }
  claim if succeeds { @crops == (old @crops).filter(crop => crop.id != id) }

  if id is :staple(_) { fail CropRefusal.fixed }
  index = @crops.find_where(crop => crop.id == id) else return
  _ = @crops.remove(index)
}

// The crop is this staple in everything but its five figures.
fn is_refigured(crop: Crop, staple: Staple) -> Bool {
  usual = Crop(staple)
  crop.id == usual.id
    and crop.label == usual.label
    and crop.picture == usual.picture
    and crop.family == usual.family
    and crop.hardiness == usual.hardiness
}

// Whether the crop can be added or changed to, by the rules in README.md.
pub spec fn may_have(catalog: Catalog, crop: Crop) -> Bool {
  others = catalog.crops.filter(other => other.id != crop.id)
  (if crop.id is :staple(staple) { is_staple(crop, staple) })
    and is_a_name(crop.label)
    and (every other in others { not is_same_name(other.label, crop.label) })
    and (catalog.crops.size < 21 + 100 or any other in catalog.crops { other.id == crop.id })
}

// Whatever its figures are, the rest of the crop is as the table of staples has it.
spec fn is_staple(crop: Crop, staple: Staple) -> Bool {
  is_one_of_the_seven =
    staple is :beans | :tomatoes | :peppers | :zucchini | :cucumbers | :corn | :basil
  crop.id == :staple(staple)
    and crop.label == staple.label
    and crop.picture == staple
    and crop.family == staple.family
    and crop.hardiness == if is_one_of_the_seven { :tender } else { :hardy }
}

spec fn is_a_name(text: Str) -> Bool {
  unicode.trim(text) == text and 1 <= unicode.grapheme_count(text) <= 24
}

spec fn is_same_name(one: Str, other: Str) -> Bool {
  unicode.name_key(one) == unicode.name_key(other)
}

// The crop takes the place of the one that has its id, or else comes last. No other changes.
pub spec fn is_put(crop: Crop, before: [Crop], after: [Crop]) -> Bool {
  if before.any(other => other.id == crop.id) {
    after == before.map(other => if other.id == crop.id { crop } else { other })
  } else {
    after == before + [crop]
  }
}
