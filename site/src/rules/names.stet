// The rules for names. The first two hold of every crop's name, since `Catalog.put` refuses any
// that breaks them. The rest only say what's made of a name on its way in, from a file or a field.
import unicode
import ./crops { Crop, CropId }

pub const longest_name = 24

// Every crop's name has 1 to 24 characters, and no space at either end.
pub fn is_well_formed(name: Str) -> Bool {
  unicode.trim(name) == name and 1 <= unicode.grapheme_count(name) <= longest_name
}

// No two crops have one name, ignoring case. This gives the crop, if any, that `id` would share
// the name with.
pub fn namesake(id: CropId, name: Str, crops: [Crop]) -> Crop? {
  first_other_by(it => unicode.name_key(it), id, name, crops)
}

// A crop's name in a saved garden only loses the spaces at its ends. It isn't tidied, since an
// older garden may have names that would then be blank or the same, and it has to open.
pub fn loaded_crop_name(saved: Str) -> Str { unicode.trim(saved) }

// A crop's typed name is tidied, unless it's the one that the crop already has. If it then looks
// like another crop's, it's spelled as that one is, so the catalog refuses it as any namesake.
pub fn typed_crop_name(id: CropId, typed: Str, crops: [Crop]) -> Text {
  if crops.any(crop => crop.id == id and crop.label == typed) { return typed }
  if looks_blank(typed) { return "" }
  look_alike = first_other_by(it => unicode.name_key(tidied(it)), id, typed, crops)
  look_alike?.label else tidied(typed)
}

// A bed's typed name only loses the spaces at its ends, and is none if it looks blank. Beds may
// share a name, so there are no look-alikes to catch by tidying it.
pub fn typed_bed_name(typed: Str) -> Text? {
  if looks_blank(typed) { none } else { unicode.trim(typed) }
}

// It has no zero-width spaces, and one plain space between its words.
fn tidied(typed: Str) -> Text { unicode.words(typed.replace("\u{200b}", "")).join(" ") }

expect tidied(" Pak \u{200b}\u{a0}ch\u{200b}oi ") == "Pak choi"

fn looks_blank(typed: Str) -> Bool { tidied(typed).is_empty() }

// The first crop apart from `id` whose name has the same key as this one.
fn first_other_by(key_of: fn(Str) -> Text, id: CropId, name: Str, crops: [Crop]) -> Crop? {
  key = key_of(name)
  crops.first_where(other => other.id != id and key_of(other.label) == key)
}
