// What becomes of a name that's typed. Names that are already saved stay as they are.
import unicode
import ./catalog { Catalog, CropRefusal }
import ./crops { CropId }

// It has no zero-width spaces, and one plain space between its words.
pub fn tidied(typed: Str) -> Text { unicode.words(typed.replace("\u{200b}", "")).join(" ") }

expect tidied(" Pak \u{200b}\u{a0}ch\u{200b}oi ") == "Pak choi"

// The name to save for a crop, from what's in its form. A garden may have been saved with untidy
// names, which the catalog tells apart, so the look-alikes of those are refused here.
pub fn name_for(id: CropId, typed: Str, catalog: Catalog) -> Text {
  if catalog.crop(id) is some(crop) and crop.label == typed { return typed }
  name = tidied(typed)
  if name.is_empty() { fail CropRefusal.bad_name }
  key = unicode.name_key(name)
  namesake =
    catalog.crops.first_where(it => it.id != id and unicode.name_key(tidied(it.label)) == key)
  if namesake is some(other) { fail CropRefusal.name_taken(other) }
  name
}
