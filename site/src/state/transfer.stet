// Moving a whole garden in or out: to a file, from a file, or for a fresh start.
import browser
import json
import widgets/toasts
import ../rules/example { example_garden }
import ../rules/garden { Garden }
import ./calendar
import ./hand
import ./notebook
import ./today
import ./unread

// The example counts as untouched even if its frosts, its planting day or its crops have changed.
pub live is_example = notebook.saved.beds == @example.beds
  and notebook.saved.patches.map(it => it.saved()) == @example.patches.map(it => it.saved())

live example = example_garden(today.year)

pub fn download() {
  Files.download(File([json.encode(notebook.saved)], "vegetable-beds.json"))
}

pub fn download_unread() {
  Files.download(File([unread.latest() else return], "vegetable-beds-unread.json"))
}

pub action open_file(file: File) {
  skip if running

  text = await Files.read_text(file)
  match json.try_decode<Garden>(text else "") {
    some(garden) => _ = await replace_with(garden, replaces_crops: true)
    none => toasts.show("That file isn't a garden that was saved here.", kind: :warning)
  }
}

pub action start_empty() {
  skip if running

  if await start_afresh(Garden(notebook.saved.frosts, catalog: notebook.saved.catalog)) {
    calendar.show_date(calendar.season.spring_frost)
    hand.choose(:spade)
  }
}

pub action start_from_example() {
  skip if running

  _ = await start_afresh(example_garden(today.year, catalog: notebook.saved.catalog))
}

// A fresh start keeps the frost dates and the planting day.
fn start_afresh(take garden: Garden) -> Bool {
  garden.frosts = notebook.saved.frosts
  garden.planting_day = notebook.saved.planting_day
  await replace_with(garden)
}

// It asks first if there's work to lose, since Undo doesn't outlast a reload.
fn replace_with(garden: Garden, replaces_crops: Bool = false) -> Bool {
  loses_beds = not @is_example and not notebook.saved.beds.is_empty()
  loses_crops = replaces_crops and not notebook.saved.catalog.unusual().is_empty()
  if loss_of(loses_beds, loses_crops) is some(loss) {
    detail = "{loss} will go. To keep them, save a file first."
    if not await notebook.confirm_loss("Replace this garden?", detail, "Replace") { return false }
  }

  hand.apply(:replace_all(garden))
  notebook.saved == garden
}

table loss_of(beds: Bool, crops: Bool) -> Str? {
  true  | true  => "Your beds, every year's patches, and your own crops and figures"
  true  | false => "Your beds and every year's patches"
  false | true  => "Your own crops and figures"
  false | false => none
}
