// Moving a whole garden in or out: to a file, from a file, or for a fresh start.
import browser
import json
import widgets/toasts
import ../rules/example { example_garden }
import ../rules/garden { Garden }
import ./calendar
import ./hand
import ./notebook
import ./today
import ./unread

// The example counts as untouched even if its frost dates have been set.
pub live is_example =
  notebook.saved.beds == @example.beds and notebook.saved.patches == @example.patches

live example = example_garden(today.year)

pub fn download() {
  Files.download(File([json.encode(notebook.saved)], "vegetable-beds.json"))
}

pub fn download_unread() {
  Files.download(File([unread.latest() else return], "vegetable-beds-unread.json"))
}

pub action open_file(file: File) {
  skip if running

  text = await Files.read_text(file)
  match json.try_decode<Garden>(text else "") {
    some(garden) => _ = await replace_with(garden)
    none => toasts.show("That file isn't a garden that was saved here.", kind: :warning)
  }
}

pub action start_empty() {
  skip if running

  if await replace_with(Garden(notebook.saved.frosts)) {
    calendar.show_date(calendar.season.spring_frost)
    hand.choose(:spade)
  }
}

pub action start_from_example() {
  skip if running

  var garden = example_garden(today.year)
  garden.frosts = notebook.saved.frosts
  _ = await replace_with(garden)
}

// It asks first if there's work to lose, since Undo doesn't outlast a reload.
fn replace_with(garden: Garden) -> Bool {
  if not @is_example and not notebook.saved.beds.is_empty() {
    detail = "Your beds and every year's patches will go. To keep them, save a file first."
    if not await notebook.confirm_loss("Replace this garden?", detail, "Replace") { return false }
  }

  hand.apply(:replace_all(garden))
  notebook.saved == garden
}
