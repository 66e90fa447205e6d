// What the gardener has picked up: a tool to draw with, or something that's already in the plan.
import ../rules/crops { Crop, CropId }
import ../rules/edits { Edit }
import ../rules/garden { Bed }
import ../rules/patch { Patch }
import ../rules/space { Spell }
import ./calendar
import ./notebook
import ./shown_spells

pub type Choice = nothing | spade | seeds(CropId) | bed(id: Int) | patch(id: Int) | spell(Spell)

pub var choice = Choice.nothing

pub live chosen_crop: Crop? = if @choice is :seeds(id) {
  notebook.saved.catalog.crop(id)
} else {
  none
}

pub live chosen_bed: Bed? = if @choice is :bed(id) { notebook.saved.bed(id) } else { none }

// A patch counts as chosen only in a year that it's in the ground.
pub live chosen_patch: Patch? = notebook.saved.patches.first_where(
  patch => @choice == :patch(patch.id) and patch.days().overlaps(calendar.season.days)
)

// A spell stays chosen only while it's still empty.
pub live chosen_spell: Spell? = shown_spells.all.first_where(spell => @choice == :spell(spell))

pub fn choose(next: Choice) { @choice = next }

pub fn toggle(tool: Choice) {
  @choice = if @choice == tool { :nothing } else { tool }
}

pub fn show_patch(patch: Patch) {
  @choice = :patch(patch.id)
  show_week_of(patch)
}

// Turns to a week that has the patch in the ground, in this year if there is one.
fn show_week_of(patch: Patch) {
  if patch.days().overlaps(calendar.week) { return }
  days = patch.days().shared_with(calendar.season.days) else patch.days()
  calendar.show_day(days.start)
}

pub fn show_spell(spell: Spell) {
  @choice = :spell(spell)
  if not spell.days.overlaps(calendar.week) { calendar.show_day(spell.days.start) }
}

// Saves a change, and chooses the bed, the patch or the crop that it made. Returns false if it's
// refused.
pub fn apply(change: Edit) -> ignorable Bool {
  if not notebook.apply(change) { return false }
  match change {
    :put_patch(patch) => show_patch(patch)
    :put_bed(bed) | :move_bed(bed, _, _) => @choice = :bed(bed.id)
    :put_crop(crop) => @choice = :seeds(crop.id)
    :remove_patch(_) | :remove_bed(_) | :remove_crop(_) | :replace_all(_) => @choice = :nothing
    :set_frost(_, _) | :set_planting_day(_) => {}
  }

  true
}

pub fn remove_chosen() {
  if @chosen_patch is some(patch) { apply(:remove_patch(patch.id)) }
  if @chosen_bed is some(bed) { remove_bed(bed) }
}

// It asks first if there are patches in the bed, since most of them won't be in sight.
action remove_bed(bed: Bed) {
  skip if running

  count = notebook.saved.patches.count(patch => bed.ground.holds(patch.ground))
  if count > 0 {
    question = "Remove “{bed.name}”?"
    detail = "That also removes {count.with_noun("patch", "patches")}, counting every year's."
    if not await notebook.confirm_loss(question, detail, "Remove") { return }
  }

  apply(:remove_bed(bed.id))
}

pub fn undo() { showing_what_changes(() => notebook.undo()) }
pub fn redo() { showing_what_changes(() => notebook.redo()) }

// A step of the history may belong to another week or year, where nobody would see it.
fn showing_what_changes(step: fn()) {
  before = copy notebook.saved
  step()
  if before.beds != notebook.saved.beds or before.catalog != notebook.saved.catalog { return }
  arrived = notebook.saved.patches.filter(patch => not before.patches.has(patch))
  gone = before.patches.filter(patch => not notebook.saved.patches.has(patch))
  if arrived is [patch] { show_patch(patch) } else if gone is [patch] { show_week_of(patch) }
}
